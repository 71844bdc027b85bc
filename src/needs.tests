import keys
import server/scenarios
import ./scenes { need, open_tour, with_server }

with scenarios, Keys, keys.KeyChecks = scenes.test_keys()

test "every venue reads the latest list, in the engineer's order" {
  with_server(() => {
    engineer = open_tour()
    venue = engineer.invite("venue", "Paradiso")
    expect venue.get("/list").body == `{"needs":[]}`

    expect engineer.send_list([need("Kick", 1, ["D112"])]).status() == 204
    _ = engineer.send_list([
      need("Vocal", 2, ["SM58", "e835"]),
      need("Desk", 24, ["X32"], "channel"),
    ])

    list = venue.get("/list")
    expect list.int_at("needs.size") == 2 and list.text_at("needs.1.kind") == "channel"
    expect list.json_at("needs.0")
      == `{"label":"Vocal","kind":"microphone","quantity":2,"model":"SM58","alternatives":["e835"]}`
  })
}

test "a list that's unclear is refused, and the last one stands" {
  with_server(() => {
    engineer = open_tour()
    vocal = need("Vocal", 1, ["SM58"])
    _ = engineer.send_list([vocal])

    for (second, code) in [
      (need("vocal ", 1, ["e835"]), "repeated_label"),
      (need("Snare", 1, ["SM57", "sm57"]), "repeated_model"),
      (need("Wedge", 1, ["M4", "sm58"], "monitor"), "mixed_kinds"),
    ] {
      expect engineer.send_list([vocal, second]).text_at("code") == code
    }

    expect engineer.send_list([need("Snare", 0, ["SM57"])]).status() == 400
    expect engineer.send_list([need("Fog", 1, ["Z1"], "smoke")]).status() == 400
    expect engineer.get("/list").int_at("needs.size") == 1
  })
}
