import keys
import server/scenarios
import ./scenes { open_tour, with_server }

with scenarios, Keys, keys.KeyChecks = scenes.test_keys()

test "a firm replaces its own price list, which the crew sees and its rivals don't" {
  with_server(() => {
    engineer = open_tour()
    (north, south) = (engineer.invite("firm", "North"), engineer.invite("firm", "South"))
    expect north.quote([("SM58", 1500, 400), ("D112", 1500, 600)]).status() == 204
    _ = south.quote([("SM58", 500, 900)])
    _ = north.quote([("SM58", 1200, 400)])

    expect north.get("/rates").json_at("rates")
      == `[{"firm_id":2,"model":"SM58","handling_cents":1200,"day_cents":400}]`
    expect engineer.get("/rates").int_at("rates.size") == 2

    expect north.quote([("SM58", 1, 1), ("sm58", 2, 2)]).text_at("code") == "repeated_model"
    expect north.quote([("SM58", -1, 1)]).status() == 400
    expect engineer.quote([("SM58", 1, 1)]).status() == 403
  })
}

test "a new price list replaces the last, whichever of its rates are the same" {
  with_server(() => {
    north = open_tour().invite("firm", "North")
    _ = north.quote([("A", 1, 1), ("B", 1, 1), ("C", 1, 1), ("D", 1, 1), ("E", 1, 1)])
    expect north.quote([("A", 1, 1), ("b", 1, 1), ("C", 2, 1), ("D", 1, 2), ("F", 1, 1)]).status()
      == 204

    listed = north.get("/rates")
    shown = List.filled_by(
      listed.int_at("rates.size"),
      at => (
        listed.text_at("rates.{at}.model"),
        listed.int_at("rates.{at}.handling_cents"),
        listed.int_at("rates.{at}.day_cents"),
      ),
    )
    expect shown == [("A", 1, 1), ("b", 1, 1), ("C", 2, 1), ("D", 1, 2), ("F", 1, 1)]
  })
}
