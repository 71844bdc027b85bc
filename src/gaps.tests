import keys
import server/scenarios
import ./scenes { need, open_tour, with_server }

with scenarios, Keys, keys.KeyChecks = scenes.test_keys()

test "a flexible need gives way as replies come in, and a withdrawal opens the gap again" {
  with_server(() => {
    engineer = open_tour()
    venue = engineer.invite("venue", "Paradiso")
    show = engineer.book(venue, "2027-04-01").int_at("id")
    _ = engineer.send_list([need("Backing", 1, ["SM58", "e835"]), need("Lead", 1, ["SM58"])])
    expect engineer.missing() == ["1 Backing, 1 Lead"]

    _ = venue.offer(show, [("sm58", 1), ("Theremin", 1)])
    expect engineer.missing() == ["1 Lead"]

    _ = venue.offer(show, [("E835", 3)])
    expect engineer.missing() == [""]
    assignment = engineer.get("/shows/{show}/assignment")
    expect assignment.json_at("needs.0.assigned") == `[{"model":"e835","quantity":1}]`
    expect assignment.json_at("needs.1.assigned") == `[{"model":"SM58","quantity":1}]`
    expect assignment.json_at("spare") == `[{"model":"e835","quantity":2}]`

    _ = venue.offer(show, [("SM58", 0)])
    expect engineer.missing() == ["1 Lead"]
  })
}

test "the manager sees each date's gaps against the latest list" {
  with_server(() => {
    engineer = open_tour()
    (manager, venue) = (engineer.invite("manager", "mo"), engineer.invite("venue", "Paradiso"))
    expect manager.missing().is_empty()

    second = engineer.book(venue, "2027-04-02").int_at("id")
    _ = engineer.book(venue, "2027-04-01")
    _ = venue.offer(second, [("X32", 16), ("M4", 2)])
    expect manager.missing() == ["", ""]

    _ = engineer.send_list([
      need("Desk", 24, ["X32"], "channel"),
      need("Wedge", 2, ["M4"], "monitor"),
    ])
    expect manager.missing() == ["24 Desk, 2 Wedge", "8 Desk"]
    expect manager.get("/gaps").text_at("shows.1.date") == "2027-04-02"
    expect venue.get("/gaps").status() == 403
  })
}
