import keys
import tasks
import server/scenarios
import ./scenes { open_tour, with_server }

with scenarios, Keys, keys.KeyChecks = scenes.test_keys()

test "a venue replies in parts, corrects a number and withdraws an item" {
  with_server(() => {
    engineer = open_tour()
    venue = engineer.invite("venue", "Paradiso")
    show = engineer.book(venue, "2027-04-01").int_at("id")

    expect venue.offer(show, [("SM58", 4), ("D112", 1)]).status() == 204
    _ = venue.offer(show, [("X32", 32)])
    _ = venue.offer(show, [("sm58 ", 3), ("D112", 0)])
    expect venue.offer(show, [("X32", 1), ("x32", 2)]).text_at("code") == "repeated_model"
    expect venue.offer(show, [("X32", -1)]).status() == 400

    expect engineer.get("/shows/{show}/offers").json_at("offers")
      == `[{"model":"sm58 ","quantity":3},{"model":"X32","quantity":32}]`
  })
}

test "only a show's venue speaks for it, and its rivals don't see what it said" {
  with_server(() => {
    engineer = open_tour()
    show = engineer.book(engineer.invite("venue", "Paradiso"), "2027-04-01").int_at("id")
    (rival, firm) = (engineer.invite("venue", "Vega"), engineer.invite("firm", "Hire"))

    expect engineer.offer(show, [("SM58", 1)]).status() == 403
    for (party, status) in [(rival, 404), (firm, 403)] {
      expect party.offer(show, [("SM58", 1)]).status() == status
      expect party.get("/shows/{show}/offers").status() == status
    }
  })
}

test "parts that arrive at once are all kept, and a repeated one counts once" {
  with_server(() => {
    engineer = open_tour()
    venue = engineer.invite("venue", "Paradiso")
    show = engineer.book(venue, "2027-04-01").int_at("id")

    models: [Str] = ["SM58", "D112", "SM58"]
    statuses = tasks.map_index(3, at => venue.offer(show, [(models[at], 2)]).status())
    expect statuses == [204, 204, 204]
    expect venue.get("/shows/{show}/offers").json_at("offers")
      == `[{"model":"D112","quantity":2},{"model":"SM58","quantity":2}]`
  })
}
