import keys
import tasks
import server/scenarios
import ./scenes { need, parts_in, short_tour, with_server }

with scenarios, Keys, keys.KeyChecks = scenes.test_keys()

// The plan's lines are 1 for April 1, 1 for April 1 to 2, and 2 for April 20.

test "a gap closes only as far as the firm confirms, and opens again if it backs out" {
  with_server(() => {
    tour = short_tour()
    order = tour.engineer.order_plan()
    ids = tour.firm.line_ids(order)
    expect tour.firm.get("/orders/{order}").json_at("lines.0.confirmed") == "null"

    expect tour.firm.answer(ids[1], 1).status() == 204
    expect tour.engineer.missing() == ["1 Vocal", "", "2 Vocal"]
    _ = tour.firm.answer(ids[0], 1)
    _ = tour.firm.answer(ids[2], 1)
    expect tour.engineer.missing() == ["", "", "1 Vocal"]

    _ = tour.firm.answer(ids[1], 0)
    expect tour.engineer.missing() == ["1 Vocal", "1 Vocal", "1 Vocal"]
    expect tour.engineer.get("/orders/{order}").int_at("total_cents") == 2 * 1900
  })
}

test "what one firm can't supply is planned with another, on those dates alone" {
  with_server(() => {
    tour = short_tour()
    _ = tour.firm.answer(tour.firm.line_ids(tour.engineer.order_plan())[2], 1)
    expect tour.engineer.get("/plan").json_at("unrentable")
      == `[{"date":"2027-04-20","label":"Vocal","missing":1}]`

    south = tour.engineer.invite("firm", "South")
    _ = south.quote([("SM58", 3000, 400)])
    _ = tour.venue.offer(tour.shows[1], [("SM58", 0)])
    expect tour.engineer.planned() == ["1 SM58 04-02 to 04-02", "1 SM58 04-20 to 04-20"]

    plan = tour.engineer.get("/plan")
    expect plan.int_at("cheapest.lines.0.firm_id") == tour.firm.id
    expect plan.int_at("cheapest.lines.1.firm_id") == south.id
  })
}

test "once a firm refuses, the venue's item goes to the need that's now dearest to rent" {
  with_server(() => {
    tour = short_tour()
    _ = tour.engineer.send_list([
      need("Lead", 1, ["SM58", "e935"]),
      need("Backing", 1, ["SM58", "e835"]),
    ])
    for at, units in [2, 2, 1] { _ = tour.venue.offer(tour.shows[at], [("SM58", units)]) }
    _ = tour.firm.quote([("e935", 0, 1000)])
    _ = tour.engineer.invite("firm", "South").quote([("e935", 0, 9000), ("e835", 0, 2000)])
    expect tour.engineer.planned() == ["1 e935 04-20 to 04-20"]

    _ = tour.firm.answer(tour.firm.line_ids(tour.engineer.order_plan())[0], 0)
    expect tour.engineer.planned() == ["1 e835 04-20 to 04-20"]
  })
}

test "only the line's firm answers it, for no more than was ordered or than it said before" {
  with_server(() => {
    tour = short_tour()
    line = tour.firm.line_ids(tour.engineer.order_plan())[2]
    expect tour.engineer.answer(line, 2).status() == 403
    expect tour.engineer.invite("firm", "South").answer(line, 2).status() == 404
    expect tour.firm.answer(line, 3).text_at("code") == "more_than_ordered"
    expect tour.firm.answer(line, -1).status() == 400

    expect tour.firm.answer(line, 1).status() == 204 and tour.firm.answer(line, 1).status() == 204
    expect tour.firm.answer(line, 2).text_at("code") == "already_answered"
    expect tour.engineer.missing()[2] == "1 Vocal"
  })
}

test "a rented alternative frees the venue's item, once it's confirmed" {
  with_server(() => {
    tour = short_tour()
    _ = tour.engineer.send_list([need("Backing", 1, ["SM58", "e835"]), need("Lead", 1, ["SM58"])])
    _ = tour.firm.quote([("e835", 10_000, 100)])
    line = tour.firm.line_ids(tour.engineer.order_plan())[0]
    expect tour.engineer.missing()[1] == "1 Lead"

    _ = tour.firm.answer(line, 1)
    expect tour.engineer.missing() == ["1 Lead", "", "1 Lead"]
  })
}

test "a canceled line covers nothing, costs nothing and can't be confirmed" {
  with_server(() => {
    tour = short_tour()
    order = tour.engineer.order_plan()
    line = tour.firm.line_ids(order)[2]
    _ = tour.firm.answer(line, 1)
    expect tour.firm.delete("/lines/{line}").status() == 403
    expect tour.engineer.delete("/lines/{line}").status() == 204

    expect tour.firm.answer(line, 1).text_at("code") == "line_canceled"
    expect tour.engineer.missing()[2] == "2 Vocal"
    shown = tour.firm.get("/orders/{order}")
    expect shown.json_at("lines.2.is_canceled") == "true" and shown.int_at("total_cents") == 4200

    // The firm's refusal went with the line, so it can be asked again.
    expect tour.engineer.planned() == ["2 SM58 04-20 to 04-20"]
  })
}

test "a line that's canceled and confirmed at once ends up canceled" {
  with_server(() => {
    tour = short_tour()
    line = tour.firm.line_ids(tour.engineer.order_plan())[2]
    statuses = tasks.map_index(2, at => {
      (if at == 0 {
        tour.engineer.delete("/lines/{line}")
      } else {
        tour.firm.answer(line, 2)
      }).status()
    })

    expect statuses == [204, 204] or statuses == [204, 409]
    expect tour.engineer.missing()[2] == "2 Vocal"
  })
}

test "of two answers that arrive at once, the lower stands" {
  set_time_limit(5m)
  with_server(() => {
    tour = short_tour()
    line = tour.firm.line_ids(tour.engineer.order_plan())[2]
    statuses =
      simulate(only: [], () => tasks.map_index(2, at => tour.firm.answer(line, at + 1).status()))

    expect statuses == [204, 204] or statuses == [204, 409]
    expect tour.engineer.missing()[2] == "1 Vocal"
  })
}

test "shutting a firm out cancels the lines that it hasn't answered, and no others" {
  with_server(() => {
    tour = short_tour()
    _ = tour.firm.answer(tour.firm.line_ids(tour.engineer.order_plan())[1], 1)
    south = tour.engineer.invite("firm", "South")
    _ = south.quote([("SM58", 3000, 400)])
    _ = tour.engineer.delete("/parties/{south.id}/token")
    _ = tour.engineer.post("/parties/{south.id}/token", "")
    expect tour.engineer.planned().is_empty()

    _ = tour.engineer.delete("/parties/{tour.firm.id}/token")
    expect tour.engineer.missing() == ["1 Vocal", "", "2 Vocal"]
    expect tour.engineer.planned() == ["1 SM58 04-01 to 04-01", "2 SM58 04-20 to 04-20"]
  })
}

test "a line's parts are all its units until it's answered, and then the confirmed ones" {
  with_server(() => {
    tour = short_tour()
    order = tour.engineer.order_plan()
    ids = tour.firm.line_ids(order)
    expect tour.firm.get("/orders/{order}").json_at("lines.2.parts")
      == `[{"first_day":"2027-04-20","last_day":"2027-04-20","quantity":2,"unit_cents":1900}]`

    _ = tour.firm.answer(ids[0], 0)
    _ = tour.engineer.delete("/lines/{ids[1]}")
    _ = tour.firm.answer(ids[2], 1)
    shown = tour.firm.get("/orders/{order}")
    expect [0, 1, 2].map(at => parts_in(shown, "lines.{at}.parts").join(", "))
      == ["", "", "1 from 04-20 to 04-20 at 1900"]
    expect shown.int_at("lines.2.released") == 0
  })
}
