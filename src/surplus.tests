import keys
import sql
import server/scenarios
import ./scenes { april_tour, need, with_old_database, with_server }

with scenarios, Keys, keys.KeyChecks = scenes.test_keys()

test "a unit is released or shortened at the rate that it was ordered at" {
  with_server(() => {
    tour = april_tour(2, 5)
    expect tour.order_and_confirm() == 7000
    expect tour.engineer.get("/surplus").body == `{"saving_cents":0,"lines":[]}`

    _ = tour.firm.quote([("SM58", 1000, 900)])
    tour.offer_each([2, 2, 1, 1, 2])
    part = `{"first_day":"2035-04-03","last_day":"2035-04-04","quantity":1,"unit_cents":2000}`
    expect tour.engineer.get("/surplus").json_at("lines")
      == `[{"line_id":1,"firm_id":3,"model":"SM58","saving_cents":5000,"released":1,"parts":[`
        + part
        + "]}]"
    expect tour.engineer.saving() == 5000
  })
}

test "a unit isn't sent back between two shows that need it" {
  with_server(() => {
    tour = april_tour(2, 5)
    _ = tour.order_and_confirm()
    tour.offer_each([0, 0, 2, 0, 0])
    expect tour.engineer.saving() == 0
  })
}

test "the dearer unit goes first, unless it's the only confirmed one" {
  with_server(() => {
    tour = april_tour(2, 1)
    tour.offer_each([1])
    expect tour.order_and_confirm() == 1500

    tour.offer_each([0])
    south = tour.engineer.invite("firm", "South")
    _ = south.quote([("SM58", 500, 500)])
    expect tour.engineer.order(1000).status() == 201

    tour.offer_each([1])
    expect tour.engineer.surplus() == ["line 2 saves 1000, releases 1, keeps []"]
    _ = south.answer(2, 1)
    expect tour.engineer.surplus() == ["line 1 saves 1500, releases 1, keeps []"]
  })
}

test "an alternative frees a unit, and so does a list without its model" {
  with_server(() => {
    tour = april_tour(1, 1)
    _ = tour.engineer.send_list([need("Backing", 1, ["SM58", "e835"]), need("Lead", 1, ["SM58"])])
    tour.offer_each([1])
    expect tour.order_and_confirm() == 1500 and tour.engineer.saving() == 0

    _ = if each(true, false) {
      tour.venue.offer(tour.shows[0], [("e835", 1)])
    } else {
      tour.engineer.send_list([need("Lead", 1, ["KMS105"])])
    }

    expect tour.engineer.saving() == 1500
    tour.engineer.shut_out(tour.firm)
    expect tour.engineer.saving() == 1500
    _ = tour.engineer.delete("/lines/1")
    expect tour.engineer.saving() == 0
  })
}

test "the unit with the fewest days goes first" {
  with_server(() => {
    tour = april_tour(2, 3)
    tour.offer_each([1, 1, 0])
    expect tour.engineer.planned() == ["1 SM58 04-01 to 04-03", "1 SM58 04-03 to 04-03"]
    expect tour.order_and_confirm() == 4000

    tour.offer_each([1, 1, 1])
    expect tour.engineer.surplus() == ["line 2 saves 1500, releases 1, keeps []"]
  })
}

// It's 09:00 UTC on March 1, and still February 28 in Honolulu.
test "a unit whose first day has come keeps that day, and every day up to today" {
  with_server(() => {
    tour = scenes.tour_on(scenes.open_tour(), 1, ["2027-02-28", "2027-03-01", "2027-03-02"])
    expect tour.order_and_confirm() == 2500
    tour.offer_each([1, 1, 1])
    expect tour.engineer.surplus()
      == ["line 1 saves 1000, releases 0, keeps [1 from 02-28 to 02-28 at 1500]"]

    scenarios.wait(3h)
    expect tour.engineer.surplus()
      == ["line 1 saves 500, releases 0, keeps [1 from 02-28 to 03-01 at 2000]"]
  })
}

test "an unanswered unit whose first day has come keeps that day too" {
  with_server(() => {
    tour = scenes.tour_on(scenes.open_tour(), 1, ["2027-02-28", "2027-03-01"])
    expect tour.engineer.order(2000).status() == 201
    tour.offer_each([1, 1])
    expect tour.engineer.surplus()
      == ["line 1 saves 500, releases 0, keeps [1 from 02-28 to 02-28 at 1500]"]
  })
}

test "a unit from before daily prices were recorded is released or left alone" {
  inserts: List<Sql> = [
    "insert into tour (name) values ('Spring')",
    "insert into party (tour_id, role, name) values (1, 'firm', 'North')",
    "insert into rental_order (tour_id, firm_id) values (1, 1)",
    """
      insert into rental_line (order_id, model_key, model, first_day, last_day, quantity, unit_cents)
      values (1, 'sm58', 'SM58', '2035-04-01', '2035-04-05', 2, 3500)
      """,
    "update rental_line set confirmed = 2",
  ]

  with_old_database(lacks: "add day_cents", inserts: inserts, () => {
    tour = april_tour(2, 5, scenes.appoint("/tours/1", "ann"))
    tour.offer_each([2, 2, 1, 1, 2])
    expect tour.engineer.surplus()
      == ["line 1 saves 3500, releases 1, keeps [1 from 04-01 to 04-05 at 3500]"]
    expect tour.engineer.give_back(3500).status() == 200 and tour.engineer.saving() == 0
    expect tour.engineer.get("/orders/1").int_at("total_cents") == 3500
  })
}

test "a line counts again once its model is back on the list, and keeps its own spelling" {
  with_server(() => {
    tour = april_tour(1, 1)
    engineer = tour.engineer
    _ = tour.order_and_confirm()

    _ = engineer.send_list([need("Vocal", 1, ["e835"])])
    expect engineer.missing() == ["1 Vocal"] and engineer.planned().is_empty()
    expect engineer.get("/plan").int_at("unrentable.size") == 1
    expect engineer.saving() == 1500 and engineer.get("/surplus").text_at("lines.0.model") == "SM58"

    _ = engineer.send_list([need("Vocal", 1, ["sm58"])])
    expect engineer.missing() == [""] and engineer.planned().is_empty()
    expect engineer.get("/plan").int_at("unrentable.size") == 0 and engineer.surplus().is_empty()
    expect engineer.get("/shows/1/assignment").text_at("needs.0.assigned.0.model") == "sm58"
    expect engineer.get("/orders/1").text_at("lines.0.model") == "SM58"
  })
}

test "a date that's removed and booked again has its rented unit, but not its offers" {
  with_server(() => {
    tour = april_tour(2, 1)
    engineer = tour.engineer
    tour.offer_each([1])
    expect tour.order_and_confirm() == 1500

    _ = engineer.delete("/shows/{tour.shows[0]}")
    expect engineer.saving() == 1500

    show = engineer.book(tour.venue, "2035-04-01").int_at("id")
    expect engineer.get("/shows/{show}/offers").json_at("offers") == "[]"
    expect engineer.missing() == ["1 Vocal"] and engineer.surplus().is_empty()
    expect engineer.get("/plan").int_at("cheapest.total_cents") == 1500
  })
}
