import keys
import server/scenarios { day, kill, start, wait }
import ./scenes { lines_in, need, open_tour, short_tour, with_server }

with scenarios, Keys, keys.KeyChecks = scenes.test_keys()

test "the plan compares keeping gear with renting it for single nights" {
  with_server(() => {
    plan = short_tour().engineer.get("/plan")
    expect lines_in(plan, "cheapest.lines")
      == ["1 SM58 04-01 to 04-01", "1 SM58 04-01 to 04-02", "2 SM58 04-20 to 04-20"]
    expect lines_in(plan, "single_nights.lines")
      == ["2 SM58 04-01 to 04-01", "1 SM58 04-02 to 04-02", "2 SM58 04-20 to 04-20"]

    expect plan.int_at("cheapest.total_cents") == 1900 + 2300 + 2 * 1900
    expect plan.int_at("single_nights.total_cents") == 5 * 1900
    expect plan.int_at("saving_cents") == 1500 and plan.json_at("unrentable") == "[]"
  })
}

test "a firm that has been shut out isn't planned with" {
  with_server(() => {
    tour = short_tour()
    _ = tour.engineer.delete("/parties/{tour.firm.id}/token")

    expect tour.engineer.planned().is_empty()
    expect tour.engineer.get("/plan").json_at("unrentable.1")
      == `{"date":"2027-04-02","label":"Vocal","missing":1}`
  })
}

test "nothing is rented for a show whose date has ended everywhere" {
  with_server(() => {
    tour = short_tour()
    kill()
    wait(day * 32)  // It's 09:00 UTC on April 2, and still April 1 in Honolulu.
    start([])
    expect tour.engineer.planned()[0] == "1 SM58 04-01 to 04-01"

    wait(3h)
    expect tour.engineer.planned() == ["1 SM58 04-02 to 04-02", "2 SM58 04-20 to 04-20"]
  })
}

test "a show that's moved into the past keeps its gap, and has nothing to order" {
  with_server(() => {
    engineer = scenes.april_tour(1, 1).engineer
    expect engineer.move(1, "2020-04-01").status() == 200
    expect engineer.missing() == ["1 Vocal"]
    expect engineer.planned().is_empty() and engineer.get("/plan").json_at("unrentable") == "[]"

    refused = engineer.order(0)
    expect refused.status() == 409 and refused.text_at("code") == "nothing_to_order"
  })
}

test "no unit is kept for a first or last show that the others cover" {
  with_server(() => {
    engineer = open_tour()
    (venue, firm) = (engineer.invite("venue", "Hall"), engineer.invite("firm", "North"))
    _ = engineer.send_list([
      need("Lead", 1, ["SM58"]),
      need("Amps", 2, ["e906", "SM57"]),
      need("Horns", 2, ["SM57", "SM58"]),
    ])

    (poorest, richest) = each(("2035-04-06", "2035-04-08"), ("2035-04-08", "2035-04-06"))
    _ = venue.offer(engineer.book(venue, poorest).int_at("id"), [("SM58", 2)])
    _ = venue.offer(engineer.book(venue, "2035-04-07").int_at("id"), [("SM58", 3)])
    _ = venue.offer(engineer.book(venue, richest).int_at("id"), [("SM57", 1), ("SM58", 2)])
    _ = firm.quote([("SM58", 1000, 500), ("SM57", 1000, 500), ("e906", 1000, 500)])

    plan = engineer.get("/plan")
    expect plan.int_at("cheapest.total_cents") == 6500
    expect [poorest, "2035-04-07", richest].map(date => units_on(plan, date)) == [3, 2, 2]
    expect plan.int_at("single_nights.total_cents") == 10_500 and plan.json_at("unrentable") == "[]"
  })
}

fn units_on(plan: scenarios.Reply, date: Str) -> Int {
  List
    .filled_by(plan.int_at("cheapest.lines.size"), at => "cheapest.lines.{at}")
    .filter(line => plan.text_at("{line}.first_day") <= date <= plan.text_at("{line}.last_day"))
    .sum(line => plan.int_at("{line}.quantity"))
}

// There are shows on April 1 to 10, and Hall has 12 of C at each after the ones that are given.
fn unrelated_needs_tour(first_offers: [Int]) -> scenes.Party {
  dates = List.filled_by(10, at => "2035-04-{(at + 1).zero_pad(2)}")
  tour = scenes.tour_on(open_tour(), 1, dates)
  for at, show in tour.shows {
    _ = tour.venue.offer(show, [("C", first_offers.get(at) else 12)])
  }

  _ = tour.firm.quote([("A", 0, 1000), ("C", 0, 700), ("B", 1500, 100), ("E", 1500, 100)])
  tour.engineer
}

fn totals_for(engineer: scenes.Party, needs: [scenes.Need]) -> (Int, Int) {
  expect engineer.send_list(needs).status() == 204
  plan = engineer.get("/plan")
  (plan.int_at("cheapest.total_cents"), plan.int_at("single_nights.total_cents"))
}

test "a need keeps its alternative, though an unrelated need is better off without its own" {
  with_server(() => {
    engineer = unrelated_needs_tour([11, 0, 11])
    (lead, choir) = (need("Lead", 1, ["A", "B"]), need("Choir", 12, ["C", "E"]))
    expect totals_for(engineer, [lead]).0 == 2500 and totals_for(engineer, [choir]).0 == 9800
    for needs in [[lead, choir], [choir, lead]] {
      expect totals_for(engineer, needs) == (12_300, 19_800)
      expect engineer.planned().has("1 B 04-01 to 04-10")
    }
  })
}

test "a need isn't given its alternative because an unrelated need is better off with its own" {
  with_server(() => {
    engineer = unrelated_needs_tour([11, 0, 0, 11])
    (lead, choir) = (need("Lead", 1, ["A", "B"]), need("Choir", 12, ["C", "E"]))
    expect totals_for(engineer, [lead]).0 == 2500 and totals_for(engineer, [choir]).0 == 18_200
    expect totals_for(engineer, [lead, choir]) == (20_700, 28_200)
  })
}

test "a firm isn't asked to keep a unit through a day that it refused, though no show is on it" {
  with_server(() => {
    tour = scenes.tour_on(open_tour(), 1, ["2035-04-02"])
    (engineer, south) = (tour.engineer, tour.engineer.invite("firm", "South"))
    _ = south.quote([("SM58", 1100, 500)])
    expect tour.firm.answer(tour.firm.line_ids(engineer.order_plan())[0], 0).status() == 204
    _ = engineer.move(1, "2035-04-03")
    _ = engineer.book(tour.venue, "2035-04-01")

    norths_nights: List<Text> = ["1 SM58 04-01 to 04-01", "1 SM58 04-03 to 04-03"]
    expect_plan(engineer, "cheapest", south, ["1 SM58 04-01 to 04-03"], 2600)
    expect_plan(engineer, "single_nights", tour.firm, norths_nights, 3000)

    _ = south.quote([])
    expect_plan(engineer, "cheapest", tour.firm, norths_nights, 3000)

    _ = engineer.delete("/lines/1")
    expect_plan(engineer, "cheapest", tour.firm, ["1 SM58 04-01 to 04-03"], 2500)
  })
}

test "a refusal outlasts its shows, and leaves the firm the nights on either side" {
  with_server(() => {
    tour = scenes.tour_on(open_tour(), 1, ["2035-04-02", "2035-04-04"])
    engineer = tour.engineer
    expect engineer.order(2500).status() == 201 and engineer.line_ids(1) == [1]
    _ = tour.firm.answer(1, 0)
    for show in tour.shows { _ = engineer.delete("/shows/{show}") }
    for date in ["2035-04-01", "2035-04-03", "2035-04-05"] { _ = engineer.book(tour.venue, date) }

    plan = engineer.get("/plan")
    expect plan.int_at("cheapest.total_cents") == 3000
    expect lines_in(plan, "cheapest.lines") == ["1 SM58 04-01 to 04-01", "1 SM58 04-05 to 04-05"]
    expect plan.json_at("unrentable") == `[{"date":"2035-04-03","label":"Vocal","missing":1}]`
  })
}

fn expect_plan(
  engineer: scenes.Party,
  approach: Str,
  firm: scenes.Party,
  lines: [Text],
  cents: Int,
) {
  plan = engineer.get("/plan")
  expect plan.int_at("{approach}.total_cents") == cents and plan.json_at("unrentable") == "[]"
  expect lines_in(plan, "{approach}.lines") == lines
  for at in 0..lines.size {
    expect plan.int_at("{approach}.lines.{at}.firm_id") == firm.id
  }
}
