import keys
import tasks
import server/scenarios
import ./scenes { Party, april_tour, lines_in, need, parts_in, with_server }

with scenarios, Keys, keys.KeyChecks = scenes.test_keys()

// Describes a line of the first order, with its parts.
fn Party.line(self, at: Int = 0) -> Text {
  (order, line) = (@get("/orders/1"), "lines.{at}")
  counts =
    ["quantity", "confirmed", "released"].map(name => "{name} {order.json_at("{line}.{name}")}")
  "{counts.join(", ")} [{parts_in(order, "{line}.parts").join(", ")}]"
}

fn Party.total(self) -> Int { @get("/orders/1").int_at("total_cents") }

test "what's given back is no longer counted or charged, and a later gap is ordered anew" {
  with_server(() => {
    tour = april_tour(2, 5)
    _ = tour.order_and_confirm()
    _ = tour.firm.quote([("SM58", 1000, 900)])
    tour.offer_each([2, 2, 1, 1, 2])
    shown = tour.engineer.get("/surplus")
    given = tour.engineer.give_back(5000)
    expect given.status() == 200 and given.body == shown.body

    expect tour.firm.line() == "quantity 1, confirmed 1, released 1 [1 from 04-03 to 04-04 at 2000]"
    order = tour.firm.get("/orders/1")
    expect lines_in(order, "lines") == ["1 SM58 04-01 to 04-05"]
    expect order.int_at("lines.0.unit_cents") == 3500 and tour.firm.total() == 2000
    expect tour.engineer.missing() == ["", "", "", "", ""] and tour.engineer.planned().is_empty()
    expect tour.engineer.get("/shows/1/assignment").json_at("spare") == "[]"
    expect tour.engineer.give_back(0).text_at("code") == "nothing_to_release"

    tour.offer_each([2, 2, 1, 1, 1])
    expect tour.engineer.missing() == ["", "", "", "", "1 Vocal"]
    expect tour.engineer.get("/gaps").int_at("shows.4.gaps.0.not_yet_ordered") == 1
    plan = tour.engineer.get("/plan")
    expect lines_in(plan, "cheapest.lines") == ["1 SM58 04-05 to 04-05"]
    expect plan.int_at("cheapest.total_cents") == 1900
    expect plan.int_at("cheapest.lines.0.firm_id") == tour.firm.id
  })
}

test "a short or lowered answer keeps the longest units, and refuses the ordered dates" {
  with_server(() => {
    tour = april_tour(2, 5)
    confirmed = each("2", "null")
    _ = if confirmed == "2" { tour.order_and_confirm() } else { tour.engineer.order_plan() }
    tour.offer_each([1, 0, 0, 1, 1])
    expect tour.engineer.give_back(1500).status() == 200
    expect tour.firm.line()
      == "quantity 2, confirmed {confirmed}, released 0 [1 from 04-01 to 04-05 at 3500, 1 from 04-02 to 04-03 at 2000]"

    expect tour.firm.answer(1, 1).status() == 204
    expect tour.firm.line() == "quantity 2, confirmed 1, released 0 [1 from 04-01 to 04-05 at 3500]"
    expect tour.firm.total() == 3500
    expect tour.engineer.missing() == ["", "1 Vocal", "1 Vocal", "", ""]

    tour.offer_each([2, 2, 1, 2, 2])
    expect tour.engineer.give_back(2000).status() == 200
    tour.offer_each([0, 2, 1, 2, 2])
    expect tour.engineer.get("/plan").json_at("unrentable")
      == `[{"date":"2035-04-01","label":"Vocal","missing":2}]`
  })
}

test "a released unit can't be confirmed again, and a refusal outlasts it" {
  with_server(() => {
    tour = april_tour(3, 1)
    expect tour.engineer.order(4500).status() == 201
    _ = tour.firm.answer(1, 2)
    tour.offer_each([3])
    expect tour.engineer.give_back(3000).status() == 200
    expect tour.firm.line() == "quantity 1, confirmed 0, released 2 []"
    refused = tour.firm.answer(1, 1)
    expect refused.status() == 409 and refused.text_at("code") == "already_answered"

    tour.offer_each([0])
    expect tour.engineer.get("/plan").json_at("unrentable")
      == `[{"date":"2035-04-01","label":"Vocal","missing":3}]`
  })
}

test "an unanswered line that's released stays unanswered, and its firm can be asked again" {
  with_server(() => {
    tour = april_tour(1, 1)
    _ = tour.engineer.order_plan()
    tour.offer_each([1])
    expect tour.engineer.give_back(1500).status() == 200
    expect tour.firm.line() == "quantity 0, confirmed null, released 1 []"
    expect tour.firm.answer(1, 1).text_at("code") == "more_than_ordered"
    expect tour.firm.answer(1, 0).status() == 204

    tour.offer_each([0])
    expect tour.engineer.planned() == ["1 SM58 04-01 to 04-01"]
  })
}

// Line 1 is for an SM58 and line 2 for an SM57, at 1500 each, and the venue now has both.
fn two_spare_lines() -> scenes.Tour {
  tour = april_tour(1, 1)
  _ = tour.engineer.send_list([need("Vocal", 1, ["SM58"]), need("Snare", 1, ["SM57"])])
  _ = tour.firm.quote([("SM58", 1000, 500), ("SM57", 1000, 500)])
  expect tour.order_and_confirm() == 3000
  _ = tour.venue.offer(tour.shows[0], [("SM58", 1), ("SM57", 1)])
  tour
}

test "the crew sees the surplus, and only an engineer gives it back" {
  with_server(() => {
    tour = two_spare_lines()
    manager = tour.engineer.invite("manager", "Mo")
    expect manager.saving() == 3000 and manager.give_back(3000).status() == 403
    for party in [tour.venue, tour.firm] {
      expect party.get("/surplus").status() == 403 and party.give_back(3000).status() == 403
    }
  })
}

test "nothing is given back unless the saving is right, and each picked line has a surplus" {
  with_server(() => {
    tour = two_spare_lines()
    engineer = tour.engineer
    wrong = engineer.give_back(2999)
    expect wrong.status() == 409 and wrong.text_at("code") == "surplus_changed"
    expect engineer.give_back(3000, [2]).text_at("code") == "surplus_changed"
    expect engineer.give_back(1500, [2, 3]).text_at("code") == "surplus_changed"
    expect engineer.give_back(0, [3]).text_at("code") == "surplus_changed"
    expect engineer.give_back(3000, []).text_at("code") == "surplus_changed"
    expect engineer.give_back(0, []).text_at("code") == "nothing_to_release"
    expect engineer.saving() == 3000

    expect scenes.surplus_in(engineer.give_back(1500, [2, 2]))
      == ["line 2 saves 1500, releases 1, keeps []"]
  })
}

test "of eight requests for one line at once, only one gives it back" {
  with_server(() => {
    tour = two_spare_lines()
    replies = tasks.map_index(8, _ => tour.engineer.give_back(1500, [2]))
    expect replies.count(reply => reply.status() == 200) == 1
    expect replies.count(reply => reply.contains("surplus_changed")) == 7

    expect tour.firm.line(0)
      == "quantity 1, confirmed 1, released 0 [1 from 04-01 to 04-01 at 1500]"
    expect tour.firm.line(1) == "quantity 0, confirmed 0, released 1 []"
    expect tour.engineer.saving() == 1500
  })
}

test "a retry is told what was given back, even if a reply is lost" {
  set_time_limit(5m)
  with_server(() => {
    tour = two_spare_lines()
    engineer = Party {
      ..copy tour.engineer,
      client: tour.engineer.client.with_header("idempotency-key", "k"),
    }

    _ = simulate(only: [:lost_reply], () => engineer.give_back(3000))

    // A request that has lost the database can't free its key, so that has to lapse first.
    scenarios.wait(1m)
    expect engineer.give_back(3000).int_at("lines.size") == 2
    expect tour.firm.line() == "quantity 0, confirmed 0, released 1 []"
  })
}

test "a key that several requests have at once gives back once, and can't be used for another" {
  with_server(() => {
    tour = two_spare_lines()
    engineer = Party {
      ..copy tour.engineer,
      client: tour.engineer.client.with_header("idempotency-key", "k"),
    }

    expect engineer.give_back(1, [2]).text_at("code") == "surplus_changed"
    replies = tasks.map_index(4, _ => engineer.give_back(1500, [2]))
    expect replies.all(reply => reply.status() == 200 and reply.body == replies[0].body)
    expect engineer.give_back(1500, [2]).header("x-already-done") == "1"

    for (cents, line) in [(1500, 1), (1, 2)] {
      expect engineer.give_back(cents, [line]).text_at("code") == "key_reused"
    }

    expect tour.engineer.surplus() == ["line 1 saves 1500, releases 1, keeps []"]
  })
}

test "two engineers who give back different lines at once are each told what became of theirs" {
  set_time_limit(5m)
  with_server(() => {
    tour = two_spare_lines()
    engineers = [tour.engineer, scenes.appoint(tour.engineer.tour, "bo")]
    statuses = simulate(
      only: [],
      () => tasks.map_index(2, at => engineers[at].give_back(1500, [at + 1]).status()),
    )

    expect statuses.sorted() == [200, 200] or statuses.sorted() == [200, 409]
    expect [0, 1].all(at => tour.firm.line(at).contains("released 1") == (statuses[at] == 200))
  })
}

// The surplus is line 2, until the firm backs out of line 1.
test "a release that races with an answer opens no gap once that's been answered" {
  set_time_limit(5m)
  with_server(() => {
    tour = april_tour(2, 1)
    tour.offer_each([1])
    _ = tour.order_and_confirm()
    tour.offer_each([0])
    _ = tour.order_and_confirm()
    tour.offer_each([1])

    (given, missing) = simulate(
      only: [],
      () => tasks.all(
        () => tour.engineer.give_back(1500),
        () => {
          expect tour.firm.answer(1, 0).status() == 204
          tour.engineer.missing()
        },
      ),
    )

    expect missing == tour.engineer.missing()
    expect (given.status(), missing[0]) is (200, "1 Vocal") | (409, "")
  })
}
