import keys
import tasks
import server/scenarios
import server/test_db
import ./scenes { Party, lines_in, need, short_tour, with_server }

with scenarios, Keys, keys.KeyChecks = scenes.test_keys()

test "an order leaves its gaps open, but they aren't ordered again" {
  with_server(() => {
    tour = short_tour()
    expect tour.engineer.get("/gaps").int_at("shows.0.gaps.0.not_yet_ordered") == 2
    id = tour.engineer.order(9500, "single_nights").int_at("orders.0.id")
    expect lines_in(tour.firm.get("/orders/{id}"), "lines")
      == ["2 SM58 04-01 to 04-01", "1 SM58 04-02 to 04-02", "2 SM58 04-20 to 04-20"]

    expect tour.engineer.missing() == ["2 Vocal", "1 Vocal", "2 Vocal"]
    expect tour.engineer.get("/gaps").int_at("shows.0.gaps.0.not_yet_ordered") == 0
    expect tour.engineer.order(0).text_at("code") == "nothing_to_order"

    _ = tour.venue.offer(tour.shows[1], [("SM58", 0)])
    expect tour.engineer.planned() == ["1 SM58 04-02 to 04-02"]
  })
}

test "an order is placed only at the total that the engineer saw, and keeps its prices" {
  with_server(() => {
    tour = short_tour()
    _ = tour.firm.quote([("SM58", 1600, 400)])
    expect tour.engineer.order(8000).text_at("code") == "plan_changed"
    expect tour.engineer.get("/orders").int_at("items.size") == 0

    id = tour.engineer.order_plan()
    _ = tour.firm.quote([("SM58", 9000, 9000)])
    expect tour.engineer.get("/orders/{id}").int_at("total_cents") == 8400
    expect test_db.rows("select distinct day_cents from rental_line") == [["400"]]
  })
}

test "each firm gets its own order, and can't see the other's" {
  with_server(() => {
    tour = short_tour()
    south = tour.engineer.invite("firm", "South")
    _ = south.quote([("M4", 5000, 0)])
    _ = tour.engineer.send_list([need("Vocal", 2, ["SM58"]), need("Wedge", 3, ["M4"], "monitor")])
    norths = tour.engineer.order_plan()

    listed = south.get("/orders")
    expect listed.int_at("items.size") == 1
    expect lines_in(south.get("/orders/{listed.int_at("items.0.id")}"), "lines")
      == ["3 M4 04-01 to 04-20"]
    expect south.get("/orders/{norths}").status() == 404
    expect tour.venue.get("/orders/{norths}").status() == 403
  })
}

test "a firm's orders come in pages, oldest first" {
  with_server(() => {
    tour = scenes.april_tour(1, 0)
    orders = ["2035-04-01", "2035-04-11", "2035-04-21"].map(date => {
      _ = tour.engineer.book(tour.venue, date)
      tour.engineer.order_plan()
    })

    first = tour.firm.get("/orders?limit=2")
    expect first.int_at("items.size") == 2
    expect first.int_at("items.0.id") == orders[0] and first.int_at("items.1.id") == orders[1]

    last = tour.firm.get("/orders?limit=2&after={first.text_at("next")}")
    expect last.int_at("items.size") == 1 and last.int_at("items.0.id") == orders[2]
    expect not last.body.contains("next")
  })
}

test "when two engineers order at once, only one order is placed" {
  set_time_limit(5m)
  with_server(() => {
    tour = short_tour()
    engineers = [tour.engineer, scenes.appoint(tour.engineer.tour, "bo")]
    statuses =
      simulate(only: [], () => tasks.map_index(2, at => engineers[at].order(8000).status()))
    expect statuses.sorted() == [201, 409]
    expect tour.firm.get("/orders").int_at("items.size") == 1
  })
}

// Such a line could never be answered, and its gap would never be ordered elsewhere.
test "a firm that's shut out as an order is placed is left with no open line" {
  set_time_limit(5m)
  with_server(() => {
    tour = short_tour()
    statuses = simulate(only: [], () => tasks.map_index(2, at => {
      reply = if at == 0 {
        tour.engineer.order(8000)
      } else {
        tour.engineer.delete("/parties/{tour.firm.id}/token")
      }

      reply.status()
    }))

    expect statuses == [201, 204] or statuses == [409, 204]
    expect tour.engineer.get("/orders").int_at("items.size")
      == if statuses[0] == 201 { 1 } else { 0 }
    expect tour.engineer.get("/plan").int_at("unrentable.size") == 3
  })
}

test "a retry doesn't order twice, even if a reply is lost" {
  set_time_limit(5m)
  with_server(() => {
    tour = short_tour()
    engineer = Party {
      ..copy tour.engineer,
      client: tour.engineer.client.with_header("idempotency-key", "k"),
    }

    _ = simulate(only: [:lost_reply], () => engineer.order(8000))
    expect engineer.order(8000).status() == 201
    expect tour.firm.get("/orders").int_at("items.size") == 1
  })
}

// None of these changes the plan. The venue has a wedge at each show, and South is dearer than
// North.
type Aside =
  | spare_wedges(show: Pick, units: Pick)
  | unlisted_offer(show: Pick, units: Pick)
  | rival_rate(markup: Pick)
  | other_rate(is_listed: Bool, cents: Pick)
  | shut_out_rival

type Pick = Size where it <= 2

fn Aside.write(self, tour: scenes.Tour, south: Party) {
  _ = match self {
    :spare_wedges(show, units) => tour.venue.offer(tour.shows[show], [("M4", 1 + units)])
    :unlisted_offer(show, units) => tour.venue.offer(tour.shows[show], [("D112", units)])
    :rival_rate(markup) => south.quote([("SM58", 2000 + markup, 400)])
    :other_rate(is_listed, cents) => {
      tour.firm.quote([("sm58", 1500, 400), (if is_listed { "M4" } else { "D112" }, cents, 0)])
    }
    :shut_out_rival => tour.engineer.delete("/parties/{south.id}/token")
  }
}

test "writes that leave the plan as it was never block its order" (asides: [Aside; 3]) {
  set_time_limit(5m)
  with_server(() => {
    tour = short_tour()
    south = tour.engineer.invite("firm", "South")
    _ = south.quote([("SM58", 3000, 400)])
    _ = tour.engineer.send_list([need("Vocal", 2, ["SM58"]), need("Wedge", 1, ["M4"], "monitor")])
    for show in tour.shows { _ = tour.venue.offer(show, [("M4", 1)]) }

    (reply, _) = simulate(
      only: [],
      () => tasks.all(
        () => tour.engineer.order(8000),
        () => {
          for aside in asides { aside.write(tour, south) }
        },
      ),
    )

    expect reply.status() == 201
  })
}
