// Rule 6 within one tour. The scene is played twice, and what Paradiso and North say is different
// each time. Their rivals Vega and South then try every route, and have to be told exactly the
// same.
import keys
import server/scenarios { Reply }
import server/two_worlds
import ./scenes { Party, need, open_tour, with_server }

with scenarios, Keys, keys.KeyChecks = scenes.test_keys()

data Rivals { engineer: Party, paradiso: Party, vega: Party, north: Party, south: Party, show: Int }

// Both venues have replied, and South has its rates in. `show` is Paradiso's.
fn rivals() -> Rivals {
  engineer = open_tour()
  (paradiso, vega) = (engineer.invite("venue", "Paradiso"), engineer.invite("venue", "Vega"))
  (north, south) = (engineer.invite("firm", "North"), engineer.invite("firm", "South"))
  _ = engineer.send_list([need("Vocal", 3, ["SM58"]), need("Wedge", 2, ["M4"], "monitor")])

  show = engineer.book(paradiso, "2027-04-01").int_at("id")
  _ = paradiso.offer(show, [("SM58", 1)])
  _ = vega.offer(engineer.book(vega, "2027-04-02").int_at("id"), [("SM58", 1)])
  _ = south.quote([("SM58", 3, 3), ("M4", 2, 2)])
  Rivals { engineer, paradiso, vega, north, south, show }
}

fn Party.first_line(self) -> Int { @line_ids(@get("/orders").int_at("items.0.id"))[0] }

// Which lines a firm wins has to depend on its rival's bid. So in both worlds North wins the SM58s,
// and South the M4s.
fn Rivals.north_wins_easily(self) -> Reply {
  _ = @north.quote([("SM58", 1, 1), ("M4", 5, 5)])
  _ = @engineer.order_plan()

  expect @north.answer(@north.first_line(), 2).status() == 204
  expect @north.quote([("SM58", 5, 5), ("M4", 1, 1)]).status() == 204
  @paradiso.offer(@show, [("SM58", 5), ("M4", 2)])
}

fn Rivals.north_wins_narrowly_and_backs_out(self) -> Reply {
  _ = @north.quote([("SM58", 2, 3), ("M4", 3, 2)])
  _ = @engineer.order_plan()

  expect @north.answer(@north.first_line(), 0).status() == 204
  expect @north.quote([]).status() == 204
  @paradiso.offer(@show, [("SM58", 0)])
}

// Every number in the scene is tried in every input, so it has only a few different ones.
test "nothing that a venue or a firm is told depends on a rival's replies or prices" {
  set_time_limit(10m)
  two_worlds.run(with_server, worlds => {
    tour = rivals()
    _ = worlds.secretly_either(
      owner: tour.engineer.client,
      outsiders: [tour.vega.client, tour.south.client],
      () => tour.north_wins_easily(),
      () => tour.north_wins_narrowly_and_backs_out(),
    )

    // North itself would be refused this in one world, and not in the other.
    expect tour.south.answer(tour.north.first_line(), 2).status() == 404
    expect tour.vega.offer(tour.show, [("SM58", 5)]).status() == 404

    // The plan's total is 0 in only one world, and a refusal mustn't say which.
    expect tour.south.order(0).status() == 403
    expect tour.south.give_back(0).status() == 403

    // They can still do their own jobs.
    expect tour.south.answer(tour.south.first_line(), 1).status() == 204
    expect tour.south.quote([]).status() == 204
    expect tour.south.quote([("SM58", 2, 2), ("M4", 2, 2)]).status() == 204
  })
}
