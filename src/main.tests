// Tests of the whole server: who may call it, and what they may reach.
import server/access_test { Customer }
import server/request_search
import server/scenarios { anonymous }
import server/test_db
import ./scenes { Party, admin, need, open_tour, with_server, with_token }

with scenarios, Keys, KeyChecks = scenes.test_keys()

test "only the admin opens a tour, and it needs a name" {
  with_server(() => {
    expect admin().post("/tours", `{"name":"Spring"}`).int_at("id") == 1
    expect admin().get("/tours").text_at("items.0.name") == "Spring"
    expect admin().post("/tours", `{"name":" "}`).status() == 400
    expect anonymous().post("/tours", `{"name":"Spring"}`).status() == 401
    expect with_token("guess", "a wrong token, but long").post("/tours", "\{}").status() == 401
    expect open_tour().client.post("/tours", `{"name":"Spring"}`).status() == 403
  })
}

const for_everyone: Str = "/tours/:tour/list /tours/:tour/shows"

fn set_up_tour(name: Str) -> Customer { fill_tour(open_tour(name), name) }

fn fill_tour(engineer: Party, name: Str) -> Customer {
  manager = engineer.invite("manager", "{name} manager")
  venue = engineer.invite("venue", "{name} hall")
  firm = engineer.invite("firm", "{name} hire")
  rival_venue = engineer.invite("venue", "{name} club")
  rival_firm = engineer.invite("firm", "{name} rentals")
  spare = scenes.appoint(engineer.tour, "{name} spare")

  _ = engineer.send_list([need("{name} vocal", 3, ["{name} mic", "{name} other mic"])])
  shows = ["2027-04-01", "2027-04-02"].map(date => engineer.book(venue, date).int_at("id"))
  for show in shows { _ = venue.offer(show, [("{name} mic", 1)]) }

  _ = firm.quote([("{name} mic", 1000, 100)])
  _ = firm.answer(firm.line_ids(engineer.order_plan())[0], 2)
  _ = engineer.book(venue, "2027-04-03")
  second = engineer.order(3 * 1100, "single_nights").int_at("orders.0.id")

  // This leaves a gap that the same order would fill again.
  _ = engineer.delete("/lines/{engineer.line_ids(second)[0]}")
  _ = engineer.get("/orders?after={engineer.get("/orders?limit=1").text_at("next")}")

  // The first line has two confirmed units. One is given back, and the other could be.
  for show in shows { _ = venue.offer(show, [("{name} mic", 2)]) }
  expect engineer.give_back(1200).status() == 200
  for show in shows { _ = venue.offer(show, [("{name} mic", 3)]) }

  Customer {
    people: [
      engineer.client,
      manager.client,
      venue.client,
      firm.client,
      rival_venue.client,
      rival_firm.client,
    ],
    staff: [admin()],
    staff_only: ["/tours", "/tours/:tour/engineers"],
    refused: [
      (engineer.client, "PUT /tours/:tour/rates"),
      (engineer.client, "PUT /tours/:tour/lines/:id/answer"),
      (engineer.client, "PATCH /tours/:tour/shows/:id/offers"),
      (manager.client, "POST PUT PATCH DELETE /tours/:tour/*"),
      (venue.client, "POST PUT PATCH DELETE /tours/:tour/* except /tours/:tour/shows/:id/offers"),
      (venue.client, "GET /tours/:tour/* except {for_everyone} /tours/:tour/shows/:id/offers"),
      (
        firm.client,
        "POST PUT PATCH DELETE /tours/:tour/* except /tours/:tour/rates /tours/:tour/lines/:id/answer",
      ),
      (
        firm.client,
        "GET /tours/:tour/* except {for_everyone} /tours/:tour/rates /tours/:tour/orders/*",
      ),
    ],
    // Nobody speaks for a venue or a firm. The engineer can drop a show's offers, by removing it or
    // changing its venue.
    never_changes: [
      (
        [manager.client, firm.client, rival_venue.client],
        "select * from offer order by show_id, model_key",
      ),
      (
        [engineer.client, manager.client, venue.client, rival_firm.client],
        "select id, confirmed + released from rental_line where confirmed is not null order by id",
      ),
      // Only the engineer gives gear back.
      (
        [manager.client, venue.client, firm.client, rival_firm.client],
        "select id, quantity, released, kept_parts from rental_line order by id",
      ),
      (
        [engineer.client, manager.client, venue.client, rival_firm.client],
        "select * from rate where firm_id = {firm.id} order by model_key",
      ),
    ],
    leavers: [
      (
        spare.client,
        engineer.client.new_request("DELETE", "{spare.tour}/parties/{spare.id}/token", ""),
      ),
    ],
  }
}

// This finds each route by itself, and fails if one tour can see or change another's data.
test "each route keeps tours apart, and roles to their jobs" {
  set_time_limit(10m)
  access_test.run(scenes.with_distinct_ids, set_up_tour, [:untested(move)], test_db.rows)
}

// A move changes the plan, so beside one the set-up's order and release would stop working.
const move: Str = "PATCH /tours/:tour/shows/:id"

test "a move keeps tours apart, and roles to their jobs" {
  set_time_limit(10m)
  others = "/* except /tours/:tour/shows/:id /tours/:tour/shows"
  access_test.run(scenes.with_distinct_ids, set_up_tour, [:untested(others)], test_db.rows)
}

// The search replays its set-up. If that opened a tour, a replay would open another, and send the
// later requests there with tokens that get 404. So the tours are opened before it starts watching.
fn with_open_tours(scene: fn()) {
  scenes.with_distinct_ids(() => {
    for _ in access_test.names { _ = admin().post("/tours", `{"name":"Spring"}`) }
    scene()
  })
}

fn set_up_open_tour(name: Str) -> Customer {
  position = access_test.names.find(name) else panic("the search uses the access test's names")
  fill_tour(scenes.appoint("/tours/{10_000_001 + position}", name), name)
}

test "no sequence of requests gets a 500" (seed: request_search.Seed) {
  set_time_limit(10m)
  request_search.run(with_open_tours, seed, set_up_open_tour)
}
