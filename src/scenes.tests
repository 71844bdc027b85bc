// Helpers for tests that run the real server beside an empty database, on a simulated network. Its
// clock starts on 2027-03-01.
import json { Json }
import keys { FakeKeys }
import sql
import server/db { Schema }
import server/scenarios { Reply, TestClient, as_user }
import server/test_db
import ./database
import ./main

const admin_token: Str = "the admin's token for tests"

// The test database accepts any client, so its password is empty.
pub fn test_keys() -> FakeKeys {
  FakeKeys.with_keys([("DATABASE_URL", "".bytes), ("ADMIN_TOKEN", admin_token.bytes)])
}

pub fn with_server(scene: fn()) { test_db.run(main.main, database.Migrations.steps, scene) }

// The server starts on a database that an older build left, with these rows. That build had the
// migrations before the first one whose SQL has the text `lacks`, since a step's name is private.
pub fn with_old_database(lacks: Str, inserts: [Sql], scene: fn()) {
  steps = database.Migrations.steps
  count = steps.find_where(step => step.statement().with_placeholders().contains(lacks))
    else panic("some migration has that text")
  test_db.run(main.main, steps[..count], inserts: inserts, scene)
}

// Each table numbers its rows from a different start. A test that makes up its own requests knows
// an id only by its value, and would otherwise take order 1 for tour 1.
pub fn with_distinct_ids(scene: fn()) {
  test_db.run(
    main.main,
    database.Migrations.steps,
    inserts: [
      "select setval('tour_id_seq', 10000000)",
      "select setval('party_id_seq', 20000000)",
      "select setval('show_id_seq', 30000000)",
      "select setval('rental_order_id_seq', 40000000)",
      "select setval('rental_line_id_seq', 50000000)",
    ],
    scene,
  )
}

pub fn with_token(name: Str, token: Str) -> TestClient {
  as_user(name).with_header("authorization", "Bearer {token}")
}

pub fn admin() -> TestClient { with_token("admin", admin_token) }

// A party to a tour. Its methods take a path under that tour's.
pub data Party { id: Int, tour: Text, client: TestClient }

pub fn Party.get(self, path: Str) -> Reply { @client.get(@tour + path) }
pub fn Party.post(self, path: Str, body: Str) -> Reply { @client.post(@tour + path, body) }
pub fn Party.put(self, path: Str, body: Str) -> Reply { @client.put(@tour + path, body) }
pub fn Party.patch(self, path: Str, body: Str) -> Reply { @client.patch(@tour + path, body) }
pub fn Party.delete(self, path: Str) -> Reply { @client.delete(@tour + path) }

// A party to tour 1 whose row the test inserted, with its name as its token.
pub fn old_party(id: Int, name: Str) -> Party {
  Party { id, tour: "/tours/1", client: with_token(name, name) }
}

fn party_from(added: Reply, tour: Str, name: Str) -> Party {
  Party { id: added.int_at("id"), tour, client: with_token(name, added.text_at("token")) }
}

// Opens a tour, and returns its engineer.
pub fn open_tour(name: Str = "ann") -> Party {
  id = admin().post("/tours", json.object().put("name", name).finish()).int_at("id")
  appoint("/tours/{id}", name)
}

// `tour` is the tour's path.
pub fn appoint(tour: Str, name: Str) -> Party {
  party_from(admin().post("{tour}/engineers", json.object().put("name", name).finish()), tour, name)
}

pub fn Party.invite(self, role: Str, name: Str) -> Party {
  body = json.object().put("name", name).put("role", role).finish()
  party_from(@post("/parties", body), @tour, name)
}

// Returns the other party with its new token.
pub fn Party.reissue(self, other: Party) -> Party {
  token = @post("/parties/{other.id}/token", "").text_at("token")
  Party { ..other, client: with_token(other.client.name, token) }
}

pub fn Party.shut_out(self, other: Party) {
  expect @delete("/parties/{other.id}/token").status() == 204
}

pub data Need is Json {
  label: Text,
  kind: Text,
  quantity: Int,
  model: Text,
  alternatives: List<Text>,
}

// The first of `models` is the one that's wanted, and the rest are its alternatives.
pub fn need(label: Str, quantity: Int, models: [Str], kind: Str = "microphone") -> Need {
  Need {
    label,
    kind,
    quantity,
    model: models[0],
    alternatives: models[1..].map(model => "{model}"),
  }
}

pub fn Party.send_list(self, needs: [Need]) -> Reply {
  @put("/list", json.object().put("needs", needs).finish())
}

pub fn Party.book(self, venue: Party, date: Str) -> Reply {
  @post("/shows", json.object().put("date", date).put("venue_id", venue.id).finish())
}

data Move is Json { date: Text?, venue_id: Int? }

pub fn Party.move(self, show: Int, date: Str? = none, venue_id: Int? = none) -> Reply {
  @patch("/shows/{show}", json.encode(Move { date, venue_id }))
}

data Offer is Json { model: Text, quantity: Int }

pub fn Party.offer(self, show: Int, items: [(Str, Int)]) -> Reply {
  offers = items.map(((model, quantity)) => Offer { model, quantity })
  @patch("/shows/{show}/offers", json.object().put("offers", offers).finish())
}

// Returns a line for each date, such as "8 Desk, 2 Wedge".
pub fn Party.missing(self) -> List<Text> {
  report = @get("/gaps")
  List.filled_by(report.int_at("shows.size"), show => {
    List
      .filled_by(report.int_at("shows.{show}.gaps.size"), at => {
        gap = "shows.{show}.gaps.{at}"
        "{report.int_at("{gap}.missing")} {report.text_at("{gap}.label")}"
      })
      .join(", ")
  })
}

data Rate is Json { model: Text, handling_cents: Int, day_cents: Int }

pub fn Party.quote(self, prices: [(Str, Int, Int)]) -> Reply {
  rates =
    prices.map(((model, handling_cents, day_cents)) => Rate { model, handling_cents, day_cents })
  @put("/rates", json.object().put("rates", rates).finish())
}

pub data Tour { engineer: Party, venue: Party, firm: Party, shows: List<Int> }

// Two vocal microphones are needed on April 1, 2 and 20, and the venue has one on the 2nd. The firm
// charges $15 for handling, and $4 a day.
pub fn short_tour() -> Tour {
  engineer = open_tour()
  (venue, firm) = (engineer.invite("venue", "Paradiso"), engineer.invite("firm", "North"))
  shows =
    ["2027-04-01", "2027-04-02", "2027-04-20"].map(date => engineer.book(venue, date).int_at("id"))
  _ = engineer.send_list([need("Vocal", 2, ["SM58"])])
  _ = venue.offer(shows[1], [("SM58", 1)])
  _ = firm.quote([("sm58", 1500, 400)])
  Tour { engineer, venue, firm, shows }
}

// The list is some SM58s, and the venue has none. The firm charges $10 for handling, and $5 a day.
pub fn tour_on(take engineer: Party, units: Int, dates: [Text]) -> Tour {
  (venue, firm) = (engineer.invite("venue", "Hall"), engineer.invite("firm", "North"))
  shows = dates.map(date => engineer.book(venue, date).int_at("id"))
  _ = engineer.send_list([need("Vocal", units, ["SM58"])])
  _ = firm.quote([("SM58", 1000, 500)])
  Tour { engineer, venue, firm, shows }
}

// The same, with a show on each of the first days of April 2035.
pub fn april_tour(units: Int, days: Size, take engineer: Party? = none) -> Tour {
  tour_on(engineer else open_tour(), units, List.filled_by(days, at => "2035-04-0{at + 1}"))
}

// Sets how many SM58s the venue has at each show.
pub fn Tour.offer_each(self, units: [Int]) {
  for at, show in @shows {
    expect @venue.offer(show, [("SM58", units[at])]).status() == 204
  }
}

// Orders the cheapest plan, has the firm confirm all of it, and returns its total.
pub fn Tour.order_and_confirm(self) -> Int {
  order = @firm.get("/orders/{@engineer.order_plan()}")
  for at in 0..order.int_at("lines.size") {
    (id, quantity) = (order.int_at("lines.{at}.id"), order.int_at("lines.{at}.quantity"))
    expect @firm.answer(id, quantity).status() == 204
  }

  order.int_at("total_cents")
}

// Describes each of the rental lines at `path`, as in "2 SM58 04-01 to 04-02".
pub fn lines_in(reply: Reply, path: Str) -> List<Text> {
  List.filled_by(reply.int_at("{path}.size"), at => {
    (model, quantity) = (reply.text_at("{path}.{at}.model"), reply.int_at("{path}.{at}.quantity"))
    (first, last) = (reply.text_at("{path}.{at}.first_day"), reply.text_at("{path}.{at}.last_day"))
    "{quantity} {model} {first.last_bytes(5)} to {last.last_bytes(5)}"
  })
}

// Describes each of the parts at `path`, as in "2 from 04-01 to 04-02 at 2000".
pub fn parts_in(reply: Reply, path: Str) -> List<Text> {
  List.filled_by(reply.int_at("{path}.size"), at => {
    (quantity, cents) =
      (reply.int_at("{path}.{at}.quantity"), reply.int_at("{path}.{at}.unit_cents"))
    (first, last) = (reply.text_at("{path}.{at}.first_day"), reply.text_at("{path}.{at}.last_day"))
    "{quantity} from {first.last_bytes(5)} to {last.last_bytes(5)} at {cents}"
  })
}

pub fn Party.planned(self) -> List<Text> { lines_in(@get("/plan"), "cheapest.lines") }

pub fn Party.order(self, total_cents: Int, approach: Str = "cheapest") -> Reply {
  @post("/orders", json.object().put("approach", approach).put("total_cents", total_cents).finish())
}

// Orders the cheapest plan, and returns the first order's id.
pub fn Party.order_plan(self) -> Int {
  @order(@get("/plan").int_at("cheapest.total_cents")).int_at("orders.0.id")
}

pub fn Party.line_ids(self, order: Int) -> List<Int> {
  reply = @get("/orders/{order}")
  List.filled_by(reply.int_at("lines.size"), at => reply.int_at("lines.{at}.id"))
}

pub fn Party.answer(self, line: Int, confirmed: Int) -> Reply {
  @put("/lines/{line}/answer", json.object().put("confirmed", confirmed).finish())
}

// Describes each line of a surplus, as in "line 2 saves 1500, releases 1, keeps []".
pub fn surplus_in(reply: Reply) -> List<Text> {
  List.filled_by(reply.int_at("lines.size"), at => {
    (id, cents) = (reply.int_at("lines.{at}.line_id"), reply.int_at("lines.{at}.saving_cents"))
    (released, kept) = (reply.int_at("lines.{at}.released"), parts_in(reply, "lines.{at}.parts"))
    "line {id} saves {cents}, releases {released}, keeps [{kept.join(", ")}]"
  })
}

pub fn Party.surplus(self) -> List<Text> { surplus_in(@get("/surplus")) }
pub fn Party.saving(self) -> Int { @get("/surplus").int_at("saving_cents") }

pub fn Party.give_back(self, saving_cents: Int, line_ids: List<Int>? = none) -> Reply {
  var body = json.object().put("saving_cents", saving_cents)
  if line_ids is some(ids) { body = body.put("line_ids", ids) }
  @post("/releases", body.finish())
}
