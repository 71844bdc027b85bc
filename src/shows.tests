import keys
import tasks
import server/scenarios
import server/test_db
import ./scenes { Party, april_tour, open_tour, tour_on, with_old_database, with_server }

with scenarios, Keys, keys.KeyChecks = scenes.test_keys()

test "shows are listed by date, and a venue sees only its own" {
  with_server(() => {
    engineer = open_tour()
    (paradiso, vega) = (engineer.invite("venue", "Paradiso"), engineer.invite("venue", "Vega"))
    later = engineer.book(paradiso, "2027-04-03").int_at("id")
    _ = engineer.book(vega, "2027-04-01")

    expect engineer.get("/shows").text_at("shows.0.venue") == "Vega"
    expect paradiso.get("/shows").json_at("shows")
      == `[{"id":1,"date":"2027-04-03","venue_id":2,"venue":"Paradiso"}]`

    expect engineer.delete("/shows/{later}").status() == 204
    expect paradiso.get("/shows").int_at("shows.size") == 0
  })
}

test "a show needs a free date, and a venue of this tour" {
  with_server(() => {
    engineer = open_tour()
    venue = engineer.invite("venue", "Paradiso")
    expect engineer.book(venue, "2027-04-01").status() == 201
    expect engineer.book(venue, "2027-04-01").text_at("code") == "date_taken"
    expect engineer.book(venue, each("2027-02-30", "0000-01-01")).status() == 400

    for other in [engineer.invite("firm", "Hire"), open_tour("bo").invite("venue", "Vega")] {
      expect engineer.book(other, "2027-04-02").text_at("code") == "unknown_venue"
    }
  })
}

// Describes each show, as in "1 on 04-01 at Hall".
fn Party.shows(self) -> List<Text> {
  listed = @get("/shows")
  List.filled_by(listed.int_at("shows.size"), at => {
    (date, venue) = (listed.text_at("shows.{at}.date"), listed.text_at("shows.{at}.venue"))
    "{listed.int_at("shows.{at}.id")} on {date.last_bytes(5)} at {venue}"
  })
}

test "a show that moves to another date keeps its id and its venue's reply" {
  with_server(() => {
    tour = april_tour(2, 1)
    tour.offer_each([1])
    moved = tour.engineer.move(1, "2035-04-04")
    expect moved.status() == 200
    expect moved.body == `{"id":1,"date":"2035-04-04","venue_id":2,"venue":"Hall"}`
    expect tour.venue.get("/shows").json_at("shows") == "[{moved.body}]"
    expect tour.venue.get("/shows/1/offers").json_at("offers") == `[{"model":"SM58","quantity":1}]`
    expect tour.engineer.missing() == ["1 Vocal"]

    expect tour.engineer.book(tour.venue, "2035-04-01").status() == 201
    expect tour.engineer.missing() == ["2 Vocal", "1 Vocal"]
    tour.offer_each([0])
    expect tour.engineer.missing() == ["2 Vocal", "2 Vocal"]
  })
}

test "rented gear keeps its dates when a show moves away, and serves it when it moves back" {
  with_server(() => {
    tour = april_tour(1, 3)
    engineer = tour.engineer
    expect tour.order_and_confirm() == 2500
    order = engineer.get("/orders/1").body

    expect engineer.move(3, "2035-04-10").status() == 200
    expect engineer.get("/orders/1").body == order
    expect engineer.missing() == ["", "", "1 Vocal"]
    expect engineer.get("/gaps").int_at("shows.2.gaps.0.not_yet_ordered") == 1
    expect engineer.get("/shows/3/assignment").int_at("needs.0.missing") == 1
    expect engineer.get("/plan").int_at("cheapest.total_cents") == 1500
    expect engineer.surplus()
      == ["line 1 saves 500, releases 0, keeps [1 from 04-01 to 04-02 at 2000]"]

    expect engineer.move(3, "2035-04-03").status() == 200
    expect engineer.missing() == ["", "", ""] and engineer.planned().is_empty()
    expect engineer.saving() == 0 and engineer.get("/orders/1").body == order
  })
}

test "a show that moves between two others is listed there, and uses their gear" {
  with_server(() => {
    tour = tour_on(open_tour(), 1, ["2035-04-01", "2035-04-03", "2035-04-20"])
    expect tour.order_and_confirm() == 4000
    expect tour.engineer.move(3, "2035-04-02").status() == 200

    expect tour.engineer.shows()
      == ["1 on 04-01 at Hall", "3 on 04-02 at Hall", "2 on 04-03 at Hall"]
    expect tour.engineer.get("/gaps").int_at("shows.1.show_id") == 3
    expect tour.engineer.missing() == ["", "", ""]
    expect tour.engineer.surplus() == ["line 2 saves 1500, releases 1, keeps []"]
  })
}

test "a show that moves to another venue is that venue's alone" {
  with_server(() => {
    tour = april_tour(1, 1)
    club = tour.engineer.invite("venue", "Club")
    moved = tour.engineer.move(1, "2035-04-02", club.id)
    expect moved.status() == 200
    expect moved.body == `{"id":1,"date":"2035-04-02","venue_id":4,"venue":"Club"}`

    expect tour.venue.shows().is_empty() and tour.venue.offer(1, [("SM58", 1)]).status() == 404
    expect tour.venue.get("/shows/1/offers").status() == 404
    expect club.shows() == ["1 on 04-02 at Club"] and club.offer(1, [("SM58", 1)]).status() == 204
    expect tour.engineer.missing() == [""]
  })
}

test "a reply doesn't go to another venue with its show, or come back with it" {
  with_server(() => {
    tour = april_tour(1, 2)
    (engineer, club) = (tour.engineer, tour.engineer.invite("venue", "Club"))
    tour.offer_each([1, 1])
    expect engineer.move(2, "2035-04-03", tour.venue.id).status() == 200

    expect engineer.move(1, venue_id: club.id).status() == 200
    expect engineer.shows() == ["1 on 04-01 at Club", "2 on 04-03 at Hall"]
    expect club.get("/shows/1/offers").json_at("offers") == "[]"
    expect engineer.missing() == ["1 Vocal", ""]

    _ = club.offer(1, [("SM58", 1)])
    expect engineer.move(1, venue_id: tour.venue.id).status() == 200
    expect tour.venue.get("/shows/1/offers").json_at("offers") == "[]"
    expect engineer.missing() == ["1 Vocal", ""]
  })
}

fn stored_shows() -> List<List<Text?>> {
  test_db.rows("select * from show left join offer on show_id = show.id order by show.id")
}

test "a move that's refused, or has the show's own values, changes nothing" {
  with_server(() => {
    tour = april_tour(1, 2)
    (engineer, club) = (tour.engineer, tour.engineer.invite("venue", "Club"))
    other = april_tour(1, 1, open_tour("bo"))
    tour.offer_each([1, 1])
    before = stored_shows()

    taken = engineer.move(1, "2035-04-02", club.id)
    expect taken.status() == 409 and taken.text_at("code") == "date_taken"
    for id in [tour.firm.id, engineer.id, other.venue.id, 99] {
      unknown = engineer.move(1, "2035-04-05", id)
      expect unknown.status() == 400 and unknown.text_at("code") == "unknown_venue"
    }

    for date in ["2035-02-30", "0000-01-01"] { expect engineer.move(1, date).status() == 400 }
    for body in [`{}`, `{"date":null,"venue_id":4}`, `{"date":"2035-04-05","venue_id":null}`] {
      expect engineer.patch("/shows/1", body).status() == 400
    }

    for party in [engineer.invite("manager", "Mo"), tour.venue, tour.firm] {
      expect party.move(1, "2035-04-05").status() == 403 and party.move(1).status() == 403
    }

    for id in [other.shows[0], 99] { expect engineer.move(id, "2035-04-05").status() == 404 }

    same = engineer.move(1, "2035-04-01")
    expect same.status() == 200 and same.body == engineer.get("/shows").json_at("shows.0")
    expect engineer.move(1, venue_id: tour.venue.id).body == same.body
    expect engineer.move(1, "2035-04-01", tour.venue.id).body == same.body
    expect stored_shows() == before
  })
}

test "a retry is told of its move, and doesn't make it again" {
  with_server(() => {
    tour = april_tour(1, 1)
    club = tour.engineer.invite("venue", "Club")
    engineer = Party {
      ..copy tour.engineer,
      client: tour.engineer.client.with_header("idempotency-key", "k"),
    }

    first = engineer.move(1, venue_id: club.id)
    _ = tour.engineer.move(1, venue_id: tour.venue.id)
    expect first.status() == 200 and engineer.move(1, venue_id: club.id).body == first.body
    expect tour.engineer.shows() == ["1 on 04-01 at Hall"]
  })
}

test "an offer that races with a move never reaches the new venue" {
  set_time_limit(5m)
  with_server(() => {
    tour = april_tour(1, 1)
    club = tour.engineer.invite("venue", "Club")
    (moved, offered) = simulate(
      only: [],
      () => tasks.all(
        () => tour.engineer.move(1, venue_id: club.id),
        () => tour.venue.offer(1, [("SM58", 1)]),
      ),
    )

    expect (moved.status(), offered.status()) is (200, 204) | (200, 404)
    expect club.get("/shows/1/offers").json_at("offers") == "[]"
  })
}

test "a new date and a new venue that are sent at once are both kept" {
  set_time_limit(5m)
  with_server(() => {
    tour = april_tour(1, 1)
    club = tour.engineer.invite("venue", "Club")
    _ = simulate(
      only: [],
      () => tasks.all(
        () => tour.engineer.move(1, "2035-04-02"),
        () => tour.engineer.move(1, venue_id: club.id),
      ),
    )

    expect tour.engineer.shows() == ["1 on 04-02 at Club"]
  })
}

test "a show from before moves were counted can move, with its reply" {
  inserts: List<Sql> = [
    "insert into tour (name) values ('Spring')",
    "insert into party (tour_id, role, name) values (1, 'venue', 'Hall')",
    "insert into show (tour_id, date, venue_id) values (1, '2035-04-01', 1)",
    "insert into offer values (1, 'sm58', 'SM58', 1)",
  ]

  // The earlier schema also lacks the rule that a new venue has no offers.
  with_old_database(lacks: each("add released", "add moves"), inserts: inserts, () => {
    engineer = scenes.appoint("/tours/1", "ann")
    expect engineer.move(1, "2035-04-02").status() == 200
    expect engineer.shows() == ["1 on 04-02 at Hall"]
    expect engineer.get("/shows/1/offers").int_at("offers.0.quantity") == 1
  })
}

test "of eight shows that are moved to one date at once, only one moves" {
  with_server(() => {
    tour = april_tour(1, 8)
    var expected = tour.engineer.shows()
    replies = tasks.map_index(8, at => tour.engineer.move(tour.shows[at], "2035-04-20"))
    expect replies.count(reply => reply.status() == 409 and reply.contains("date_taken")) == 7

    winner = replies.find_where(reply => reply.status() == 200) else panic("one has moved")
    _ = expected.remove(winner)
    expect tour.engineer.shows() == expected + ["{tour.shows[winner]} on 04-20 at Hall"]
  })
}

test "a move that races with a booking leaves one show on that date" {
  set_time_limit(5m)
  with_server(() => {
    tour = april_tour(1, 1)
    (moved, booked) = simulate(
      only: [],
      () => tasks.all(
        () => tour.engineer.move(1, "2035-04-02"),
        () => tour.engineer.book(tour.venue, "2035-04-02"),
      ),
    )

    if moved.status() == 200 {
      expect booked.text_at("code") == "date_taken"
      expect tour.engineer.shows() == ["1 on 04-02 at Hall"]
    } else {
      expect moved.text_at("code") == "date_taken"
      expect tour.engineer.shows()
        == ["1 on 04-01 at Hall", "{booked.int_at("id")} on 04-02 at Hall"]
    }
  })
}
