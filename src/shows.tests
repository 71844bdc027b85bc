import keys
import server/scenarios
import ./scenes { open_tour, with_server }

with scenarios, Keys, keys.KeyChecks = scenes.test_keys()

test "shows are listed by date, and a venue sees only its own" {
  with_server(() => {
    engineer = open_tour()
    (paradiso, vega) = (engineer.invite("venue", "Paradiso"), engineer.invite("venue", "Vega"))
    later = engineer.book(paradiso, "2027-04-03").int_at("id")
    _ = engineer.book(vega, "2027-04-01")

    expect engineer.get("/shows").text_at("shows.0.venue") == "Vega"
    expect paradiso.get("/shows").json_at("shows")
      == `[{"id":1,"date":"2027-04-03","venue_id":2,"venue":"Paradiso"}]`

    expect engineer.delete("/shows/{later}").status() == 204
    expect paradiso.get("/shows").int_at("shows.size") == 0
  })
}

test "a show needs a free date, and a venue of this tour" {
  with_server(() => {
    engineer = open_tour()
    venue = engineer.invite("venue", "Paradiso")
    expect engineer.book(venue, "2027-04-01").status() == 201
    expect engineer.book(venue, "2027-04-01").text_at("code") == "date_taken"
    expect engineer.book(venue, each("2027-02-30", "0000-01-01")).status() == 400

    for other in [engineer.invite("firm", "Hire"), open_tour("bo").invite("venue", "Vega")] {
      expect engineer.book(other, "2027-04-02").text_at("code") == "unknown_venue"
    }
  })
}
