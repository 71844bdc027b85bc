import keys
import server/scenarios { Reply }
import server/test_db
import ./database
import ./main
import ./scenes { Tour, april_tour, lines_in, need, old_party, with_server }

with scenarios, Keys, keys.KeyChecks = scenes.test_keys()

const pasted: Str = "Beta\u{a0}58A"

fn expect_retyping(reply: Reply, field: Str) {
  expect reply.status() == 400 and reply.text_at("field") == field
  expect reply.text_at("error").lower_ascii().contains("retype")
}

// Returns the list, the rates and the first show's offers.
fn Tour.saved(self) -> List<Text> {
  ["/list", "/rates", "/shows/1/offers"].map(path => "{path}").map(path => @engineer.get(path).body)
}

// Sends the name in each place that takes a model, after a good one.
fn Tour.expect_refused(self, model: Str) {
  before = @saved()
  snare = need("Snare", 1, ["SM57"])
  expect_retyping(@venue.offer(1, [("SM57", 1), (model, 1)]), "offers[1].model")
  expect_retyping(@engineer.send_list([snare, need("Vocal", 1, [model])]), "needs[1].model")
  expect_retyping(
    @engineer.send_list([snare, need("Vocal", 1, ["e835", "e935", model])]),
    "needs[1].alternatives[1]",
  )
  expect_retyping(@firm.quote([("SM57", 1, 1), (model, 1, 1)]), "rates[1].model")
  expect @saved() == before
}

test "a model's name that only looks like the listed one is refused, and nothing is saved" {
  with_server(() => {
    tour = april_tour(1, 1)
    _ = tour.engineer.send_list([need("Vocal", 1, ["Beta 58A"])])
    for model in [pasted, "Beta\u{202f}58A", "SM58\u{200b}"] { tour.expect_refused(model) }

    expect tour.venue.offer(1, [("Røde NT5", 1)]).status() == 204
    expect tour.engineer.missing() == ["1 Vocal"]
    expect tour.venue.offer(1, [("beta 58a\u{a0}", 1)]).status() == 204
    expect tour.engineer.missing() == [""]

    // The venue would think that it had withdrawn the item, and the crew that it was coming.
    expect_retyping(tour.venue.offer(1, [(pasted, 0)]), "offers[0].model")
  })
}

test "a model's name that was saved with a no-break space is read, matched and withdrawn" {
  inserts: List<Sql> = [
    "insert into tour (name) values ('Spring')",
    """
      insert into party (tour_id, role, name, token_hash) values
        (1, 'engineer', 'ann', sha256('ann')),
        (1, 'venue', 'hall', sha256('hall')),
        (1, 'firm', 'north', sha256('north'))
      """,
    """
      insert into need values
        (1, 0, 'Vocal', 'microphone', 3, 'Beta\u{a0}58A', array['SM58\u{200b}'])
      """,
    "insert into show (tour_id, date, venue_id) values (1, '2035-04-01', 2)",
    "insert into offer values (1, 'beta\u{a0}58a', 'Beta\u{a0}58A', 1)",
    "insert into rate values (1, 3, 'beta\u{a0}58a', 'Beta\u{a0}58A', 1000, 500)",
    "insert into rental_order (tour_id, firm_id) values (1, 3)",
    """
      insert into rental_line
        (order_id, model_key, model, first_day, last_day, quantity, unit_cents, day_cents)
      values (1, 'beta\u{a0}58a', 'Beta\u{a0}58A', '2035-04-01', '2035-04-01', 1, 1500, 500)
      """,
    "update rental_line set confirmed = 1",
  ]

  test_db.run(main.main, database.Migrations.steps, inserts: inserts, () => {
    (ann, hall, north) = (old_party(1, "ann"), old_party(2, "hall"), old_party(3, "north"))
    expect ann.get("/list").text_at("needs.0.model") == pasted
    expect ann.get("/list").text_at("needs.0.alternatives.0") == "SM58\u{200b}"
    expect ann.get("/shows/1/offers").text_at("offers.0.model") == pasted
    expect ann.get("/rates").text_at("rates.0.model") == pasted
    expect lines_in(ann.get("/orders/1"), "lines") == ["1 {pasted} 04-01 to 04-01"]
    expect ann.missing() == ["1 Vocal"] and ann.order(1500).status() == 201

    expect_retyping(hall.offer(1, [(pasted, 1)]), "offers[0].model")
    expect hall.offer(1, [(pasted, 0)]).status() == 204
    expect ann.missing() == ["2 Vocal"]
    expect ann.get("/gaps").int_at("shows.0.gaps.0.not_yet_ordered") == 1

    expect_retyping(north.quote([(pasted, 1000, 500)]), "rates[0].model")
    expect north.quote([("Beta 58A", 1000, 500)]).status() == 204
    expect ann.send_list([need("Vocal", 3, ["Beta 58A"])]).status() == 204
  })
}

// These are the spaces, apart from the ordinary one and those that no name may have.
const other_spaces: Str = "\u{a0}\u{1680}\u{2000}\u{2001}\u{2002}\u{2003}\u{2004}\u{2005}\u{2006}\u{2007}\u{2008}\u{2009}\u{200a}\u{202f}\u{205f}\u{3000}"
const invisibles: Str = "\u{ad}\u{200b}\u{200c}\u{200d}\u{2060}\u{feff}"

test "a model's name can have any character that a label can, but an invisible one or an odd space" {
  for code in u32(0)..0x1_0000 {
    char = Char.of(code) else continue
    is_allowed = Name.of("{char}SM58") is not none and not invisibles.chars.has(char)
    expect (Model.of("{char}SM58") is not none) == is_allowed
    expect (Model.of("SM58{char} ") is not none) == is_allowed
    expect (Model.of("SM{char}58") is not none) == (is_allowed and not other_spaces.chars.has(char))
  }
}

test "each route refuses each such character in a model's name, and allows it in other names" {
  with_server(() => {
    tour = april_tour(1, 1)
    for char in "{other_spaces}\t\n".chars { tour.expect_refused("SM{char}58") }
    for char in invisibles.chars { tour.expect_refused("{char}SM58") }

    name = "Lead{other_spaces}{invisibles}vocal"
    padded = "{other_spaces}SM58{other_spaces}"
    expect tour.engineer.send_list([need(name, 1, [padded])]).status() == 204
    expect tour.engineer.invite("firm", name).quote([(padded, 1, 1)]).status() == 204
    expect tour.engineer.get("/plan").int_at("cheapest.total_cents") == 2
  })
}

fn numbered_models(count: Size) -> List<Text> { List.filled_by(count, at => "model {at}") }

// `send` makes a request in which the field has the given size.
fn Tour.expect_limit(self, field: Str, most: Size, send: fn(Size) -> Reply) {
  before = @saved()
  refused = send(most + 1)
  expect refused.status() == 400 and refused.text_at("field") == field and @saved() == before
  expect send(most).status() == 204
}

test "a list, a price list or an offer can be at each limit, but not past it" {
  with_server(() => {
    tour = april_tour(1, 1)
    engineer = tour.engineer
    tour.expect_limit("needs", 100, count => {
      engineer.send_list(numbered_models(count).map(model => need(model, 1, [model])))
    })

    tour.expect_limit("needs[0].alternatives", 7, count => {
      engineer.send_list([need("Vocal", 1, numbered_models(1 + count).map(model => model[..]))])
    })

    tour.expect_limit("needs[0].quantity", 999, units => {
      engineer.send_list([need("Vocal", units, ["SM58"])])
    })

    tour.expect_limit("rates", 800, count => {
      tour.firm.quote(numbered_models(count).map(model => (model[..], 1, 1)))
    })

    tour.expect_limit("offers[0].quantity", 9999, units => tour.venue.offer(1, [("SM58", units)]))
  })
}
