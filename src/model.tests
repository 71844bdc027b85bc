// Runs generated steps on the server and on a plain model of the rules in NOTES.md and README.md.
// The proofs start from values that have been read, and this covers how those are saved, read and
// sent.
import keys
import server/scenarios { Reply }
import ./scenes { Party, need, open_tour, with_server }

with scenarios, Keys, keys.KeyChecks = scenes.test_keys()

// Venues and firms don't spell a model as the list does.
table Gear | listed: Str | written: Str {
  sm58     | "SM58"      | "sm58 "
  e835     | "e835"      | "E835"
  d112     | "D112"      | " d112"
}

table Gig | booked_day: Int {
  first   | 1
  second  | 2
  third   | 4
}

fn april(day: Int) -> Text { "2027-04-{day.zero_pad(2)}" }

type Day = Int where 1 <= it <= 6
type Venue = paradiso | vega
type Firm = north | south
type Rider = rigid | flexible | tangled
type Few = Int where 0 <= it <= 3

data Want { quantity: Int, accepts: List<Gear> }

fn Rider.wants(self) -> List<Want> {
  match self {
    :rigid => [Want { quantity: 2, accepts: [:sm58] }]
    :flexible => [
      Want { quantity: 1, accepts: [:sm58, :e835] },
      Want { quantity: 2, accepts: [:sm58] },
    ]
    :tangled => [
      Want { quantity: 2, accepts: [:e835, :d112] },
      Want { quantity: 1, accepts: [:d112] },
      Want { quantity: 2, accepts: [:sm58, :e835] },
    ]
  }
}

type Step =
  | send_list(Rider)
  | offer(Gig, Gear, Few)
  | rebook(Gig)
  | move(Gig, Day?, Venue?)
  | quote(Firm, Gear, Few)
  | order_cheapest
  | order_single_nights
  | answer(Few, Few)
  | cancel(Few)
  | refuse_then_cancel(Few)
  | shut_out_or_let_in(Firm)
  | give_back_all
  | give_back_one(Few)
  | offer_then_give_back(Gig, Gear, Few)

type Steps = List<Step> where it.size <= 14

data Unit { first_day: Int, last_day: Int }

fn Unit.days(self) -> Int { @last_day - @first_day + 1 }

data Line {
  id: Int,
  order_id: Int,
  firm: Firm,
  gear: Gear,
  first_day: Int,
  last_day: Int,
  quantity: Int,
  day_cents: Int,
  units: List<Unit>,  // the confirmed ones, or all until it's answered, longest first
  confirmed: Int? = none,
  released: Int = 0,
  is_canceled: Bool = false,
}

fn Line.units_on(self, day: Int) -> Int {
  @units.count(unit => unit.first_day <= day <= unit.last_day)
}

fn Line.cancel(edit self) {
  @is_canceled = true
  @units = []
}

fn Line.unit_cents(self, unit: Unit) -> Int { handling_cents + @day_cents * unit.days() }
fn Line.cents(self) -> Int { @units.sum(unit => @unit_cents(unit)) }

fn Line.parts(self) -> List<Text> {
  @units.group_by(unit => unit).map((unit, same) => {
    (first, last) = (unit.first_day.zero_pad(2), unit.last_day.zero_pad(2))
    "{same.size} from 04-{first} to 04-{last} at {@unit_cents(unit)}"
  })
}

// ## The model

data Model {
  wants: List<Want> = [],
  days: List<Int> = Gig.all.map(gig => gig.booked_day),
  venues: List<Venue> = Gig.all.map(_ => Venue.paradiso),
  offers: Map<(Gig, Gear), Int> = Map(),
  day_cents: Map<(Firm, Gear), Int> = Map(),
  shut_out: List<Firm> = [],
  lines: List<Line> = [],
}

const handling_cents = 5

fn Model.day(self, gig: Gig) -> Int { @days[Int(gig)] }
fn Model.gigs_by_date(self) -> List<Gig> { Gig.all.sorted_by(gig => @day(gig)) }

fn Model.drop_offers(edit self, gig: Gig) {
  for gear in Gear.all { @offers[(gig, gear)] = 0 }
}

fn Model.lines_on(self, day: Int, gear: Gear) -> List<Line> {
  @lines.filter(
    line => not line.is_canceled and line.gear == gear and line.first_day <= day <= line.last_day
  )
}

fn Model.promised(self, gig: Gig) -> List<Int> {
  Gear.all.map(
    gear => (@offers.get((gig, gear)) else 0)
      + @lines_on(@day(gig), gear)
        .sum(line => if line.confirmed is none { 0 } else { line.units_on(@day(gig)) })
  )
}

fn Model.coming(self, gig: Gig) -> List<Int> {
  Gear.all.map(
    gear => (@offers.get((gig, gear)) else 0)
      + @lines_on(@day(gig), gear).sum(line => line.units_on(@day(gig)))
  )
}

fn Model.can_ask(self, firm: Firm, gear: Gear, day: Int) -> Bool {
  has_refused = @lines_on(day, gear)
    .any(line => line.firm == firm and (line.confirmed else line.quantity) < line.quantity)
  @day_cents.has((firm, gear)) and not @shut_out.has(firm) and not has_refused
}

// What the show would still lack if the band rented all that it could.
fn Model.unrentable(self, gig: Gig) -> Int {
  var plenty = @coming(gig)
  for gear in Gear.all {
    if Firm.all.any(firm => @can_ask(firm, gear, @day(gig))) { plenty[Int(gear)] += 100 }
  }

  missing(@wants, plenty).sum()
}

fn Model.gaps(self, gig: Gig) -> List<Int> {
  missing(@wants, @promised(gig)) + missing(@wants, @coming(gig))
}

// Returns the lines as they'd be with the whole surplus given back. No unit here has gone out yet,
// or is free.
fn Model.lines_kept(self) -> List<Line> {
  var turns = List<(Int, Unit)>(), after = copy self
  for at, line in @lines {
    for unit in line.units { turns.push((at, unit)) }
  }

  turns.sort_by(((at, unit)) => (unit.days(), -@lines[at].unit_cents(unit), -@lines[at].id))
  for (at, unit) in turns {
    _ = after.lines[at].units.remove(
      after.lines[at].units.find(unit) else panic("it's still there")
    )
    days = @gigs_by_date().filter(gig => after.gaps(gig) != @gaps(gig)).map(gig => @day(gig))
    edit line = after.lines[at]
    if days.first() is some(first_day) and days.last() is some(last_day) {
      line.units.push(Unit { first_day, last_day })
      line.units.sort_by(each => -each.days())
    } else {
      line.quantity -= 1
      line.confirmed = line.confirmed.map(units => units - 1)
      line.released += 1
    }
  }

  after.lines
}

// Tries every way to hand out the stock a unit at a time, and returns what each need lacks in the
// way that's best for the earliest needs.
fn missing(wants: [Want], stock: [Int]) -> List<Int> {
  want = wants.first() else return []
  if want.quantity == 0 { return [0] + missing(wants[1..], stock) }

  var best: List<Int> = [want.quantity] + missing(wants[1..], stock)
  for gear in want.accepts {
    if stock[Int(gear)] == 0 { continue }
    var rest = copy wants, left = copy stock
    rest[0].quantity -= 1
    left[Int(gear)] -= 1
    lacking = missing(rest, left)
    if lacking < best { best = lacking }
  }

  best
}

// ## Taking a step on both

data World {
  engineer: Party,
  venues: List<Party>,
  firms: List<Party>,
  shows: List<Int>,
  model: Model = Model {},
}

fn new_world() -> World {
  engineer = open_tour()
  venues = Venue.all.map(venue => engineer.invite("venue", venue.name))
  firms = Firm.all.map(firm => engineer.invite("firm", firm.name))
  shows = Gig.all.map(gig => engineer.book(venues[0], april(gig.booked_day)).int_at("id"))
  World { engineer, venues, firms, shows }
}

fn World.venue(self, gig: Gig) -> Party { @venues[Int(@model.venues[Int(gig)])] }

fn World.step(edit self, step: Step) {
  match step {
    :send_list(rider) => {
      wants = rider.wants()
      needs = List.filled_by(
        wants.size,
        at => need("need {at}", wants[at].quantity, wants[at].accepts.map(gear => gear.listed)),
      )
      expect @engineer.send_list(needs).status() == 204
      @model.wants = wants
    }
    :offer(gig, gear, quantity) => {
      expect @venue(gig).offer(@shows[Int(gig)], [(gear.written, quantity)]).status() == 204
      @model.offers[(gig, gear)] = quantity
    }
    :rebook(gig) => {
      expect @engineer.delete("/shows/{@shows[Int(gig)]}").status() == 204
      @shows[Int(gig)] = @engineer.book(@venue(gig), april(@model.day(gig))).int_at("id")
      @model.drop_offers(gig)
    }
    :move(gig, day, venue) => @move(gig, day, venue)
    :quote(firm, gear, cents) => @quote(firm, gear, cents)
    :order_cheapest => @order("cheapest")
    :order_single_nights => @order("single_nights")
    :answer(age, confirmed) => if @model.lines.size > age {
      @answer(@model.lines.size - 1 - age, confirmed)
    }
    :cancel(age) => if @model.lines.size > age {
      edit line = @model.lines[@model.lines.size - 1 - age]
      expect @engineer.delete("/lines/{line.id}").status() == 204
      line.cancel()
    }
    :refuse_then_cancel(age) => {
      @step(:answer(age, 0))
      @step(:cancel(age))
    }
    :shut_out_or_let_in(firm) => @shut_out_or_let_in(firm)
    :give_back_all => @give_back(none)
    :give_back_one(age) => if @model.lines.size > age { @give_back(@model.lines.size - 1 - age) }
    :offer_then_give_back(gig, gear, quantity) => {
      @step(:offer(gig, gear, quantity))
      @give_back(none)
    }
  }
}

fn World.move(edit self, gig: Gig, day: Day?, venue: Venue?) {
  expected = if day is none and venue is none {
    400
  } else if Gig.all.any(other => other != gig and @model.day(other) == day) {
    409
  } else {
    200
  }

  (date, venue_id) = (day.map(each => april(each)), venue.map(each => @venues[Int(each)].id))
  expect @engineer.move(@shows[Int(gig)], date, venue_id).status() == expected
  if expected == 200 {
    if day is some(new) { @model.days[Int(gig)] = new }
    if venue is some(new) and new != @model.venues[Int(gig)] {
      @model.venues[Int(gig)] = new
      @model.drop_offers(gig)
    }
  }

  @expect_same_orders()
}

// A price of 0 stands for taking the model off the price list.
fn World.quote(edit self, firm: Firm, gear: Gear, cents: Int) {
  if @model.shut_out.has(firm) { return }
  if cents == 0 {
    _ = @model.day_cents.swap_remove((firm, gear))
  } else {
    @model.day_cents[(firm, gear)] = cents * 2
  }

  prices = Gear.all.filter_map(
    each => (each.written, handling_cents, try @model.day_cents.get((firm, each)))
  )
  expect @firms[Int(firm)].quote(prices).status() == 204
}

fn World.answer(edit self, at: Int, confirmed: Int) {
  edit line = @model.lines[at]
  expected = if @model.shut_out.has(line.firm) {
    401
  } else if line.is_canceled {
    409
  } else if confirmed > line.quantity {
    400
  } else if confirmed > (line.confirmed else line.quantity) {
    409
  } else {
    204
  }

  expect @firms[Int(line.firm)].answer(line.id, confirmed).status() == expected
  if expected == 204 {
    line.confirmed = confirmed
    line.units.truncate(confirmed)
  }
}

// `only` is the position of the one line that's picked.
fn World.give_back(edit self, only: Int?) {
  before = copy @model
  var changes = List<Text>(), saving = 0
  for at, kept in before.lines_kept() {
    line = before.lines[at]
    if kept == line or (only else at) != at { continue }
    (cents, released) = (line.cents() - kept.cents(), kept.released - line.released)
    changes.push(
      "line {line.id} saves {cents}, releases {released}, keeps [{kept.parts().join(", ")}]"
    )
    saving += cents
    @model.lines[at] = kept
  }

  if only is none { expect @engineer.surplus() == changes }
  reply = @engineer.give_back(saving, only.map(at => List.filled(1, before.lines[at].id)))
  if changes.is_empty() {
    expect reply.text_at("code")
      == if only is none { "nothing_to_release" } else { "surplus_changed" }
  } else {
    expect scenes.surplus_in(reply) == changes
  }

  expect Gig.all.all(gig => @model.gaps(gig) == before.gaps(gig))
  if only is none { expect @engineer.saving() == 0 }
}

fn World.shut_out_or_let_in(edit self, firm: Firm) {
  path = "/parties/{@firms[Int(firm)].id}/token"
  if @model.shut_out.has(firm) {
    @firms[Int(firm)].client =
      scenes.with_token(firm.name, @engineer.post(path, "").text_at("token"))
    @model.shut_out.retain(other => other != firm)
    return
  }

  expect @engineer.delete(path).status() == 204
  @model.shut_out.push(firm)
  for edit line in @model.lines {
    if line.firm == firm and line.confirmed is none { line.cancel() }
  }
}

// The model doesn't choose lines. It checks those that the firms are sent.
fn World.order(edit self, approach: Str) {
  before = copy @model
  to_rent =
    Gig.all.sum(gig => missing(before.wants, before.coming(gig)).sum() - before.unrentable(gig))
  plan = @engineer.get("/plan")
  total_cents = plan.int_at("{approach}.total_cents")
  placed = @engineer.order(total_cents, approach)
  if to_rent == 0 {
    expect placed.text_at("code") == "nothing_to_order"
    return
  }

  var charged = 0, shown = List<Text>()
  for at in 0..placed.int_at("orders.size") {
    firm = Firm.all[
      @firms.find_where(party => party.id == placed.int_at("orders.{at}.firm_id"))
        else panic("it's one of the firms")
    ]
    order = @firms[Int(firm)].get("/orders/{placed.int_at("orders.{at}.id")}")
    shown.append(scenes.lines_in(order, "lines"))
    for number in 0..order.int_at("lines.size") {
      line = before.line_in(order, "lines.{number}", firm)
      for day in line.first_day..=line.last_day { expect before.can_ask(firm, line.gear, day) }

      unit_cents =
        handling_cents + before.day_cents[(firm, line.gear)] * (line.last_day - line.first_day + 1)
      expect order.int_at("lines.{number}.unit_cents") == unit_cents
      charged += unit_cents * line.quantity
      @model.lines.push(line)
    }
  }

  expect charged == total_cents
    and shown.sorted() == scenes.lines_in(plan, "{approach}.lines").sorted()
  expect Gig.all.all(
    gig => missing(@model.wants, @model.coming(gig)).sum() == before.unrentable(gig)
  )

  units = @model.lines[before.lines.size..].sum(line => line.quantity)
  expect if approach == "single_nights" { units == to_rent } else { units <= to_rent }
}

fn Model.line_in(self, order: Reply, path: Str, firm: Firm) -> Line {
  (gear, quantity) = (gear_in(order, "{path}.model"), order.int_at("{path}.quantity"))
  (first_day, last_day) = (day_in(order, "{path}.first_day"), day_in(order, "{path}.last_day"))
  Line {
    id: order.int_at("{path}.id"),
    order_id: order.int_at("id"),
    firm,
    gear,
    first_day,
    last_day,
    quantity,
    day_cents: @day_cents[(firm, gear)],
    units: List.filled(quantity, Unit { first_day, last_day }),
  }
}

fn gear_in(reply: Reply, path: Str) -> Gear {
  Gear.from_name(reply.text_at(path).lower_ascii()) else panic("it's on the list")
}

fn day_in(reply: Reply, path: Str) -> Int {
  reply.text_at(path).strip_prefix("2027-04-")?.to_int() else panic("the tour is in April")
}

fn World.expect_same(self) {
  (report, plan) = (@engineer.get("/gaps"), @engineer.get("/plan"))
  expect report.int_at("shows.size") == Gig.all.size
  for at, gig in @model.gigs_by_date() {
    (lacking, unordered) =
      (missing(@model.wants, @model.promised(gig)), missing(@model.wants, @model.coming(gig)))
    var gaps = List<Text>()
    for number, units in lacking {
      if units == 0 { continue }
      gaps.push(
        "\{\"label\":\"need {number}\",\"kind\":\"microphone\",\"missing\":{units},\"not_yet_ordered\":{unordered[number]}}"
      )
    }

    expect report.int_at("shows.{at}.show_id") == @shows[Int(gig)]
    expect day_in(report, "shows.{at}.date") == @model.day(gig)
    expect report.text_at("shows.{at}.venue") == @model.venues[Int(gig)].name
    expect report.json_at("shows.{at}.gaps") == "[{gaps.join(",")}]"

    var unrentable = 0
    for number in 0..plan.int_at("unrentable.size") {
      if day_in(plan, "unrentable.{number}.date") == @model.day(gig) {
        unrentable += plan.int_at("unrentable.{number}.missing")
      }
    }

    expect unrentable == @model.unrentable(gig)
  }

  @model.expect_cheapest_firms(plan)
}

fn World.expect_same_orders(self) {
  for id, lines in @model.lines.group_by(line => line.order_id) {
    order = @engineer.get("/orders/{id}")
    expect order.int_at("total_cents") == lines.sum(line => line.cents())
    for at, line in lines {
      expect order.int_at("lines.{at}.quantity") == line.quantity
      expect order.json_at("lines.{at}.confirmed").to_int() == line.confirmed
      expect order.int_at("lines.{at}.released") == line.released
      expect scenes.parts_in(order, "lines.{at}.parts") == line.parts()
    }
  }
}

// A firm that's wrongly passed over leaves no gap if a dearer one has the model too.
fn Model.expect_cheapest_firms(self, plan: Reply) {
  for number in 0..plan.int_at("single_nights.lines.size") {
    path = "single_nights.lines.{number}"
    gear = gear_in(plan, "{path}.model")
    gig = Gig.all.first_where(each => @day(each) == day_in(plan, "{path}.first_day"))
      else panic("a line begins at a show")
    prices = Firm.all
      .filter(firm => @can_ask(firm, gear, @day(gig)))
      .map(firm => handling_cents + @day_cents[(firm, gear)])
    expect prices.min() == plan.int_at("{path}.unit_cents")
  }
}

// Most runs would never get as far as an order, so each begins with one.
const opening: List<Step> = [
  :send_list(:flexible),
  :offer(:second, :sm58, 1),
  :quote(:north, :sm58, 1),
  :quote(:south, :sm58, 3),
  :quote(:south, :e835, 1),
  :order_cheapest,
]

test "the gaps, the plan, the orders and the surplus agree with a plain model" (
  steps: Steps,
  is_last_kept: Bool,
) {
  set_time_limit(2m)
  with_server(() => {
    var world = new_world()
    for step in opening { world.step(step) }
    for step in steps + [if is_last_kept { Step.order_cheapest } else { :order_single_nights }] {
      world.step(step)
      world.expect_same()
    }

    world.expect_same_orders()
  })
}

// Those steps seldom move a show that has an offer, so here each has one.
test "shows that move between orders and releases agree with a plain model" (
  moves: [(Gig, Day?, Venue?); 4],
  then: [Step; 4],
) {
  set_time_limit(2m)
  with_server(() => {
    var world = new_world()
    for step in opening { world.step(step) }
    for at, (gig, day, venue) in moves {
      world.step(:offer(gig, :sm58, 1))
      world.step(:move(gig, day, venue))
      world.expect_same()
      world.step(then[at])
    }

    world.step(:give_back_all)
    world.step(:order_cheapest)
    world.expect_same_orders()
  })
}

// Nor do they often leave a refused day between two shows. So here a firm refuses the middle
// show's, and is the cheapest to keep a unit from once that show has moved.
test "a day that's refused and then left without a show agrees with a plain model" (
  day: Day,
  then: [Step; 2],
) {
  set_time_limit(2m)
  with_server(() => {
    var world = new_world()
    refusal: List<Step> = [
      :send_list(:rigid),
      :move(:third, 3, none),
      :offer(:first, :sm58, 2),
      :offer(:third, :sm58, 2),
      :quote(:north, :sm58, 1),
      :order_cheapest,
      :answer(0, 0),
      :offer(:first, :sm58, 0),
      :offer(:third, :sm58, 0),
      :move(:second, day, none),
    ]

    for step in refusal + then + [Step.order_cheapest] { world.step(step) }
    world.expect_same()
  })
}
