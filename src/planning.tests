import ./hiring { Availability }
import ./rates { Cents }

fn want(quantity: Size, models: [Size]) -> Want { Want { quantity, models } }

fn stop(day: Int, stock: [Size]) -> Stop {
  Stop { date: Date.of(2027, 5, day) else panic("that's a date"), stock }
}

fn quoted(handling_cents: Cents, day_cents: Cents) -> List<Quote> {
  [open_quote(1, handling_cents, day_cents, 3)]
}

// The firm has refused none of these nights, and no day between them.
fn open_quote(firm_id: Int, handling_cents: Cents, day_cents: Cents, nights: Size) -> Quote {
  Quote { firm_id, handling_cents, day_cents, nights: List.filled(nights, Availability.open) }
}

// `refused_break` is a night that comes just after a day off that the firm has refused.
fn nights_of(is_refused: [Bool], refused_break: Few?) -> List<Availability> {
  List.filled_by(is_refused.size, night => {
    if is_refused[night] { return Availability.refused }
    if refused_break == night { :afresh } else { :open }
  })
}

// Returns (model, first day, last day, quantity) for each line.
fn Plan.listed(self) -> List<(Int, Int, Int, Int)> {
  @lines.map(
    line => (Int(line.model), Int(line.first_day.day), Int(line.last_day.day), Int(line.quantity))
  )
}

test "a gap is filled by the cheapest model that will do, or the preferred one in a tie" {
  market = [quoted(0, 30), quoted(0, 20), quoted(0, 20)]
  expect plan([want(2, [0, 2, 1])], [stop(1, [1, 0, 0])], market, :cheapest).listed()
    == [(2, 1, 1, 1)]
}

test "a run of shows gets the model that's cheapest to keep, though it's dearer for one night" {
  (wants, stops) = ([want(1, [0, 1])], [stop(1, [0, 0]), stop(2, [0, 0]), stop(3, [0, 0])])
  market = [quoted(1500, 100), quoted(0, 1000)]
  expect plan(wants, stops, market, :cheapest).listed() == [(0, 1, 3, 1)]
  expect plan(wants, stops, market, :single_nights).total_cents() == 3000
}

test "two needs share one kept unit, though one of them alone would keep another model" {
  wants = [want(1, [0, 1]), want(1, [0, 2])]
  stops = [stop(1, [0, 0, 1]), stop(2, [0, 0, 1]), stop(3, [0, 1, 0])]
  market = [quoted(100, 10), quoted(115, 0), List<Quote>()]
  expect plan(wants, stops, market, :cheapest).listed() == [(0, 1, 3, 1)]
}

test "renting a flexible need's alternative frees the venue's item for a need that has none" {
  wants = [want(1, [0, 1]), want(1, [0])]
  market = [each(quoted(0, 90), List<Quote>()), quoted(0, 20)]
  planned = plan(wants, [stop(1, [1, 0])], market, :cheapest)
  expect planned.listed() == [(1, 1, 1, 1)] and planned.unrentable.is_empty()
}

test "a unit that's kept through a show is used there, in place of another rental" {
  wants = [want(1, [0]), want(1, [1, 0])]
  stops = [stop(1, [0, 1]), stop(2, [1, 0]), stop(3, [0, 1])]
  market = [quoted(100, 10), quoted(50, 10)]
  expect plan(wants, stops, market, :cheapest).listed() == [(0, 1, 3, 1)]
  expect plan(wants, stops, market, :single_nights).listed()
    == [(0, 1, 1, 1), (1, 2, 2, 1), (0, 3, 3, 1)]
}

test "a kept unit stands in for a model that costs the same, whichever is listed first" {
  wants = [want(1, [0, 1]), want(1, [1, 2])]
  stops = [stop(1, [1, 0, 0]), stop(2, [0, 0, 1]), stop(3, [1, 0, 0])]
  market = [quoted(1500, 400), quoted(1500, 400), List<Quote>()]
  expect plan(wants, stops, market, :cheapest).listed() == [(1, 1, 3, 1)]
}

test "a unit that's kept through a refused night leaves no other to rent for it" {
  stops = [stop(1, [1]), stop(10, [0]), stop(11, [1]), stop(12, [0]), stop(21, [1])]
  quotes: List<Quote> = [
    Quote { ..open_quote(1, 10, 0, 5), nights: [:open, :open, :refused, :open, :open] },
    open_quote(2, 6, 4, 5),
  ]
  expect plan([want(2, [0])], stops, [quotes], :cheapest).listed()
    == [(0, 1, 10, 1), (0, 10, 12, 1), (0, 12, 21, 1)]
}

test "a gap that no firm can fill is reported" {
  planned = plan([want(3, [0])], [stop(1, [1])], [List<Quote>()], :cheapest)
  expect planned.lines.is_empty()
  expect planned.unrentable == [Unrentable { date: stop(1, []).date, need: 0, missing: 2 }]
}

type Few = Size where it <= 3
data SmallWant { quantity: Few, models: Set<Few> }
data SmallQuote { model: Few, handling: Few, day: Few, is_refused: [Bool; 4], refused_break: Few? }
data SmallTour { wants: [SmallWant; 4], stocks: [[Few; 4]; 4], quotes: [SmallQuote; 4] }

fn SmallTour.parts(self) -> (List<Want>, List<Stop>, List<List<Quote>>) {
  wants = @wants.map(each => want(each.quantity + 1, each.models.keys().map(model => Size(model))))
  stops = List.filled_by(4, at => stop([1, 2, 4, 9][at], @stocks[at].map(units => Size(units))))

  var market = List.filled(4, List<Quote>())
  for firm_id, each in @quotes {
    market[each.model].push(Quote {
      firm_id,
      handling_cents: each.handling * 3,
      day_cents: each.day,
      nights: nights_of(each.is_refused, each.refused_break),
    })
  }

  (wants, stops, market)
}

fn still_missing(wants: [Want], stock: [Size]) -> Int {
  matching.assign(wants, stock).missing.sum()
}

test "once a plan is ordered, no gap is left that renting could fill" (
  tour: SmallTour,
  approach: Approach,
) {
  (wants, stops, market) = tour.parts()
  planned = plan(wants, stops, market, approach)

  var supplied = copy stops
  for night, before in stops {
    var with_everything = copy before.stock
    for model, quotes in market {
      if quotes.any(quote => quote.nights[night] is not :refused) { with_everything[model] += 100 }
    }

    for line in planned.lines {
      if line.first_day <= before.date <= line.last_day {
        supplied[night].stock[line.model] += line.quantity
      }
    }

    left = still_missing(wants, supplied[night].stock)
    expect left == still_missing(wants, with_everything)
    expect left == planned.unrentable.filter(gap => gap.date == before.date).sum(gap => gap.missing)
  }

  expect plan(wants, supplied, market, approach).lines.is_empty()
}

test "single nights rent only what's missing, and never beat the cheapest plan" (tour: SmallTour) {
  (wants, stops, market) = tour.parts()
  single = plan(wants, stops, market, :single_nights)
  expect single.lines.sum(line => line.quantity) + single.unrentable.sum(gap => gap.missing)
    == stops.sum(each => still_missing(wants, each.stock))
  expect plan(wants, stops, market, :cheapest).total_cents() <= single.total_cents()
}

// A tour that's tight enough for needs to compete, where a cheap firm has refused some shows.
type Bit = Size where it <= 1
data TightWant { extra: Bit, model: Few, alternative: Few }
data TightRate { handling: Few, day: Bit, markup: Few, is_refused: [Bool; 4], refused_break: Few? }
data TightTour { wants: [TightWant; 3], stocks: [[Bit; 4]; 4], rates: [TightRate; 4] }

fn TightTour.parts(self) -> (List<Want>, List<Stop>, List<List<Quote>>) {
  wants = @wants.map(
    each => want(each.extra + 1, Set.of([Size(each.model), Size(each.alternative)]).keys())
  )
  stops = List.filled_by(4, at => stop([1, 2, 3, 6][at], @stocks[at].map(units => Size(units))))

  var market = List<List<Quote>>()
  for rate in @rates {
    cheap = Quote {
      firm_id: 1,
      handling_cents: rate.handling * 3,
      day_cents: rate.day * 4 + 1,
      nights: nights_of(rate.is_refused, rate.refused_break),
    }

    market.push([cheap, open_quote(2, 12 + rate.markup, 2, 4)])
  }

  (wants, stops, market)
}

fn Plan.stock_at(self, show: Stop) -> List<Size> {
  var stock = copy show.stock
  for line in @lines {
    if line.first_day <= show.date <= line.last_day { stock[line.model] += line.quantity }
  }

  stock
}

// Tries every way to rent for one night, a unit at a time, until no unit fills any more.
fn least_for_night(wants: [Want], stock: [Size], market: [List<Quote>], night: Size) -> Int {
  missing = still_missing(wants, stock)
  var totals = List<Int>()
  for model, quotes in market {
    prices = quotes
      .filter(quote => quote.nights[night] is not :refused)
      .map(quote => quote.handling_cents + quote.day_cents)
    var more = copy stock
    more[model] += 1
    if prices.min() is some(cents) and still_missing(wants, more) < missing {
      totals.push(cents + least_for_night(wants, more, market, night))
    }
  }

  totals.min() else 0
}

test "no way to rent for single nights is cheaper" (tour: TightTour) {
  (wants, stops, market) = tour.parts()
  least =
    List.filled_by(stops.size, night => least_for_night(wants, stops[night].stock, market, night))
  expect plan(wants, stops, market, :single_nights).total_cents() == least.sum()
}

// Taking any one unit off the order leaves some show with less.
fn expect_no_surplus(wants: [Want], stops: [Stop], market: [List<Quote>]) {
  planned = plan(wants, stops, market, :cheapest)
  for at, _ in planned.lines {
    var smaller = copy planned
    smaller.lines[at].quantity -= 1
    expect stops.any(
      show => still_missing(wants, smaller.stock_at(show))
        > still_missing(wants, planned.stock_at(show))
    )
  }
}

// A surplus is rare, so each run draws many tours.
test "every unit of a plan is needed at some show" (tours: [TightTour; 16]) {
  for tour in tours {
    (wants, stops, market) = tour.parts()
    expect_no_surplus(wants, stops, market)
  }
}

// Without one of the line's units, the show would lack more.
fn Plan.needs_unit(self, line: PlannedLine, wants: [Want], show: Stop) -> Bool {
  var fewer = @stock_at(show)
  fewer[line.model] -= 1
  still_missing(wants, fewer) > still_missing(wants, @stock_at(show))
}

// That includes sending it out later, sending it back earlier, and renting it for single nights.
fn expect_no_idle_days(wants: [Want], stops: [Stop], market: [List<Quote>]) {
  planned = plan(wants, stops, market, :cheapest)
  for line in planned.lines {
    nights = List
      .filled_by(stops.size, night => Size(night))
      .filter(
        night => line.first_day <= stops[night].date <= line.last_day
          and planned.needs_unit(line, wants, stops[night])
      )
    expect line.unit_cents <= least_for_unit(nights, stops, market[line.model])
  }
}

// Needs that overlap, and models at about one price, so that a kept unit often stands in for
// another.
data CloseTour {
  wants: [TightWant; 4],
  stocks: [[Few; 4]; 5],
  days_off: [Bit; 5],
  rates: [(Few, Few); 4],
}

fn CloseTour.parts(self) -> (List<Want>, List<Stop>, List<List<Quote>>) {
  wants = @wants.map(
    each => want(each.extra * 2 + 2, Set.of([Size(each.model), Size(each.alternative)]).keys())
  )
  stops = List.filled_by(
    5,
    at => stop(@days_off[..=at].sum(days => days * 2 + 1), @stocks[at].map(units => Size(units))),
  )

  var market = List<List<Quote>>()
  for (handling, day) in @rates {
    market.push([open_quote(1, 10 + handling, day, 5), open_quote(2, 4, 6, 5)])
  }

  (wants, stops, market)
}

test "no unit could be had for less at just the shows that need it" (
  tight: [TightTour; 8],
  close: [CloseTour; 8],
) {
  for (wants, stops, market) in tight.map(tour => tour.parts()) + close.map(tour => tour.parts()) {
    expect_no_idle_days(wants, stops, market)
  }
}

// Tries every way to have one unit at each of these nights, from any of the quotes.
fn least_for_unit(nights: [Size], stops: [Stop], quotes: [Quote]) -> Int {
  first = nights.first() else return 0
  var least = Int.max_value()
  for at, last in nights {
    rest = least_for_unit(nights[at + 1..], stops, quotes)
    days = Int(stops[last].date.day) - Int(stops[first].date.day) + 1
    for quote in quotes {
      if quote.nights[first] is :refused { continue }
      if quote.nights[first + 1..last + 1].any(night => night is not :open) { continue }
      least = min(least, quote.handling_cents + quote.day_cents * days + rest)
    }
  }

  least
}

test "no mix of models and firms is cheaper for a need that each venue has all of or none" (
  tour: TightTour,
  is_offered: [Bool; 4],
) {
  (wants, dates, market) = tour.parts()
  need = wants[0]
  stops = List.filled_by(4, night => Stop {
    date: dates[night].date,
    stock: List<Size>.filled(4, if is_offered[night] { need.quantity } else { 0 }),
  })

  nights = [Size(0), 1, 2, 3].filter(night => not is_offered[night])
  quotes = need.models.flat_map(model => copy market[model])
  expect plan([need], stops, market, :cheapest).total_cents()
    == need.quantity * least_for_unit(nights, stops, quotes)
}

// Needs with four models of their own. Each model is cheap for one night or cheap to keep, and a
// show may lack a few units or many, so the best choice differs from one group to the next.
data GroupWant { extra: Few, model: Few, alternative: Few }
data GroupRate { is_cheap_to_keep: Bool, markup: Few, refused_night: Few? }
data Group { wants: [GroupWant; 2], stocks: [[Few; 4]; 6], rates: [GroupRate; 4] }

// Plans for these groups as one list, in which their needs and their models take turns.
fn cheapest_for(groups: [Group]) -> Int {
  count = groups.size
  wants = List.filled_by(2 * count, at => {
    each = groups[at % count].wants[at / count]
    models = Set.of([each.model, each.alternative]).keys()
    want(2 * each.extra + 1, models.map(model => Size(model * count + at % count)))
  })

  stops = List.filled_by(
    6,
    night => stop(
      night + 1,
      List.filled_by(4 * count, at => Size(groups[at % count].stocks[night][at / count])),
    ),
  )

  market = List.filled_by(4 * count, at => {
    rate = groups[at % count].rates[at / count]
    List.filled(1, Quote {
      firm_id: 1,
      handling_cents: if rate.is_cheap_to_keep { 12 + rate.markup } else { 0 },
      day_cents: if rate.is_cheap_to_keep { 1 } else { 5 + rate.markup },
      nights: nights_of(List.filled_by(6, night => rate.refused_night == night), none),
    })
  })

  plan(wants, stops, market, :cheapest).total_cents()
}

test "needs that share no model never cost more together than apart" (groups: [Group; 12]) {
  for size in [1, 2, 5] {
    expect cheapest_for(groups)
      <= groups.chunks(size).map(some_groups => cheapest_for(some_groups)).sum()
  }
}
