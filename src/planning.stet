// Turns a whole tour's gaps into rental lines.
//
// It matters which needs get what the venues have, since the others have to be rented. So at each
// show, the needs that no firm can supply are served first, and then those that are dearest to
// rent. The models are planned in that same order, so that a unit that's being kept through a show
// can stand in there for a cheaper one.
import json { Json }
import time { Date, DayNumber }
import ./hiring { Hire, Quote }
import ./matching { Matching, Want, demand, is_topped_up, renting_fills, unmet }

part proofs/planning

pub type Approach = cheapest | single_nights
pub Approach is Json

// A show, and how many of each model it has or has on order.
pub data Stop { date: Date, stock: List<Size> }

pub data Line {
  model: Size,
  firm_id: Int,
  first_day: Date,
  last_day: Date,
  quantity: Size,
  unit_cents: Int,
}

// A gap that no firm can fill. `need` is a position in the list.
pub data Unrentable { date: Date, need: Size, missing: Size }

pub data Plan { lines: List<Line> = [], unrentable: List<Unrentable> = [] }

pub fn Plan.total_cents(self) -> Int { @lines.sum(line => line.quantity * line.unit_cents) }

spec fn Line.covers(self, date: Date) -> Bool { @first_day <= date <= @last_day }

// The line is at this firm's prices, and the firm can be asked for each show that it covers.
spec fn Line.is_quoted_by(self, quote: Quote, stops: [Stop]) -> Bool {
  days = time.epoch_day(@last_day) - time.epoch_day(@first_day) + 1
  @firm_id == quote.firm_id
    and days >= 1
    and @unit_cents == quote.handling_cents + quote.day_cents * days
    and every night, stop in stops {
      if @covers(stop.date) { quote.can_do(night) }
    }
}

spec fn Line.is_quoted(self, stops: [Stop], market: [List<Quote>]) -> Bool {
  @model < market.size and any quote in market[@model] { @is_quoted_by(quote, stops) }
}

spec fn ordered_units(lines: [Line], model: Int, date: Date) -> Int {
  lines.sum(line => if line.model == model and line.covers(date) { line.quantity } else { 0 })
}

// `stock` is what the show has once these lines have come.
spec fn is_delivered(stock: [Size], stop: Stop, lines: [Line]) -> Bool {
  stock.size == stop.stock.size and every model, units in stock {
    units == stop.stock[model] + ordered_units(lines, model, stop.date)
  }
}

spec fn is_for_rent(market: [List<Quote>], model: Int, night: Int) -> Bool {
  0 <= model < market.size and market[model].any(quote => quote.can_do(night))
}

spec fn can_rent(want: Want, market: [List<Quote>], night: Int) -> Bool {
  any model in want.models { is_for_rent(market, model, night) }
}

// What the needs that no firm can supply would lack, even with the show's stock to themselves.
spec fn unrentable_units(wants: [Want], stock: [Size], market: [List<Quote>], night: Int) -> Int {
  unmet(wants.filter(want => not can_rent(want, market, night)), stock)
}

// The show on this date lacks something that a firm could supply.
spec fn has_gap_to_rent(wants: [Want], stops: [Stop], market: [List<Quote>], date: Date) -> Bool {
  any night, stop in stops {
    stop.date == date
      and unmet(wants, stop.stock) > unrentable_units(wants, stop.stock, market, night)
  }
}

spec fn Line.is_called_for(self, wants: [Want], stops: [Stop], market: [List<Quote>]) -> Bool {
  has_gap_to_rent(wants, stops, market, @first_day)
    and has_gap_to_rent(wants, stops, market, @last_day)
}

spec fn reported_units(gaps: [Unrentable], date: Date) -> Int {
  gaps.sum(gap => if gap.date == date { gap.missing } else { 0 })
}

// `market` has each model's quotes.
pub fn plan(wants: [Want], stops: [Stop], market: [List<Quote>], approach: Approach) -> Plan {
  require every night in 1..stops.size { stops[night - 1].date < stops[night].date }
  claim every line in result.lines { line.is_quoted(stops, market) }

  // A line begins and ends at shows that have a gap.
  claim every line in result.lines { line.is_called_for(wants, stops, market) }

  // Once the lines have come, a show lacks no more than what no firm can supply.
  claim every night, stop in stops {
    every stock: List<Size> {
      if is_delivered(stock, stop, result.lines) {
        unmet(wants, stock) <= unrentable_units(wants, stop.stock, market, night)
      }
    }
  }

  // The plan reports just that much, and only for needs that no firm can supply.
  claim every night, stop in stops {
    reported_units(result.unrentable, stop.date)
      == unrentable_units(wants, stop.stock, market, night)
  }

  claim every gap in result.unrentable { gap.is_beyond_firms(wants, stops, market) }

  tour = Tour(wants, stops, market)
  var matchings = List<Matching>(), planned = Plan {}
  for night, stop in stops {
    invariant matchings.size == night
    invariant every at, each in matchings { tour.is_planned(at, each, 0, []) }
    invariant every gap in planned.unrentable { gap.is_beyond_firms(wants, stops, market) }
    invariant every at, each in stops {
      reported_units(planned.unrentable, each.date)
        == if at < night { unrentable_units(wants, each.stock, market, at) } else { 0 }
    }

    var served = Matching(stop.stock)
    planned.unrentable.append(tour.serve_unrentable(edit served, night))
    matchings.push(served)
  }

  for done in 0..tour.order.size {
    invariant every line in planned.lines { line.is_quoted(stops, market) }
    invariant every line in planned.lines { line.is_called_for(wants, stops, market) }
    invariant matchings.size == stops.size
    invariant every night, each in matchings { tour.is_planned(night, each, done, planned.lines) }

    spec before = matchings
    prove every night, each in matchings { tour.is_ready(night, each, done) }
    lines = tour.rent(edit matchings, done, approach)
    prove every night, each in matchings {
      tour.is_planned(night, each, done + 1, planned.lines + lines)
    } by {
      one_more_planned(tour, night, before[night], each, done, planned.lines, lines)
    }

    planned.lines.append(lines)
  }

  spec unsorted = planned.lines
  planned.lines.sort_by(line => (line.first_day, line.model, line.last_day))
  prove every night, stop in stops {
    every stock: List<Size> {
      if is_delivered(stock, stop, planned.lines) {
        unmet(wants, stock) <= unrentable_units(wants, stop.stock, market, night)
      }
    }
  } by {
    all_planned(tour, night, matchings[night], unsorted, planned.lines)
  }

  planned
}

// However much is rented, a show lacks at least what a plan reports as unrentable. So a plan fills
// every gap that could be filled.
pub proof fn no_rental_fills_more(
  wants: [Want],
  stock: [Size],
  more: [Size],
  market: [List<Quote>],
  night: Int,
) {
  require more.size == stock.size
  require every model, units in more { units == stock[model] or is_for_rent(market, model, night) }
  claim unrentable_units(wants, more, market, night)
    >= unrentable_units(wants, stock, market, night)
  claim unmet(wants, more) >= unrentable_units(wants, stock, market, night)

  beyond_firms = wants.filter(want => not can_rent(want, market, night))
  matching.other_models_dont_help(beyond_firms, stock, more)
  group = matching.worst_of(beyond_firms, more)
  prove demand(beyond_firms, group) <= demand(wants, group)
  matching.shortfall_is_unmet(wants, more, group)
}

// Once a plan's lines are counted, planning again orders nothing, by either approach.
pub proof fn nothing_is_ordered_twice(
  wants: [Want],
  stops: [Stop],
  later: [Stop],
  market: [List<Quote>],
  first: Approach,
  second: Approach,
) {
  require is_in_order(stops), is_in_order(later)
  claim if plan(wants, stops, market, first) returns ordered
      and plan(wants, later, market, second) returns again
      and are_delivered(later, stops, ordered.lines) {
    again.lines.is_empty()
  }

  if plan(wants, stops, market, first) returns ordered
      and plan(wants, later, market, second) returns again
      and are_delivered(later, stops, ordered.lines) {
    no_gap_is_left(wants, stops, later, market, ordered.lines, again.lines)
  }
}

spec fn are_delivered(later: [Stop], stops: [Stop], lines: [Line]) -> Bool {
  later.size == stops.size and every night, stop in stops {
    later[night].date == stop.date and is_delivered(later[night].stock, stop, lines)
  }
}

spec fn Unrentable.is_beyond_firms(
  self,
  wants: [Want],
  stops: [Stop],
  market: [List<Quote>],
) -> Bool {
  @need < wants.size and any night, stop in stops {
    stop.date == @date and not can_rent(wants[@need], market, night)
  }
}

// What a plan is made from, and the choices that are the same for either approach.
type Tour {
  wants: [Want],
  stops: [Stop],
  market: [List<Quote>],
  days: List<DayNumber>,       // for each night
  to_rent: List<List<Size?>>,  // for each night and need
  order: List<Size>,           // of models
}
  claim is_in_order(@stops) and @days.size == @stops.size and @to_rent.size == @stops.size
  claim every night, day in @days { day == time.epoch_day(@stops[night].date) }
  claim every night, models in @to_rent { are_choices(models, @wants, @market, night) }
  claim lists_each_quoted_model(@order, @market)

fn Tour.new(wants: [Want], stops: [Stop], market: [List<Quote>]) -> Tour {
  require every night in 1..stops.size { stops[night - 1].date < stops[night].date }
  claim result.wants == wants and result.stops == stops and result.market == market

  proof neighbors_give_order(stops, stops.size)
  Tour {
    wants,
    stops,
    market,
    days: stops.map(stop => stop.date.day_number()),
    to_rent: List.filled_by(stops.size, night => models_to_rent(wants, market, night)),
    order: dearest_first(market),
  }
}

// Adds the needs that no firm can supply that night, and returns their gaps.
fn Tour.serve_unrentable(self, edit served: Matching, night: Size) -> List<Unrentable> {
  require night < @stops.size
  proved require served.wants.is_empty() and is_settled(served)
  claim is_settled(served) and served.stock == old served.stock
  claim served.wants == picked(@wants, @to_rent[night], none, @wants.size)
  claim served.wants == @wants.filter(want => not can_rent(want, @market, night))
  claim every gap in result {
    gap.date == @stops[night].date and gap.is_beyond_firms(@wants, @stops, @market)
  }

  claim result.sum(gap => gap.missing) == unmet(served.wants, served.stock)

  var gaps = List<Unrentable>()
  for need, model in @to_rent[night] {
    invariant is_settled(served) and served.stock == old served.stock
    invariant served.wants == picked(@wants, @to_rent[night], none, need)
    invariant served.wants == @wants[..need].filter(want => not can_rent(want, @market, night))
    invariant gaps.sum(gap => gap.missing) == unmet(served.wants, served.stock)

    if model is not none { continue }
    missing = serve(edit served, @wants[need])
    if missing > 0 {
      gaps.push(Unrentable { date: @stops[night].date, need, missing })
    }
  }

  gaps
}

// Adds the needs that would rent the next model, and returns the lines that fill their gaps.
fn Tour.rent(self, edit matchings: List<Matching>, done: Size, approach: Approach) -> List<Line> {
  require done < @order.size, matchings.size == @stops.size
  proved require every night, each in matchings { @is_ready(night, each, done) }
  claim every line in result { line.is_called_for(@wants, @stops, @market) }
  claim matchings.size == @stops.size
  claim every line in result { line.is_quoted(@stops, @market) }
  claim every night, each in matchings {
    @has_rented(night, @order[done], (old matchings)[night], each, result)
  }

  model = @order[done]
  short = @serve_renters(edit matchings, model)
  prove every night, units in short {
    units <= @gap(night, done)
      and (units == 0 or has_gap_to_rent(@wants, @stops, @market, @stops[night].date))
  } by {
    short_is_a_gap(self, night, (old matchings)[night], done)
  }

  hires = match approach {
    :cheapest => hiring.cheapest(@days, short, @market[model])
    :single_nights => hiring.single_nights(short, @market[model])
  }

  spec served = matchings
  add_hires(edit matchings, hires, model)
  lines = lines_for(hires, model, @market, @stops)
  prove every at, line in lines { line.is_called_for(@wants, @stops, @market) } by {
    prove hiring.is_called_for(short, hires[at].span)
  }

  prove every night, each in matchings {
    @has_rented(night, model, (old matchings)[night], each, lines)
  } by {
    picked_accept(@wants, @to_rent[night], @market, night, model, @wants.size)
    renting_fills(
      (old matchings)[night].wants,
      @renters(night, model),
      served[night].stock,
      each.stock,
      model,
      hiring.units_on(hires, night),
    )
  }

  lines
}

// Adds the needs that would rent this model, and returns how many units they lack each night.
fn Tour.serve_renters(self, edit matchings: List<Matching>, model: Size) -> List<Size> {
  require matchings.size == @stops.size
  proved require every each in matchings { is_settled(each) }
  claim matchings.size == @stops.size and result.size == @stops.size
  claim every night, units in result {
    has_served((old matchings)[night], matchings[night], @renters(night, model), units)
  }

  var short = List<Size>()
  for night, models in @to_rent {
    invariant short.size == night and matchings.size == @stops.size
    invariant every at in night..matchings.size { matchings[at] == (old matchings)[at] }
    invariant every at, units in short {
      has_served((old matchings)[at], matchings[at], @renters(at, model), units)
    }

    short.push(serve_picked(edit matchings[night], @wants, models, model))
  }

  short
}

fn serve_picked(edit served: Matching, wants: [Want], models: [Size?], model: Size) -> Size {
  proved require is_settled(served)
  claim has_served(old served, served, picked(wants, models, model, wants.size), result)

  var short: Size = 0
  for need, want in wants {
    invariant has_served(old served, served, picked(wants, models, model, need), short)

    if models[need] == model { short += serve(edit served, want) }
  }

  short
}

// Adds a need, and returns how many of its units are missing.
fn serve(edit served: Matching, want: Want) -> Size {
  proved require is_settled(served)
  claim has_served(old served, served, [want], result)

  need = served.wants.size
  served.add_need(want)
  prove served.missing == served.missing[..need] + [served.missing[need]]
  served.missing[need]
}

// For each need, the model that's cheapest to rent that night. A tie goes to the one that it
// prefers.
fn models_to_rent(wants: [Want], market: [List<Quote>], night: Size) -> List<Size?> {
  claim are_choices(result, wants, market, night)

  prices =
    market.map(quotes => hiring.best_for_night(quotes, night).map(at => quotes[at].night_cents()))
  prove every model, price in prices { (price is not none) == is_for_rent(market, model, night) }
  wants.map(want => cheapest_model(want, prices))
}

fn cheapest_model(want: Want, prices: [Int?]) -> Size? {
  claim match result {
    some(model) => want.models.has(model) and model < prices.size and prices[model] is not none
    none => every model in want.models { model < prices.size and prices[model] is none }
  }

  priced = want.models.filter_map(model => prices[model].map(cents => (cents, model)))
  priced.min_by(each => each.0).map(each => each.1)
}

// Returns the models that have a quote.
fn dearest_first(market: [List<Quote>]) -> List<Size> {
  claim lists_each_quoted_model(result, market)

  var priced = List<(Int, Size)>()
  for model, quotes in market {
    invariant every each in priced { each.1 < model }
    invariant priced.all_distinct(each => each.1)
    invariant every earlier in 0..model {
      market[earlier].is_empty() or priced.any(each => each.1 == earlier)
    }

    if quotes.map(quote => quote.night_cents()).min() is some(cents) { priced.push((cents, model)) }
  }

  priced.sorted_by(each => -each.0).map(each => each.1)
}

fn add_hires(edit matchings: List<Matching>, hires: [Hire], model: Size) {
  proved require every each in matchings { is_settled(each) }
  claim matchings.size == (old matchings).size
  claim every night, each in matchings {
    has_added((old matchings)[night], each, model, hiring.units_on(hires, night))
  }

  for night, units in units_by_night(hires, matchings.size) {
    invariant matchings.size == (old matchings).size
    invariant every at in night..matchings.size { matchings[at] == (old matchings)[at] }
    invariant every at in 0..night {
      has_added((old matchings)[at], matchings[at], model, hiring.units_on(hires, at))
    }

    if units > 0 { matchings[night].add_stock(model, units) }
  }
}

fn units_by_night(hires: [Hire], night_count: Size) -> List<Size> {
  claim result.size == night_count
  claim every night, units in result { units == hiring.units_on(hires, night) }

  var rented = List<Size>.filled(night_count, 0)
  for done, hire in hires {
    invariant every at, units in rented { units == hiring.units_on(hires[..done], at) }

    for night in hire.span.first..hire.span.last + 1 {
      invariant every at, units in rented {
        units
          == hiring.units_on(hires[..done], at)
            + if hire.span.first <= at < night { hire.units } else { 0 }
      }

      rented[night] += hire.units
    }
  }

  rented
}

fn lines_for(hires: [Hire], model: Size, market: [List<Quote>], stops: [Stop]) -> List<Line> {
  proved require is_in_order(stops)
  proved require model < market.size
    and every hire in hires { hiring.is_on_offer(market[model], hire.span) }
  claim result.size == hires.size and every at, line in result { line.is_for(hires[at], stops) }
  claim every line in result { line.model == model and line.is_quoted(stops, market) }
  claim every night, stop in stops {
    ordered_units(result, model, stop.date) == hiring.units_on(hires, night)
  }

  var lines = List<Line>()
  for done, hire in hires {
    invariant lines.size == done and every at, line in lines { line.is_for(hires[at], stops) }
    invariant every line in lines { line.model == model and line.is_quoted(stops, market) }
    invariant every night, stop in stops {
      ordered_units(lines, model, stop.date) == hiring.units_on(hires[..done], night)
    }

    lines.push(line_for(hire, model, market[model], stops))
  }

  lines
}

fn line_for(hire: Hire, model: Size, quotes: [Quote], stops: [Stop]) -> Line {
  proved require is_in_order(stops) and hiring.is_on_offer(quotes, hire.span)
  claim result.model == model and result.is_for(hire, stops)
  claim hire.span.quote < quotes.size and result.is_quoted_by(quotes[hire.span.quote], stops)
  claim every night, stop in stops {
    result.covers(stop.date) == (hire.span.first <= night <= hire.span.last)
  }

  quote = quotes[hire.span.quote]
  (first_day, last_day) = (stops[hire.span.first].date, stops[hire.span.last].date)
  proof time.epoch_day_is_monotonic(last_day, first_day)
  Line {
    model,
    firm_id: quote.firm_id,
    first_day,
    last_day,
    quantity: hire.units,
    unit_cents: quote.unit_cents(first_day.day_number(), last_day.day_number()),
  }
}
