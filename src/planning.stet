// Turns a whole tour's gaps into rental lines.
//
// It matters which needs get what the venues have, since the others have to be rented. So at each
// show, the needs that no firm can supply are served first, and then those that are dearest to
// rent that night. That's the plan for single nights.
//
// The cheapest plan is chosen from two candidates. One starts from the plan for single nights, and
// the other from the models that are cheapest for each need to keep. Both then rent each model
// again for the whole tour, and each group of needs that share models takes the cheaper one.
import json { Json }
import time { Date, DayNumber }
import ./hiring { Hire, Quote }
import ./matching { Matching, Want, demand, is_topped_up, mixed, renting_fills, unmet }

part planning_steps, planning_keeping, proofs/planning

pub type Approach = cheapest | single_nights
pub Approach is Json

// A show, and how many of each model it has or has on order.
pub data Stop { date: Date, stock: List<Size> }

pub data PlannedLine {
  model: Size,
  firm_id: Int,
  first_day: Date,
  last_day: Date,
  quantity: Size,
  unit_cents: Int,
  day_cents: Int,
}

// A gap that no firm can fill. `need` is a position in the list.
pub data Unrentable { date: Date, need: Size, missing: Size }

pub data Plan { lines: List<PlannedLine> = [], unrentable: List<Unrentable> = [] }

pub fn Plan.total_cents(self) -> Int {
  claim result == cents_of(@lines)

  @lines.sum(line => line.quantity * line.unit_cents)
}

// ## Terms for the claims

spec fn PlannedLine.covers(self, date: Date) -> Bool { @first_day <= date <= @last_day }

// The line is at this firm's prices, and the firm can be asked for each show that it covers, and
// for the days between them.
spec fn PlannedLine.is_quoted_by(self, quote: Quote, stops: [Stop]) -> Bool {
  days = time.epoch_day(@last_day) - time.epoch_day(@first_day) + 1
  @firm_id == quote.firm_id
    and days >= 1
    and @day_cents == quote.day_cents
    and @unit_cents == quote.handling_cents + quote.day_cents * days
    and every night, stop in stops {
      if @covers(stop.date) {
        quote.can_do(night) and (stop.date == @first_day or quote.can_keep_until(night))
      }
    }
}

pub spec fn PlannedLine.is_quoted(self, stops: [Stop], market: [List<Quote>]) -> Bool {
  @model < market.size and any quote in market[@model] { @is_quoted_by(quote, stops) }
}

spec fn cents_of(lines: [PlannedLine]) -> Int { lines.sum(line => line.quantity * line.unit_cents) }

spec fn ordered_units(lines: [PlannedLine], model: Int, date: Date) -> Int {
  lines.sum(line => if line.model == model and line.covers(date) { line.quantity } else { 0 })
}

// `stock` is what the show has once these lines have come.
spec fn is_delivered(stock: [Size], stop: Stop, lines: [PlannedLine]) -> Bool {
  stock.size == stop.stock.size and every model, units in stock {
    units == stop.stock[model] + ordered_units(lines, model, stop.date)
  }
}

spec fn are_delivered(later: [Stop], stops: [Stop], lines: [PlannedLine]) -> Bool {
  later.size == stops.size and every night, stop in stops {
    later[night].date == stop.date and is_delivered(later[night].stock, stop, lines)
  }
}

// Each unit that `more` has over `stock` leaves one fewer missing.
spec fn all_fill_gaps(wants: [Want], stock: [Size], more: [Size]) -> Bool {
  more.sum() - stock.sum() <= unmet(wants, stock) - unmet(wants, more)
}

spec fn is_for_rent(market: [List<Quote>], model: Int, night: Int) -> Bool {
  0 <= model < market.size and market[model].any(quote => quote.can_do(night))
}

spec fn can_rent(want: Want, market: [List<Quote>], night: Int) -> Bool {
  any model in want.models { is_for_rent(market, model, night) }
}

// What the needs that no firm can supply would lack, even with the show's stock to themselves.
spec fn unrentable_units(wants: [Want], stock: [Size], market: [List<Quote>], night: Int) -> Int {
  unmet(wants.filter(want => not can_rent(want, market, night)), stock)
}

// The show on this date lacks something that a firm could supply.
spec fn has_gap_to_rent(wants: [Want], stops: [Stop], market: [List<Quote>], date: Date) -> Bool {
  any night, stop in stops {
    stop.date == date
      and unmet(wants, stop.stock) > unrentable_units(wants, stop.stock, market, night)
  }
}

spec fn PlannedLine.is_called_for(
  self,
  wants: [Want],
  stops: [Stop],
  market: [List<Quote>],
) -> Bool {
  has_gap_to_rent(wants, stops, market, @first_day)
    and has_gap_to_rent(wants, stops, market, @last_day)
}

spec fn one_less(stock: [Size], model: Int) -> [Size] {
  range_list(0, stock.size)
    .map(at => Size(max((stock.get(at) else 0) - if at == model { 1 } else { 0 }, 0)))
}

// Once all the lines have come, the show would lack more if it had one less of this line's model.
spec fn PlannedLine.is_needed_at(self, stop: Stop, wants: [Want], lines: [PlannedLine]) -> Bool {
  every stock: List<Size> {
    if is_delivered(stock, stop, lines) {
      unmet(wants, one_less(stock, @model)) > unmet(wants, stock)
    }
  }
}

// Leaving off a unit's first or last show would save nothing.
spec fn PlannedLine.has_free_ends(self, stops: [Stop], market: [List<Quote>]) -> Bool {
  quotes = market.get(@model) else return false
  if @first_day == @last_day { return @unit_cents == 0 }
  any quote in quotes { @is_quoted_by(quote, stops) and quote.day_cents == 0 }
}

// What one of the line's units would cost if it were rented anew, from the cheapest firm, for each
// show with a gap that it covers. This counts the first `count` shows.
spec fn PlannedLine.nightly_cents(
  self,
  wants: [Want],
  stops: [Stop],
  market: [List<Quote>],
  count: Int,
) -> Int {
  stop = stops.get(count - 1) else return 0
  quotes = market.get(@model) else return 0
  has_gap = @covers(stop.date) and has_gap_to_rent(wants, stops, market, stop.date)
  @nightly_cents(wants, stops, market, count - 1)
    + if has_gap { hiring.least_night_cents(quotes, count - 1) } else { 0 }
}

spec fn Unrentable.is_beyond_firms(
  self,
  wants: [Want],
  stops: [Stop],
  market: [List<Quote>],
) -> Bool {
  @need < wants.size and any night, stop in stops {
    stop.date == @date and not can_rent(wants[@need], market, night)
  }
}

spec fn reported_units(gaps: [Unrentable], date: Date) -> Int {
  gaps.sum(gap => if gap.date == date { gap.missing } else { 0 })
}

// ## The plan

// `market` has each model's quotes.
pub fn plan(wants: [Want], stops: [Stop], market: [List<Quote>], approach: Approach) -> Plan {
  require every night in 1..stops.size { stops[night - 1].date < stops[night].date }

  // A line is at its firm's prices, on dates that the firm can do.
  claim every line in result.lines { line.is_quoted(stops, market) }

  // A line begins and ends at shows that have a gap.
  claim every line in result.lines { line.is_called_for(wants, stops, market) }

  // The cheapest plan never pays to start or end a unit's rental at a show that can do without it.
  claim every line in result.lines {
    every stop in stops {
      if approach is :cheapest and (stop.date == line.first_day or stop.date == line.last_day) {
        line.is_needed_at(stop, wants, result.lines) or line.has_free_ends(stops, market)
      }
    }
  }

  // Gear is kept across shows only when that costs no more than single nights.
  claim every line in result.lines {
    line.unit_cents <= line.nightly_cents(wants, stops, market, stops.size)
  }

  claim if approach is :single_nights {
    every line in result.lines { line.first_day == line.last_day }
  }

  // Either approach costs at most what the gaps would for single nights.
  spec whole = Planner(wants, stops, market)
  spec single_cents = whole.cents(whole.single_nights().hires, market.size)
  claim cents_of(result.lines) <= single_cents
  claim if approach is :single_nights { cents_of(result.lines) == single_cents }

  // That's a fair price to compare with, since each unit that's rented for a night fills a gap.
  claim every stop in stops {
    every stock: List<Size> {
      if approach is :single_nights and is_delivered(stock, stop, result.lines) {
        all_fill_gaps(wants, stop.stock, stock)
      }
    }
  }

  // Once the lines have come, a show lacks no more than what no firm can supply.
  claim every night, stop in stops {
    every stock: List<Size> {
      if is_delivered(stock, stop, result.lines) {
        unmet(wants, stock) <= unrentable_units(wants, stop.stock, market, night)
      }
    }
  }

  // The plan reports just that much, and only for needs that no firm can supply.
  claim every night, stop in stops {
    reported_units(result.unrentable, stop.date)
      == unrentable_units(wants, stop.stock, market, night)
  }

  claim every gap in result.unrentable { gap.is_beyond_firms(wants, stops, market) }

  planner = Planner(wants, stops, market)
  candidate = planner.single_nights()
  unrentable = copy candidate.unrentable
  hires = if approach is :cheapest { planner.make_cheaper(candidate) } else { candidate.hires }
  var lines = planner.lines(hires, approach)

  spec unsorted = lines
  lines.sort_by(line => (line.first_day, line.model, line.last_day))
  prove every night, stop in stops {
    every stock: List<Size> {
      if is_delivered(stock, stop, lines) {
        unmet(wants, stock) <= unrentable_units(wants, stop.stock, market, night)
          and (approach is :cheapest or all_fill_gaps(wants, stop.stock, stock))
      }
    }
  } by {
    all_planned(planner, night, hires, unsorted, lines)
  }

  prove every line in lines {
    every stop in stops {
      if approach is :cheapest and (stop.date == line.first_day or stop.date == line.last_day) {
        line.is_needed_at(stop, wants, lines) or line.has_free_ends(stops, market)
      }
    }
  } by {
    ends_are_needed(planner, hires, unsorted, lines, line)
  }

  Plan { lines, unrentable }
}

pub proof fn keeping_gear_never_costs_more(wants: [Want], stops: [Stop], market: [List<Quote>]) {
  claim if is_in_order(stops)
      and plan(wants, stops, market, :cheapest) returns cheapest
      and plan(wants, stops, market, :single_nights) returns single {
    cents_of(cheapest.lines) <= cents_of(single.lines)
  }
}

// However much is rented, a show lacks at least what a plan reports as unrentable. So a plan fills
// every gap that could be filled.
pub proof fn no_rental_fills_more(
  wants: [Want],
  stock: [Size],
  more: [Size],
  market: [List<Quote>],
  night: Int,
) {
  require more.size == stock.size
  require every model, units in more { units == stock[model] or is_for_rent(market, model, night) }
  claim unrentable_units(wants, more, market, night)
    >= unrentable_units(wants, stock, market, night)
  claim unmet(wants, more) >= unrentable_units(wants, stock, market, night)

  beyond_firms = wants.filter(want => not can_rent(want, market, night))
  matching.other_models_dont_help(beyond_firms, stock, more)
  group = matching.worst_of(beyond_firms, more)
  matching.shortfall_is_unmet(wants, more, group)
}

// Once a plan's lines are counted, planning again orders nothing, by either approach.
pub proof fn nothing_is_ordered_twice(
  wants: [Want],
  stops: [Stop],
  later: [Stop],
  market: [List<Quote>],
  first: Approach,
  second: Approach,
) {
  require is_in_order(stops), is_in_order(later)
  claim if plan(wants, stops, market, first) returns ordered
      and plan(wants, later, market, second) returns again
      and are_delivered(later, stops, ordered.lines) {
    again.lines.is_empty()
  }

  if plan(wants, stops, market, first) returns ordered
      and plan(wants, later, market, second) returns again
      and are_delivered(later, stops, ordered.lines) {
    no_gap_is_left(wants, stops, later, market, ordered.lines, again.lines)
  }
}
