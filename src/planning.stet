// Turns a whole tour's gaps into rental lines.
//
// It matters which needs get what the venues have, since the others have to be rented. So at each
// show, the needs that no firm can supply are served first, and then those that are dearest to
// rent. The models are planned in that same order, so that a unit that's being kept through a show
// can stand in there for a cheaper one.
import json { Json }
import time { Date, DayNumber }
import ./hiring { Hire, Quote }
import ./matching { Matching, Want }

part proofs/planning

pub type Approach = cheapest | single_nights
pub Approach is Json

// A show, and how many of each model it has or has on order.
pub data Stop { date: Date, stock: List<Size> }

pub data Line {
  model: Size,
  firm_id: Int,
  first_day: Date,
  last_day: Date,
  quantity: Size,
  unit_cents: Int,
}

// A gap that no firm can fill. `need` is a position in the list.
pub data Unrentable { date: Date, need: Size, missing: Size }

pub data Plan { lines: List<Line> = [], unrentable: List<Unrentable> = [] }

pub fn Plan.total_cents(self) -> Int { @lines.sum(line => line.quantity * line.unit_cents) }

spec fn Line.covers(self, date: Date) -> Bool { @first_day <= date <= @last_day }

// The line is at this firm's prices, and the firm can be asked for each show that it covers.
spec fn Line.is_quoted_by(self, quote: Quote, stops: [Stop]) -> Bool {
  days = time.epoch_day(@last_day) - time.epoch_day(@first_day) + 1
  @firm_id == quote.firm_id
    and days >= 1
    and @unit_cents == quote.handling_cents + quote.day_cents * days
    and every night, stop in stops {
      if @covers(stop.date) { quote.can_do(night) }
    }
}

spec fn Line.is_quoted(self, stops: [Stop], market: [List<Quote>]) -> Bool {
  @model < market.size and any quote in market[@model] { @is_quoted_by(quote, stops) }
}

// `market` has each model's quotes.
pub fn plan(wants: [Want], stops: [Stop], market: [List<Quote>], approach: Approach) -> Plan {
  require every night in 1..stops.size { stops[night - 1].date < stops[night].date }
  claim every line in result.lines { line.is_quoted(stops, market) }

  proof neighbors_give_order(stops, stops.size)
  days = stops.map(stop => stop.date.day_number())
  to_rent = List.filled_by(stops.size, night => models_to_rent(wants, market, night))
  var matchings = stops.map(stop => Matching(stop.stock)), planned = Plan {}

  for night, stop in stops {
    for need, model in to_rent[night] {
      if model is not none { continue }
      missing = serve(edit matchings[night], wants[need])
      if missing > 0 {
        planned.unrentable.push(Unrentable { date: stop.date, need, missing })
      }
    }
  }

  for model in dearest_first(market) {
    invariant every line in planned.lines { line.is_quoted(stops, market) }

    var short = List<Size>.filled(stops.size, 0)
    for night, models in to_rent {
      for need, want in wants {
        if models[need] == model { short[night] += serve(edit matchings[night], want) }
      }
    }

    hires = match approach {
      :cheapest => hiring.cheapest(days, short, market[model])
      :single_nights => hiring.single_nights(short, market[model])
    }

    for night, units in units_by_night(hires, stops.size) {
      if units > 0 { matchings[night].add_stock(model, units) }
    }

    planned.lines.append(lines_for(hires, model, market, stops))
  }

  planned.lines.sort_by(line => (line.first_day, line.model, line.last_day))
  planned
}

// Adds a need, and returns how many of its units are missing.
fn serve(edit matching: Matching, want: Want) -> Size {
  need = matching.wants.size
  matching.add_need(want)
  matching.missing[need]
}

// For each need, the model that's cheapest to rent that night. A tie goes to the one that it
// prefers.
fn models_to_rent(wants: [Want], market: [List<Quote>], night: Size) -> List<Size?> {
  prices =
    market.map(quotes => hiring.best_for_night(quotes, night).map(at => quotes[at].night_cents()))
  wants.map(want => {
    priced = want.models.filter_map(model => prices[model].map(cents => (cents, model)))
    priced.min_by(each => each.0).map(each => each.1)
  })
}

// Returns the models that have a quote.
fn dearest_first(market: [List<Quote>]) -> List<Size> {
  var priced = List<(Int, Size)>()
  for model, quotes in market {
    if quotes.map(quote => quote.night_cents()).min() is some(cents) { priced.push((cents, model)) }
  }

  priced.sorted_by(each => -each.0).map(each => each.1)
}

fn units_by_night(hires: [Hire], night_count: Size) -> List<Size> {
  var rented = List<Size>.filled(night_count, 0)
  for hire in hires {
    for night in hire.span.first..=hire.span.last { rented[night] += hire.units }
  }

  rented
}

fn lines_for(hires: [Hire], model: Size, market: [List<Quote>], stops: [Stop]) -> List<Line> {
  proved require is_in_order(stops)
  proved require model < market.size
    and every hire in hires { hiring.is_on_offer(market[model], hire.span) }
  claim every line in result { line.is_quoted(stops, market) }

  var lines = List<Line>()
  for hire in hires {
    invariant every line in lines { line.is_quoted(stops, market) }

    lines.push(line_for(hire, model, market[model], stops))
  }

  lines
}

fn line_for(hire: Hire, model: Size, quotes: [Quote], stops: [Stop]) -> Line {
  proved require is_in_order(stops) and hiring.is_on_offer(quotes, hire.span)
  claim result.model == model and result.quantity == hire.units
  claim hire.span.quote < quotes.size and result.is_quoted_by(quotes[hire.span.quote], stops)
  claim every night, stop in stops {
    result.covers(stop.date) == (hire.span.first <= night <= hire.span.last)
  }

  quote = quotes[hire.span.quote]
  (first_day, last_day) = (stops[hire.span.first].date, stops[hire.span.last].date)
  proof time.epoch_day_is_monotonic(last_day, first_day)
  Line {
    model,
    firm_id: quote.firm_id,
    first_day,
    last_day,
    quantity: hire.units,
    unit_cents: quote.unit_cents(first_day.day_number(), last_day.day_number()),
  }
}
