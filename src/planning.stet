// Turns a whole tour's gaps into rental lines.
//
// It matters which needs get what the venues have, since the others have to be rented. So at each
// show, the needs that no firm can supply are served first, and then those that are dearest to
// rent. The models are planned in that same order, so that a unit that's being kept through a show
// can stand in there for a cheaper one.
import json { Json }
import time { Date }
import ./hiring { Quote }
import ./matching { Matching, Want }

pub type Approach = cheapest | single_nights
pub Approach is Json

// A show, and how many of each model it has or has on order.
pub data Stop { date: Date, stock: List<Size> }

pub data Line {
  model: Size,
  firm_id: Int,
  first_day: Date,
  last_day: Date,
  quantity: Size,
  unit_cents: Int,
}

// A gap that no firm can fill. `need` is a position in the list.
pub data Unrentable { date: Date, need: Size, missing: Size }

pub data Plan { lines: List<Line> = [], unrentable: List<Unrentable> = [] }

pub fn Plan.total_cents(self) -> Int { @lines.sum(line => line.quantity * line.unit_cents) }

// `stops` are in order of date, and `market` has each model's quotes.
pub fn plan(wants: [Want], stops: [Stop], market: [List<Quote>], approach: Approach) -> Plan {
  days = stops.map(stop => stop.date.day_number())
  to_rent = List.filled_by(stops.size, night => models_to_rent(wants, market, night))
  var matchings = stops.map(stop => Matching(stop.stock)), planned = Plan {}

  for night, stop in stops {
    for need, model in to_rent[night] {
      if model is not none { continue }
      missing = serve(edit matchings[night], wants[need])
      if missing > 0 {
        planned.unrentable.push(Unrentable { date: stop.date, need, missing })
      }
    }
  }

  for model in dearest_first(market) {
    var short = List<Size>.filled(stops.size, 0)
    for night, models in to_rent {
      for need, want in wants {
        if models[need] == model { short[night] += serve(edit matchings[night], want) }
      }
    }

    hires = match approach {
      :cheapest => hiring.cheapest(days, short, market[model])
      :single_nights => hiring.single_nights(short, market[model])
    }

    var rented = List<Size>.filled(stops.size, 0)
    for hire in hires {
      planned.lines.push(line_for(hire, model, market[model], stops))
      for night in hire.span.first..=hire.span.last { rented[night] += hire.units }
    }

    for night, units in rented {
      if units > 0 { matchings[night].add_stock(model, units) }
    }
  }

  planned.lines.sort_by(line => (line.first_day, line.model, line.last_day))
  planned
}

// Adds a need, and returns how many of its units are missing.
fn serve(edit matching: Matching, want: Want) -> Size {
  need = matching.wants.size
  matching.add_need(want)
  matching.missing[need]
}

// For each need, the model that's cheapest to rent that night. A tie goes to the one that it
// prefers.
fn models_to_rent(wants: [Want], market: [List<Quote>], night: Size) -> List<Size?> {
  prices =
    market.map(quotes => hiring.best_for_night(quotes, night).map(at => quotes[at].night_cents()))
  wants.map(want => {
    priced = want.models.filter_map(model => prices[model].map(cents => (cents, model)))
    priced.min_by(each => each.0).map(each => each.1)
  })
}

// Returns the models that have a quote.
fn dearest_first(market: [List<Quote>]) -> List<Size> {
  var priced = List<(Int, Size)>()
  for model, quotes in market {
    if quotes.map(quote => quote.night_cents()).min() is some(cents) { priced.push((cents, model)) }
  }

  priced.sorted_by(each => -each.0).map(each => each.1)
}

fn line_for(hire: hiring.Hire, model: Size, quotes: [Quote], stops: [Stop]) -> Line {
  quote = quotes[hire.span.quote]
  (first_day, last_day) = (stops[hire.span.first].date, stops[hire.span.last].date)
  Line {
    model,
    firm_id: quote.firm_id,
    first_day,
    last_day,
    quantity: hire.units,
    unit_cents: quote.unit_cents(first_day.day_number(), last_day.day_number()),
  }
}
