// What to rent for the shows that are still to come, worked out both ways so they can be compared.
import json { Json }
import time { Date }
import server/db { Tx }
import server/http
import server/verbs { Verbs }
import ./access { Bearer, Member }
import ./hiring { Availability, Quote }
import ./planning { Approach, Line, Plan, Stop }
import ./rates { CurrentRate }
import ./shows
import ./stock { Rental }
import ./supplies { Supplies, read_supplies, whole_tour_read }

pub fn add_routes(edit router: http.Router<Bearer>) {
  router.with(whole_tour_read, group => group.read("GET /tours/:tour/plan", show_plan))
}

// Everything that a plan depends on.
pub data Outlook { today: Date, supplies: Supplies, rates: List<CurrentRate> }

pub fn read_outlook(member: Member, edit tx: Tx) -> Outlook {
  member.must_be_crew()
  today = shows.earliest_today(Clock.now())
  upcoming = shows.read_from(member, edit tx, today)
  Outlook {
    today,
    supplies: read_supplies(member, edit tx, upcoming),
    rates: rates.read_current(member, edit tx),
  }
}

pub fn Outlook.plan(self, approach: Approach) -> Plan {
  claim result == planning.plan(@supplies.catalog.wants, @stops(), @market(@stops()), approach)

  // No line includes a day for which its firm has refused that model, with or without a show.
  claim every line in result.lines { avoids_refusals(line, @supplies.rentals) }

  stops = @stops()
  market = @market(stops)
  planned = planning.plan(@supplies.catalog.wants, stops, market, approach)
  prove every line in planned.lines { avoids_refusals(line, @supplies.rentals) } by {
    quoted_line_avoids_refusals(self, stops, market, line)
  }

  planned
}

fn Outlook.stops(self) -> List<Stop> {
  // What's on order is counted, even before the firm has answered.
  claim result.size == @supplies.shows.size
  claim every at, stop in result {
    stop.date == @supplies.shows[at].date
      and stop.stock
        == stock.expected(@supplies.catalog.names.size, @supplies.nights[at], @supplies.rentals)
  }

  List.filled_by(@supplies.shows.size, show => Stop {
    date: @supplies.shows[show].date,
    stock: @supplies.expected(show),
  })
}

// The firm confirmed less than a whole line of this model, and that line covers the date.
spec fn has_refused(rentals: [Rental], firm_id: Int, model: Int, date: Date) -> Bool {
  any rental in rentals {
    rental.firm_id == firm_id
      and rental.model == model
      and rental.first_day <= date <= rental.last_day
      and (rental.confirmed else rental.quantity) < rental.quantity
  }
}

spec fn avoids_refusals(line: Line, rentals: [Rental]) -> Bool {
  every date: Date {
    if line.first_day <= date <= line.last_day {
      not has_refused(rentals, line.firm_id, line.model, date)
    }
  }
}

// Such a line has a day after the show before this one, and a day before this one.
spec fn has_refused_before(
  rentals: [Rental],
  firm_id: Int,
  model: Int,
  stops: [Stop],
  night: Int,
) -> Bool {
  0 < night < stops.size and any rental in rentals {
    rental.firm_id == firm_id
      and rental.model == model
      and stops[night - 1].date < rental.last_day
      and rental.first_day < stops[night].date
      and (rental.confirmed else rental.quantity) < rental.quantity
  }
}

spec fn are_unrefused(
  nights: [Availability],
  rentals: [Rental],
  firm_id: Int,
  model: Int,
  stops: [Stop],
) -> Bool {
  nights.size == stops.size and every night, stop in stops {
    nights[night]
      == if has_refused(rentals, firm_id, model, stop.date) {
        Availability.refused
      } else if has_refused_before(rentals, firm_id, model, stops, night) {
        :afresh
      } else {
        :open
      }
  }
}

spec fn Outlook.is_quote_for(
  self,
  quote: Quote,
  rate: CurrentRate,
  model: Size,
  stops: [Stop],
) -> Bool {
  @supplies.catalog.find(rate.model_key) == model
    and quote.firm_id == rate.firm_id
    and quote.handling_cents == rate.handling_cents
    and quote.day_cents == rate.day_cents
    and are_unrefused(quote.nights, @supplies.rentals, rate.firm_id, model, stops)
}

// Returns each model's quotes.
fn Outlook.market(self, stops: [Stop]) -> List<List<Quote>> {
  // There's a quote for each rate of a listed model, and no other.
  claim result.size == @supplies.catalog.names.size
  claim every model, quotes in result { @are_quotes_for(quotes, @rates, model, stops) }

  available = nights_not_refused(@supplies.rentals, stops)
  var market = List.filled(@supplies.catalog.names.size, List<Quote>())
  for done, rate in @rates {
    invariant every model, quotes in market {
      @are_quotes_for(quotes, @rates[..done], model, stops)
    }

    model = @supplies.catalog.find(rate.model_key) else continue
    quote = Quote {
      firm_id: rate.firm_id,
      handling_cents: rate.handling_cents,
      day_cents: rate.day_cents,
      nights: available.get((rate.firm_id, model)) else all_open(stops),
    }

    market[model].push(quote)
  }

  market
}

spec fn Outlook.are_quotes_for(
  self,
  quotes: [Quote],
  all: [CurrentRate],
  model: Size,
  stops: [Stop],
) -> Bool {
  its_rates = all.filter(rate => @supplies.catalog.find(rate.model_key) == model)
  quotes.size == its_rates.size
    and every at, rate in its_rates { @is_quote_for(quotes[at], rate, model, stops) }
}

// A line runs from one show to another, so each of its days has a show or is between two.
proof fn quoted_line_avoids_refusals(
  outlook: Outlook,
  stops: [Stop],
  market: [List<Quote>],
  line: Line,
) {
  require every model, quotes in market {
    outlook.are_quotes_for(quotes, outlook.rates, model, stops)
  }

  require line.is_quoted(stops, market), planning.is_in_order(stops)
  require stops.any(stop => stop.date == line.first_day),
    stops.any(stop => stop.date == line.last_day)
  claim avoids_refusals(line, outlook.supplies.rentals)

  prove every date: Date {
    if line.first_day <= date <= line.last_day {
      not has_refused(outlook.supplies.rentals, line.firm_id, line.model, date)
    }
  } by {
    next_show(stops, date, stops.size)
  }
}

proof fn next_show(stops: [Stop], date: Date, count: Int) {
  require 0 <= count <= stops.size
  claim (every night in 0..count { stops[night].date < date }) or any night in 0..count {
    date <= stops[night].date and every earlier in 0..night { stops[earlier].date < date }
  }

  if count > 0 { next_show(stops, date, count - 1) }
}

fn all_open(stops: [Stop]) -> List<Availability> { List.filled(stops.size, Availability.open) }

// A firm that couldn't supply all of a line isn't asked for that model on those dates again. This
// has an entry for each firm and model with such a line.
fn nights_not_refused(rentals: [Rental], stops: [Stop]) -> Map<(Int, Size), List<Availability>> {
  claim every key, nights in result { are_unrefused(nights, rentals, key.0, key.1, stops) }
  claim every rental in rentals {
    if rental.is_refused() and rental.model is some(model) { result.has((rental.firm_id, model)) }
  }

  var available = Map<(Int, Size), List<Availability>>()
  for done, rental in rentals {
    invariant every key, nights in available {
      are_unrefused(nights, rentals[..done], key.0, key.1, stops)
    }

    invariant every each in rentals[..done] {
      if each.is_refused() and each.model is some(model) { available.has((each.firm_id, model)) }
    }

    if not rental.is_refused() { continue }
    model = rental.model else continue
    edit nights = available.get_or_insert_by((rental.firm_id, model), () => all_open(stops))
    rule_out(edit nights, rental, stops)
  }

  available
}

fn rule_out(edit nights: List<Availability>, rental: Rental, stops: [Stop]) {
  require nights.size == stops.size
  claim nights.size == stops.size and every night, stop in stops {
    was = (old nights)[night]
    is_broken = night > 0 and rental.reaches_between(stops[night - 1].date, stop.date)
    (nights[night] is :refused) == (was is :refused or rental.covers(stop.date))
      and (nights[night] is :open)
        == (was is :open and not rental.covers(stop.date) and not is_broken)
  }

  for night, stop in stops {
    if rental.covers(stop.date) {
      nights[night] = :refused
    } else if night > 0 and rental.reaches_between(stops[night - 1].date, stop.date) {
      if nights[night] is :open { nights[night] = :afresh }
    }
  }
}

data ProposedLine is Json {
  firm_id: Int,
  model: Text,
  first_day: Date,
  last_day: Date,
  quantity: Int,
  unit_cents: Int,
}

data Proposed is Json { total_cents: Int, lines: List<ProposedLine> }
data Unrentable is Json { date: Date, label: Text, missing: Int }

data Comparison is Json {
  cheapest: Proposed,
  single_nights: Proposed,
  saving_cents: Int,
  unrentable: List<Unrentable>,
}

fn Outlook.proposed(self, plan: Plan) -> Proposed {
  lines = plan.lines.map(line => ProposedLine {
    firm_id: line.firm_id,
    model: @supplies.catalog.names[line.model],
    first_day: line.first_day,
    last_day: line.last_day,
    quantity: line.quantity,
    unit_cents: line.unit_cents,
  })

  Proposed { total_cents: plan.total_cents(), lines }
}

fn Outlook.comparison(self) -> Comparison {
  claim result.cheapest.total_cents <= result.single_nights.total_cents
  claim result.saving_cents == result.single_nights.total_cents - result.cheapest.total_cents

  (cheapest, single_nights) = (@plan(:cheapest), @plan(:single_nights))
  Comparison {
    cheapest: @proposed(cheapest),
    single_nights: @proposed(single_nights),
    saving_cents: single_nights.total_cents() - cheapest.total_cents(),
    unrentable: cheapest.unrentable.map(gap => Unrentable {
      date: gap.date,
      label: @supplies.list[gap.need].label,
      missing: gap.missing,
    }),
  }
}

fn show_plan(member: Member, request: http.Request) -> Comparison {
  outlook = db.snapshot(tx => read_outlook(member, edit tx))
  request.compute(() => outlook.comparison())
}
