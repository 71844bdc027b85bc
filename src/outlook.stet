// What a plan depends on, and how that becomes the planner's stops and quotes.
import time { Date }
import server/db { Tx }
import ./access { Member }
import ./hiring { Quote }
import ./planning { Approach, PlannedLine, Plan, Stop }
import ./rates { CurrentRate }
import ./refusals { all_open, avoids_refusals, has_refused, is_availability }
import ./shows
import ./stock
import ./supplies { Supplies, read_supplies }

part proofs/outlook

// The supplies are for the shows that are still to come.
pub data Outlook { today: Date, supplies: Supplies, rates: List<CurrentRate> }

pub fn read_outlook(member: Member, edit tx: Tx) -> Outlook {
  member.must_be_crew()
  today = shows.earliest_today(Clock.now())
  upcoming = shows.read_from(member, edit tx, today)
  Outlook {
    today,
    supplies: read_supplies(member, edit tx, upcoming),
    rates: rates.read_current(member, edit tx),
  }
}

pub fn Outlook.plan(self, approach: Approach) -> Plan {
  claim result == planning.plan(@supplies.catalog.wants, @stops(), @market(@stops()), approach)

  // No line includes a day for which its firm has refused that model, with or without a show.
  claim every line in result.lines { avoids_refusals(line, @supplies.rentals) }

  stops = @stops()
  market = @market(stops)
  planned = planning.plan(@supplies.catalog.wants, stops, market, approach)
  prove every line in planned.lines { avoids_refusals(line, @supplies.rentals) } by {
    quoted_line_avoids_refusals(self, stops, market, line)
  }

  planned
}

fn Outlook.stops(self) -> List<Stop> {
  // What's on order is counted, even before the firm has answered.
  claim result.size == @supplies.shows.size
  claim every at, stop in result {
    stop.date == @supplies.shows[at].date
      and stop.stock
        == stock.expected(@supplies.catalog.names.size, @supplies.nights[at], @supplies.rentals)
  }

  List.filled_by(@supplies.shows.size, show => Stop {
    date: @supplies.shows[show].date,
    stock: @supplies.expected(show),
  })
}

// Returns each model's quotes.
fn Outlook.market(self, stops: [Stop]) -> List<List<Quote>> {
  // There's a quote for each rate of a listed model, and no other.
  claim result.size == @supplies.catalog.names.size
  claim every model, quotes in result { @are_quotes_for(quotes, @rates, model, stops) }

  available = refusals.availabilities(@supplies.rentals, stops)
  var market = List.filled(@supplies.catalog.names.size, List<Quote>())
  for done, rate in @rates {
    invariant every model, quotes in market {
      @are_quotes_for(quotes, @rates[..done], model, stops)
    }

    model = @supplies.catalog.find(rate.model_key) else continue
    quote = Quote {
      firm_id: rate.firm_id,
      handling_cents: rate.handling_cents,
      day_cents: rate.day_cents,
      nights: available.get((rate.firm_id, model)) else all_open(stops),
    }

    market[model].push(quote)
  }

  market
}

// ## Terms for the claims

spec fn Outlook.is_quote_for(
  self,
  quote: Quote,
  rate: CurrentRate,
  model: Size,
  stops: [Stop],
) -> Bool {
  @supplies.catalog.find(rate.model_key) == model
    and quote.firm_id == rate.firm_id
    and quote.handling_cents == rate.handling_cents
    and quote.day_cents == rate.day_cents
    and is_availability(quote.nights, @supplies.rentals, rate.firm_id, model, stops)
}

spec fn Outlook.are_quotes_for(
  self,
  quotes: [Quote],
  all: [CurrentRate],
  model: Size,
  stops: [Stop],
) -> Bool {
  its_rates = all.filter(rate => @supplies.catalog.find(rate.model_key) == model)
  quotes.size == its_rates.size
    and every at, rate in its_rates { @is_quote_for(quotes[at], rate, model, stops) }
}
