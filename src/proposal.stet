// What to rent for the shows that are still to come, worked out both ways so they can be compared.
import json { Json }
import time { Date }
import server/db { Tx }
import server/http
import server/verbs { Verbs }
import ./access { Member }
import ./hiring { Quote }
import ./planning { Approach, Plan, Stop }
import ./rates { CurrentRate }
import ./shows
import ./stock { Rental }
import ./supplies { Supplies, read_supplies, whole_tour }

pub fn add_routes(edit router: http.Router<Text>) {
  router.with(whole_tour, group => group.read("GET /tours/:tour/plan", show_plan))
}

// Everything that a plan depends on. It's read in a fixed order, so two can be compared.
pub data Outlook { supplies: Supplies, rates: List<CurrentRate> }

// Shows have no time zone, so one is past only when its date has ended everywhere.
fn earliest_today(now: Moment) -> Date { time.date(now - 12h) }

pub fn read_outlook(member: Member, edit tx: Tx) -> Outlook {
  member.must_be_crew()
  today = earliest_today(Clock.now())
  upcoming = shows.read_shows(member, edit tx).filter(show => show.date >= today)
  Outlook {
    supplies: read_supplies(member, edit tx, upcoming),
    rates: rates.read_current(member, edit tx),
  }
}

pub fn Outlook.plan(self, approach: Approach) -> Plan {
  stops = List.filled_by(@supplies.shows.size, show => Stop {
    date: @supplies.shows[show].date,
    stock: @supplies.expected(show),
  })

  planning.plan(@supplies.catalog.wants, stops, @market(stops), approach)
}

// Returns each model's quotes.
fn Outlook.market(self, stops: [Stop]) -> List<List<Quote>> {
  available = nights_not_refused(@supplies.rentals, stops)
  var market = List.filled(@supplies.catalog.names.size, List<Quote>())
  for rate in @rates {
    model = @supplies.catalog.find(rate.model_key) else continue
    market[model].push(Quote {
      firm_id: rate.firm_id,
      handling_cents: rate.handling_cents,
      day_cents: rate.day_cents,
      is_available: available.get((rate.firm_id, model)) else stops.map(_ => true),
    })
  }

  market
}

// A firm that couldn't supply all of a line isn't asked for that model on those dates again. This
// has an entry for each firm and model with such a line.
fn nights_not_refused(rentals: [Rental], stops: [Stop]) -> Map<(Int, Size), List<Bool>> {
  var available = Map<(Int, Size), List<Bool>>()
  for rental in rentals {
    if not rental.is_refused() { continue }
    edit nights =
      available.get_or_insert_by((rental.firm_id, rental.model), () => stops.map(_ => true))
    for night, stop in stops {
      if rental.covers(stop.date) { nights[night] = false }
    }
  }

  available
}

data ProposedLine is Json {
  firm_id: Int,
  model: Text,
  first_day: Date,
  last_day: Date,
  quantity: Int,
  unit_cents: Int,
}

data Proposed is Json { total_cents: Int, lines: List<ProposedLine> }
data Unrentable is Json { date: Date, label: Text, missing: Int }

data Comparison is Json {
  cheapest: Proposed,
  single_nights: Proposed,
  saving_cents: Int,
  unrentable: List<Unrentable>,
}

fn Outlook.proposed(self, plan: Plan) -> Proposed {
  lines = plan.lines.map(line => ProposedLine {
    firm_id: line.firm_id,
    model: @supplies.catalog.names[line.model],
    first_day: line.first_day,
    last_day: line.last_day,
    quantity: line.quantity,
    unit_cents: line.unit_cents,
  })

  Proposed { total_cents: plan.total_cents(), lines }
}

fn Outlook.comparison(self) -> Comparison {
  (cheapest, single_nights) = (@plan(:cheapest), @plan(:single_nights))
  Comparison {
    cheapest: @proposed(cheapest),
    single_nights: @proposed(single_nights),
    saving_cents: single_nights.total_cents() - cheapest.total_cents(),
    unrentable: cheapest.unrentable.map(gap => Unrentable {
      date: gap.date,
      label: @supplies.list[gap.need].label,
      missing: gap.missing,
    }),
  }
}

fn show_plan(member: Member, request: http.Request) -> Comparison {
  outlook = db.snapshot(tx => read_outlook(member, edit tx))
  request.compute(() => outlook.comparison())
}
