// What to rent for the shows that are still to come, worked out both ways so they can be compared.
import json { Json }
import time { Date }
import server/db { Tx }
import server/http
import server/verbs { Verbs }
import ./access { Member }
import ./catalog { Catalog }
import ./hiring { Quote }
import ./lines
import ./needs { Need }
import ./offers
import ./planning { Approach, Plan, Stop }
import ./rates
import ./shows
import ./stock { Rental }

pub fn add_routes(edit router: http.Router<Text>) {
  router.query("GET /tours/:tour/plan", show_plan)
}

// Everything that a plan depends on.
pub type Outlook {
  list: List<Need>,
  pub readonly catalog: Catalog,
  stops: List<Stop>,
  market: List<List<Quote>>,
}

// Shows have no time zone, so one is past only when its date has ended everywhere.
fn earliest_today(now: Moment) -> Date { time.date(now - 12h) }

pub fn read_outlook(member: Member, edit tx: Tx) -> Outlook {
  member.must_be_crew()
  list = needs.read_list(member, edit tx)
  catalog = Catalog(list)
  rentals = lines.read_rentals(member, edit tx, catalog)
  today = earliest_today(Clock.now())
  upcoming = shows.read_shows(member, edit tx).filter(show => show.date >= today)

  stops = offers.read_nights(member, edit tx, catalog, upcoming).map(night => Stop {
    date: night.date,
    stock: stock.expected(catalog.names.size, night, rentals),
  })

  available = nights_not_refused(rentals, stops)
  var market = List.filled(catalog.names.size, List<Quote>())
  for rate in rates.read_current(member, edit tx) {
    model = catalog.find(rate.model_key) else continue
    market[model].push(Quote {
      firm_id: rate.firm_id,
      handling_cents: rate.handling_cents,
      day_cents: rate.day_cents,
      is_available: available.get((rate.firm_id, model)) else stops.map(_ => true),
    })
  }

  Outlook { list, catalog, stops, market }
}

// A firm that couldn't supply all of a line isn't asked for that model on those dates again. This
// has an entry for each firm and model with such a line.
fn nights_not_refused(rentals: [Rental], stops: [Stop]) -> Map<(Int, Size), List<Bool>> {
  var available = Map<(Int, Size), List<Bool>>()
  for rental in rentals {
    if not rental.is_refused() { continue }
    edit nights =
      available.get_or_insert_by((rental.firm_id, rental.model), () => stops.map(_ => true))
    for night, stop in stops {
      if rental.covers(stop.date) { nights[night] = false }
    }
  }

  available
}

pub fn Outlook.plan(self, approach: Approach) -> Plan {
  planning.plan(@catalog.wants, @stops, @market, approach)
}

data ProposedLine is Json {
  firm_id: Int,
  model: Text,
  first_day: Date,
  last_day: Date,
  quantity: Int,
  unit_cents: Int,
}

data Proposed is Json { total_cents: Int, lines: List<ProposedLine> }
data Unrentable is Json { date: Date, label: Text, missing: Int }

data Comparison is Json {
  cheapest: Proposed,
  single_nights: Proposed,
  saving_cents: Int,
  unrentable: List<Unrentable>,
}

fn Outlook.proposed(self, plan: Plan) -> Proposed {
  lines = plan.lines.map(line => ProposedLine {
    firm_id: line.firm_id,
    model: @catalog.names[line.model],
    first_day: line.first_day,
    last_day: line.last_day,
    quantity: line.quantity,
    unit_cents: line.unit_cents,
  })

  Proposed { total_cents: plan.total_cents(), lines }
}

fn Outlook.comparison(self) -> Comparison {
  (cheapest, single_nights) = (@plan(:cheapest), @plan(:single_nights))
  Comparison {
    cheapest: @proposed(cheapest),
    single_nights: @proposed(single_nights),
    saving_cents: single_nights.total_cents() - cheapest.total_cents(),
    unrentable: cheapest.unrentable.map(gap => Unrentable {
      date: gap.date,
      label: @list[gap.need].label,
      missing: gap.missing,
    }),
  }
}

fn show_plan(member: Member, edit tx: Tx) -> Comparison {
  read_outlook(member, edit tx).comparison()
}
