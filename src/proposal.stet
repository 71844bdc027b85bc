// What to rent for the shows that are still to come, worked out both ways so they can be compared.
import json { Json }
import time { Date }
import server/db
import server/http
import server/verbs { Verbs }
import ./access { Bearer, Member }
import ./outlook { Outlook, read_outlook }
import ./planning { Plan }
import ./supplies { whole_tour_read }

pub fn add_routes(edit router: http.Router<Bearer>) {
  router.with(whole_tour_read, group => group.read("GET /tours/:tour/plan", show_plan))
}

data ProposedLine is Json {
  firm_id: Int,
  model: Text,
  first_day: Date,
  last_day: Date,
  quantity: Int,
  unit_cents: Int,
}

data Proposed is Json { total_cents: Int, lines: List<ProposedLine> }
data Unrentable is Json { date: Date, label: Text, missing: Int }

data Comparison is Json {
  cheapest: Proposed,
  single_nights: Proposed,
  saving_cents: Int,
  unrentable: List<Unrentable>,
}

fn proposed(outlook: Outlook, plan: Plan) -> Proposed {
  lines = plan.lines.map(line => ProposedLine {
    firm_id: line.firm_id,
    model: outlook.supplies.catalog.names[line.model],
    first_day: line.first_day,
    last_day: line.last_day,
    quantity: line.quantity,
    unit_cents: line.unit_cents,
  })

  Proposed { total_cents: plan.total_cents(), lines }
}

fn comparison(outlook: Outlook) -> Comparison {
  claim result.cheapest.total_cents <= result.single_nights.total_cents
  claim result.saving_cents == result.single_nights.total_cents - result.cheapest.total_cents

  (cheapest, single_nights) = (outlook.plan(:cheapest), outlook.plan(:single_nights))
  Comparison {
    cheapest: proposed(outlook, cheapest),
    single_nights: proposed(outlook, single_nights),
    saving_cents: single_nights.total_cents() - cheapest.total_cents(),
    unrentable: cheapest.unrentable.map(gap => Unrentable {
      date: gap.date,
      label: outlook.supplies.list[gap.need].label,
      missing: gap.missing,
    }),
  }
}

fn show_plan(member: Member, request: http.Request) -> Comparison {
  outlook = db.snapshot(tx => read_outlook(member, edit tx))
  request.compute(() => comparison(outlook))
}
