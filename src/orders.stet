// Placing the plan, as one order for each firm in it.
import error
import json { Json }
import sql { Row }
import time { Date }
import server/db { Page, Tx }
import server/http { Created }
import server/owned
import server/row
import server/verbs { Verbs }
import ./access { Bearer, Member }
import ./basis { Basis }
import ./lines { Line }
import ./outlook { Outlook, read_outlook }
import ./planning { Approach, Plan, PlannedLine }
import ./rates { CurrentRate }
import ./supplies { whole_tour_write }
import ./tours

pub fn add_routes(edit router: http.Router<Bearer>) {
  router.with(whole_tour_write, group => {
    group.change_after("POST /tours/:tour/orders", draft_orders, place_orders)
  })

  router.query("GET /tours/:tour/orders", list_orders)
  router.query("GET /tours/:tour/orders/:id", show_order)
}

const most_lines = 50_000

// The total is the one that the engineer saw in the plan, and agrees to.
data Choice is Json { approach: Approach = :cheapest, total_cents: Int }

data Order is Json, Row { id: Int, firm_id: Int, placed_at: Moment }
data Placed is Json { orders: List<Order> }

data NewLine is Row {
  model_key: Text,
  model: Text,
  first_day: Date,
  last_day: Date,
  quantity: Int,
  unit_cents: Int,
  day_cents: Int,
}

// A plan that the engineer has agreed to, and what it was worked out from.
data Draft { plan: Plan, outlook: Outlook }

fn Draft.basis(self) -> Basis { Basis(@outlook.supplies, :planned_from(@outlook.today)) }

// These have to stay the same too. Any other rate counts as arriving just after the order.
fn Draft.ordered_rates(self) -> List<CurrentRate> {
  claim every rate in result { @outlook.rates.has(rate) and @orders_at(rate) }
  claim every rate in @outlook.rates {
    if @orders_at(rate) { result.has(rate) }
  }

  catalog = @outlook.supplies.catalog
  ordered = Set.of(@plan.lines.map(line => (line.firm_id, line.model)))
  @outlook.rates.filter(
    rate => catalog.find(rate.model_key) is some(model) and ordered.has((rate.firm_id, model))
  )
}

spec fn Draft.orders_at(self, rate: CurrentRate) -> Bool {
  any line in @plan.lines {
    line.firm_id == rate.firm_id and @outlook.supplies.catalog.find(rate.model_key) == line.model
  }
}

fn plan_changed() -> error.Error {
  error.conflict("The plan has changed. Look at it again.", code: "plan_changed")
}

// A long tour's plan takes a while, so it's worked out before the transaction.
fn draft_orders(
  member: Member,
  take _: http.CallKey,
  request: http.Request,
  choice: Choice,
) -> Draft {
  // Only the approach and the total that the engineer agreed to are ordered.
  claim if succeeds {
    result.plan == result.outlook.plan(choice.approach)
      and result.plan.total_cents() == choice.total_cents
  }

  member.must_be_engineer()
  outlook = db.snapshot(tx => read_outlook(member, edit tx))
  plan = request.compute(() => outlook.plan(choice.approach))
  if plan.total_cents() != choice.total_cents { fail plan_changed() }
  if plan.lines.is_empty() {
    fail error.conflict("There's no gap left that a firm could fill.", code: "nothing_to_order")
  }

  Draft { plan, outlook }
}

fn place_orders(member: Member, edit tx: Tx, draft: Draft) -> Created<Placed> {
  // A plan is saved once, and only if this transaction has found its rates and its basis unchanged.
  claim before save_orders(_, _, saved) {
    identical(saved, draft)
      and last rates.read_again returned current
      and current == draft.ordered_rates()
      and last Basis.is_current(draft.basis(), _, _) returned true
  }

  claim save_orders.calls.size <= 1

  // The rates that it orders then stay the firms' until the commit.
  claim if succeeds { last rates.hold(_, _, draft.ordered_rates()) returned _ }

  // A release that races with it either sees its lines, or makes it start again.
  claim if succeeds { tours.hold returned _ }

  // It doesn't read the offers, so no venue can hold it up.
  claim never uses Member.offers

  member.must_be_engineer()

  ordered_rates = draft.ordered_rates()
  if rates.read_again(member, edit tx, ordered_rates) != ordered_rates { fail plan_changed() }

  // A basis has what's already on order, so this stops two requests ordering for the same gap.
  if not draft.basis().is_current(member, edit tx) { fail plan_changed() }

  line_count = row.required(tx.one<Int>("select count(*) from {member.lines()}"))
  if line_count + draft.plan.lines.size > most_lines {
    fail error.conflict("The tour has no room for that many more lines.", code: "too_many_lines")
  }

  orders = save_orders(member, edit tx, draft)

  // These come last, so that others needn't wait while a long order is written.
  rates.hold(member, edit tx, ordered_rates)
  tours.hold(member, edit tx)
  Created(Placed { orders })
}

fn save_orders(member: Member, edit tx: Tx, draft: Draft) -> List<Order> {
  order_rows = member.editable_orders()
  names = draft.outlook.supplies.catalog.names
  keys = draft.outlook.supplies.catalog.keys()
  var orders = List<Order>()
  for firm_id, planned in draft.plan.lines.group_by(line => line.firm_id) {
    order = row.required(
      tx.execute_one<Order>("insert into {order_rows} (firm_id) values ({firm_id}) returning *")
    )
    new_lines = planned.map(line => new_line(line, names[line.model], keys[line.model]))
    _ = tx.insert_all(member.editable_lines().under_parent(order.id), new_lines)
    orders.push(order)
  }

  orders
}

fn new_line(planned: PlannedLine, model: Str, model_key: Str) -> NewLine {
  NewLine {
    model_key,
    model,
    first_day: planned.first_day,
    last_day: planned.last_day,
    quantity: planned.quantity,
    unit_cents: planned.unit_cents,
    day_cents: planned.day_cents,
  }
}

fn list_orders(member: Member, edit tx: Tx, paging: owned.Wanted<100>) -> Page<Order> {
  tx.page<Order>(member.orders(), "id", paging.page())
}

data OrderInFull is Json {
  id: Int,
  firm_id: Int,
  placed_at: Moment,
  total_cents: Int,
  lines: List<Line>,
}

fn show_order(member: Member, edit tx: Tx, id: Int) -> OrderInFull {
  order = error.found(tx.find<Order>(member.orders(), id))
  its_lines = lines.read_lines(member, edit tx, id)
  OrderInFull {
    id,
    firm_id: order.firm_id,
    placed_at: order.placed_at,
    total_cents: its_lines.sum(line => line.cents()),
    lines: its_lines,
  }
}
