// The lines of rental orders. Each is for some units of one model, between two dates.
import error
import json { Json }
import sql { Row }
import time { Date }
import server/db { Tx }
import server/http
import server/verbs { Verbs }
import ./access { Bearer, Member }
import ./catalog { Catalog }
import ./parts { Part }
import ./stock { Rental }
import ./trimming { Cut }

pub fn add_routes(edit router: http.Router<Bearer>) {
  router.change("PUT /tours/:tour/lines/:id/answer", answer)
  router.change("DELETE /tours/:tour/lines/:id", cancel)
}

// Every read of a line goes through this. A client is shown it as a Line, and the gaps, the plan
// and the surplus count it as a Rental.
data StoredLine is Row {
  id: Int,
  model: Text,
  first_day: Date,
  last_day: Date,
  quantity: Size,
  unit_cents: Int,
  day_cents: Int?,
  confirmed: Size?,
  is_canceled: Bool,
  released: Int,
  kept_parts: json.AsText<List<Part>>?,
}

// The kept parts are stored longest first, so a short or lowered answer keeps the longest units.
fn StoredLine.parts(self) -> List<Part> {
  if @is_canceled { return [] }

  units = @confirmed else @quantity
  if @kept_parts is some(kept) { return parts.first_units(kept.value, units) }

  whole = Part {
    first_day: @first_day,
    last_day: @last_day,
    quantity: @quantity,
    unit_cents: @unit_cents,
  }

  parts.first_units([whole], units)
}

// `confirmed` is how many units the firm has promised, and is null until it answers. The dates and
// `unit_cents` stay as they were ordered, and `parts` has what's left of them.
pub data Line {
  id: Int,
  model: Text,
  first_day: Date,
  last_day: Date,
  quantity: Int,
  unit_cents: Int,
  confirmed: Int?,
  is_canceled: Bool,
  released: Int,
  parts: List<Part>,
}

pub Line is Json { writes_null = true }

pub fn Line.cents(self) -> Int { parts.total_cents(@parts) }

fn StoredLine.line(take self) -> Line {
  its_parts = @parts()
  Line {
    id: @id,
    model: @model,
    first_day: @first_day,
    last_day: @last_day,
    quantity: @quantity,
    unit_cents: @unit_cents,
    confirmed: @confirmed,
    is_canceled: @is_canceled,
    released: @released,
    parts: its_parts,
  }
}

type Units = Int where it >= 0
data Answer is Json { confirmed: Units }

// A firm can lower its answer but not raise it, since the rest may have been ordered elsewhere.
fn answer(member: Member, edit tx: Tx, id: Int, given: Answer) {
  rows = member.lines_to_answer()
  line = error.found(tx.find<StoredLine>(rows, id)).line()
  if line.is_canceled {
    fail error.conflict("That line was canceled.", code: "line_canceled")
  }

  if given.confirmed > line.quantity {
    fail error.bad_request("That's more than was ordered.", code: "more_than_ordered")
  }

  if line.confirmed is some(earlier) and given.confirmed > earlier {
    fail error.conflict("An answer can be lowered, but not raised.", code: "already_answered")
  }

  // An answer that hasn't changed isn't written, since it would have to wait for a release.
  if line.confirmed == given.confirmed { return }

  tx.must_change("update {rows} set confirmed = {given.confirmed} where id = {id}")
}

// The line is kept, so that its firm can see what became of it.
fn cancel(member: Member, edit tx: Tx, id: Int) {
  tx.must_change("update {member.editable_lines()} set is_canceled = true where id = {id}")
}

pub fn cancel_unanswered(member: Member, edit tx: Tx, firm_id: Int) {
  tx.execute("""
    update {member.editable_lines()} set is_canceled = true
    where confirmed is null
      and order_id in (select rental_order.id from {member.orders()} where rental_order.firm_id = {firm_id})
    """)
}

// A cut, as it's sent to the database.
data Change is Json { id: Int, released: Int, kept: List<Part> }

// Returns false, with only some saved, if a line no longer has the units that it was cut from.
//
// A released unit comes off both `quantity` and `confirmed`, so what the firm refused stays the
// same.
pub fn save_cuts(member: Member, edit tx: Tx, cuts: [Cut]) -> Bool {
  // Each line is looked up in its whole batch, so those are small. The range of ids keeps that to a
  // few lines, even if Postgres has planned to scan the table.
  for batch in cuts.chunks(100) {
    ids = batch.map(cut => cut.line.line_id)
    units = batch.map(cut => parts.unit_count(cut.line.parts))
    changes =
      batch.map(cut => Change { id: cut.line.line_id, released: cut.released(), kept: cut.kept })
    saved = tx.execute_and_count("""
      update {member.editable_lines()}
      set (quantity, confirmed, released, kept_parts) = (
        select rental_line.quantity - cut.released, rental_line.confirmed - cut.released,
          rental_line.released + cut.released, cut.kept
        from jsonb_to_recordset({json.encode(changes)}::text::jsonb) cut (id bigint, released int, kept jsonb)
        where cut.id = rental_line.id)
      where id between {ids.min()} and {ids.max()}
        and coalesce(confirmed, quantity) = ({units}::bigint[])[array_position({ids}::bigint[], id)]
      """)
    if saved < batch.size { return false }
  }

  true
}

// Keeps the tour's lines from changing until the commit.
pub fn hold(member: Member, edit tx: Tx) {
  _ = tx.all<Int>("select id from {member.editable_lines()} where not is_canceled for share")
}

pub fn read_lines(member: Member, edit tx: Tx, order_id: Int) -> List<Line> {
  stored =
    tx.all<StoredLine>("select * from {member.lines()} where order_id = {order_id} order by id")
  var lines = List<Line>()
  for each in take stored { lines.push(each.line()) }

  lines
}

fn StoredLine.rental(take self, firm_id: Int, model: Size?) -> Rental {
  its_parts = @parts()
  Rental {
    line_id: @id,
    firm_id,
    name: @model,
    model,
    first_day: @first_day,
    last_day: @last_day,
    quantity: @quantity,
    confirmed: @confirmed,
    day_cents: @day_cents,
    parts: its_parts,
  }
}

// A line whose model has left the list fills no need, but can still be given back.
pub type Models = listed | all

data KeyedLine is Row { firm_id: Int, model_key: Text, line: StoredLine }

// Returns the tour's lines for those models, oldest first, apart from any that were canceled.
pub fn read_rentals(member: Member, edit tx: Tx, catalog: Catalog, models: Models) -> List<Rental> {
  stored = tx.all<KeyedLine>("""
    select rental_line.*, firm_id
    from {member.lines()} join {member.orders()} on rental_order.id = rental_line.order_id
    where not is_canceled
    """)

  var rentals = List<Rental>()
  for each in take stored {
    model = catalog.find(each.model_key)
    if model is not none or models is :all { rentals.push(each.line.rental(each.firm_id, model)) }
  }

  // Postgres takes longer to sort so many wide rows.
  rentals.sort_by_int(rental => rental.line_id)
  rentals
}
