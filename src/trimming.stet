// Works out which rented units, and which of their days, no show needs any more.
import time { Date }
import ./matching { Matching, Want }
import ./parts { Part, total_cents, unit_count }

// A line that isn't canceled.
pub data Holding {
  line_id: Int,
  firm_id: Int,
  name: Text,
  model: Size?,  // none if it's no longer listed
  is_answered: Bool,
  day_cents: Int?,  // none if it was ordered before those were recorded
  parts: List<Part>,
}

// How many of each model a show has. Each show has two tallies: one for `missing`, and one for
// `not_yet_ordered`, which counts unanswered lines too.
pub data Tally { date: Date, has_unanswered: Bool, stock: List<Size> }

fn Tally.includes(self, line: Holding, part: Part) -> Bool {
  part.covers(@date) and (line.is_answered or @has_unanswered)
}

// A line, and the parts that it would be left with.
pub data Cut { line: Holding, kept: List<Part> }

pub fn Cut.released(self) -> Int { unit_count(@line.parts) - unit_count(@kept) }
pub fn Cut.saving_cents(self) -> Int { total_cents(@line.parts) - total_cents(@kept) }

// Returns the lines that would change, in the order that they're given.
//
// A show that needs a unit still does once others have gone, so one round leaves no surplus.
pub fn surplus(wants: [Want], tallies: [Tally], today: Date, lines: [Holding]) -> List<Cut> {
  require every at in 1..tallies.size { tallies[at - 1].date <= tallies[at].date }

  var covers = tallies.map(tally => Cover(wants, tally))
  var cuts = lines.map(line => Cut { line, kept: line.parts })
  for (line, part) in turns(lines) { cuts[line].trim(part, edit covers, today) }

  for edit cut in cuts { cut.kept = parts.grouped(cut.kept) }
  cuts.retain(cut => cut.saving_cents() > 0)
  cuts
}

// Returns the position of each part's line, and its position in that line. The one with the fewest
// days is first, then the dearest, then the newest line's.
fn turns(lines: [Holding]) -> List<(Size, Size)> {
  var all = List<(Size, Size)>()
  for at, line in lines {
    for number in 0..line.parts.size { all.push((at, number)) }
  }

  all.sorted_by(((at, number)) => {
    part = lines[at].parts[number]
    (part.days(), -part.unit_cents, -lines[at].line_id)
  })
}

// Gives back what it can of one part, and adds the shortened units as new parts. Units that would
// each be cut in the same way are taken together.
fn Cut.trim(edit self, at: Size, edit covers: List<Cover>, today: Date) {
  while @kept[at].quantity > 0 {
    part = @kept[at]
    shorter = remainder(part, needed_dates(edit covers, @line, part), today, @line.day_cents)
    if (shorter?.unit_cents else 0) >= part.unit_cents { return }

    quantity = take_spare(edit covers, @line, part, shorter)
    if quantity == 0 { panic("a show that doesn't need a unit has one spare") }
    @kept[at].quantity -= quantity
    if shorter is some(rest) { @kept.push(Part { ..rest, quantity }) }
  }
}

data Dates { first: Date, last: Date }

// Returns what has to be kept of a part's unit, or none if it can be released.
fn remainder(part: Part, needed: Dates?, today: Date, day_cents: Int?) -> Part? {
  dates = if part.first_day <= today {
    Dates { first: part.first_day, last: max(needed?.last else today, today) }
  } else {
    try needed
  }

  price = day_cents else return part
  shorter = Part { ..part, first_day: dates.first, last_day: min(dates.last, part.last_day) }
  Part { ..shorter, unit_cents: part.unit_cents - price * (part.days() - shorter.days()) }
}

// Returns the dates of the first and last shows that need one of the part's units.
fn needed_dates(edit covers: List<Cover>, line: Holding, part: Part) -> Dates? {
  model = try line.model
  for first in 0..covers.size {
    if not covers[first].needs(model, line, part) { continue }

    var last = covers.size - 1
    while last > first and not covers[last].needs(model, line, part) { last -= 1 }
    return Dates { first: covers[first].tally.date, last: covers[last].tally.date }
  }

  none
}

// Takes as many of the part's units as are spare at all of its shows outside `shorter`, and returns
// how many that is.
fn take_spare(edit covers: List<Cover>, line: Holding, part: Part, shorter: Part?) -> Size {
  model = line.model else return part.quantity
  var units = part.quantity
  for cover in covers {
    if cover.loses(line, part, shorter) { units = min(units, cover.served.spare[model]) }
  }

  for edit cover in covers {
    if cover.loses(line, part, shorter) { cover.served.remove_spare(model, units) }
  }

  units
}

// A tally, and an assignment of what's left of it.
type Cover {
  tally: Tally,
  served: Matching,
  is_used_up: List<Bool>,  // for each model, whether every unit is known to be needed
}

fn Cover.new(wants: [Want], tally: Tally) -> Cover {
  Cover {
    tally,
    served: matching.assign(wants, tally.stock),
    is_used_up: tally.stock.map(_ => false),
  }
}

fn Cover.loses(self, line: Holding, part: Part, shorter: Part?) -> Bool {
  @tally.includes(line, part) and not (shorter is some(rest) and rest.covers(@tally.date))
}

// If the show can do without one of the part's units, this leaves one spare.
fn Cover.needs(edit self, model: Size, line: Holding, part: Part) -> Bool {
  if not @tally.includes(line, part) { return false }
  if @served.spare[model] == 0 and not @is_used_up[model] {
    @served.free_up(model, part.quantity)
    @is_used_up[model] = @served.spare[model] == 0
  }

  @served.spare[model] == 0
}
