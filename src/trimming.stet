// Works out which rented units, and which of their days, no show needs any more.
import time { Date }
import ./matching { Matching, Want, unmet }
import ./parts { Part, total_cents, unit_count, units_on }
import ./stock { Rental }

part proofs/trimming

// How many of each model a show has. Each show has two tallies: one for `missing`, and one for
// `not_yet_ordered`, which counts unanswered lines too.
pub data Tally { date: Date, has_unanswered: Bool, stock: List<Size> }

fn Tally.includes(self, line: Rental, part: Part) -> Bool {
  part.covers(@date) and (line.is_answered() or @has_unanswered)
}

// A line, and the parts that it would be left with.
pub type Cut { pub readonly line: Rental, pub readonly kept: List<Part> }
  claim every date: Date { units_on(@kept, date) <= units_on(@line.parts, date) }

pub fn Cut.released(self) -> Int { unit_count(@line.parts) - unit_count(@kept) }
pub fn Cut.saving_cents(self) -> Int { total_cents(@line.parts) - total_cents(@kept) }

// A released unit comes off both `quantity` and `confirmed`, as `lines.save_cuts` saves it.
pub fn Cut.line_left(self) -> Rental {
  released = @released()
  Rental {
    ..@line,
    quantity: @line.quantity - released,
    confirmed: @line.confirmed.map(units => Size(units - released)),
    parts: @kept,
  }
}

// ## Terms for the claims

// What the tally has of this model on the line, before the cut and not after it.
spec fn Cut.units_lost(self, tally: Tally, model: Int) -> Int {
  if @line.model == model and (@line.confirmed is not none or tally.has_unanswered) {
    units_on(@line.parts, tally.date) - units_on(@kept, tally.date)
  } else {
    0
  }
}

pub spec fn units_lost(cuts: [Cut], tally: Tally, model: Int) -> Int {
  cuts.sum(cut => cut.units_lost(tally, model))
}

// A show that loses these cuts' units, or only some of them, lacks no more than it did.
pub spec fn can_spare(wants: [Want], tally: Tally, cuts: [Cut]) -> Bool {
  every stock: List<Size> {
    if loses_at_most(stock, tally, cuts) { unmet(wants, stock) <= unmet(wants, tally.stock) }
  }
}

spec fn loses_at_most(stock: [Size], tally: Tally, cuts: [Cut]) -> Bool {
  stock.size == tally.stock.size
    and every model, units in stock { units >= tally.stock[model] - units_lost(cuts, tally, model) }
}

pub spec fn Cut.keeps_days_through(self, today: Date) -> Bool {
  every date: Date {
    if date <= today { units_on(@kept, date) == units_on(@line.parts, date) }
  }
}

// ## The surplus

// Returns the lines that would change, in the order that they're given.
//
// A show that needs a unit still does once others have gone, so one round leaves no surplus.
pub fn surplus(wants: [Want], tallies: [Tally], today: Date, lines: [Rental]) -> List<Cut> {
  require every at in 1..tallies.size { tallies[at - 1].date <= tallies[at].date }
  claim every tally in tallies { can_spare(wants, tally, result) }
  claim every cut in result { cut.keeps_days_through(today) and cut.saving_cents() > 0 }

  var covers = tallies.map(tally => Cover(wants, tally))
  var cuts = lines.map(line => Cut { line, kept: line.parts })
  for (line, part) in turns(lines) {
    invariant every at, cover in covers { cover.is_after(wants, tallies[at], cuts) }
    invariant every cut in cuts { cut.keeps_days_through(today) }

    cuts[line].trim(part, edit covers, today)
  }

  changed = tidy(cuts)
  prove every at, tally in tallies { can_spare(wants, tally, changed) } by {
    cover_shows_spare(covers[at], wants, tally, cuts)
    fewer_can_be_spared(wants, tally, cuts, changed)
  }

  changed
}

// Groups each line's parts, and leaves out the lines that save nothing.
fn tidy(cuts: [Cut]) -> List<Cut> {
  claim takes_no_more(result, cuts)
  claim every cut in result {
    cut.saving_cents() > 0 and cuts.any(each => each.is_like(cut))
  }

  var changed = List<Cut>()
  for done, cut in cuts {
    invariant takes_no_more(changed, cuts[..done])

    grouped = Cut { line: cut.line, kept: parts.grouped(cut.kept) }
    if grouped.saving_cents() > 0 { changed.push(grouped) }
  }

  changed
}

// Returns the position of each part's line, and its position in that line. The one with the fewest
// days is first, then the dearest, then the newest line's.
fn turns(lines: [Rental]) -> List<(Size, Size)> {
  var all = List<(Size, Size)>()
  for at, line in lines {
    for number in 0..line.parts.size { all.push((at, number)) }
  }

  all.sorted_by(((at, number)) => {
    part = lines[at].parts[number]
    (part.days(), -part.unit_cents, -lines[at].line_id)
  })
}

// Gives back what it can of one part, and adds the shortened units as new parts. Units that would
// each be cut in the same way are taken together.
fn Cut.trim(edit self, at: Size, edit covers: List<Cover>, today: Date) {
  claim @line == old @line and have_followed(old covers, covers, old self, self)
  claim if (old self).keeps_days_through(today) { @keeps_days_through(today) }

  while @kept[at].quantity > 0 {
    invariant @line == old @line and have_followed(old covers, covers, old self, self)
    invariant if (old self).keeps_days_through(today) { @keeps_days_through(today) }

    part = @kept[at]
    shorter = remainder(part, needed_dates(edit covers, @line, part), today, @line.day_cents)
    if (shorter?.unit_cents else 0) >= part.unit_cents { return }

    quantity = take_spare(edit covers, @line, part, shorter)
    if quantity == 0 { panic("a show that doesn't need a unit has one spare") }
    @kept[at].quantity -= quantity
    if shorter is some(rest) { @kept.push(Part { ..rest, quantity }) }
  }
}

data Dates { first: Date, last: Date }

// Returns what has to be kept of a part's unit, or none if it can be released.
fn remainder(part: Part, needed: Dates?, today: Date, day_cents: Int?) -> Part? {
  proved require if needed is some(dates) { part.covers(dates.first) }
  claim if result is some(rest) {
    part.first_day <= rest.first_day and rest.last_day <= part.last_day
  }

  // Once a unit's first day has come, it keeps that day, and isn't cut to end before today.
  claim if part.first_day <= today {
    result is some(rest)
      and rest.first_day == part.first_day
      and rest.last_day >= min(today, part.last_day)
  }

  dates = if part.first_day <= today {
    Dates { first: part.first_day, last: max(needed?.last else today, today) }
  } else {
    try needed
  }

  price = day_cents else return part
  shorter = Part { ..part, first_day: dates.first, last_day: min(dates.last, part.last_day) }
  Part { ..shorter, unit_cents: part.unit_cents - price * (part.days() - shorter.days()) }
}

// Returns the dates of the first and last shows that need one of the part's units.
fn needed_dates(edit covers: List<Cover>, line: Rental, part: Part) -> Dates? {
  claim have_same_stock(old covers, covers)
  claim if result is some(dates) { part.covers(dates.first) }

  model = try line.model
  for first in 0..covers.size {
    if not covers[first].needs(model, line, part) { continue }

    var last = covers.size - 1
    while last > first and not covers[last].needs(model, line, part) { last -= 1 }

    return Dates { first: covers[first].tally.date, last: covers[last].tally.date }
  }

  none
}

// Takes as many of the part's units as are spare at all of its shows outside `shorter`, and returns
// how many that is.
fn take_spare(edit covers: List<Cover>, line: Rental, part: Part, shorter: Part?) -> Size {
  claim result <= part.quantity and covers.size == (old covers).size
  claim every at, cover in covers {
    before = (old covers)[at]
    cover.has_lost(before, line.model, if before.loses(line, part, shorter) { result } else { 0 })
  }

  model = line.model else return part.quantity
  var units = part.quantity
  for cover in covers {
    if cover.loses(line, part, shorter) { units = min(units, cover.served.spare[model]) }
  }

  for edit cover in covers {
    if cover.loses(line, part, shorter) { cover.served.remove_spare(model, units) }
  }

  units
}

// A tally, and an assignment of what's left of it.
type Cover {
  tally: Tally,
  served: Matching,
  is_used_up: List<Bool>,  // for each model, whether every unit is known to be needed
}
  claim @served.missing.sum() <= unmet(@served.wants, @tally.stock)

fn Cover.new(wants: [Want], tally: Tally) -> Cover {
  claim result.tally == tally
    and result.served.wants == wants
    and result.served.stock == tally.stock

  Cover {
    tally,
    served: matching.assign(wants, tally.stock),
    is_used_up: tally.stock.map(_ => false),
  }
}

fn Cover.loses(self, line: Rental, part: Part, shorter: Part?) -> Bool {
  @tally.includes(line, part) and not (shorter is some(rest) and rest.covers(@tally.date))
}

// If the show can do without one of the part's units, this leaves one spare.
fn Cover.needs(edit self, model: Size, line: Rental, part: Part) -> Bool {
  claim @has_lost(old self, none, 0) and if result { part.covers(@tally.date) }

  if not @tally.includes(line, part) { return false }
  if @served.spare[model] == 0 and not @is_used_up[model] {
    @served.free_up(model, part.quantity)
    @is_used_up[model] = @served.spare[model] == 0
  }

  @served.spare[model] == 0
}

// No gap moves from one need to another either. Each need is missing just what it was.
pub proof fn no_need_lacks_more(wants: [Want], tally: Tally, cuts: [Cut], stock: [Size]) {
  require can_spare(wants, tally, cuts), loses_at_most(stock, tally, cuts)
  require matching.is_at_least(tally.stock, stock)
  claim if matching.assign(wants, tally.stock) returns before
      and matching.assign(wants, stock) returns after {
    after.missing == before.missing
  }

  if matching.assign(wants, tally.stock) returns before
      and matching.assign(wants, stock) returns after {
    prove every need, units in before.missing { units <= after.missing[need] } by {
      matching.more_stock_never_widens_a_gap(wants[..need], [wants[need]], stock, tally.stock)
    }

    matching.same_sum_same_items(before.missing, after.missing)
  }
}
