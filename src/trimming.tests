// Compares the surplus with a plain version of NOTES.md's rules, which takes one unit at a time and
// assigns every show afresh.

fn april(day: Int) -> Date { Date.of(2035, 4, day) else panic("it's a day in April") }

type Few = Size where it <= 3
type Wanted = Size where 1 <= it <= 4
type Model = Size where it <= 2
type Day = Int where 2 <= it <= 7

data Need { quantity: Wanted, model: Model, alternative: Model? }
data Show { day: Day, offers: [Few; 3] }

// Model 3 isn't listed.
data Line {
  model: Few,
  days: (Day, Day),
  quantity: Few,
  handling_cents: Few,
  day_cents: Few,
  is_answered: Bool,
  is_old: Bool,
}

type Needs = List<Need> where it.size <= 4
type Shows = List<Show> where it.size <= 6
type Lines = [Line; 10]  // With fewer, two units of the same length would seldom compete.

data Unit { line: Size, first: Int, last: Int }
data Tour { wants: List<Want>, shows: List<Show>, lines: List<Line>, today: Int, units: List<Unit> }

fn tour_of(needs: [Need], shows: [Show], lines: [Line], today: Int) -> Tour {
  var wants = List<Want>(), units = List<Unit>()
  for need in needs {
    var models: List<Size> = [need.model]
    if need.alternative is some(other) { models.push_unique(other) }
    wants.push(Want { quantity: need.quantity, models })
  }

  for at, line in lines {
    (first, last) = (min(line.days.0, line.days.1), max(line.days.0, line.days.1))
    units.grow_by(line.quantity, Unit { line: at, first, last })
  }

  Tour { wants, shows: shows.sorted_by(show => show.day), lines, today, units }
}

fn Tour.cents(self, unit: Unit) -> Int {
  line = @lines[unit.line]
  line.handling_cents + line.day_cents * (unit.last - unit.first + 1)
}

fn Tour.stock(self, units: [Unit], show: Show, has_unanswered: Bool) -> List<Size> {
  List.filled_by(
    3,
    model => show.offers[model] + units.count(unit => {
      line = @lines[unit.line]
      line.model == model
        and unit.first <= show.day <= unit.last
        and (line.is_answered or has_unanswered)
    }),
  )
}

// Returns each need's `missing`, and then each one's `not_yet_ordered`.
fn Tour.gaps(self, units: [Unit], show: Show) -> List<Size> {
  [false, true].flat_map(counts => matching.assign(@wants, @stock(units, show, counts)).missing)
}

fn Tour.units_kept(self) -> List<Unit> {
  var waiting = @units.sorted_by(unit => (unit.last - unit.first, -@cents(unit), -unit.line))
  var kept = List<Unit>()
  while not waiting.is_empty() {
    unit = waiting.remove(0)
    others = kept + waiting
    var days: List<Int> = @shows
      .filter(show => @gaps(others, show) != @gaps(others + [unit], show))
      .map(show => Int(show.day))
    if unit.first <= @today { days.extend([unit.first, min(@today, unit.last)]) }

    if days.min() is some(first) and days.max() is some(last) {
      shorter = Unit { ..unit, first, last }
      is_cut = not @lines[unit.line].is_old and @cents(shorter) < @cents(unit)
      kept.push(if is_cut { shorter } else { unit })
    } else if @cents(unit) == 0 {
      kept.push(unit)
    }
  }

  kept
}

fn Tour.parts(self, units: [Unit], line: Int) -> List<Part> {
  longest_first = units.filter(unit => unit.line == line).sorted_by(unit => unit.first - unit.last)
  longest_first.group_by(unit => unit).map((unit, same) => Part {
    first_day: april(unit.first),
    last_day: april(unit.last),
    quantity: same.size,
    unit_cents: @cents(unit),
  })
}

fn Tour.cuts(self) -> List<Cut> {
  tallies = @shows.flat_map(show => [false, true].map(has_unanswered => Tally {
    date: april(show.day),
    has_unanswered,
    stock: @stock(@units, show, has_unanswered),
  }))

  rentals = List.filled_by(@lines.size, at => {
    (line, quantity) = (@lines[at], @units.count(unit => unit.line == at))
    Rental {
      line_id: at,
      firm_id: 1,
      name: "",
      model: if line.model < 3 { line.model } else { none },
      first_day: april(min(line.days.0, line.days.1)),
      last_day: april(max(line.days.0, line.days.1)),
      quantity,
      confirmed: if line.is_answered { quantity } else { none },
      day_cents: if line.is_old { none } else { line.day_cents },
      parts: @parts(@units, at),
    }
  })

  surplus(@wants, tallies, april(@today), rentals)
}

fn Tour.give_back_all(edit self) {
  kept = @units_kept()
  changed = List
    .filled_by(@lines.size, at => (Int(at), @parts(kept, at)))
    .filter(((at, its_parts)) => its_parts != @parts(@units, at))
  expect @cuts().map(cut => (cut.line.line_id, cut.kept)) == changed
  expect @shows.all(show => @gaps(kept, show) == @gaps(@units, show))

  @units = kept
  expect @cuts().is_empty()
}

// The second round starts from lines that have several parts.
test "the surplus is what taking one unit at a time gives, and leaves no more" (
  needs: Needs,
  shows: Shows,
  lines: Lines,
  today: Day,
  is_early: Bool,
) {
  var tour = tour_of(needs, shows, lines, if is_early { 1 } else { today })
  for edit show in tour.shows {
    for edit units in show.offers { units /= 2 }
  }

  tour.give_back_all()

  tour.shows = shows.sorted_by(show => show.day)
  tour.give_back_all()
}

test "a unit is surplus if two needs can each move along to free it" {
  needs = [
    Need { quantity: 1, model: 0, alternative: 1 },
    Need { quantity: 1, model: 1, alternative: 2 },
  ]
  line = Line {
    model: 0,
    days: (2, 2),
    quantity: 1,
    handling_cents: 1,
    day_cents: 1,
    is_answered: true,
    is_old: false,
  }

  tour = tour_of(needs, [Show { day: 2, offers: [0, 1, 1] }], [line], 1)
  expect tour.cuts().map(cut => cut.released()) == [1]
}
