// The cheapest way to rent one model over a tour. Nights are known by their positions in order of
// date, and `days` has each one's day number.
import time { DayNumber }
import ./rates { Cents }

// One firm's prices for a unit, and for each night, whether it can be asked for one.
pub data Quote { firm_id: Int, handling_cents: Cents, day_cents: Cents, is_available: List<Bool> }

// A unit is paid for from its first day to its last, including days with no show.
pub fn Quote.unit_cents(self, first_day: DayNumber, last_day: DayNumber) -> Int {
  @handling_cents + @day_cents * (last_day - first_day + 1)
}

pub fn Quote.night_cents(self) -> Int { @handling_cents + @day_cents }

// Renting from the firm at position `quote`, for the nights from `first` to `last`.
pub data Span { quote: Size, first: Size, last: Size }
pub data Hire { span: Span, units: Size }

// Returns the position of the quote that's cheapest for this night alone.
pub fn best_for_night(quotes: [Quote], night: Size) -> Size? {
  var best: Size? = none
  for at, quote in quotes {
    if not quote.is_available[night] { continue }
    if best is some(other) and quotes[other].night_cents() <= quote.night_cents() { continue }
    best = at
  }

  best
}

// Rents what each night is `short` of, and returns it the same night.
pub fn single_nights(short: [Size], quotes: [Quote]) -> List<Hire> {
  var hires = List<Hire>()
  for night, units in short {
    if units == 0 { continue }
    quote = best_for_night(quotes, night) else panic("some firm can supply each night that's short")
    hires.push(Hire { span: Span { quote, first: night, last: night }, units })
  }

  hires
}

// Rents what each night is `short` of, and keeps a unit across shows wherever that's no dearer.
//
// The first unit is planned for all the nights that are short, the second for those that are short
// of two, and so on. No other arrangement is cheaper, as long as each firm is available throughout.
pub fn cheapest(days: [DayNumber], short: [Size], quotes: [Quote]) -> List<Hire> {
  var levels = short.sorted(), planned: Size = 0, units_of = Map<Span, Size>()
  for level in levels {
    if level == planned { continue }
    for span in cheapest_for_one(days, short.map(units => units >= level), quotes) {
      units_of.get_or_insert(span, 0) += level - planned
    }

    planned = level
  }

  units_of.map((span, units) => Hire { span, units })
}

// Returns the cheapest spans that give one unit to each night that needs it, the latest first.
fn cheapest_for_one(days: [DayNumber], is_needed: [Bool], quotes: [Quote]) -> List<Span> {
  var cost_before: List<Int> = [0]  // for each night, the least that the earlier ones can cost
  var endings = List<Span?>()       // for each needed night, the last span of its cheapest plan

  // For each firm, the best night to have taken out a unit that we'd still have.
  var starts = List<Size?>.filled(quotes.size, none)

  for night, day in days {
    var ending: Span? = none, least = cost_before[night]
    for at, quote in quotes {
      if not quote.is_available[night] {
        starts[at] = none
      } else if is_needed[night] {
        var first = night, cost = cost_before[night] + quote.night_cents()
        if starts[at] is some(start) {
          keeping = cost_before[start] + quote.unit_cents(days[start], day)
          if keeping <= cost {
            first = start
            cost = keeping
          }
        }

        starts[at] = first
        if ending is none or cost < least {
          ending = Span { quote: at, first, last: night }
          least = cost
        }
      }
    }

    if is_needed[night] and ending is none { panic("some firm can supply each night that's short") }
    endings.push(ending)
    cost_before.push(least)
  }

  var spans = List<Span>(), left = days.size
  while left > 0 {
    if endings[left - 1] is some(span) {
      spans.push(span)
      left = span.first
    } else {
      left -= 1
    }
  }

  spans
}
