// A line's units, grouped by their dates. They start as one part, until some days are given back.
import json { Json }
import time { Date }

pub data Part { first_day: Date, last_day: Date, quantity: Size, unit_cents: Int }
pub Part is Json { is_saved = true }

pub fn Part.covers(self, date: Date) -> Bool { @first_day <= date <= @last_day }
pub fn Part.days(self) -> Int { @last_day.day_number() - @first_day.day_number() + 1 }

pub fn unit_count(parts: [Part]) -> Int { parts.sum(part => part.quantity) }
pub fn total_cents(parts: [Part]) -> Int { parts.sum(part => part.quantity * part.unit_cents) }

spec fn all_units(parts: [Part]) -> Int { parts.sum(part => part.quantity) }

pub spec fn units_on(parts: [Part], date: Date) -> Int {
  parts.sum(part => if part.first_day <= date <= part.last_day { part.quantity } else { 0 })
}

pub fn count_on(parts: [Part], date: Date) -> Size {
  claim result == units_on(parts, date)

  var units: Size = 0
  for part in parts {
    if part.covers(date) { units += part.quantity }
  }

  units
}

pub fn first_units(parts: [Part], count: Size) -> List<Part> {
  claim all_units(result) == min(count, all_units(parts))
  claim every date: Date { units_on(result, date) <= units_on(parts, date) }

  var first = List<Part>(), left = count
  for done, part in parts {
    invariant all_units(first) == min(count, all_units(parts[..done]))
    invariant left == count - all_units(first)
    invariant every date: Date { units_on(first, date) <= units_on(parts[..done], date) }

    quantity = min(part.quantity, left)
    if quantity > 0 { first.push(Part { ..part, quantity }) }
    left -= quantity
  }

  first
}

// Returns the same units, with one part for each pair of dates, the longest first.
pub fn grouped(parts: [Part]) -> List<Part> {
  claim every date: Date { units_on(result, date) == units_on(parts, date) }

  var groups = List<Part>()
  sorted = parts.sorted_by(part => (-part.days(), part.first_day))
  for done, part in sorted {
    invariant every date: Date { units_on(groups, date) == units_on(sorted[..done], date) }

    if groups.last() is some(last) and last == (Part { ..part, quantity: last.quantity }) {
      groups[groups.size - 1].quantity += part.quantity
    } else if part.quantity > 0 {
      groups.push(part)
    }
  }

  groups
}
