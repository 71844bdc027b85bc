// A line's units, grouped by their dates. They start as one part, until some days are given back.
import json { Json }
import time { Date }

pub data Part { first_day: Date, last_day: Date, quantity: Size, unit_cents: Int }
pub Part is Json { is_saved = true }

pub fn Part.covers(self, date: Date) -> Bool { @first_day <= date <= @last_day }
pub fn Part.days(self) -> Int { @last_day.day_number() - @first_day.day_number() + 1 }

pub fn unit_count(parts: [Part]) -> Int { parts.sum(part => part.quantity) }
pub fn total_cents(parts: [Part]) -> Int { parts.sum(part => part.quantity * part.unit_cents) }

pub spec fn units_on(parts: [Part], date: Date) -> Int {
  parts.sum(part => if part.first_day <= date <= part.last_day { part.quantity } else { 0 })
}

pub fn count_on(parts: [Part], date: Date) -> Size {
  claim result == units_on(parts, date)

  var units: Size = 0
  for part in parts {
    if part.covers(date) { units += part.quantity }
  }

  units
}

pub fn first_units(parts: [Part], count: Size) -> List<Part> {
  claim unit_count(result) == min(count, unit_count(parts))
  claim every date: Date { units_on(result, date) <= units_on(parts, date) }

  var first = List<Part>(), left = count
  for part in parts {
    quantity = min(part.quantity, left)
    if quantity > 0 { first.push(Part { ..part, quantity }) }
    left -= quantity
  }

  first
}

// Returns the same units, with one part for each pair of dates, the longest first.
pub fn grouped(parts: [Part]) -> List<Part> {
  var groups = List<Part>()
  for part in parts.sorted_by(each => (-each.days(), each.first_day)) {
    if groups.last() is some(last) and last == (Part { ..part, quantity: last.quantity }) {
      groups[groups.size - 1].quantity += part.quantity
    } else if part.quantity > 0 {
      groups.push(part)
    }
  }

  groups
}
