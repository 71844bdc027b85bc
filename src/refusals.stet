// A firm that couldn't supply all of a line isn't asked for that model on those dates again.
import time { Date }
import ./hiring { Availability }
import ./planning { PlannedLine, Stop }
import ./stock { Rental }

pub fn all_open(stops: [Stop]) -> List<Availability> { List.filled(stops.size, Availability.open) }

// Returns each night's availability, by firm and model. One that has no refused line is left out,
// and is open throughout.
pub fn availabilities(rentals: [Rental], stops: [Stop]) -> Map<(Int, Size), List<Availability>> {
  claim every key, nights in result { is_availability(nights, rentals, key.0, key.1, stops) }
  claim every rental in rentals {
    if rental.is_refused() and rental.model is some(model) { result.has((rental.firm_id, model)) }
  }

  var available = Map<(Int, Size), List<Availability>>()
  for done, rental in rentals {
    invariant every key, nights in available {
      is_availability(nights, rentals[..done], key.0, key.1, stops)
    }

    invariant every each in rentals[..done] {
      if each.is_refused() and each.model is some(model) { available.has((each.firm_id, model)) }
    }

    if not rental.is_refused() { continue }
    model = rental.model else continue
    edit nights = available.get_or_insert_by((rental.firm_id, model), () => all_open(stops))
    rule_out(edit nights, rental, stops)
  }

  available
}

// A night within the line's dates is refused. A line that reaches into the days off before a night
// leaves that night to be rented afresh, since a unit can't be kept through them.
fn rule_out(edit nights: List<Availability>, rental: Rental, stops: [Stop]) {
  require nights.size == stops.size
  claim nights.size == stops.size and every night, stop in stops {
    was = (old nights)[night]
    reaches_days_off = night > 0 and rental.reaches_between(stops[night - 1].date, stop.date)
    (nights[night] is :refused) == (was is :refused or rental.covers(stop.date))
      and (nights[night] is :open)
        == (was is :open and not rental.covers(stop.date) and not reaches_days_off)
  }

  for night, stop in stops {
    if rental.covers(stop.date) {
      nights[night] = :refused
    } else if night > 0 and rental.reaches_between(stops[night - 1].date, stop.date) {
      if nights[night] is :open { nights[night] = :afresh }
    }
  }
}

// ## Terms for the claims

// The firm confirmed less than a whole line of this model, and that line covers the date.
pub spec fn has_refused(rentals: [Rental], firm_id: Int, model: Int, date: Date) -> Bool {
  any rental in rentals {
    rental.firm_id == firm_id
      and rental.model == model
      and rental.first_day <= date <= rental.last_day
      and (rental.confirmed else rental.quantity) < rental.quantity
  }
}

pub spec fn avoids_refusals(line: PlannedLine, rentals: [Rental]) -> Bool {
  every date: Date {
    if line.first_day <= date <= line.last_day {
      not has_refused(rentals, line.firm_id, line.model, date)
    }
  }
}

// Such a line has a day after the show before this one, and a day before this one.
spec fn has_refused_before(
  rentals: [Rental],
  firm_id: Int,
  model: Int,
  stops: [Stop],
  night: Int,
) -> Bool {
  0 < night < stops.size and any rental in rentals {
    rental.firm_id == firm_id
      and rental.model == model
      and stops[night - 1].date < rental.last_day
      and rental.first_day < stops[night].date
      and (rental.confirmed else rental.quantity) < rental.quantity
  }
}

// `nights` says, for each stop, whether the firm can be asked for the model.
pub spec fn is_availability(
  nights: [Availability],
  rentals: [Rental],
  firm_id: Int,
  model: Int,
  stops: [Stop],
) -> Bool {
  nights.size == stops.size and every night, stop in stops {
    nights[night]
      == if has_refused(rentals, firm_id, model, stop.date) {
        Availability.refused
      } else if has_refused_before(rentals, firm_id, model, stops, night) {
        :afresh
      } else {
        :open
      }
  }
}
