// What there is to use at a show. Models are known by their numbers in the catalog.
import time { Date }
import ./parts { Part, count_on, unit_count, units_on }

pub data Offer { model: Size, quantity: Size }
pub data Night { date: Date, offers: List<Offer> = [] }

// A line that isn't canceled, with the dates that it was ordered for. Its gear travels with the
// band, so each of its parts serves every show between that part's dates.
pub data Rental {
  line_id: Int,
  firm_id: Int,
  name: Text,    // its model, as the line spells it
  model: Size?,  // none if it's no longer listed
  first_day: Date,
  last_day: Date,
  quantity: Size,
  confirmed: Size?,  // none until the firm answers
  day_cents: Int?,   // none if it was ordered before those were recorded
  parts: List<Part>,
} where unit_count(parts) == (confirmed else quantity)

pub fn Rental.is_answered(self) -> Bool { @confirmed is not none }
pub fn Rental.covers(self, date: Date) -> Bool { @first_day <= date <= @last_day }

// It ends after one date, and starts before the other.
pub fn Rental.reaches_between(self, after: Date, before: Date) -> Bool {
  after < @last_day and @first_day < before
}

// The firm has said that it can't supply all of the line.
pub fn Rental.is_refused(self) -> Bool { @confirmed is some(units) and units < @quantity }

pub spec fn offered_units(night: Night, model: Int) -> Int {
  night.offers.sum(offer => if offer.model == model { offer.quantity } else { 0 })
}

// Adds up the units of this model that are with the band on this date, on the lines that count.
pub spec fn rented_units(
  rentals: [Rental],
  model: Int,
  date: Date,
  counts: fn(Rental) -> Bool,
) -> Int {
  rentals.sum(rental => {
    if rental.model == model and rental.first_day <= date <= rental.last_day and counts(rental) {
      units_on(rental.parts, date)
    } else {
      0
    }
  })
}

// Returns how many of each model are promised for this night.
pub fn confirmed(model_count: Size, night: Night, rentals: [Rental]) -> List<Size> {
  claim result.size == model_count
  claim every model, units in result {
    units
      == offered_units(night, model)
        + rented_units(rentals, model, night.date, rental => rental.confirmed is not none)
  }

  // Placing an order makes nobody think that the gear is coming.
  claim if rentals.all(rental => rental.confirmed is none) {
    every model, units in result { units == offered_units(night, model) }
  }

  count_units(model_count, night, rentals, rental => rental.confirmed is not none)
}

// Returns how many there will be if the firms confirm all that they haven't answered yet.
pub fn expected(model_count: Size, night: Night, rentals: [Rental]) -> List<Size> {
  claim result.size == model_count
  claim every model, units in result {
    units == offered_units(night, model) + rented_units(rentals, model, night.date, _ => true)
  }

  count_units(model_count, night, rentals, _ => true)
}

// Returns how many of each model the night has, from its offers and the lines that count.
fn count_units(
  model_count: Size,
  night: Night,
  rentals: [Rental],
  counts: fn(Rental) -> Bool,
) -> List<Size> {
  var units = List<Size>.filled(model_count, 0)
  for offer in night.offers { units[offer.model] += offer.quantity }
  for rental in rentals {
    if rental.covers(night.date) and counts(rental) and rental.model is some(model) {
      units[model] += count_on(rental.parts, night.date)
    }
  }

  units
}
