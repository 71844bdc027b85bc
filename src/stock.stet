// What there is to use at a show. Models are known by their numbers in the catalog.
import time { Date }

pub data Offer { model: Size, quantity: Size }
pub data Night { date: Date, offers: List<Offer> = [] }

// A line of an order. Its gear travels with the band, so it serves every show between its dates.
pub data Rental {
  firm_id: Int,
  model: Size,
  first_day: Date,
  last_day: Date,
  quantity: Size,
  confirmed: Size?,  // none until the firm answers
}

pub fn Rental.covers(self, date: Date) -> Bool { @first_day <= date <= @last_day }

// The firm has said that it can't supply all of the line.
pub fn Rental.is_refused(self) -> Bool { @confirmed is some(units) and units < @quantity }

pub spec fn offered_units(night: Night, model: Int) -> Int {
  night.offers.sum(offer => if offer.model == model { offer.quantity } else { 0 })
}

// Adds up `units` over the lines that have this model with the band on this date.
pub spec fn rented_units(
  rentals: [Rental],
  model: Int,
  date: Date,
  units: fn(Rental) -> Int,
) -> Int {
  rentals.sum(rental => {
    if rental.model == model and rental.first_day <= date and date <= rental.last_day {
      units(rental)
    } else {
      0
    }
  })
}

// Returns how many of each model are promised for this night.
pub fn confirmed(model_count: Size, night: Night, rentals: [Rental]) -> List<Size> {
  claim result.size == model_count
  claim every model, units in result {
    units
      == offered_units(night, model)
        + rented_units(rentals, model, night.date, rental => rental.confirmed else 0)
  }

  // Placing an order makes nobody think that the gear is coming.
  claim if rentals.all(rental => rental.confirmed is none) {
    every model, units in result { units == offered_units(night, model) }
  }

  tally(model_count, night, rentals, rental => rental.confirmed else 0)
}

// Returns how many there will be if the firms confirm all that they haven't answered yet.
pub fn expected(model_count: Size, night: Night, rentals: [Rental]) -> List<Size> {
  claim result.size == model_count
  claim every model, units in result {
    units
      == offered_units(night, model)
        + rented_units(rentals, model, night.date, rental => rental.confirmed else rental.quantity)
  }

  tally(model_count, night, rentals, rental => rental.confirmed else rental.quantity)
}

fn tally(
  model_count: Size,
  night: Night,
  rentals: [Rental],
  units: fn(Rental) -> Size,
) -> List<Size> {
  var counts = List<Size>.filled(model_count, 0)
  for offer in night.offers { counts[offer.model] += offer.quantity }
  for rental in rentals {
    if rental.covers(night.date) { counts[rental.model] += units(rental) }
  }

  counts
}
