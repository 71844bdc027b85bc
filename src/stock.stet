// What there is to use at a show. Models are known by their numbers in the catalog.
import time { Date }

pub data Offer { model: Size, quantity: Size }
pub data Night { date: Date, offers: List<Offer> = [] }

// A line of an order. Its gear travels with the band, so it serves every show between its dates.
pub data Rental {
  firm_id: Int,
  model: Size,
  first_day: Date,
  last_day: Date,
  quantity: Size,
  confirmed: Size?,  // none until the firm answers
}

pub fn Rental.covers(self, date: Date) -> Bool { @first_day <= date <= @last_day }

// The firm has said that it can't supply all of the line.
pub fn Rental.is_refused(self) -> Bool { @confirmed is some(units) and units < @quantity }

// Returns how many of each model are promised for this night.
pub fn confirmed(model_count: Size, night: Night, rentals: [Rental]) -> List<Size> {
  var counts = List<Size>.filled(model_count, 0)
  for offer in night.offers { counts[offer.model] += offer.quantity }
  for rental in rentals {
    if rental.covers(night.date) and rental.confirmed is some(units) {
      counts[rental.model] += units
    }
  }

  counts
}

// Returns how many there will be if the firms confirm all that they haven't answered yet.
pub fn expected(model_count: Size, night: Night, rentals: [Rental]) -> List<Size> {
  var counts = confirmed(model_count, night, rentals)
  for rental in rentals {
    if rental.covers(night.date) and rental.confirmed is none {
      counts[rental.model] += rental.quantity
    }
  }

  counts
}
