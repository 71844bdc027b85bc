// What there is to use at a show. Models are known by their numbers in the catalog.
import time { Date }

pub data Offer { model: Size, quantity: Size }
pub data Night { date: Date, offers: List<Offer> = [] }

// Returns how many of each model are promised for this night.
pub fn confirmed(model_count: Size, night: Night) -> List<Size> {
  var counts = List<Size>.filled(model_count, 0)
  for offer in night.offers { counts[offer.model] += offer.quantity }
  counts
}
