// Lowers the cost of a plan for single nights, by keeping gear across shows.
part of planning

// The dearest models go first, so that a unit that's being kept through a show can stand in there
// for a cheaper one.
fn Tour.keep_gear(self, edit draft: Draft) {
  proved require @is_complete(draft)
  claim @is_complete(draft)
  claim @cents(draft.hires, @market.size) <= @cents(old draft.hires, @market.size)

  for model in dearest_models_first(@market) {
    invariant @is_complete(draft)
    invariant @cents(draft.hires, @market.size) <= @cents(old draft.hires, @market.size)

    if not draft.hires[model].is_empty() { @hire_again(edit draft, model) }
  }
}

// Returns the models that have a quote.
fn dearest_models_first(market: [List<Quote>]) -> List<Size> {
  var priced = List<(Int, Size)>()
  for model, quotes in market {
    if quotes.map(quote => quote.night_cents()).min() is some(cents) { priced.push((cents, model)) }
  }

  priced.sorted_by(each => -each.0).map(each => each.1)
}

// Plans one model afresh, for what the shows would lack with only the other models' hires.
fn Tour.hire_again(self, edit draft: Draft, model: Size) {
  require model < @market.size
  proved require @is_complete(draft)
  claim @is_complete(draft)
  claim @cents(draft.hires, @market.size) <= @cents(old draft.hires, @market.size)

  quotes = @market[model]
  short = remove_hires(edit draft.matchings, draft.hires[model], model)
  spec without = draft.matchings
  prove every night, units in short { units == 0 or @has_gap(night) } by {
    short_is_a_gap(self, night, old draft, without[night], model, units)
  }

  hires = hiring.cheapest(@days, short, quotes)
  prove every each in hires { is_sound_hire(@days, @gaps(), quotes, each.span, :cheapest) } by {
    hiring.more_nights_cost_more(short, @gaps(), quotes, each.span, short.size)
  }

  if hiring.cost(@days, quotes, hires) <= hiring.cost(@days, quotes, draft.hires[model]) {
    draft.hires[model] = hires
  }

  add_hires(edit draft.matchings, draft.hires[model], model)
  prove every night, each in draft.matchings { @is_planned(night, each, draft.hires) } by {
    still_planned(self, night, old draft, without[night], draft, model, short[night])
  }

  proof one_model_costs_less(self, old draft.hires, draft.hires, model, @market.size)
}

// Returns how many more units each night then lacks.
fn remove_hires(edit matchings: List<Matching>, hires: [Hire], model: Size) -> List<Size> {
  proved require every each in matchings { is_settled(each) }
  claim matchings.size == (old matchings).size and result.size == matchings.size
  claim every night, each in matchings {
    has_removed((old matchings)[night], each, model, hiring.units_on(hires, night), result[night])
  }

  var short = List<Size>()
  for night, units in units_by_night(hires, matchings.size) {
    invariant short.size == night and matchings.size == (old matchings).size

    short.push(remove_units(edit matchings[night], model, units))
  }

  short
}

fn remove_units(edit served: Matching, model: Size, units: Size) -> Size {
  proved require is_settled(served)
  claim has_removed(old served, served, model, units, result)

  if units == 0 { return 0 }
  missing = served.missing.sum()
  served.remove_stock(model, units)
  served.missing.sum() - missing
}

fn add_hires(edit matchings: List<Matching>, hires: [Hire], model: Size) {
  proved require every each in matchings { is_settled(each) }
  claim matchings.size == (old matchings).size
  claim every night, each in matchings {
    has_added((old matchings)[night], each, model, hiring.units_on(hires, night))
  }

  for night, units in units_by_night(hires, matchings.size) {
    invariant matchings.size == (old matchings).size

    if units > 0 { matchings[night].add_stock(model, units) }
  }
}

fn units_by_night(hires: [Hire], night_count: Size) -> List<Size> {
  claim result.size == night_count
  claim every night, units in result { units == hiring.units_on(hires, night) }

  var rented = List<Size>.filled(night_count, 0)
  for hire in hires {
    for night in hire.span.first..=hire.span.last { rented[night] += hire.units }
  }

  rented
}
