// The steps that build a plan. Each show has a matching, which needs and rented units are added to.
part of planning

// What a plan is made from, and which model each need would rent.
type Planner {
  wants: [Want],
  stops: [Stop],
  market: [List<Quote>],
  days: List<DayNumber>,       // for each night
  to_rent: List<List<Size?>>,  // for each night and need
  order: List<List<Size>>,     // for each night, the needs that can be rented, dearest first
}
  claim is_in_order(@stops) and @days.size == @stops.size and @to_rent.size == @stops.size
  claim every night, day in @days { day == time.epoch_day(@stops[night].date) }
  claim every night, models in @to_rent { are_choices(models, @wants, @market, night) }
  claim @order.size == @stops.size
  claim every night, needs in @order { lists_renters(needs, @wants, @market, night) }

fn Planner.new(wants: [Want], stops: [Stop], market: [List<Quote>]) -> Planner {
  require every night in 1..stops.size { stops[night - 1].date < stops[night].date }
  claim result.wants == wants and result.stops == stops and result.market == market

  Planner {
    wants,
    stops,
    market,
    days: stops.map(stop => stop.date.day_number()),
    to_rent: List.filled_by(stops.size, night => models_to_rent(wants, market, night)),
    order: List.filled_by(stops.size, night => dearest_needs_first(wants, market, night)),
  }
}

// One way to fill the gaps, while it's being worked on.
data Candidate {
  matchings: List<Matching>,  // for each night, counting what's hired
  hires: List<List<Hire>>,    // for each model
  renters: List<List<Size>>,  // for each night, the needs that have to rent
  unrentable: List<Unrentable>,
}

fn Planner.single_nights(self) -> Candidate {
  claim @is_complete(result) and @are_sound(result.hires, :single_nights)
  claim every night, each in result.matchings {
    all_fill_gaps(@wants, @stops[night].stock, each.stock)
  }

  var matchings = List<Matching>(), renters = List<List<Size>>()
  unrentable = @start(edit matchings)
  for night in 0..@stops.size {
    invariant matchings.size == @stops.size
    invariant every at, each in matchings {
      if at < night { @is_rented(at, each) } else { @is_started(at, each) }
    }

    renters.push(@rent_for_night(edit matchings[night], night))
  }

  hires = List.filled_by(@market.size, model => @single_hires(matchings, model))
  Candidate { matchings, hires, renters, unrentable }
}

// Makes each show's matching, with the needs that no firm can supply, and returns their gaps.
fn Planner.start(self, edit matchings: List<Matching>) -> List<Unrentable> {
  require matchings.is_empty()
  claim matchings.size == @stops.size
  claim every night, each in matchings { @is_started(night, each) }
  claim every gap in result { gap.is_beyond_firms(@wants, @stops, @market) }
  claim every night, stop in @stops {
    reported_units(result, stop.date) == unrentable_units(@wants, stop.stock, @market, night)
  }

  var gaps = List<Unrentable>()
  for night, stop in @stops {
    invariant every at, each in matchings { @is_started(at, each) }
    invariant every gap in gaps { gap.is_beyond_firms(@wants, @stops, @market) }
    invariant every at, each in @stops {
      reported_units(gaps, each.date)
        == if at < night { unrentable_units(@wants, each.stock, @market, at) } else { 0 }
    }

    var served = Matching(stop.stock)
    gaps.append(@serve_unrentable(edit served, night))
    matchings.push(served)
  }

  gaps
}

// Adds the needs that no firm can supply that night, and returns their gaps.
fn Planner.serve_unrentable(self, edit served: Matching, night: Size) -> List<Unrentable> {
  require night < @stops.size
  proved require served.wants.is_empty() and is_settled(served)
  claim is_settled(served) and served.stock == old served.stock
  claim served.wants == @wants.filter(want => not can_rent(want, @market, night))
  claim every gap in result {
    gap.date == @stops[night].date and gap.is_beyond_firms(@wants, @stops, @market)
  }

  claim result.sum(gap => gap.missing) == unmet(served.wants, served.stock)

  var gaps = List<Unrentable>()
  for need, model in @to_rent[night] {
    invariant is_settled(served) and served.stock == old served.stock
    invariant served.wants == @wants[..need].filter(want => not can_rent(want, @market, night))
    invariant gaps.sum(gap => gap.missing) == unmet(served.wants, served.stock)

    if model is not none { continue }
    missing = serve(edit served, @wants[need])
    if missing > 0 {
      gaps.push(Unrentable { date: @stops[night].date, need, missing })
    }
  }

  gaps
}

// Adds the other needs, and as many rented units as they lack. Returns those that lacked any.
fn Planner.rent_for_night(self, edit served: Matching, night: Size) -> List<Size> {
  proved require @is_started(night, served)
  claim @is_rented(night, served)

  var renters = List<Size>()
  for done, need in @order[night] {
    // Renting for each need as it's added leaves no gap behind, and no unit over.
    invariant @has_rented_so_far(night, served)
    invariant every group: List<Bool> {
      demand(served.wants, group)
        == demand(old served.wants, group) + demand_of(@order[night][..done], @wants, group)
    }

    model = @to_rent[night][need] else panic("only needs that can be rented are in the order")
    if @rent_for_need(edit served, night, @wants[need], model) > 0 { renters.push(need) }
  }

  prove every some_stock: List<Size> {
    unmet(served.wants, some_stock) == unmet(@wants, some_stock)
  } by {
    same_demand_same_gap(served.wants, @wants, some_stock)
  }

  renters
}

// Returns how many units were rented.
fn Planner.rent_for_need(
  self,
  edit served: Matching,
  night: Size,
  want: Want,
  model: Size,
) -> Size {
  proved require @has_rented_so_far(night, served)
  proved require want.models.has(model) and is_for_rent(@market, model, night)
  claim @has_rented_so_far(night, served) and served.wants == old served.wants + [want]

  units = serve(edit served, want)
  if units > 0 { served.add_stock(model, units) }

  proof renting_fills(old served.wants, [want], old served.stock, served.stock, model, units)
  proof matching.more_stock_never_widens_a_gap(
    old served.wants,
    [want],
    @stops[night].stock,
    old served.stock,
  )
  proof matching.topped_up_sum(old served.stock, served.stock, model, units, served.stock.size)
  units
}

// Returns a hire for each night that has been given units of this model.
fn Planner.single_hires(self, matchings: [Matching], model: Size) -> List<Hire> {
  require matchings.size == @stops.size, model < @market.size
  proved require every night, each in matchings { @is_rented(night, each) }
  claim @are_sound_for(model, result, :single_nights)
  claim every night, each in matchings { @has_hired(night, each.stock, model, result) }

  short = List.filled_by(
    @stops.size,
    night => Size(matchings[night].stock[model] - @stops[night].stock[model]),
  )
  hires = hiring.single_nights(short, @market[model])
  prove every night, units in short { units == 0 or @has_gap(night) } by {
    rented_for_a_gap(self, night, matchings[night], model)
  }

  prove every each in hires {
    is_sound_hire(@days, @gaps(), @market[model], each.span, :single_nights)
  } by {
    hiring.one_night_pays(@gaps(), @market[model], each.span, short.size)
  }

  hires
}

fn Planner.lines(self, hires: [List<Hire>], approach: Approach) -> List<PlannedLine> {
  proved require @are_sound(hires, approach)
  claim every line in result { @is_sound(line, approach) and @is_for_a_hire(line, hires) }
  claim @are_lines_for(result, hires, hires.size) and cents_of(result) == @cents(hires, hires.size)

  var lines = List<PlannedLine>()
  for model, its_hires in hires {
    added = lines_for(its_hires, model, @market, @stops)
    prove every at, line in added { @is_sound(line, approach) and @is_for_a_hire(line, hires) } by {
      hire_makes_sound_line(self, @gaps(), its_hires[at], line, approach)
    }

    proof lines_cost_as_hires(self, model, its_hires, added, added.size)
    lines.append(added)
  }

  lines
}

// Adds a need, and returns how many of its units are missing.
fn serve(edit served: Matching, want: Want) -> Size {
  proved require is_settled(served)
  claim has_served(old served, served, [want], result)

  need = served.wants.size
  served.add_need(want)
  served.missing[need]
}

// For each need, the model that's cheapest to rent that night. A tie goes to the one that it
// prefers.
fn models_to_rent(wants: [Want], market: [List<Quote>], night: Size) -> List<Size?> {
  claim are_choices(result, wants, market, night)

  prices = night_prices(market, night)
  wants.map(want => cheapest_model(want, prices))
}

// For each model, its lowest price for that night alone, from the firms that can be asked.
fn night_prices(market: [List<Quote>], night: Size) -> List<Int?> {
  claim result.size == market.size
  claim every model, price in result { (price is not none) == is_for_rent(market, model, night) }

  market.map(quotes => hiring.best_for_night(quotes, night).map(at => quotes[at].night_cents()))
}

fn cheapest_model(want: Want, prices: [Int?]) -> Size? {
  claim match result {
    some(model) => want.models.has(model) and model < prices.size and prices[model] is not none
    none => every model in want.models { model < prices.size and prices[model] is none }
  }

  priced = want.models.filter_map(model => prices[model].map(cents => (cents, model)))
  priced.min_by(each => each.0).map(each => each.1)
}

// Returns the needs that some firm can supply that night.
fn dearest_needs_first(wants: [Want], market: [List<Quote>], night: Size) -> List<Size> {
  claim lists_renters(result, wants, market, night)

  prices = night_prices(market, night)
  var priced = List<(Int, Size, Size)>()
  for need, want in wants {
    invariant every group: List<Bool> {
      priced.sum(each => asked(wants, each.2, group))
          + demand(wants[..need].filter(each => not can_rent(each, market, night)), group)
        == demand(wants[..need], group)
    }

    model = cheapest_model(want, prices) else continue
    cents = prices[model] else panic("the cheapest model has a price")
    priced.push((cents, model, need))
  }

  priced.sorted_by(((cents, model, _)) => (-cents, model)).map(((_, _, need)) => need)
}

fn lines_for(
  hires: [Hire],
  model: Size,
  market: [List<Quote>],
  stops: [Stop],
) -> List<PlannedLine> {
  proved require is_in_order(stops)
  proved require model < market.size
    and every hire in hires { hiring.is_on_offer(market[model], hire.span) }
  claim result.size == hires.size
    and every at, line in result { line.is_for(hires[at], stops, market[model]) }
  claim every line in result { line.model == model and line.is_quoted(stops, market) }
  claim every night, stop in stops {
    ordered_units(result, model, stop.date) == hiring.units_on(hires, night)
  }

  var lines = List<PlannedLine>()
  for hire in hires { lines.push(line_for(hire, model, market[model], stops)) }

  lines
}

fn line_for(hire: Hire, model: Size, quotes: [Quote], stops: [Stop]) -> PlannedLine {
  proved require is_in_order(stops) and hiring.is_on_offer(quotes, hire.span)
  claim result.model == model and result.is_for(hire, stops, quotes)
  claim hire.span.quote < quotes.size and result.is_quoted_by(quotes[hire.span.quote], stops)
  claim every night, stop in stops {
    result.covers(stop.date) == (hire.span.first <= night <= hire.span.last)
  }

  quote = quotes[hire.span.quote]
  (first_day, last_day) = (stops[hire.span.first].date, stops[hire.span.last].date)
  PlannedLine {
    model,
    firm_id: quote.firm_id,
    first_day,
    last_day,
    quantity: hire.units,
    unit_cents: quote.unit_cents(first_day.day_number(), last_day.day_number()),
    day_cents: quote.day_cents,
  }
}
