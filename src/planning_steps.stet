// The steps that build a plan. Each show has a matching, which needs and rented units are added to.
part of planning

// What a plan is made from, and the choices that are the same for either approach.
type Tour {
  wants: [Want],
  stops: [Stop],
  market: [List<Quote>],
  days: List<DayNumber>,       // for each night
  to_rent: List<List<Size?>>,  // for each night and need
  order: List<Size>,           // of models
}
  claim is_in_order(@stops) and @days.size == @stops.size and @to_rent.size == @stops.size
  claim every night, day in @days { day == time.epoch_day(@stops[night].date) }
  claim every night, models in @to_rent { are_choices(models, @wants, @market, night) }
  claim lists_each_quoted_model(@order, @market)

fn Tour.new(wants: [Want], stops: [Stop], market: [List<Quote>]) -> Tour {
  require every night in 1..stops.size { stops[night - 1].date < stops[night].date }
  claim result.wants == wants and result.stops == stops and result.market == market

  Tour {
    wants,
    stops,
    market,
    days: stops.map(stop => stop.date.day_number()),
    to_rent: List.filled_by(stops.size, night => models_to_rent(wants, market, night)),
    order: dearest_first(market),
  }
}

// Makes each show's matching, with the needs that no firm can supply, and returns their gaps.
fn Tour.start(self, edit matchings: List<Matching>) -> List<Unrentable> {
  require matchings.is_empty()
  claim matchings.size == @stops.size
  claim every night, each in matchings { @is_planned(night, each, 0, []) }
  claim every gap in result { gap.is_beyond_firms(@wants, @stops, @market) }
  claim every night, stop in @stops {
    reported_units(result, stop.date) == unrentable_units(@wants, stop.stock, @market, night)
  }

  var gaps = List<Unrentable>()
  for night, stop in @stops {
    invariant matchings.size == night
    invariant every at, each in matchings { @is_planned(at, each, 0, []) }
    invariant every gap in gaps { gap.is_beyond_firms(@wants, @stops, @market) }
    invariant every at, each in @stops {
      reported_units(gaps, each.date)
        == if at < night { unrentable_units(@wants, each.stock, @market, at) } else { 0 }
    }

    var served = Matching(stop.stock)
    gaps.append(@serve_unrentable(edit served, night))
    matchings.push(served)
  }

  gaps
}

// Adds the needs that no firm can supply that night, and returns their gaps.
fn Tour.serve_unrentable(self, edit served: Matching, night: Size) -> List<Unrentable> {
  require night < @stops.size
  proved require served.wants.is_empty() and is_settled(served)
  claim is_settled(served) and served.stock == old served.stock
  claim served.wants == picked(@wants, @to_rent[night], none, @wants.size)
  claim served.wants == @wants.filter(want => not can_rent(want, @market, night))
  claim every gap in result {
    gap.date == @stops[night].date and gap.is_beyond_firms(@wants, @stops, @market)
  }

  claim result.sum(gap => gap.missing) == unmet(served.wants, served.stock)

  var gaps = List<Unrentable>()
  for need, model in @to_rent[night] {
    invariant is_settled(served) and served.stock == old served.stock
    invariant served.wants == picked(@wants, @to_rent[night], none, need)
    invariant served.wants == @wants[..need].filter(want => not can_rent(want, @market, night))
    invariant gaps.sum(gap => gap.missing) == unmet(served.wants, served.stock)

    if model is not none { continue }
    missing = serve(edit served, @wants[need])
    if missing > 0 {
      gaps.push(Unrentable { date: @stops[night].date, need, missing })
    }
  }

  gaps
}

fn Tour.rent_all(self, edit matchings: List<Matching>, approach: Approach) -> List<Line> {
  proved require matchings.size == @stops.size
    and every night, each in matchings { @is_planned(night, each, 0, []) }
  claim matchings.size == @stops.size
  claim every night, each in matchings { @is_planned(night, each, @order.size, result) }
  claim every line in result { @is_sound(line, approach) }
  claim cents_of(result) <= @single_nights_cents()
  claim if approach is :single_nights {
    cents_of(result) == @single_nights_cents() and @waste_nothing(matchings)
  }

  prove every night, each in matchings { each.stock == @stops[night].stock }
  var lines = List<Line>()
  for done in 0..@order.size {
    invariant every night, each in matchings { @is_planned(night, each, done, lines) }
    invariant cents_of(lines) <= @cents_so_far(done)
    invariant if approach is :single_nights {
      cents_of(lines) == @cents_so_far(done) and @waste_nothing(matchings)
    }

    lines.append(@rent(edit matchings, done, approach))
  }

  lines
}

// Adds the needs that would rent the next model, and returns the lines that fill their gaps.
fn Tour.rent(self, edit matchings: List<Matching>, done: Size, approach: Approach) -> List<Line> {
  require done < @order.size, matchings.size == @stops.size
  proved require every night, each in matchings { @is_ready(night, each, done) }
  claim matchings.size == @stops.size
  claim every line in result { @is_sound(line, approach) }
  claim every night, each in matchings {
    @has_rented(night, @order[done], (old matchings)[night], each, result)
  }

  claim cents_of(result) <= @gap_cents(done, @stops.size)
  claim if approach is :single_nights and @waste_nothing(old matchings) {
    cents_of(result) == @gap_cents(done, @stops.size) and @waste_nothing(matchings)
  }

  model = @order[done]
  spec is_exact = approach is :single_nights and @waste_nothing(matchings)
  short = @serve_renters(edit matchings, model)
  prove every night, units in short {
    units <= @gap(night, done)
      and (not is_exact or units == @gap(night, done))
      and (units == 0 or has_gap_to_rent(@wants, @stops, @market, @stops[night].date))
  } by {
    short_is_a_gap(self, night, (old matchings)[night], done)
  }

  hires = find_hires(@days, short, @market[model], approach)
  spec served = matchings
  add_hires(edit matchings, hires, model)
  lines = lines_for(hires, model, @market, @stops)
  prove every at, line in lines { @is_sound(line, approach) } by {
    hire_makes_sound_line(self, short, hires[at], line, approach)
  }

  prove every night, each in matchings {
    @has_rented(night, model, (old matchings)[night], each, lines)
  } by {
    picked_accept(@wants, @to_rent[night], @market, night, model, @wants.size)
    renting_fills(
      (old matchings)[night].wants,
      @renters(night, model),
      served[night].stock,
      each.stock,
      model,
      hiring.units_on(hires, night),
    )
  }

  proof lines_cost_as_hires(self, model, hires, lines, hires.size)
  proof short_costs_no_more(self, short, done, short.size)
  prove every night, each in matchings {
    if is_exact { all_fill_gaps(each.wants, @stops[night].stock, each.stock) }
  } by {
    matching.topped_up_sum(served[night].stock, each.stock, model, short[night], each.stock.size)
  }

  lines
}

fn find_hires(days: [DayNumber], short: [Size], quotes: [Quote], approach: Approach) -> List<Hire> {
  require days.size == short.size
  claim every night, units in short { hiring.units_on(result, night) >= units }
  claim every each in result { is_sound_hire(days, short, quotes, each.span, approach) }
  claim hiring.total_cents(days, quotes, result) <= hiring.single_nights_cents(short, quotes)
  claim if approach is :single_nights {
    hiring.total_cents(days, quotes, result) == hiring.single_nights_cents(short, quotes)
      and every night, units in short { hiring.units_on(result, night) == units }
  }

  match approach {
    :cheapest => hiring.cheapest(days, short, quotes)
    :single_nights => {
      hires = hiring.single_nights(short, quotes)
      prove every each in hires { hiring.pays_its_way(days, short, quotes, each.span) } by {
        hiring.one_night_pays(short, quotes, each.span, short.size)
      }

      hires
    }
  }
}

// Adds the needs that would rent this model, and returns how many units they lack each night.
fn Tour.serve_renters(self, edit matchings: List<Matching>, model: Size) -> List<Size> {
  require matchings.size == @stops.size
  proved require every each in matchings { is_settled(each) }
  claim matchings.size == @stops.size and result.size == @stops.size
  claim every night, units in result {
    has_served((old matchings)[night], matchings[night], @renters(night, model), units)
  }

  var short = List<Size>()
  for night, models in @to_rent {
    invariant short.size == night and matchings.size == @stops.size

    short.push(serve_picked(edit matchings[night], @wants, models, model))
  }

  short
}

fn serve_picked(edit served: Matching, wants: [Want], models: [Size?], model: Size) -> Size {
  proved require is_settled(served)
  claim has_served(old served, served, picked(wants, models, model, wants.size), result)

  var short: Size = 0
  for need, want in wants {
    invariant has_served(old served, served, picked(wants, models, model, need), short)

    if models[need] == model { short += serve(edit served, want) }
  }

  short
}

// Adds a need, and returns how many of its units are missing.
fn serve(edit served: Matching, want: Want) -> Size {
  proved require is_settled(served)
  claim has_served(old served, served, [want], result)

  need = served.wants.size
  served.add_need(want)
  served.missing[need]
}

// For each need, the model that's cheapest to rent that night. A tie goes to the one that it
// prefers.
fn models_to_rent(wants: [Want], market: [List<Quote>], night: Size) -> List<Size?> {
  claim are_choices(result, wants, market, night)

  prices =
    market.map(quotes => hiring.best_for_night(quotes, night).map(at => quotes[at].night_cents()))
  wants.map(want => cheapest_model(want, prices))
}

fn cheapest_model(want: Want, prices: [Int?]) -> Size? {
  claim match result {
    some(model) => want.models.has(model) and model < prices.size and prices[model] is not none
    none => every model in want.models { model < prices.size and prices[model] is none }
  }

  priced = want.models.filter_map(model => prices[model].map(cents => (cents, model)))
  priced.min_by(each => each.0).map(each => each.1)
}

// Returns the models that have a quote.
fn dearest_first(market: [List<Quote>]) -> List<Size> {
  claim lists_each_quoted_model(result, market)

  var priced = List<(Int, Size)>()
  for model, quotes in market {
    invariant every each in priced { each.1 < model }
    invariant priced.all_distinct(each => each.1)
    invariant every earlier in 0..model {
      market[earlier].is_empty() or priced.any(each => each.1 == earlier)
    }

    if quotes.map(quote => quote.night_cents()).min() is some(cents) { priced.push((cents, model)) }
  }

  priced.sorted_by(each => -each.0).map(each => each.1)
}

fn add_hires(edit matchings: List<Matching>, hires: [Hire], model: Size) {
  proved require every each in matchings { is_settled(each) }
  claim matchings.size == (old matchings).size
  claim every night, each in matchings {
    has_added((old matchings)[night], each, model, hiring.units_on(hires, night))
  }

  for night, units in units_by_night(hires, matchings.size) {
    invariant matchings.size == (old matchings).size

    if units > 0 { matchings[night].add_stock(model, units) }
  }
}

fn units_by_night(hires: [Hire], night_count: Size) -> List<Size> {
  claim result.size == night_count
  claim every night, units in result { units == hiring.units_on(hires, night) }

  var rented = List<Size>.filled(night_count, 0)
  for hire in hires {
    for night in hire.span.first..=hire.span.last { rented[night] += hire.units }
  }

  rented
}

fn lines_for(hires: [Hire], model: Size, market: [List<Quote>], stops: [Stop]) -> List<Line> {
  proved require is_in_order(stops)
  proved require model < market.size
    and every hire in hires { hiring.is_on_offer(market[model], hire.span) }
  claim result.size == hires.size
    and every at, line in result { line.is_for(hires[at], stops, market[model]) }
  claim every line in result { line.model == model and line.is_quoted(stops, market) }
  claim every night, stop in stops {
    ordered_units(result, model, stop.date) == hiring.units_on(hires, night)
  }

  var lines = List<Line>()
  for hire in hires { lines.push(line_for(hire, model, market[model], stops)) }

  lines
}

fn line_for(hire: Hire, model: Size, quotes: [Quote], stops: [Stop]) -> Line {
  proved require is_in_order(stops) and hiring.is_on_offer(quotes, hire.span)
  claim result.model == model and result.is_for(hire, stops, quotes)
  claim hire.span.quote < quotes.size and result.is_quoted_by(quotes[hire.span.quote], stops)
  claim every night, stop in stops {
    result.covers(stop.date) == (hire.span.first <= night <= hire.span.last)
  }

  quote = quotes[hire.span.quote]
  (first_day, last_day) = (stops[hire.span.first].date, stops[hire.span.last].date)
  Line {
    model,
    firm_id: quote.firm_id,
    first_day,
    last_day,
    quantity: hire.units,
    unit_cents: quote.unit_cents(first_day.day_number(), last_day.day_number()),
  }
}
