// What stays true as a plan is built.
part of planning

spec fn is_in_order(stops: [Stop]) -> Bool {
  every later in 0..stops.size {
    every earlier in 0..later { stops[earlier].date < stops[later].date }
  }
}

// ## The choices

// Each need has a model that it accepts and that some firm has that night, if there's any.
spec fn are_choices(models: [Size?], wants: [Want], market: [List<Quote>], night: Int) -> Bool {
  models.size == wants.size and every need, want in wants {
    match models[need] {
      some(model) => want.models.has(model) and is_for_rent(market, model, night)
      none => not can_rent(want, market, night)
    }
  }
}

spec fn lists_each_quoted_model(order: [Size], market: [List<Quote>]) -> Bool {
  order.all_distinct(model => model)
    and (every model in order { model < market.size })
    and (every model, quotes in market { quotes.is_empty() or order.has(model) })
}

// Those of the first `count` needs that have this choice of model.
spec fn picked(wants: [Want], models: [Size?], model: Size?, count: Int) -> [Want] {
  if count <= 0 or count > wants.size or count > models.size { return [] }
  earlier = picked(wants, models, model, count - 1)
  if models[count - 1] == model { earlier + [wants[count - 1]] } else { earlier }
}

spec fn Tour.renters(self, night: Int, model: Size?) -> [Want] {
  models = @to_rent.get(night) else return []
  picked(@wants, models, model, @wants.size)
}

// The needs that have been served once the first `done` models are planned, in that order.
spec fn Tour.served(self, night: Int, done: Int) -> [Want] {
  if done <= 0 or done > @order.size { return @renters(night, none) }
  @served(night, done - 1) + @renters(night, @order[done - 1])
}

proof fn picked_accept(
  wants: [Want],
  models: [Size?],
  market: [List<Quote>],
  night: Int,
  model: Size,
  count: Int,
) {
  require are_choices(models, wants, market, night)
  claim every want in picked(wants, models, model, count) { want.models.has(model) }

  if count > 0 {
    picked_accept(wants, models, market, night, model, count - 1)
  }
}

// The demand of those of the first `count` needs that have no model to rent, or one in `order`.
spec fn demand_so_far(
  wants: [Want],
  models: [Size?],
  order: [Size],
  group: [Bool],
  count: Int,
) -> Int {
  if count <= 0 or count > wants.size or count > models.size { return 0 }
  want = wants[count - 1]
  is_served = if models[count - 1] is some(model) { order.has(model) } else { true }
  demand_so_far(wants, models, order, group, count - 1)
    + if is_served and want.is_within(group) { want.quantity } else { 0 }
}

proof fn demand_grows(
  wants: [Want],
  models: [Size?],
  order: [Size],
  next: Size,
  group: [Bool],
  count: Int,
) {
  require not order.has(next)
  claim demand_so_far(wants, models, order + [next], group, count)
    == demand_so_far(wants, models, order, group, count)
      + demand(picked(wants, models, next, count), group)

  if count > 0 { demand_grows(wants, models, order, next, group, count - 1) }
}

proof fn demand_starts(wants: [Want], models: [Size?], group: [Bool], count: Int) {
  claim demand_so_far(wants, models, [], group, count)
    == demand(picked(wants, models, none, count), group)

  if count > 0 { demand_starts(wants, models, group, count - 1) }
}

proof fn demand_ends(wants: [Want], models: [Size?], order: [Size], group: [Bool], count: Int) {
  require 0 <= count <= wants.size, models.size == wants.size
  claim demand_so_far(wants, models, order, group, count) <= demand(wants[..count], group)
  claim if every choice in models {
    if choice is some(model) { order.has(model) }
  } {
    demand_so_far(wants, models, order, group, count) == demand(wants[..count], group)
  }

  if count > 0 { demand_ends(wants, models, order, group, count - 1) }
}

proof fn served_demand(tour: Tour, night: Int, done: Int, group: [Bool]) {
  require 0 <= night < tour.stops.size, 0 <= done <= tour.order.size
  claim demand(tour.served(night, done), group)
    == demand_so_far(tour.wants, tour.to_rent[night], tour.order[..done], group, tour.wants.size)

  models = tour.to_rent[night]
  if done == 0 {
    demand_starts(tour.wants, models, group, tour.wants.size)
  } else {
    served_demand(tour, night, done - 1, group)
    (earlier, next) = (tour.order[..done - 1], tour.order[done - 1])
    demand_grows(tour.wants, models, earlier, next, group, tour.wants.size)
  }
}

// No need is served twice, and by the end each has been.
proof fn each_is_served_once(tour: Tour, night: Int, done: Int, stock: [Size]) {
  require 0 <= night < tour.stops.size, 0 <= done <= tour.order.size
  claim unmet(tour.served(night, done), stock) <= unmet(tour.wants, stock)
  claim if done == tour.order.size {
    unmet(tour.served(night, done), stock) == unmet(tour.wants, stock)
  }

  (served, models) = (tour.served(night, done), tour.to_rent[night])

  worst_served = matching.worst_of(served, stock)
  served_demand(tour, night, done, worst_served)
  demand_ends(tour.wants, models, tour.order[..done], worst_served, tour.wants.size)
  matching.shortfall_is_unmet(tour.wants, stock, worst_served)

  if done == tour.order.size {
    prove every choice in models {
      if choice is some(model) { tour.order.has(model) }
    }

    // The same argument, from the whole list's worst group.
    worst = matching.worst_of(tour.wants, stock)
    served_demand(tour, night, done, worst)  // The served needs ask as much of it.
    demand_ends(tour.wants, models, tour.order, worst, tour.wants.size)
    matching.shortfall_is_unmet(served, stock, worst)
  }
}

// ## Each show's matching

spec fn is_settled(served: Matching) -> Bool {
  served.missing.sum() == unmet(served.wants, served.stock)
}

spec fn has_served(before: Matching, after: Matching, added: [Want], short: Int) -> Bool {
  is_settled(after)
    and after.wants == before.wants + added
    and after.stock == before.stock
    and short == unmet(after.wants, after.stock) - unmet(before.wants, before.stock)
}

spec fn has_added(before: Matching, after: Matching, model: Int, units: Int) -> Bool {
  is_settled(after)
    and after.wants == before.wants
    and is_topped_up(before.stock, after.stock, model, units)
}

spec fn Tour.has_rented(
  self,
  night: Int,
  model: Size,
  before: Matching,
  after: Matching,
  lines: [Line],
) -> Bool {
  0 <= night < @stops.size
    and is_settled(after)
    and after.wants == before.wants + @renters(night, model)
    and unmet(after.wants, after.stock) <= unmet(before.wants, before.stock)
    and after.stock.size == before.stock.size
    and every at, units in after.stock {
      units == before.stock[at] + ordered_units(lines, at, @stops[night].date)
    }
}

// The first `done` models have been planned with these lines.
spec fn Tour.is_planned(self, night: Int, show: Matching, done: Int, lines: [Line]) -> Bool {
  0 <= night < @stops.size
    and is_settled(show)
    and show.wants == @served(night, done)
    and is_delivered(show.stock, @stops[night], lines)
    and unmet(show.wants, show.stock)
      <= unrentable_units(@wants, @stops[night].stock, @market, night)
}

proof fn all_planned(tour: Tour, night: Int, show: Matching, lines: [Line], sorted: [Line]) {
  require tour.is_planned(night, show, tour.order.size, lines), is_permutation(lines, sorted)

  spec stop = tour.stops[night]
  claim every stock: List<Size> {
    if is_delivered(stock, stop, sorted) {
      unmet(tour.wants, stock) <= unrentable_units(tour.wants, stop.stock, tour.market, night)
    }
  }

  claim every stock: List<Size> {
    if is_delivered(stock, stop, sorted) and all_fill_gaps(show.wants, stop.stock, show.stock) {
      all_fill_gaps(tour.wants, stop.stock, stock)
    }
  }

  each_is_served_once(tour, night, tour.order.size, stop.stock)
  each_is_served_once(tour, night, tour.order.size, show.stock)

  prove every stock: List<Size> {
    if is_delivered(stock, stop, sorted) { stock == show.stock }
  }
}

// ## Renting only for gaps

spec fn Tour.is_sound(self, line: Line, approach: Approach) -> Bool {
  line.is_quoted(@stops, @market)
    and line.is_called_for(@wants, @stops, @market)
    and line.unit_cents <= line.nightly_cents(@wants, @stops, @market, @stops.size)
    and (approach is :cheapest or line.first_day == line.last_day)
}

spec fn is_sound_hire(
  days: [DayNumber],
  short: [Size],
  quotes: [Quote],
  span: hiring.Span,
  approach: Approach,
) -> Bool {
  hiring.is_on_offer(quotes, span)
    and hiring.is_called_for(short, span)
    and hiring.pays_its_way(days, short, quotes, span)
    and (approach is :cheapest or span.first == span.last)
}

spec fn Tour.are_gaps(self, short: [Size]) -> Bool {
  short.size == @stops.size and every night, units in short {
    units == 0 or has_gap_to_rent(@wants, @stops, @market, @stops[night].date)
  }
}

proof fn hire_makes_sound_line(
  tour: Tour,
  short: [Size],
  hire: Hire,
  line: Line,
  approach: Approach,
) {
  require tour.are_gaps(short), line.is_quoted(tour.stops, tour.market)
  require line.is_for(hire, tour.stops, tour.market[line.model])
  require is_sound_hire(tour.days, short, tour.market[line.model], hire.span, approach)
  claim tour.is_sound(line, approach)

  short_nights_have_gaps(tour, short, hire, line, short.size)
}

proof fn short_nights_have_gaps(tour: Tour, short: [Size], hire: Hire, line: Line, count: Int) {
  require 0 <= count <= short.size, tour.are_gaps(short), line.model < tour.market.size
  require line.is_for(hire, tour.stops, tour.market[line.model])
  claim hiring.nightly_cents(short, tour.market[line.model], hire.span, count)
    <= line.nightly_cents(tour.wants, tour.stops, tour.market, count)

  if count > 0 { short_nights_have_gaps(tour, short, hire, line, count - 1) }
}

spec fn Line.is_for(self, hire: Hire, stops: [Stop], quotes: [Quote]) -> Bool {
  quote = quotes.get(hire.span.quote) else return false
  days = time.epoch_day(@last_day) - time.epoch_day(@first_day) + 1
  @quantity == hire.units
    and @unit_cents == quote.handling_cents + quote.day_cents * days
    and stops.get(hire.span.first)?.date == @first_day
    and stops.get(hire.span.last)?.date == @last_day
}

spec fn Tour.is_ready(self, night: Int, show: Matching, done: Int) -> Bool {
  0 <= night < @stops.size
    and is_settled(show)
    and show.wants == @served(night, done)
    and matching.is_at_least(show.stock, @stops[night].stock)
}

// What the next model's needs would lack, if nothing had been rented yet.
spec fn Tour.gap(self, night: Int, done: Int) -> Int {
  stop = @stops.get(night) else return 0
  unmet(@served(night, done + 1), stop.stock) - unmet(@served(night, done), stop.stock)
}

proof fn unrentable_are_first(
  wants: [Want],
  models: [Size?],
  market: [List<Quote>],
  night: Int,
  count: Int,
) {
  require are_choices(models, wants, market, night), 0 <= count <= wants.size
  claim picked(wants, models, none, count)
    == wants[..count].filter(want => not can_rent(want, market, night))

  if count > 0 {
    unrentable_are_first(wants, models, market, night, count - 1)
  }
}

proof fn served_lack_more(tour: Tour, night: Int, done: Int, stock: [Size]) {
  require 0 <= night < tour.stops.size, 0 <= done <= tour.order.size
  claim unmet(tour.served(night, done), stock)
    >= unrentable_units(tour.wants, stock, tour.market, night)

  if done == 0 {
    unrentable_are_first(tour.wants, tour.to_rent[night], tour.market, night, tour.wants.size)
  } else {
    served_lack_more(tour, night, done - 1, stock)
    group = matching.worst_of(tour.served(night, done - 1), stock)
    matching.shortfall_is_unmet(tour.served(night, done), stock, group)
  }
}

// What a model's needs are short of was a gap before anything was rented.
proof fn short_is_a_gap(tour: Tour, night: Int, show: Matching, done: Int) {
  require 0 <= done < tour.order.size, tour.is_ready(night, show, done)

  spec added = tour.renters(night, tour.order[done])
  claim unmet(show.wants + added, show.stock) - unmet(show.wants, show.stock)
    <= tour.gap(night, done)
  claim if all_fill_gaps(show.wants, tour.stops[night].stock, show.stock) {
    unmet(show.wants + added, show.stock) - unmet(show.wants, show.stock) == tour.gap(night, done)
  }

  claim if tour.gap(night, done) > 0 {
    has_gap_to_rent(tour.wants, tour.stops, tour.market, tour.stops[night].date)
  }

  stock = tour.stops[night].stock
  matching.more_stock_never_widens_a_gap(show.wants, added, stock, show.stock)
  matching.a_unit_fills_at_most_one(show.wants + added, stock, show.stock)
  each_is_served_once(tour, night, done + 1, stock)
  served_lack_more(tour, night, done, stock)
}

proof fn only_rentals_come(
  stops: [Stop],
  market: [List<Quote>],
  lines: [Line],
  night: Int,
  stock: [Size],
) {
  require 0 <= night < stops.size, is_delivered(stock, stops[night], lines)
  require every line in lines { line.is_quoted(stops, market) }
  claim every model, units in stock {
    units == stops[night].stock[model] or is_for_rent(market, model, night)
  }
}

proof fn no_gap_is_left(
  wants: [Want],
  stops: [Stop],
  later: [Stop],
  market: [List<Quote>],
  ordered: [Line],
  again: [Line],
) {
  require are_delivered(later, stops, ordered)
  require every line in ordered { line.is_quoted(stops, market) }
  require every night, stop in stops {
    unmet(wants, later[night].stock) <= unrentable_units(wants, stop.stock, market, night)
  }

  require every line in again { line.is_called_for(wants, later, market) }
  claim again.is_empty()

  prove every night, stop in later {
    unmet(wants, stop.stock) <= unrentable_units(wants, stop.stock, market, night)
  } by {
    only_rentals_come(stops, market, ordered, night, stop.stock)
    no_rental_fills_more(wants, stops[night].stock, stop.stock, market, night)
  }
}

// ## The total

// What the next model's gaps would cost for single nights, at the first `count` shows.
spec fn Tour.gap_cents(self, done: Int, count: Int) -> Int {
  model = @order.get(done) else return 0
  quotes = @market.get(model) else return 0
  if count <= 0 { return 0 }
  @gap_cents(done, count - 1) + @gap(count - 1, done) * hiring.least_night_cents(quotes, count - 1)
}

spec fn Tour.cents_so_far(self, done: Int) -> Int {
  if done <= 0 { 0 } else { @cents_so_far(done - 1) + @gap_cents(done - 1, @stops.size) }
}

spec fn Tour.single_nights_cents(self) -> Int { @cents_so_far(@order.size) }

spec fn Tour.waste_nothing(self, matchings: [Matching]) -> Bool {
  matchings.size == @stops.size and every night, each in matchings {
    all_fill_gaps(each.wants, @stops[night].stock, each.stock)
  }
}

proof fn lines_cost_as_hires(tour: Tour, model: Size, hires: [Hire], lines: [Line], count: Int) {
  require 0 <= count <= hires.size, lines.size == hires.size, model < tour.market.size
  require every at, line in lines { line.is_for(hires[at], tour.stops, tour.market[model]) }
  claim cents_of(lines[..count])
    == hiring.total_cents(tour.days, tour.market[model], hires[..count])

  if count > 0 { lines_cost_as_hires(tour, model, hires, lines, count - 1) }
}

proof fn short_costs_no_more(tour: Tour, short: [Size], done: Int, count: Int) {
  require 0 <= count <= short.size, 0 <= done < tour.order.size
  require every night, units in short { units <= tour.gap(night, done) }

  spec quotes = tour.market[tour.order[done]]
  spec cents = range_list(0, count)
    .sum(night => (short.get(night) else 0) * hiring.least_night_cents(quotes, night))
  claim cents <= tour.gap_cents(done, count)
  claim if every night, units in short { units == tour.gap(night, done) } {
    cents == tour.gap_cents(done, count)
  }

  if count > 0 {
    short_costs_no_more(tour, short, done, count - 1)
    mul_monotonic(
      short[count - 1],
      tour.gap(count - 1, done),
      hiring.least_night_cents(quotes, count - 1),
    )
  }
}
