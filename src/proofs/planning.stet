// What stays true as a plan is built.
part of planning

pub spec fn is_in_order(stops: [Stop]) -> Bool {
  every later in 0..stops.size {
    every earlier in 0..later { stops[earlier].date < stops[later].date }
  }
}

// ## The choices

// Each need has a model that it accepts and that some firm has that night, if there's any.
spec fn are_choices(models: [Size?], wants: [Want], market: [List<Quote>], night: Int) -> Bool {
  models.size == wants.size and every need, want in wants {
    match models[need] {
      some(model) => want.models.has(model) and is_for_rent(market, model, night)
      none => not can_rent(want, market, night)
    }
  }
}

spec fn Planner.is_option(self, choice: Size?, want: Want, night: Int) -> Bool {
  model = choice else return true
  want.models.has(model) and is_for_rent(@market, model, night)
}

// Each quote is for the model beside it, which the need accepts.
spec fn Planner.are_options(self, models: [Size], quotes: [Quote], want: Want) -> Bool {
  quotes.size == models.size and every at, model in models {
    want.models.has(model) and model < @market.size and @market[model].has(quotes[at])
  }
}

spec fn asked(wants: [Want], need: Int, group: [Bool]) -> Int {
  if wants.get(need) is some(want) and want.is_within(group) { want.quantity } else { 0 }
}

spec fn demand_of(needs: [Size], wants: [Want], group: [Bool]) -> Int {
  needs.sum(need => asked(wants, need, group))
}

// Together with the needs that no firm can supply, these ask for just what the whole list does.
spec fn lists_renters(needs: [Size], wants: [Want], market: [List<Quote>], night: Int) -> Bool {
  every group: List<Bool> {
    demand_of(needs, wants, group)
        + demand(wants.filter(want => not can_rent(want, market, night)), group)
      == demand(wants, group)
  }
}

proof fn same_demand_same_gap(served: [Want], wants: [Want], stock: [Size]) {
  require every group: List<Bool> { demand(served, group) == demand(wants, group) }
  claim unmet(served, stock) == unmet(wants, stock)

  matching.shortfall_is_unmet(wants, stock, matching.worst_of(served, stock))
  matching.shortfall_is_unmet(served, stock, matching.worst_of(wants, stock))
}

// ## Each show's matching

spec fn is_settled(served: Matching) -> Bool {
  served.missing.sum() == unmet(served.wants, served.stock)
}

spec fn has_served(before: Matching, after: Matching, added: [Want], short: Int) -> Bool {
  is_settled(after)
    and after.wants == before.wants + added
    and after.stock == before.stock
    and short == unmet(after.wants, after.stock) - unmet(before.wants, before.stock)
}

spec fn has_added(before: Matching, after: Matching, model: Int, units: Int) -> Bool {
  is_settled(after)
    and after.wants == before.wants
    and is_topped_up(before.stock, after.stock, model, units)
}

spec fn has_removed(before: Matching, after: Matching, model: Int, units: Int, short: Int) -> Bool {
  is_settled(after)
    and after.wants == before.wants
    and is_topped_up(after.stock, before.stock, model, units)
    and short == unmet(after.wants, after.stock) - unmet(before.wants, before.stock)
}

// Only the needs that no firm can supply have been served.
spec fn Planner.is_started(self, night: Int, show: Matching) -> Bool {
  0 <= night < @stops.size
    and is_settled(show)
    and show.stock == @stops[night].stock
    and show.wants == @wants.filter(want => not can_rent(want, @market, night))
}

// The needs that have been served have all that can be rented for them, and no more.
spec fn Planner.has_rented_so_far(self, night: Int, show: Matching) -> Bool {
  stop = @stops.get(night) else return false
  is_settled(show)
    and matching.is_at_least(show.stock, stop.stock)
    and unmet(show.wants, show.stock) <= unrentable_units(@wants, stop.stock, @market, night)
    and all_fill_gaps(show.wants, stop.stock, show.stock)
    and every model, units in show.stock {
      units == stop.stock[model] or is_for_rent(@market, model, night)
    }
}

spec fn Planner.has_every_need(self, show: Matching) -> Bool {
  every stock: List<Size> { unmet(show.wants, stock) == unmet(@wants, stock) }
}

spec fn Planner.is_rented(self, night: Int, show: Matching) -> Bool {
  @has_rented_so_far(night, show) and @has_every_need(show)
}

spec fn Planner.has_hired(self, night: Int, stock: [Size], model: Int, hires: [Hire]) -> Bool {
  stop = @stops.get(night) else return false
  (stock.get(model) else 0) == (stop.stock.get(model) else 0) + hiring.units_on(hires, night)
}

spec fn hired_units(hires: [List<Hire>], model: Int, night: Int) -> Int {
  if 0 <= model < hires.size { hiring.units_on(hires[model], night) } else { 0 }
}

// `stock` is what the show has with these hires.
spec fn Planner.is_stocked(self, night: Int, stock: [Size], hires: [List<Hire>]) -> Bool {
  stop = @stops.get(night) else return false
  stock.size == stop.stock.size and every model, units in stock {
    units == stop.stock[model] + hired_units(hires, model, night)
  }
}

// With these hires, the show lacks only what no firm can supply.
spec fn Planner.is_planned(self, night: Int, show: Matching, hires: [List<Hire>]) -> Bool {
  stop = @stops.get(night) else return false
  is_settled(show)
    and @has_every_need(show)
    and unmet(@wants, show.stock) <= unrentable_units(@wants, stop.stock, @market, night)
    and @is_stocked(night, show.stock, hires)
}

// The same, for when there's no matching to hand.
spec fn Planner.is_enough(self, night: Int, hires: [List<Hire>]) -> Bool {
  stop = @stops.get(night) else return false
  every stock: List<Size> {
    if @is_stocked(night, stock, hires) {
      unmet(@wants, stock) <= unrentable_units(@wants, stop.stock, @market, night)
    }
  }
}

spec fn Planner.are_enough(self, hires: [List<Hire>]) -> Bool {
  @are_sound(hires, :cheapest) and every night in 0..@stops.size { @is_enough(night, hires) }
}

spec fn Planner.is_reported(self, gaps: [Unrentable]) -> Bool {
  (every gap in gaps { gap.is_beyond_firms(@wants, @stops, @market) })
    and every night, stop in @stops {
      reported_units(gaps, stop.date) == unrentable_units(@wants, stop.stock, @market, night)
    }
}

spec fn Planner.is_complete(self, candidate: Candidate) -> Bool {
  @are_sound(candidate.hires, :cheapest)
    and @is_reported(candidate.unrentable)
    and candidate.matchings.size == @stops.size
    and every night, show in candidate.matchings { @is_planned(night, show, candidate.hires) }
}

proof fn still_planned(
  planner: Planner,
  night: Int,
  before: Candidate,
  without: Matching,
  after: Candidate,
  model: Size,
  short: Int,
) {
  require 0 <= night < before.matchings.size, night < after.matchings.size
  require differ_only_at(before.hires, after.hires, model)

  spec had = hiring.units_on(before.hires[model], night)
  spec has = hiring.units_on(after.hires[model], night)

  require planner.is_planned(night, before.matchings[night], before.hires)
  require has_removed(before.matchings[night], without, model, had, short)
  require has_added(without, after.matchings[night], model, has), has >= min(short, had)

  claim planner.is_planned(night, after.matchings[night], after.hires)

  matching.one_for_each_gap_is_enough(
    without.wants,
    without.stock,
    before.matchings[night].stock,
    after.matchings[night].stock,
    model,
    had,
    has,
  )
}

spec fn differ_only_at(before: [List<Hire>], after: [List<Hire>], model: Int) -> Bool {
  0 <= model < before.size
    and after.size == before.size
    and every at, hires in after { at == model or hires == before[at] }
}

// The lines are for the hires of the first `count` models.
spec fn Planner.are_lines_for(self, lines: [PlannedLine], hires: [List<Hire>], count: Int) -> Bool {
  every night, stop in @stops {
    every model: Int {
      ordered_units(lines, model, stop.date)
        == if model < count { hired_units(hires, model, night) } else { 0 }
    }
  }
}

proof fn all_planned(
  planner: Planner,
  night: Int,
  hires: [List<Hire>],
  lines: [PlannedLine],
  sorted: [PlannedLine],
) {
  require 0 <= night < planner.stops.size
  require planner.are_lines_for(lines, hires, hires.size), is_permutation(lines, sorted)
  claim every stock: List<Size> {
    if is_delivered(stock, planner.stops[night], sorted) { planner.is_stocked(night, stock, hires) }
  }
}

// ## Renting only for gaps

spec fn Planner.is_sound(self, line: PlannedLine, approach: Approach) -> Bool {
  line.is_quoted(@stops, @market)
    and line.is_called_for(@wants, @stops, @market)
    and line.unit_cents <= line.nightly_cents(@wants, @stops, @market, @stops.size)
    and (approach is :cheapest or line.first_day == line.last_day)
}

spec fn is_sound_hire(
  days: [DayNumber],
  short: [Size],
  quotes: [Quote],
  span: hiring.Span,
  approach: Approach,
) -> Bool {
  hiring.is_on_offer(quotes, span)
    and hiring.is_called_for(short, span)
    and hiring.pays_its_way(days, short, quotes, span)
    and (approach is :cheapest or span.first == span.last)
}

spec fn Planner.has_gap(self, night: Int) -> Bool {
  @stops.get(night) is some(stop) and has_gap_to_rent(@wants, @stops, @market, stop.date)
}

// For each night, 1 if it lacks something that a firm could supply, and otherwise 0.
spec fn Planner.gaps(self) -> [Size] {
  claim result.size == @stops.size
    and every night, units in result { (units > 0) == @has_gap(night) }

  range_list(0, @stops.size).map(night => if @has_gap(night) { Size(1) } else { Size(0) })
}

spec fn Planner.are_sound_for(self, model: Int, hires: [Hire], approach: Approach) -> Bool {
  quotes = @market.get(model) else return false
  every hire in hires { is_sound_hire(@days, @gaps(), quotes, hire.span, approach) }
}

spec fn Planner.are_sound(self, hires: [List<Hire>], approach: Approach) -> Bool {
  hires.size == @market.size
    and every model, its_hires in hires { @are_sound_for(model, its_hires, approach) }
}

spec fn Planner.are_gaps(self, short: [Size]) -> Bool {
  short.size == @stops.size and every night, units in short {
    units == 0 or has_gap_to_rent(@wants, @stops, @market, @stops[night].date)
  }
}

proof fn hire_makes_sound_line(
  planner: Planner,
  short: [Size],
  hire: Hire,
  line: PlannedLine,
  approach: Approach,
) {
  require planner.are_gaps(short), line.is_quoted(planner.stops, planner.market)
  require line.is_for(hire, planner.stops, planner.market[line.model])
  require is_sound_hire(planner.days, short, planner.market[line.model], hire.span, approach)
  claim planner.is_sound(line, approach)

  short_nights_have_gaps(planner, short, hire, line, short.size)
}

proof fn short_nights_have_gaps(
  planner: Planner,
  short: [Size],
  hire: Hire,
  line: PlannedLine,
  count: Int,
) {
  require 0 <= count <= short.size, planner.are_gaps(short), line.model < planner.market.size
  require line.is_for(hire, planner.stops, planner.market[line.model])
  claim hiring.nightly_cents(short, planner.market[line.model], hire.span, count)
    <= line.nightly_cents(planner.wants, planner.stops, planner.market, count)

  if count > 0 {
    short_nights_have_gaps(planner, short, hire, line, count - 1)
  }
}

spec fn PlannedLine.is_for(self, hire: Hire, stops: [Stop], quotes: [Quote]) -> Bool {
  quote = quotes.get(hire.span.quote) else return false
  days = time.epoch_day(@last_day) - time.epoch_day(@first_day) + 1
  @quantity == hire.units
    and @firm_id == quote.firm_id
    and @day_cents == quote.day_cents
    and @unit_cents == quote.handling_cents + quote.day_cents * days
    and stops.get(hire.span.first)?.date == @first_day
    and stops.get(hire.span.last)?.date == @last_day
}

proof fn rented_for_a_gap(planner: Planner, night: Int, show: Matching, model: Size) {
  require planner.is_rented(night, show), model < show.stock.size
  claim show.stock[model] == planner.stops[night].stock[model] or planner.has_gap(night)

  stock = planner.stops[night].stock
  no_rental_fills_more(planner.wants, stock, show.stock, planner.market, night)
  matching.same_sum_same_items(stock, show.stock)
}

// What a show would lack without one model's hires was a gap before anything was rented.
proof fn short_is_a_gap(
  planner: Planner,
  night: Int,
  candidate: Candidate,
  without: Matching,
  model: Size,
  short: Int,
) {
  require 0 <= night < planner.stops.size,
    model < planner.market.size,
    planner.is_complete(candidate)
  require has_removed(
    candidate.matchings[night],
    without,
    model,
    hiring.units_on(candidate.hires[model], night),
    short,
  )
  claim short <= 0 or planner.has_gap(night)

  lacks_what_no_firm_has(planner, night, candidate)
  matching.more_stock_never_hurts(planner.wants, planner.stops[night].stock, without.stock)
}

proof fn lacks_what_no_firm_has(planner: Planner, night: Int, candidate: Candidate) {
  require 0 <= night < planner.stops.size, planner.is_complete(candidate)

  spec stock = planner.stops[night].stock
  claim unmet(planner.wants, candidate.matchings[night].stock)
    >= unrentable_units(planner.wants, stock, planner.market, night)
  claim every model, units in candidate.matchings[night].stock {
    units == stock[model] or is_for_rent(planner.market, model, night)
  }

  prove every at, hires in candidate.hires {
    hiring.units_on(hires, night) == 0 or is_for_rent(planner.market, at, night)
  }

  no_rental_fills_more(
    planner.wants,
    stock,
    candidate.matchings[night].stock,
    planner.market,
    night,
  )
}

proof fn only_rentals_come(
  stops: [Stop],
  market: [List<Quote>],
  lines: [PlannedLine],
  night: Int,
  stock: [Size],
) {
  require 0 <= night < stops.size, is_delivered(stock, stops[night], lines)
  require every line in lines { line.is_quoted(stops, market) }
  claim every model, units in stock {
    units == stops[night].stock[model] or is_for_rent(market, model, night)
  }
}

proof fn no_gap_is_left(
  wants: [Want],
  stops: [Stop],
  later: [Stop],
  market: [List<Quote>],
  ordered: [PlannedLine],
  again: [PlannedLine],
) {
  require are_delivered(later, stops, ordered)
  require every line in ordered { line.is_quoted(stops, market) }
  require every night, stop in stops {
    unmet(wants, later[night].stock) <= unrentable_units(wants, stop.stock, market, night)
  }

  require every line in again { line.is_called_for(wants, later, market) }
  claim again.is_empty()

  prove every night, stop in later {
    unmet(wants, stop.stock) <= unrentable_units(wants, stop.stock, market, night)
  } by {
    only_rentals_come(stops, market, ordered, night, stop.stock)
    no_rental_fills_more(wants, stops[night].stock, stop.stock, market, night)
  }
}

// ## Paying for no idle day

// With one less of the model, the show would lack something that could be rented.
spec fn Planner.needs_all(self, hires: [List<Hire>], model: Int, night: Int) -> Bool {
  stop = @stops.get(night) else return false
  every stock: List<Size> {
    if @is_stocked(night, stock, hires) {
      unmet(@wants, one_less(stock, model)) > unrentable_units(@wants, stop.stock, @market, night)
    }
  }
}

spec fn Planner.is_lean_in(self, hires: [List<Hire>], model: Int) -> Bool {
  its_hires = hires.get(model) else return false
  quotes = @market.get(model) else return false
  every hire in its_hires {
    hiring.has_free_ends(quotes, hire.span)
      or (@needs_all(hires, model, hire.span.first) and @needs_all(hires, model, hire.span.last))
  }
}

spec fn Planner.is_lean(self, hires: [List<Hire>]) -> Bool {
  every model in 0..@market.size { @is_lean_in(hires, model) }
}

// The show needs all of this model if it has none over, and still needs all that it did of any.
spec fn Planner.is_trimmed(
  self,
  night: Int,
  before: [List<Hire>],
  after: [List<Hire>],
  model: Int,
  short: Int,
) -> Bool {
  has = hired_units(after, model, night)
  (has <= 0 or has > short or @needs_all(after, model, night)) and every other in 0..@market.size {
    if @needs_all(before, other, night) { @needs_all(after, other, night) }
  }
}

proof fn needs_all_of(planner: Planner, night: Int, hires: [List<Hire>], stock: [Size]) {
  require 0 <= night < planner.stops.size, planner.is_stocked(night, stock, hires)

  spec least = unrentable_units(planner.wants, planner.stops[night].stock, planner.market, night)
  claim every model: Int {
    planner.needs_all(hires, model, night) == (unmet(planner.wants, one_less(stock, model)) > least)
  }
}

proof fn still_needed(
  planner: Planner,
  night: Int,
  before: Candidate,
  without: Matching,
  after: Candidate,
  model: Size,
  short: Int,
) {
  require 0 <= night < planner.stops.size, night < after.matchings.size, planner.is_complete(before)
  require differ_only_at(before.hires, after.hires, model)

  spec had = hiring.units_on(before.hires[model], night)
  spec has = hiring.units_on(after.hires[model], night)

  require has_removed(before.matchings[night], without, model, had, short)
  require has_added(without, after.matchings[night], model, has), has <= had

  claim planner.is_trimmed(night, before.hires, after.hires, model, short)

  (more, stock) = (before.matchings[night].stock, after.matchings[night].stock)
  needs_all_of(planner, night, before.hires, more)
  needs_all_of(planner, night, after.hires, stock)
  prove every other in 0..planner.market.size {
    unmet(planner.wants, one_less(more, other)) <= unmet(planner.wants, one_less(stock, other))
  } by {
    matching.more_stock_never_hurts(planner.wants, one_less(stock, other), one_less(more, other))
  }

  if has > 0 {
    lacks_what_no_firm_has(planner, night, before)
    matching.a_unit_fills_one_gap(
      planner.wants,
      without.stock,
      one_less(stock, model),
      model,
      has - 1,
    )
  }
}

spec fn Planner.is_for_a_hire(self, line: PlannedLine, hires: [List<Hire>]) -> Bool {
  its_hires = hires.get(line.model) else return false
  quotes = @market.get(line.model) else return false
  any hire in its_hires { line.is_for(hire, @stops, quotes) }
}

proof fn ends_are_needed(
  planner: Planner,
  hires: [List<Hire>],
  lines: [PlannedLine],
  sorted: [PlannedLine],
  line: PlannedLine,
) {
  require planner.are_enough(hires), planner.is_for_a_hire(line, hires)
  require planner.are_lines_for(lines, hires, hires.size), is_permutation(lines, sorted)
  claim every stop in planner.stops {
    if planner.is_lean(hires) and (stop.date == line.first_day or stop.date == line.last_day) {
      line.is_needed_at(stop, planner.wants, sorted)
        or line.has_free_ends(planner.stops, planner.market)
    }
  }

  prove every night, stop in planner.stops {
    if planner.needs_all(hires, line.model, night) {
      line.is_needed_at(stop, planner.wants, sorted)
    }
  } by {
    all_planned(planner, night, hires, lines, sorted)
  }
}

// ## Taking each group's hires from one of two candidates

spec fn is_in_one_group(want: Want, groups: [Size]) -> Bool {
  every model in want.models {
    model < groups.size and groups.get(model) == groups.get(want.models[0])
  }
}

spec fn is_mix(hires: [List<Hire>], is_marked: [Bool], marked: Candidate, rest: Candidate) -> Bool {
  [is_marked.size, marked.hires.size, rest.hires.size] == [hires.size, hires.size, hires.size]
    and every model, its_hires in hires {
      its_hires == if is_marked[model] { marked.hires[model] } else { rest.hires[model] }
    }
}

// The show lacks only what no firm can supply, and needs each model that its own candidate did.
spec fn Planner.is_mixed_well(
  self,
  night: Int,
  hires: [List<Hire>],
  is_marked: [Bool],
  marked: Candidate,
  rest: Candidate,
) -> Bool {
  @is_enough(night, hires) and every model, is_its in is_marked {
    if @needs_all(if is_its { marked.hires } else { rest.hires }, model, night) {
      @needs_all(hires, model, night)
    }
  }
}

// Each candidate lacks just what no firm can supply, and neither mix of the two can lack less. So
// both mixes lack just that too.
proof fn mix_is_planned(
  planner: Planner,
  night: Int,
  hires: [List<Hire>],
  is_marked: [Bool],
  marked: Candidate,
  rest: Candidate,
) {
  require 0 <= night < planner.stops.size, planner.is_complete(marked), planner.is_complete(rest)
  require matching.is_split(planner.wants, is_marked), is_mix(hires, is_marked, marked, rest)
  claim planner.is_mixed_well(night, hires, is_marked, marked, rest)

  (a, b) = (marked.matchings[night].stock, rest.matchings[night].stock)
  (taken, left) = (mixed(is_marked, a, b), mixed(is_marked, b, a))
  lacks_what_no_firm_has(planner, night, marked)
  lacks_what_no_firm_has(planner, night, rest)
  no_rental_fills_more(planner.wants, planner.stops[night].stock, taken, planner.market, night)
  no_rental_fills_more(planner.wants, planner.stops[night].stock, left, planner.market, night)
  matching.trading_keeps_gaps(planner.wants, is_marked, a, b)
  prove every stock: List<Size> {
    if planner.is_stocked(night, stock, hires) { stock == taken }
  }

  prove every model, is_its in is_marked {
    unmet(planner.wants, one_less(taken, model))
      == unmet(planner.wants, one_less(if is_its { a } else { b }, model))
  } by {
    (x, y) = if is_its { (one_less(a, model), b) } else { (a, one_less(b, model)) }
    prove mixed(is_marked, x, y) == one_less(taken, model) and mixed(is_marked, y, x) == left
    matching.trading_keeps_gaps(planner.wants, is_marked, x, y)
  }
}

// What the marked ones among the first `count` models would save with `hires` in place of `rivals`.
spec fn Planner.saved_cents(
  self,
  hires: [List<Hire>],
  rivals: [List<Hire>],
  is_marked: [Bool],
  count: Int,
) -> Int {
  if count <= 0 or count > hires.size or count > rivals.size or count > @market.size { return 0 }
  model = count - 1
  @saved_cents(hires, rivals, is_marked, model)
    + if is_marked.get(model) == true {
      hiring.total_cents(@days, @market[model], rivals[model])
        - hiring.total_cents(@days, @market[model], hires[model])
    } else {
      0
    }
}

spec fn marked_sum(amounts: [Int], is_marked: [Bool], count: Int) -> Int {
  range_list(0, count).sum(at => if is_marked.get(at) == true { amounts.get(at) else 0 } else { 0 })
}

proof fn one_amount_rises(before: [Int], after: [Int], at: Int, is_marked: [Bool], count: Int) {
  require 0 <= count <= before.size, 0 <= at < before.size, after.size == before.size
  require every other, amount in after { other == at or amount == before[other] }
  claim marked_sum(after, is_marked, count) - marked_sum(before, is_marked, count)
    == if at < count and is_marked.get(at) == true { after[at] - before[at] } else { 0 }

  if count > 0 { one_amount_rises(before, after, at, is_marked, count - 1) }
}

proof fn mix_saves(
  planner: Planner,
  hires: [List<Hire>],
  is_marked: [Bool],
  marked: Candidate,
  rest: Candidate,
  count: Int,
) {
  require 0 <= count <= hires.size, hires.size == planner.market.size
  require is_mix(hires, is_marked, marked, rest)
  claim planner.cents(hires, count)
    == planner.cents(rest.hires, count)
      - planner.saved_cents(marked.hires, rest.hires, is_marked, count)

  if count > 0 {
    mix_saves(planner, hires, is_marked, marked, rest, count - 1)
  }
}

// ## The total

// What the hires of the first `count` models cost.
spec fn Planner.cents(self, hires: [List<Hire>], count: Int) -> Int {
  if count <= 0 or count > hires.size or count > @market.size { return 0 }
  @cents(hires, count - 1) + hiring.total_cents(@days, @market[count - 1], hires[count - 1])
}

proof fn lines_cost_as_hires(
  planner: Planner,
  model: Size,
  hires: [Hire],
  lines: [PlannedLine],
  count: Int,
) {
  require 0 <= count <= hires.size, lines.size == hires.size, model < planner.market.size
  require every at, line in lines { line.is_for(hires[at], planner.stops, planner.market[model]) }
  claim cents_of(lines[..count])
    == hiring.total_cents(planner.days, planner.market[model], hires[..count])

  if count > 0 { lines_cost_as_hires(planner, model, hires, lines, count - 1) }
}
