// Lowers the cost of a plan for single nights, by keeping gear across shows.
part of planning

// The model that's cheapest for one night may not be the cheapest to keep. But needs that rent the
// same model can share a unit, which neither sees alone. So there's a candidate for each choice,
// priced in full, and each group of needs that share models takes the one that's cheaper for it.
// A tie goes to the models that are cheapest to keep. Returns each model's hires.
fn Planner.make_cheaper(self, take candidate: Candidate) -> List<List<Hire>> {
  proved require @is_complete(candidate)
  claim @are_enough(result) and @is_lean(result)
  claim @cents(result, @market.size) <= @cents((old candidate).hires, @market.size)

  @keep_gear(edit candidate)
  to_rent = @models_to_keep(candidate.renters)
  if to_rent == @to_rent { return candidate.hires }

  var other = Planner { ..copy self, to_rent }.single_nights()
  @keep_gear(edit other)
  takes_other = @mark_no_dearer_groups(other.hires, candidate.hires)
  hires = List.filled_by(@market.size, model => {
    if takes_other[model] { other.hires[model] } else { candidate.hires[model] }
  })

  prove every night in 0..@stops.size {
    @is_mixed_well(night, hires, takes_other, other, candidate)
  } by {
    mix_is_planned(self, night, hires, takes_other, other, candidate)
  }

  proof mix_saves(self, hires, takes_other, other, candidate, hires.size)
  hires
}

// Returns, for each model, whether its whole group costs no more with `hires` than with `rivals`.
// One group's gear is no use to another, so each can have whichever is cheaper for it.
fn Planner.mark_no_dearer_groups(self, hires: [List<Hire>], rivals: [List<Hire>]) -> List<Bool> {
  require hires.size == @market.size, rivals.size == @market.size
  claim result.size == @market.size and matching.is_split(@wants, result)
  claim @saved_cents(hires, rivals, result, result.size) >= 0

  groups = model_groups(@wants, @market.size)
  var savings = List.filled(@market.size, 0)
  for model, quotes in @market {
    invariant every is_marked: List<Bool> {
      marked_sum(savings, is_marked, savings.size)
        == @saved_cents(hires, rivals, groups.map(group => is_marked.get(group) == true), model)
    }

    spec before = savings
    cents = hiring.cost(@days, quotes, rivals[model]) - hiring.cost(@days, quotes, hires[model])
    savings[groups[model]] += cents
    prove every is_marked: List<Bool> {
      marked_sum(savings, is_marked, savings.size) - marked_sum(before, is_marked, savings.size)
        == if is_marked.get(groups[model]) == true { cents } else { 0 }
    } by {
      one_amount_rises(before, savings, groups[model], is_marked, savings.size)
    }
  }

  spec is_saving = savings.map(cents => cents >= 0)
  prove marked_sum(savings, is_saving, savings.size) >= 0
  groups.map(group => savings[group] >= 0)
}

// Models are in one group if a need accepts both, or a chain of needs links them. Returns each
// model's group, which is known by one of its models.
fn model_groups(wants: [Want], model_count: Size) -> List<Size> {
  claim result.size == model_count and every group in result { group < model_count }
  claim every want in wants { is_in_one_group(want, result) }

  var groups = List.filled_by(model_count, model => Size(model))
  for want in wants {
    linked = want.models.map(model => groups[model])
    groups = groups.map(group => if linked.has(group) { linked[0] } else { group })
  }

  groups
}

// Returns a model for each night and need.
fn Planner.models_to_keep(self, renters: [List<Size>]) -> List<List<Size?>> {
  claim result.size == @stops.size
  claim every night, models in result { are_choices(models, @wants, @market, night) }

  kept = List.filled_by(@wants.size, need => {
    @models_for_one_unit(@wants[need], renters.map(needs => needs.has(need)))
  })

  List.filled_by(@stops.size, night => {
    List.filled_by(@wants.size, need => kept[need][night] else @to_rent[night][need])
  })
}

// Finds the cheapest way to give a need one unit on these nights, and returns its model on each.
fn Planner.models_for_one_unit(self, want: Want, is_needed: [Bool]) -> List<Size?> {
  claim result.size == @stops.size
  claim every night, choice in result { @is_option(choice, want, night) }

  var models = List<Size>(), quotes = List<Quote>()
  for model in want.models {
    invariant @are_options(models, quotes, want)

    for quote in @market[model] {
      models.push(model)
      quotes.push(quote)
    }
  }

  short = is_needed.map(needed => Size(if needed { 1 } else { 0 }))
  hires = hiring.cheapest(@days, short, quotes)
  List.filled_by(@stops.size, night => {
    hire = try hires.first_where(each => each.span.first <= night <= each.span.last)
    models[hire.span.quote]
  })
}

type Revision = hire_afresh | drop_surplus | drop_idle_days

// A unit that's being kept through a show can stand in there for another model's. So once each
// model has been hired afresh, those that went first may have units that no show needs any more.
// Dropping a unit never frees another, so one round of that leaves none. The same goes for dropping
// some of a unit's days, which comes last, since it doesn't save the handling.
fn Planner.keep_gear(self, edit candidate: Candidate) {
  proved require @is_complete(candidate)
  claim @is_complete(candidate) and @is_lean(candidate.hires)
  claim @cents(candidate.hires, @market.size) <= @cents(old candidate.hires, @market.size)

  @revise_all(edit candidate, :hire_afresh)
  @revise_all(edit candidate, :drop_surplus)
  @revise_all(edit candidate, :drop_idle_days)
}

fn Planner.revise_all(self, edit candidate: Candidate, revision: Revision) {
  proved require @is_complete(candidate)
  claim @is_complete(candidate)
  claim @cents(candidate.hires, @market.size) <= @cents(old candidate.hires, @market.size)
  claim if revision is :drop_idle_days { @is_lean(candidate.hires) }

  models = dearest_models_first(@market)
  for done, model in models {
    invariant if revision is :drop_idle_days {
      every earlier in models[..done] { @is_lean_in(candidate.hires, earlier) }
    }

    if not candidate.hires[model].is_empty() { @revise(edit candidate, model, revision) }
  }
}

// Returns the models that have a quote.
fn dearest_models_first(market: [List<Quote>]) -> List<Size> {
  claim every model, quotes in market { quotes.is_empty() or result.has(model) }

  var priced = List<(Int, Size)>()
  for model, quotes in market {
    invariant every earlier in 0..model {
      market[earlier].is_empty() or priced.any(each => each.1 == earlier)
    }

    if quotes.map(quote => quote.night_cents()).min() is some(cents) { priced.push((cents, model)) }
  }

  priced.sorted_by(each => -each.0).map(each => each.1)
}

// Fits one model's hires to what the shows would lack with only the other models'.
fn Planner.revise(self, edit candidate: Candidate, model: Size, revision: Revision) {
  require model < @market.size
  proved require @is_complete(candidate)
  claim @is_complete(candidate)
  claim @cents(candidate.hires, @market.size) <= @cents(old candidate.hires, @market.size)
  claim if revision is :drop_idle_days {
    @is_lean_in(candidate.hires, model) and every other in 0..@market.size {
      if @is_lean_in(old candidate.hires, other) { @is_lean_in(candidate.hires, other) }
    }
  }

  quotes = @market[model]
  short = remove_hires(edit candidate.matchings, candidate.hires[model], model)
  spec without = candidate.matchings
  prove every night, units in short { units == 0 or @has_gap(night) } by {
    short_is_a_gap(self, night, old candidate, without[night], model, units)
  }

  hires = match revision {
    :hire_afresh => @cheapest_hires(model, short)
    :drop_surplus => hiring.without_surplus(candidate.hires[model], short)
    :drop_idle_days => @without_idle_days(model, short, candidate.hires[model])
  }

  if hiring.cost(@days, quotes, hires) <= hiring.cost(@days, quotes, candidate.hires[model]) {
    candidate.hires[model] = hires
  }

  add_hires(edit candidate.matchings, candidate.hires[model], model)
  prove every night, each in candidate.matchings { @is_planned(night, each, candidate.hires) } by {
    still_planned(self, night, old candidate, without[night], candidate, model, short[night])
  }

  prove every night in 0..@stops.size {
    if revision is :drop_idle_days {
      @is_trimmed(night, old candidate.hires, candidate.hires, model, short[night])
    }
  } by {
    still_needed(self, night, old candidate, without[night], candidate, model, short[night])
  }
}

fn Planner.cheapest_hires(self, model: Size, short: [Size]) -> List<Hire> {
  proved require model < @market.size and @are_gaps(short)
  claim @are_sound_for(model, result, :cheapest)
  claim every night, units in short { hiring.units_on(result, night) >= units }

  quotes = @market[model]
  hires = hiring.cheapest(@days, short, quotes)
  prove every each in hires { is_sound_hire(@days, @gaps(), quotes, each.span, :cheapest) } by {
    hiring.more_nights_cost_more(short, @gaps(), quotes, each.span, short.size)
  }

  hires
}

fn Planner.without_idle_days(self, model: Size, short: [Size], hires: [Hire]) -> List<Hire> {
  proved require model < @market.size
    and @are_gaps(short)
    and @are_sound_for(model, hires, :cheapest)
  claim @are_sound_for(model, result, :cheapest)
  claim result == hiring.without_idle_days(@days, short, @market[model], hires)

  quotes = @market[model]
  fewer = hiring.without_idle_days(@days, short, quotes, hires)
  prove every each in fewer { is_sound_hire(@days, @gaps(), quotes, each.span, :cheapest) } by {
    hiring.more_nights_cost_more(short, @gaps(), quotes, each.span, short.size)
  }

  fewer
}

// Returns how many more units each night then lacks.
fn remove_hires(edit matchings: List<Matching>, hires: [Hire], model: Size) -> List<Size> {
  proved require every each in matchings { is_settled(each) }
  claim matchings.size == (old matchings).size and result.size == matchings.size
  claim every night, each in matchings {
    has_removed((old matchings)[night], each, model, hiring.units_on(hires, night), result[night])
  }

  var short = List<Size>()
  for night, units in hiring.units_by_night(hires, matchings.size) {
    invariant short.size == night and matchings.size == (old matchings).size

    short.push(remove_units(edit matchings[night], model, units))
  }

  short
}

fn remove_units(edit served: Matching, model: Size, units: Size) -> Size {
  proved require is_settled(served)
  claim has_removed(old served, served, model, units, result)

  if units == 0 { return 0 }
  missing = served.missing.sum()
  served.remove_stock(model, units)
  served.missing.sum() - missing
}

fn add_hires(edit matchings: List<Matching>, hires: [Hire], model: Size) {
  proved require every each in matchings { is_settled(each) }
  claim matchings.size == (old matchings).size
  claim every night, each in matchings {
    has_added((old matchings)[night], each, model, hiring.units_on(hires, night))
  }

  for night, units in hiring.units_by_night(hires, matchings.size) {
    if units > 0 { matchings[night].add_stock(model, units) }
  }
}
