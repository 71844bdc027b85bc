// Why an assignment with no chain of moves left is as full as any.
part of matching

// A search that finds no chain has reached some needs and some models. Every need with a gap is
// among them, they accept no other models, and those models are all used up, by those needs alone.
// So no assignment can give the reached needs more, and the other needs are full already.
proof fn dead_end_is_fullest(
  matching: Matching,
  is_reached: [Bool],
  is_used_up: [Bool],
  other: [Share],
) {
  require is_reached.size == matching.wants.size, is_used_up.size == matching.stock.size
  require every need in 0..is_reached.size { is_reached[need] or matching.missing[need] == 0 }
  require every need in 0..is_reached.size {
    if is_reached[need] {
      every model in matching.wants[need].models { model < is_used_up.size and is_used_up[model] }
    }
  }

  require every model in 0..is_used_up.size {
    if is_used_up[model] { matching.spare[model] == 0 }
  }

  require every share in matching.shares {
    if is_used_up[share.model] and share.units > 0 { is_reached[share.need] }
  }

  require is_valid(matching.wants, matching.stock, other)
  claim units_filled(other) <= units_filled(matching.shares)

  needs = is_reached.size
  models = is_used_up.size
  unreached_get_no_more(other, matching.shares, is_reached, needs)
  used_up_give_no_more(other, matching.shares, is_used_up, models)

  // Any assignment's units are in at least one of the two groups.
  prove units_filled(other)
    <= to_unreached(other, is_reached, needs) + from_used_up(other, is_used_up, models)

  // None of this one's units are in both.
  prove units_filled(matching.shares)
    >= to_unreached(matching.shares, is_reached, needs)
      + from_used_up(matching.shares, is_used_up, models)
}

// The units that go to those of the first `count` needs that weren't reached.
spec fn to_unreached(shares: [Share], is_reached: [Bool], count: Int) -> Int {
  shares.sum(share => if share.need < count and is_reached.get(share.need) == false {
    share.units
  } else {
    0
  })
}

// The units that come from those of the first `count` models that are used up.
spec fn from_used_up(shares: [Share], is_used_up: [Bool], count: Int) -> Int {
  shares.sum(share => if share.model < count and is_used_up.get(share.model) == true {
    share.units
  } else {
    0
  })
}

proof fn unreached_get_no_more(a: [Share], b: [Share], is_reached: [Bool], count: Int) {
  require 0 <= count <= is_reached.size
  require every need in 0..count {
    is_reached[need] or units_given(a, need) <= units_given(b, need)
  }

  claim to_unreached(a, is_reached, count) <= to_unreached(b, is_reached, count)

  if count > 0 {
    unreached_get_no_more(a, b, is_reached, count - 1)
    one_more_need(a, is_reached, count - 1)  // This side gains the last need's units.
    one_more_need(b, is_reached, count - 1)  // So does the other.
  }
}

proof fn one_more_need(shares: [Share], is_reached: [Bool], need: Int) {
  require 0 <= need < is_reached.size
  claim to_unreached(shares, is_reached, need + 1)
    == to_unreached(shares, is_reached, need)
      + if is_reached[need] { 0 } else { units_given(shares, need) }
}

proof fn used_up_give_no_more(a: [Share], b: [Share], is_used_up: [Bool], count: Int) {
  require 0 <= count <= is_used_up.size
  require every model in 0..count {
    if is_used_up[model] { units_used(a, model) <= units_used(b, model) }
  }

  claim from_used_up(a, is_used_up, count) <= from_used_up(b, is_used_up, count)

  if count > 0 {
    used_up_give_no_more(a, b, is_used_up, count - 1)
    one_more_model(a, is_used_up, count - 1)  // This side gains the last model's units.
    one_more_model(b, is_used_up, count - 1)  // So does the other.
  }
}

proof fn one_more_model(shares: [Share], is_used_up: [Bool], model: Int) {
  require 0 <= model < is_used_up.size
  claim from_used_up(shares, is_used_up, model + 1)
    == from_used_up(shares, is_used_up, model)
      + if is_used_up[model] { units_used(shares, model) } else { 0 }
}

// ## What the search for a chain keeps true

spec fn have_been_asked(models: [Size], asked_by: [Size?]) -> Bool {
  every model in models { model < asked_by.size and asked_by[model] is not none }
}

// The first `done` needs in the queue have asked for all of their models, and none was spare.
spec fn Matching.is_searching(
  self,
  queue: [Size],
  done: Int,
  is_queued: [Bool],
  asked_by: [Size?],
) -> Bool {
  is_queued.size == @wants.size
    and asked_by.size == @stock.size
    and 0 <= done <= queue.size
    and (every need in 0..@wants.size {
      if @missing[need] > 0 { is_queued[need] }
    })
    and (every need in 0..@wants.size {
      if is_queued[need] { queue.has(need) }
    })
    and (every at in 0..done {
      queue[at] < @wants.size and have_been_asked(@wants[queue[at]].models, asked_by)
    })
    and (every model in 0..@stock.size {
      if asked_by[model] is not none { @spare[model] == 0 }
    })
}

spec fn Matching.has_queued_holders(self, is_queued: [Bool], asked_by: [Size?]) -> Bool {
  is_queued.size == @wants.size and asked_by.size == @stock.size and every share in @shares {
    if share.units > 0 and asked_by[share.model] is not none { is_queued[share.need] }
  }
}

spec fn are_own_shares(gives_up: [Size?], shares: [Share]) -> Bool {
  every need, given in gives_up {
    if given is some(at) { at < shares.size and shares[at].need == need }
  }
}

spec fn Move.is_by_one_need(self, shares: [Share]) -> Bool {
  @to < shares.size
    and if @from is some(from) { from < shares.size and shares[from].need == shares[@to].need }
}

// ## The totals

pub proof fn each_item_is_used_or_spare(matching: Matching, count: Int) {
  require 0 <= count <= matching.stock.size

  spec every_model = matching.stock.map(_ => true)
  claim from_used_up(matching.shares, every_model, count) + matching.spare[..count].sum()
    == matching.stock[..count].sum()
  claim if count == matching.stock.size {
    units_filled(matching.shares) + matching.spare.sum() == matching.stock.sum()
  }

  if count > 0 { each_item_is_used_or_spare(matching, count - 1) }
}
