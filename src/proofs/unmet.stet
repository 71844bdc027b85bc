// Why an assignment with no chain of moves left is missing exactly `unmet` units.
part of matching

// Tries every group that begins with `chosen`.
pub spec fn worst_group(wants: [Want], stock: [Size], chosen: [Bool]) -> [Bool] {
  opaque

  decreases stock.size - chosen.size
  claim if chosen.size <= stock.size { result.size == stock.size }

  if chosen.size >= stock.size { return chosen }
  with_next = worst_group(wants, stock, chosen + [true])
  without_next = worst_group(wants, stock, chosen + [false])
  if shortfall(wants, stock, with_next) >= shortfall(wants, stock, without_next) {
    with_next
  } else {
    without_next
  }
}

proof fn none_is_worse(wants: [Want], stock: [Size], group: [Bool], count: Int) {
  require 0 <= count <= group.size, group.size == stock.size
  decreases group.size - count
  claim shortfall(wants, stock, group)
    <= shortfall(wants, stock, worst_group(wants, stock, group[..count]))

  if count < group.size { none_is_worse(wants, stock, group, count + 1) }
}

pub proof fn shortfall_is_unmet(wants: [Want], stock: [Size], group: [Bool]) {
  require group.size == stock.size
  claim shortfall(wants, stock, group) <= unmet(wants, stock)

  none_is_worse(wants, stock, group, 0)
}

proof fn nothing_wanted(stock: [Size]) {
  claim unmet([], stock) == 0

  shortfall_is_unmet([], stock, stock.map(_ => false))
}

// The first `count` needs can't be missing less than they would be with the stock to themselves.
proof fn misses_at_least_unmet(matching: Matching, count: Int) {
  require 0 <= count <= matching.wants.size
  claim matching.missing[..count].sum() >= unmet(matching.wants[..count], matching.stock)

  group = worst_group(matching.wants[..count], matching.stock, [])
  demand_is_given_or_missing(matching, group, count)
  supply_is_used_or_spare(matching, group, group.size)
  prove given_within(matching.wants, matching.shares, group, count)
    <= from_used_up(matching.shares, group, group.size)
}

pub proof fn lacks_at_least_unmet(matching: Matching) {
  claim matching.missing.sum() >= unmet(matching.wants, matching.stock)

  misses_at_least_unmet(matching, matching.wants.size)
}

// The models that a failed search reached are a group whose shortfall is all that's missing.
proof fn dead_end_misses_unmet(matching: Matching, group: [Bool]) {
  require group.size == matching.stock.size
  require every need, want in matching.wants {
    want.is_within(group) or matching.missing[need] == 0
  }

  require every model in 0..group.size {
    if group[model] { matching.spare[model] == 0 }
  }

  require every share in matching.shares {
    if group[share.model] and share.units > 0 { matching.wants[share.need].is_within(group) }
  }

  claim matching.missing.sum() == unmet(matching.wants, matching.stock)

  needs = matching.wants.size
  prove matching.wants[..needs] == matching.wants and matching.missing[..needs] == matching.missing
  misses_at_least_unmet(matching, needs)
  shortfall_is_unmet(matching.wants, matching.stock, group)
  demand_is_given_or_missing(matching, group, needs)
  supply_is_used_or_spare(matching, group, group.size)
  prove given_within(matching.wants, matching.shares, group, needs)
    >= from_used_up(matching.shares, group, group.size)
}

// The units that go to those of the first `count` needs that accept nothing outside the group.
spec fn given_within(wants: [Want], shares: [Share], group: [Bool], count: Int) -> Int {
  shares.sum(share => {
    if share.need < count and wants.get(share.need) is some(want) and want.is_within(group) {
      share.units
    } else {
      0
    }
  })
}

proof fn demand_is_given_or_missing(matching: Matching, group: [Bool], count: Int) {
  require 0 <= count <= matching.wants.size

  spec given = given_within(matching.wants, matching.shares, group, count)
  claim demand(matching.wants[..count], group) <= given + matching.missing[..count].sum()
  claim if every need, want in matching.wants {
    want.is_within(group) or matching.missing[need] == 0
  } {
    demand(matching.wants[..count], group) == given + matching.missing[..count].sum()
  }

  if count > 0 { demand_is_given_or_missing(matching, group, count - 1) }
}

proof fn supply_is_used_or_spare(matching: Matching, group: [Bool], count: Int) {
  require 0 <= count <= group.size, group.size == matching.stock.size
  claim supply(matching.stock, group, count)
    == from_used_up(matching.shares, group, count) + supply(matching.spare, group, count)

  if count > 0 {
    supply_is_used_or_spare(matching, group, count - 1)
    one_more_model(matching.shares, group, count - 1)
  }
}

pub proof fn same_sum_same_items(lower: [Size], upper: [Size]) {
  require lower.size == upper.size, every at, item in lower { item <= upper[at] }
  claim lower.sum() <= upper.sum()
  claim if lower.sum() >= upper.sum() { lower == upper }

  if lower.size > 0 {
    same_sum_same_items(lower[..lower.size - 1], upper[..upper.size - 1])
  }
}

// ## How `unmet` changes with the needs and the stock

pub spec fn worst_of(wants: [Want], stock: [Size]) -> [Bool] {
  claim result.size == stock.size and unmet(wants, stock) == shortfall(wants, stock, result)

  worst_group(wants, stock, [])
}

pub spec fn is_topped_up(stock: [Size], more: [Size], model: Int, units: Int) -> Bool {
  more.size == stock.size and every at, count in more {
    count == stock[at] + if at == model { units } else { 0 }
  }
}

proof fn topped_up_supply(
  stock: [Size],
  more: [Size],
  model: Int,
  units: Int,
  group: [Bool],
  count: Int,
) {
  require is_topped_up(stock, more, model, units), 0 <= count <= stock.size
  claim supply(more, group, count)
    == supply(stock, group, count)
      + if model < count and group.get(model) == true { units } else { 0 }

  if count > 0 {
    topped_up_supply(stock, more, model, units, group, count - 1)
  }
}

// If the added needs all accept a model, then as many units of it as they lack will fill their
// gaps.
pub proof fn renting_fills(
  earlier: [Want],
  added: [Want],
  stock: [Size],
  more: [Size],
  model: Size,
  units: Int,
) {
  require every want in added { want.models.has(model) }
  require is_topped_up(stock, more, model, units)
  require units >= unmet(earlier + added, stock) - unmet(earlier, stock)
  claim unmet(earlier + added, more) <= unmet(earlier, stock)

  group = worst_of(earlier + added, more)
  topped_up_supply(stock, more, model, units, group, stock.size)
  if group.get(model) == true {
    shortfall_is_unmet(earlier + added, stock, group)
  } else {
    shortfall_is_unmet(earlier, stock, group)
  }
}

pub proof fn other_models_dont_help(wants: [Want], stock: [Size], more: [Size]) {
  require more.size == stock.size
  require every want in wants {
    every model in want.models { more.get(model) == stock.get(model) }
  }

  claim unmet(wants, more) >= unmet(wants, stock)

  group = worst_of(wants, stock)
  smaller =
    range_list(0, stock.size).map(at => group.get(at) == true and more.get(at) == stock.get(at))
  prove every want in wants { want.is_within(smaller) == want.is_within(group) }
  shortfall_is_unmet(wants, more, smaller)
}

pub spec fn is_at_least(more: [Size], stock: [Size]) -> Bool {
  more.size == stock.size and every model, units in more { units >= stock[model] }
}

spec fn are_union_and_overlap(a: [Bool], b: [Bool], union: [Bool], overlap: [Bool]) -> Bool {
  b.size == a.size and union.size == a.size and overlap.size == a.size and every at in 0..a.size {
    union[at] == (a[at] or b[at]) and overlap[at] == (a[at] and b[at])
  }
}

proof fn regrouped_supply(
  stock: [Size],
  more: [Size],
  a: [Bool],
  b: [Bool],
  union: [Bool],
  overlap: [Bool],
  count: Int,
) {
  require is_at_least(more, stock), are_union_and_overlap(a, b, union, overlap)
  require 0 <= count <= stock.size, a.size == stock.size
  claim supply(stock, union, count) + supply(more, overlap, count)
    <= supply(more, a, count) + supply(stock, b, count)

  if count > 0 {
    regrouped_supply(stock, more, a, b, union, overlap, count - 1)
  }
}

proof fn regrouped_demand(wants: [Want], a: [Bool], b: [Bool], union: [Bool], overlap: [Bool]) {
  require are_union_and_overlap(a, b, union, overlap)
  claim demand(wants, a) <= demand(wants, union)
  claim demand(wants, a) + demand(wants, b) <= demand(wants, union) + demand(wants, overlap)
}

// Needs that are added later never lack more because there's more stock. The two worst groups are
// traded for their union and their overlap, whose shortfalls add up to at least as much.
pub proof fn more_stock_never_widens_a_gap(
  earlier: [Want],
  added: [Want],
  stock: [Size],
  more: [Size],
) {
  require is_at_least(more, stock)
  claim unmet(earlier + added, more) - unmet(earlier, more)
    <= unmet(earlier + added, stock) - unmet(earlier, stock)

  (a, b) = (worst_of(earlier + added, more), worst_of(earlier, stock))
  union = range_list(0, stock.size).map(at => a.get(at) == true or b.get(at) == true)
  overlap = range_list(0, stock.size).map(at => a.get(at) == true and b.get(at) == true)
  regrouped_supply(stock, more, a, b, union, overlap, stock.size)
  regrouped_demand(earlier, a, b, union, overlap)
  regrouped_demand(added, a, b, union, overlap)
  shortfall_is_unmet(earlier + added, stock, union)
  shortfall_is_unmet(earlier, more, overlap)
}

pub proof fn topped_up_sum(stock: [Size], more: [Size], model: Int, units: Size, count: Int) {
  require is_topped_up(stock, more, model, units), 0 <= count <= stock.size
  claim more[..count].sum() == stock[..count].sum() + if 0 <= model < count { units } else { 0 }

  if count > 0 { topped_up_sum(stock, more, model, units, count - 1) }
}

pub proof fn more_stock_never_hurts(wants: [Want], stock: [Size], more: [Size]) {
  require is_at_least(more, stock)
  claim unmet(wants, more) <= unmet(wants, stock)

  shortfall_is_unmet(wants, stock, worst_of(wants, more))
}

// If some units of a model fill so many gaps, then one for each of those gaps is enough.
pub proof fn one_for_each_gap_is_enough(
  wants: [Want],
  stock: [Size],
  tried: [Size],
  more: [Size],
  model: Size,
  tried_units: Int,
  units: Int,
) {
  require is_topped_up(stock, tried, model, tried_units), is_topped_up(stock, more, model, units)
  require units >= unmet(wants, stock) - unmet(wants, tried) or units >= tried_units
  claim unmet(wants, more) <= unmet(wants, tried)

  group = worst_of(wants, more)
  topped_up_supply(stock, tried, model, tried_units, group, stock.size)
  topped_up_supply(stock, more, model, units, group, stock.size)
  shortfall_is_unmet(wants, stock, group)
  shortfall_is_unmet(wants, tried, group)
}

pub proof fn a_unit_fills_one_gap(
  wants: [Want],
  stock: [Size],
  more: [Size],
  model: Int,
  units: Int,
) {
  require is_topped_up(stock, more, model, units), units >= 0
  claim unmet(wants, more) >= unmet(wants, stock) - units

  group = worst_of(wants, stock)
  topped_up_supply(stock, more, model, units, group, stock.size)
  shortfall_is_unmet(wants, more, group)
}

// ## Needs that share no model

// No need accepts one model that's marked and another that isn't.
pub spec fn is_split(wants: [Want], is_marked: [Bool]) -> Bool {
  every want in wants {
    every model in want.models { is_marked.get(model) == is_marked.get(want.models[0]) }
  }
}

// `result` has the items of `marked` where there's a mark, and those of `rest` elsewhere.
pub spec fn mixed<T: Exact>(is_marked: [Bool], marked: [T], rest: [T]) -> [T] {
  claim result.size == min(marked.size, rest.size)
  claim every at, item in result {
    identical(item, if is_marked.get(at) == true { marked[at] } else { rest[at] })
  }

  if marked.is_empty() or rest.is_empty() { return [] }
  last = min(marked.size, rest.size) - 1
  mixed(is_marked, marked[..last], rest[..last])
    + [if is_marked.get(last) == true { marked[last] } else { rest[last] }]
}

proof fn traded_supply(is_marked: [Bool], a: [Size], b: [Size], g: [Bool], h: [Bool], count: Int) {
  require 0 <= count <= a.size, b.size == a.size, g.size == a.size, h.size == a.size
  claim supply(mixed(is_marked, a, b), mixed(is_marked, g, h), count)
      + supply(mixed(is_marked, b, a), mixed(is_marked, h, g), count)
    == supply(a, g, count) + supply(b, h, count)

  if count > 0 { traded_supply(is_marked, a, b, g, h, count - 1) }
}

proof fn traded_demand(wants: [Want], is_marked: [Bool], g: [Bool], h: [Bool]) {
  require is_split(wants, is_marked), g.size == h.size
  claim demand(wants, mixed(is_marked, g, h)) + demand(wants, mixed(is_marked, h, g))
    == demand(wants, g) + demand(wants, h)
}

proof fn trading_fills_no_more(wants: [Want], is_marked: [Bool], a: [Size], b: [Size]) {
  require is_split(wants, is_marked), a.size == b.size
  claim unmet(wants, mixed(is_marked, a, b)) + unmet(wants, mixed(is_marked, b, a))
    >= unmet(wants, a) + unmet(wants, b)

  (g, h) = (worst_of(wants, a), worst_of(wants, b))
  traded_supply(is_marked, a, b, g, h, a.size)
  traded_demand(wants, is_marked, g, h)
  shortfall_is_unmet(wants, mixed(is_marked, a, b), mixed(is_marked, g, h))
  shortfall_is_unmet(wants, mixed(is_marked, b, a), mixed(is_marked, h, g))
}

// Two stocks that trade their marked models lack as much between them as they did.
pub proof fn trading_keeps_gaps(wants: [Want], is_marked: [Bool], a: [Size], b: [Size]) {
  require is_split(wants, is_marked), a.size == b.size
  claim unmet(wants, mixed(is_marked, a, b)) + unmet(wants, mixed(is_marked, b, a))
    == unmet(wants, a) + unmet(wants, b)

  (x, y) = (mixed(is_marked, a, b), mixed(is_marked, b, a))
  prove mixed(is_marked, x, y) == a and mixed(is_marked, y, x) == b
  trading_fills_no_more(wants, is_marked, a, b)
  trading_fills_no_more(wants, is_marked, x, y)
}
