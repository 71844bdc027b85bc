// Why an assignment with no chain of moves left is missing exactly `unmet` units.
part of matching

// Tries every group that begins with `chosen`.
pub spec fn worst_group(wants: [Want], stock: [Size], chosen: [Bool]) -> [Bool] {
  opaque

  decreases stock.size - chosen.size
  claim if chosen.size <= stock.size { result.size == stock.size }

  if chosen.size >= stock.size { return chosen }
  with_next = worst_group(wants, stock, chosen + [true])
  without_next = worst_group(wants, stock, chosen + [false])
  if shortfall(wants, stock, with_next) >= shortfall(wants, stock, without_next) {
    with_next
  } else {
    without_next
  }
}

proof fn none_is_worse(wants: [Want], stock: [Size], group: [Bool], count: Int) {
  require 0 <= count <= group.size, group.size == stock.size
  decreases group.size - count
  claim shortfall(wants, stock, group)
    <= shortfall(wants, stock, worst_group(wants, stock, group[..count]))

  if count < group.size {
    none_is_worse(wants, stock, group, count + 1)
    prove group[..count + 1] == group[..count] + [group[count]]
  } else {
    prove group[..count] == group
  }
}

pub proof fn shortfall_is_unmet(wants: [Want], stock: [Size], group: [Bool]) {
  require group.size == stock.size
  claim shortfall(wants, stock, group) <= unmet(wants, stock)

  none_is_worse(wants, stock, group, 0)
  prove group[..0] == []
}

proof fn nothing_wanted(stock: [Size]) {
  claim unmet([], stock) == 0

  shortfall_is_unmet([], stock, stock.map(_ => false))
}

// The first `count` needs can't be missing less than they would be with the stock to themselves.
proof fn misses_at_least_unmet(matching: Matching, count: Int) {
  require 0 <= count <= matching.wants.size
  claim matching.missing[..count].sum() >= unmet(matching.wants[..count], matching.stock)

  group = worst_group(matching.wants[..count], matching.stock, [])
  demand_is_given_or_missing(matching, group, count)
  supply_is_used_or_spare(matching, group, group.size)
  prove given_within(matching.wants, matching.shares, group, count)
    <= from_used_up(matching.shares, group, group.size)
}

// The models that a failed search reached are a group whose shortfall is all that's missing.
proof fn dead_end_misses_unmet(matching: Matching, group: [Bool]) {
  require group.size == matching.stock.size
  require every need, want in matching.wants {
    want.is_within(group) or matching.missing[need] == 0
  }

  require every model in 0..group.size {
    if group[model] { matching.spare[model] == 0 }
  }

  require every share in matching.shares {
    if group[share.model] and share.units > 0 { matching.wants[share.need].is_within(group) }
  }

  claim matching.missing.sum() == unmet(matching.wants, matching.stock)

  needs = matching.wants.size
  prove matching.wants[..needs] == matching.wants and matching.missing[..needs] == matching.missing
  misses_at_least_unmet(matching, needs)
  shortfall_is_unmet(matching.wants, matching.stock, group)
  demand_is_given_or_missing(matching, group, needs)
  supply_is_used_or_spare(matching, group, group.size)
  prove given_within(matching.wants, matching.shares, group, needs)
    >= from_used_up(matching.shares, group, group.size)
}

// The units that go to those of the first `count` needs that accept nothing outside the group.
spec fn given_within(wants: [Want], shares: [Share], group: [Bool], count: Int) -> Int {
  shares.sum(share => {
    if share.need < count and wants.get(share.need) is some(want) and want.is_within(group) {
      share.units
    } else {
      0
    }
  })
}

proof fn one_more_within(wants: [Want], shares: [Share], group: [Bool], need: Int) {
  require 0 <= need < wants.size
  claim given_within(wants, shares, group, need + 1)
    == given_within(wants, shares, group, need)
      + if wants[need].is_within(group) { units_given(shares, need) } else { 0 }
}

proof fn demand_is_given_or_missing(matching: Matching, group: [Bool], count: Int) {
  require 0 <= count <= matching.wants.size

  spec given = given_within(matching.wants, matching.shares, group, count)
  claim demand(matching.wants[..count], group) <= given + matching.missing[..count].sum()
  claim if every need, want in matching.wants {
    want.is_within(group) or matching.missing[need] == 0
  } {
    demand(matching.wants[..count], group) == given + matching.missing[..count].sum()
  }

  if count > 0 {
    demand_is_given_or_missing(matching, group, count - 1)
    one_more_within(matching.wants, matching.shares, group, count - 1)
  }
}

proof fn supply_is_used_or_spare(matching: Matching, group: [Bool], count: Int) {
  require 0 <= count <= group.size, group.size == matching.stock.size
  claim supply(matching.stock, group, count)
    == from_used_up(matching.shares, group, count) + supply(matching.spare, group, count)

  if count > 0 {
    supply_is_used_or_spare(matching, group, count - 1)
    one_more_model(matching.shares, group, count - 1)
  }
}

proof fn same_sum_same_items(lower: [Size], upper: [Size]) {
  require lower.size == upper.size, every at, item in lower { item <= upper[at] }
  claim lower.sum() <= upper.sum()
  claim if lower.sum() >= upper.sum() { lower == upper }

  if lower.size > 0 {
    same_sum_same_items(lower[..lower.size - 1], upper[..upper.size - 1])
  }
}
