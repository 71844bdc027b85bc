// What the search for the cheapest hires keeps true.
part of hiring

// Each of the first `count` nights has the last span of a plan for it and the nights before, or
// doesn't need one. That plan costs no more than the plan for the night before and a single night.
spec fn has_plans(
  days: [DayNumber],
  is_needed: [Bool],
  quotes: [Quote],
  endings: [Span?],
  cost_before: [Int],
) -> Bool {
  endings.size <= days.size
    and endings.size <= is_needed.size
    and cost_before.size == endings.size + 1
    and cost_before[0] == 0
    and every night, ending in endings {
      match ending {
        some(span) => span.last == night
          and is_on_offer(quotes, span)
          and span.first <= night
          and has_needed_ends(is_needed, span)
          and cost_before[night + 1] == cost_before[span.first] + span_cents(days, quotes, span)
        none => not is_needed[night] and cost_before[night + 1] == cost_before[night]
      }
    }
}

spec fn has_needed_ends(is_needed: [Bool], span: Span) -> Bool {
  is_needed.get(span.first) == true and is_needed.get(span.last) == true
}

spec fn needed_cents(is_needed: [Bool], quotes: [Quote], count: Int) -> Int {
  range_list(0, count)
    .sum(night => if is_needed.get(night) == true { least_night_cents(quotes, night) } else { 0 })
}

spec fn beats_needed_nights(
  days: [DayNumber],
  is_needed: [Bool],
  quotes: [Quote],
  span: Span,
) -> Bool {
  span_cents(days, quotes, span)
    <= needed_cents(is_needed, quotes, span.last + 1) - needed_cents(is_needed, quotes, span.first)
}

spec fn rises_by_single_nights(cost_before: [Int], is_needed: [Bool], quotes: [Quote]) -> Bool {
  every night in 0..cost_before.size - 1 {
    cost_before[night + 1] - cost_before[night]
      <= if is_needed.get(night) == true { least_night_cents(quotes, night) } else { 0 }
  }
}

proof fn rise_is_bounded(
  cost_before: [Int],
  is_needed: [Bool],
  quotes: [Quote],
  first: Int,
  end: Int,
) {
  require 0 <= first <= end < cost_before.size,
    rises_by_single_nights(cost_before, is_needed, quotes)
  claim cost_before[end] - cost_before[first]
    <= needed_cents(is_needed, quotes, end) - needed_cents(is_needed, quotes, first)

  if first < end {
    rise_is_bounded(cost_before, is_needed, quotes, first, end - 1)
  }
}

proof fn needed_are_short(
  short: [Size],
  is_needed: [Bool],
  quotes: [Quote],
  span: Span,
  count: Int,
) {
  require 0 <= count <= short.size, is_needed.size == short.size, span.first <= span.last
  require every night, units in short {
    if is_needed[night] { units > 0 }
  }

  claim needed_cents(is_needed, quotes, min(count, span.last + 1))
      - needed_cents(is_needed, quotes, min(count, span.first))
    <= nightly_cents(short, quotes, span, count)

  if count > 0 { needed_are_short(short, is_needed, quotes, span, count - 1) }
}

// What single nights cost for the first `most` units of each night.
spec fn capped_cents(short: [Size], quotes: [Quote], most: Int, count: Int) -> Int {
  range_list(0, count)
    .sum(night => min(short.get(night) else 0, most) * least_night_cents(quotes, night))
}

proof fn one_more_level(
  short: [Size],
  is_needed: [Bool],
  quotes: [Quote],
  planned: Int,
  level: Int,
  count: Int,
) {
  require 0 <= count <= short.size, is_needed.size == short.size, planned < level
  require every night, units in short {
    if is_needed[night] { units >= level } else { units <= planned }
  }

  claim capped_cents(short, quotes, level, count)
    == capped_cents(short, quotes, planned, count)
      + (level - planned) * needed_cents(is_needed, quotes, count)

  if count > 0 {
    one_more_level(short, is_needed, quotes, planned, level, count - 1)
  }
}

// The firm can do each night from `start` until the one before `end`.
spec fn can_keep(quote: Quote, start: Size?, end: Int) -> Bool {
  first = start else return true
  first < end and every night in first..end { quote.can_do(night) }
}

spec fn tally_on(units_of: Map<Span, Size>, night: Int) -> Int {
  units_of.entry_list()
    .sum(entry => if entry.key.first <= night <= entry.key.last { entry.value } else { 0 })
}

spec fn tally_cents(days: [DayNumber], quotes: [Quote], units_of: Map<Span, Size>) -> Int {
  units_of.entry_list().sum(entry => entry.value * span_cents(days, quotes, entry.key))
}

pub proof fn one_night_pays(short: [Size], quotes: [Quote], span: Span, count: Int) {
  require span.first == span.last, is_called_for(short, span), count >= 0
  claim nightly_cents(short, quotes, span, count)
    == if span.first < count { least_night_cents(quotes, span.first) } else { 0 }

  if count > 0 { one_night_pays(short, quotes, span, count - 1) }
}

pub proof fn more_nights_cost_more(
  short: [Size],
  more: [Size],
  quotes: [Quote],
  span: Span,
  count: Int,
) {
  require 0 <= count <= short.size, more.size == short.size
  require every night, units in short { units == 0 or more[night] > 0 }
  claim nightly_cents(short, quotes, span, count) <= nightly_cents(more, quotes, span, count)

  if count > 0 { more_nights_cost_more(short, more, quotes, span, count - 1) }
}
