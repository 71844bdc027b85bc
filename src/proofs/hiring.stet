// What the search for the cheapest hires keeps true.
part of hiring

// Each of the first `count` nights has the last span of a plan for it and the nights before, or
// doesn't need one. That plan costs no more than the plan for the night before and a single night.
spec fn has_plans(
  days: [DayNumber],
  is_needed: [Bool],
  quotes: [Quote],
  endings: [Span?],
  cost_before: [Int],
) -> Bool {
  endings.size <= days.size
    and endings.size <= is_needed.size
    and cost_before.size == endings.size + 1
    and cost_before[0] == 0
    and every night, ending in endings {
      match ending {
        some(span) => span.last == night
          and is_on_offer(quotes, span)
          and span.first <= night
          and has_needed_ends(is_needed, span)
          and cost_before[night + 1] == cost_before[span.first] + span_cents(days, quotes, span)
        none => not is_needed[night] and cost_before[night + 1] == cost_before[night]
      }
    }
}

spec fn Search.is_complete(self, days: [DayNumber], is_needed: [Bool], quotes: [Quote]) -> Bool {
  @endings.size == days.size
    and is_needed.size == days.size
    and has_plans(days, is_needed, quotes, @endings, @cost_before)
    and rises_by_single_nights(@cost_before, is_needed, quotes)
}

spec fn has_needed_ends(is_needed: [Bool], span: Span) -> Bool {
  is_needed.get(span.first) == true and is_needed.get(span.last) == true
}

spec fn needed_cents(is_needed: [Bool], quotes: [Quote], count: Int) -> Int {
  range_list(0, count)
    .sum(night => if is_needed.get(night) == true { least_night_cents(quotes, night) } else { 0 })
}

spec fn beats_needed_nights(
  days: [DayNumber],
  is_needed: [Bool],
  quotes: [Quote],
  span: Span,
) -> Bool {
  span_cents(days, quotes, span)
    <= needed_cents(is_needed, quotes, span.last + 1) - needed_cents(is_needed, quotes, span.first)
}

spec fn rises_by_single_nights(cost_before: [Int], is_needed: [Bool], quotes: [Quote]) -> Bool {
  every night in 0..cost_before.size - 1 {
    cost_before[night + 1] - cost_before[night]
      <= if is_needed.get(night) == true { least_night_cents(quotes, night) } else { 0 }
  }
}

proof fn rise_is_bounded(
  cost_before: [Int],
  is_needed: [Bool],
  quotes: [Quote],
  first: Int,
  end: Int,
) {
  require 0 <= first <= end < cost_before.size,
    rises_by_single_nights(cost_before, is_needed, quotes)
  claim cost_before[end] - cost_before[first]
    <= needed_cents(is_needed, quotes, end) - needed_cents(is_needed, quotes, first)

  if first < end {
    rise_is_bounded(cost_before, is_needed, quotes, first, end - 1)
  }
}

proof fn needed_are_short(
  short: [Size],
  is_needed: [Bool],
  quotes: [Quote],
  span: Span,
  count: Int,
) {
  require 0 <= count <= short.size, is_needed.size == short.size, span.first <= span.last
  require every night, units in short {
    if is_needed[night] { units > 0 }
  }

  claim needed_cents(is_needed, quotes, min(count, span.last + 1))
      - needed_cents(is_needed, quotes, min(count, span.first))
    <= nightly_cents(short, quotes, span, count)

  if count > 0 { needed_are_short(short, is_needed, quotes, span, count - 1) }
}

// What single nights cost for the first `most` units of each night.
spec fn capped_cents(short: [Size], quotes: [Quote], most: Int, count: Int) -> Int {
  range_list(0, count)
    .sum(night => min(short.get(night) else 0, most) * least_night_cents(quotes, night))
}

proof fn one_more_level(
  short: [Size],
  is_needed: [Bool],
  quotes: [Quote],
  planned: Int,
  level: Int,
  count: Int,
) {
  require 0 <= count <= short.size, is_needed.size == short.size, planned < level
  require every night, units in short {
    if is_needed[night] { units >= level } else { units <= planned }
  }

  claim capped_cents(short, quotes, level, count)
    == capped_cents(short, quotes, planned, count)
      + (level - planned) * needed_cents(is_needed, quotes, count)

  if count > 0 {
    one_more_level(short, is_needed, quotes, planned, level, count - 1)
  }
}

// The firm can do each night from `start` until the one before `end`, and the days between them.
spec fn can_keep(quote: Quote, start: Size?, end: Int) -> Bool {
  first = start else return true
  first < end and every night in first..end {
    quote.can_do(night) and (night == first or quote.can_keep_until(night))
  }
}

// `units_of` has the units that are hired for each span.
spec fn grouped_units_on(units_of: Map<Span, Size>, night: Int) -> Int {
  units_of.entry_list()
    .sum(entry => if entry.key.first <= night <= entry.key.last { entry.value } else { 0 })
}

spec fn grouped_cents(days: [DayNumber], quotes: [Quote], units_of: Map<Span, Size>) -> Int {
  units_of.entry_list().sum(entry => entry.value * span_cents(days, quotes, entry.key))
}

pub proof fn one_night_pays(short: [Size], quotes: [Quote], span: Span, count: Int) {
  require span.first == span.last, is_called_for(short, span), count >= 0
  claim nightly_cents(short, quotes, span, count)
    == if span.first < count { least_night_cents(quotes, span.first) } else { 0 }

  if count > 0 { one_night_pays(short, quotes, span, count - 1) }
}

pub proof fn more_nights_cost_more(
  short: [Size],
  more: [Size],
  quotes: [Quote],
  span: Span,
  count: Int,
) {
  require 0 <= count <= short.size, more.size == short.size
  require every night, units in short { units == 0 or more[night] > 0 }
  claim nightly_cents(short, quotes, span, count) <= nightly_cents(more, quotes, span, count)

  if count > 0 { more_nights_cost_more(short, more, quotes, span, count - 1) }
}

// ## Dropping idle days

spec fn covering(spans: [Span], night: Int) -> Int {
  spans.count(span => span.first <= night <= span.last)
}

spec fn has_no_idle_end(rented: [Size], short: [Size], quotes: [Quote], span: Span) -> Bool {
  has_free_ends(quotes, span)
    or (is_tight(rented, short, span.first) and is_tight(rented, short, span.last))
}

spec fn is_tight(rented: [Size], short: [Size], night: Int) -> Bool {
  0 <= night < rented.size and night < short.size and rented[night] <= short[night]
}

// So many of the span's units have been added to the map, apart from nights that could spare them.
spec fn has_moved(
  before: Map<Span, Size>,
  after: Map<Span, Size>,
  had: [Size],
  rented: [Size],
  short: [Size],
  span: Span,
  moved: Int,
) -> Bool {
  rented.size == had.size and short.size == had.size and every night, units in rented {
    min(short[night], had[night]) <= units <= had[night]
      and grouped_units_on(after, night) - grouped_units_on(before, night)
        == units - had[night] + if span.first <= night <= span.last { moved } else { 0 }
  }
}

// This one span is on offer, and covers every night that's needed.
spec fn would_do(days: [DayNumber], is_needed: [Bool], quotes: [Quote], rival: Span) -> Bool {
  is_ascending(days)
    and is_on_offer(quotes, rival)
    and rival.last < days.size
    and every night, needed in is_needed {
      if needed { rival.first <= night <= rival.last }
    }
}

// A unit from the rival's firm that went out on `start` costs no more to have on a later day, even
// with the plan for the nights before it.
spec fn is_as_early(
  days: [DayNumber],
  quotes: [Quote],
  cost_before: [Int],
  rival: Span,
  start: Int,
) -> Bool {
  quote = quotes.get(rival.quote) else return false
  0 <= start < cost_before.size
    and cost_before[start]
      <= quote.day_cents * ((days.get(start) else 0) - (days.get(rival.first) else 0))
}

// Until the rival ends, the search has either paid nothing yet, or has such a unit.
spec fn keeps_up(
  days: [DayNumber],
  quotes: [Quote],
  cost_before: [Int],
  rival: Span,
  start: Size?,
  night: Int,
) -> Bool {
  night > rival.last
    or cost_before.get(night) == 0
    or (night > rival.first
      and start is some(first)
      and is_as_early(days, quotes, cost_before, rival, first))
}

// If nothing that covers the needed nights is cheaper than the span, it only has an end that's not
// needed if that's free.
proof fn idle_end_is_free(
  days: [DayNumber],
  is_needed: [Bool],
  quotes: [Quote],
  span: Span,
  least: Int,
) {
  require would_do(days, is_needed, quotes, span), least >= span_cents(days, quotes, span)
  require every rival: Span {
    if would_do(days, is_needed, quotes, rival) { least <= span_cents(days, quotes, rival) }
  }

  require is_needed.has(true) or least == 0
  claim has_needed_ends(is_needed, span) or has_free_ends(quotes, span)

  if span.first < span.last {
    prove is_needed.get(span.first) == true
      or would_do(days, is_needed, quotes, Span { ..span, first: span.first + 1 })
    prove is_needed.get(span.last) == true
      or would_do(days, is_needed, quotes, Span { ..span, last: span.last - 1 })
  }
}
