// The cheapest way to rent one model over a tour. Nights are known by their positions in order of
// date, and `days` has each one's day number.
import time { DayNumber }
import ./rates { Cents }

part proofs/hiring

// Whether a firm can be asked for a unit on a night. It's `afresh` if the firm has refused a day
// since the show before, so that it can't be asked to keep one from then.
pub type Availability = open | afresh | refused

// One firm's prices for a unit, and its availability for each night.
pub data Quote { firm_id: Int, handling_cents: Cents, day_cents: Cents, nights: List<Availability> }

// A unit is paid for from its first day to its last, including days with no show.
pub fn Quote.unit_cents(self, first_day: DayNumber, last_day: DayNumber) -> Int {
  @handling_cents + @day_cents * (last_day - first_day + 1)
}

pub fn Quote.night_cents(self) -> Int { @handling_cents + @day_cents }

// Renting from the firm at position `quote`, for the nights from `first` to `last`.
pub data Span { quote: Size, first: Size, last: Size }
pub data Hire { span: Span, units: Size }

fn Span.covers(self, night: Int) -> Bool { @first <= night <= @last }

fn Span.cents(self, days: [DayNumber], quotes: [Quote]) -> Int {
  quotes[@quote].unit_cents(days[@first], days[@last])
}

pub spec fn Quote.can_do(self, night: Int) -> Bool { @nights.get(night) is some(:open | :afresh) }
pub spec fn Quote.can_keep_until(self, night: Int) -> Bool { @nights.get(night) is some(:open) }

pub spec fn is_on_offer(quotes: [Quote], span: Span) -> Bool {
  span.quote < quotes.size and span.first <= span.last and every night in span.first..=span.last {
    quotes[span.quote].can_do(night)
      and (night == span.first or quotes[span.quote].can_keep_until(night))
  }
}

// A unit goes out for a night that's short, and comes back after one.
pub spec fn is_called_for(short: [Size], span: Span) -> Bool {
  (short.get(span.first) else 0) > 0 and (short.get(span.last) else 0) > 0
}

pub spec fn span_cents(days: [DayNumber], quotes: [Quote], span: Span) -> Int {
  quote = quotes.get(span.quote) else return 0
  quote.handling_cents
    + quote.day_cents * ((days.get(span.last) else 0) - (days.get(span.first) else 0) + 1)
}

pub spec fn total_cents(days: [DayNumber], quotes: [Quote], hires: [Hire]) -> Int {
  hires.sum(hire => hire.units * span_cents(days, quotes, hire.span))
}

pub spec fn units_on(hires: [Hire], night: Int) -> Int {
  hires.sum(hire => if hire.span.first <= night <= hire.span.last { hire.units } else { 0 })
}

// The lowest price of a unit for this night alone, or 0 if no firm can do it.
pub spec fn least_night_cents(quotes: [Quote], night: Int) -> Int {
  claim result >= 0
  claim every quote in quotes {
    if quote.can_do(night) { result <= quote.handling_cents + quote.day_cents }
  }

  claim if quotes.any(quote => quote.can_do(night)) {
    any quote in quotes {
      quote.can_do(night) and result == quote.handling_cents + quote.day_cents
    }
  }

  quotes
      .filter(quote => quote.can_do(night))
      .map(quote => quote.handling_cents + quote.day_cents)
      .min()
    else 0
}

pub spec fn single_nights_cents(short: [Size], quotes: [Quote]) -> Int {
  range_list(0, short.size)
    .sum(night => (short.get(night) else 0) * least_night_cents(quotes, night))
}

// What one unit would cost if it were rented anew for each of the span's nights that's short.
pub spec fn nightly_cents(short: [Size], quotes: [Quote], span: Span, count: Int) -> Int {
  range_list(0, count).sum(night => {
    if span.first <= night <= span.last and (short.get(night) else 0) > 0 {
      least_night_cents(quotes, night)
    } else {
      0
    }
  })
}

pub spec fn pays_its_way(days: [DayNumber], short: [Size], quotes: [Quote], span: Span) -> Bool {
  span_cents(days, quotes, span) <= nightly_cents(short, quotes, span, short.size)
}

pub spec fn is_sound(days: [DayNumber], short: [Size], quotes: [Quote], span: Span) -> Bool {
  is_on_offer(quotes, span)
    and is_called_for(short, span)
    and pays_its_way(days, short, quotes, span)
}

pub spec fn is_ascending(days: [DayNumber]) -> Bool {
  every later in 0..days.size {
    every earlier in 0..later { days[earlier] < days[later] }
  }
}

// Leaving off the span's first or last night would save nothing.
pub spec fn has_free_ends(quotes: [Quote], span: Span) -> Bool {
  quote = quotes.get(span.quote) else return false
  quote.day_cents == 0 and (span.first < span.last or quote.handling_cents == 0)
}

// Neither the span's first night nor its last has more than it's short of.
pub spec fn has_tight_ends(hires: [Hire], short: [Size], span: Span) -> Bool {
  units_on(hires, span.first) <= (short.get(span.first) else 0)
    and units_on(hires, span.last) <= (short.get(span.last) else 0)
}

pub fn cost(days: [DayNumber], quotes: [Quote], hires: [Hire]) -> Int {
  claim result == total_cents(days, quotes, hires)

  var cents = 0
  for hire in hires { cents += hire.units * hire.span.cents(days, quotes) }

  cents
}

pub fn units_by_night(hires: [Hire], night_count: Size) -> List<Size> {
  claim result.size == night_count
  claim every night, units in result { units == units_on(hires, night) }

  var rented = List<Size>.filled(night_count, 0)
  for hire in hires {
    for night in hire.span.first..=hire.span.last { rented[night] += hire.units }
  }

  rented
}

// Leaves out each unit that none of its nights needs.
pub fn without_surplus(hires: [Hire], short: [Size]) -> List<Hire> {
  claim every night, units in short {
    units_on(result, night) >= min(units, units_on(hires, night))
  }

  claim every hire in result { hires.any(each => each.span == hire.span) }

  var rented = units_by_night(hires, short.size), kept = List<Hire>()
  for done, hire in hires {
    invariant every night, units in rented {
      units == units_on(kept, night) + units_on(hires, night) - units_on(hires[..done], night)
        and units >= min(short[night], units_on(hires, night))
    }

    surplus = take_surplus(edit rented, hire, [], short)
    if surplus < hire.units {
      kept.push(Hire { span: hire.span, units: hire.units - surplus })
    }
  }

  kept
}

// Returns how many of the hire's units all of its nights outside `kept` can spare, and takes them
// from `rented`.
fn take_surplus(edit rented: List<Size>, hire: Hire, kept: [Span], short: [Size]) -> Size {
  require rented.size == short.size
  claim result <= hire.units and rented.size == short.size
  claim result == hire.units or any night, units in rented {
    hire.span.covers(night) and not kept.any(span => span.covers(night)) and units == short[night]
  }

  claim every night, units in rented {
    if hire.span.covers(night) and not kept.any(span => span.covers(night)) {
      units == (old rented)[night] - result and units >= short[night]
    } else {
      units == (old rented)[night]
    }
  }

  (first, end) = (hire.span.first, hire.span.last + 1)
  var surplus = hire.units
  for night in first..end {
    invariant surplus == hire.units or any earlier in first..night {
      not kept.any(span => span.covers(earlier)) and surplus == rented[earlier] - short[earlier]
    }

    invariant every earlier in first..night {
      kept.any(span => span.covers(earlier)) or surplus <= rented[earlier] - short[earlier]
    }

    if not kept.any(span => span.covers(night)) {
      surplus = min(surplus, rented[night] - short[night])
    }
  }

  for night in first..end {
    if not kept.any(span => span.covers(night)) { rented[night] -= surplus }
  }

  surplus
}

// Rents each unit again for just the nights that can't do without it, wherever that's cheaper.
pub fn without_idle_days(
  days: [DayNumber],
  short: [Size],
  quotes: [Quote],
  hires: [Hire],
) -> List<Hire> {
  require days.size == short.size
  proved require is_ascending(days) and every hire in hires { is_on_offer(quotes, hire.span) }
  claim every night, units in short {
    min(units, units_on(hires, night)) <= units_on(result, night) <= units_on(hires, night)
  }

  claim total_cents(days, quotes, result) <= total_cents(days, quotes, hires)
  claim every hire in result {
    hires.any(each => each.span == hire.span) or is_sound(days, short, quotes, hire.span)
  }

  claim every hire in result {
    hire.units > 0
      and (has_tight_ends(result, short, hire.span) or has_free_ends(quotes, hire.span))
  }

  var rented = units_by_night(hires, short.size), units_of = Map<Span, Size>()
  for done, hire in hires {
    invariant every night, units in rented {
      units
          == grouped_units_on(units_of, night)
            + units_on(hires, night)
            - units_on(hires[..done], night)
        and min(short[night], units_on(hires, night)) <= units <= units_on(hires, night)
    }

    invariant grouped_cents(days, quotes, units_of) <= total_cents(days, quotes, hires[..done])
    invariant every span, units in units_of {
      units > 0
        and has_no_idle_end(rented, short, quotes, span)
        and (hires.any(each => each.span == span) or is_sound(days, short, quotes, span))
    }

    rehire(edit units_of, edit rented, days, short, quotes, hire)
  }

  units_of.map((span, units) => Hire { span, units })
}

// Adds the hire's units to `units_of`, and takes the nights that they no longer cover from
// `rented`.
fn rehire(
  edit units_of: Map<Span, Size>,
  edit rented: List<Size>,
  days: [DayNumber],
  short: [Size],
  quotes: [Quote],
  hire: Hire,
) {
  require days.size == short.size, rented.size == short.size
  proved require is_ascending(days) and is_on_offer(quotes, hire.span)
  proved require every night, units in rented {
    if hire.span.covers(night) { units >= hire.units }
  }

  claim has_moved(old units_of, units_of, old rented, rented, short, hire.span, hire.units)
  claim grouped_cents(days, quotes, units_of)
    <= grouped_cents(days, quotes, old units_of) + hire.units * span_cents(days, quotes, hire.span)
  claim every span, units in units_of {
    (old units_of).get(span) == units
      or (units > 0
        and has_no_idle_end(rented, short, quotes, span)
        and (span == hire.span or is_sound(days, short, quotes, span)))
  }

  var left = hire.units
  while left > 0 {
    invariant has_moved(
      old units_of,
      units_of,
      old rented,
      rented,
      short,
      hire.span,
      hire.units - left,
    )
    invariant every night, units in rented {
      if hire.span.covers(night) { units >= left }
    }

    invariant grouped_cents(days, quotes, units_of)
      <= grouped_cents(days, quotes, old units_of)
        + (hire.units - left) * span_cents(days, quotes, hire.span)

    spans = cheaper_spans(days, short, quotes, rented, hire.span)
      else return add_units(edit units_of, hire.span, left)
    units = take_surplus(edit rented, Hire { span: hire.span, units: left }, spans, short)
    add_to_each(edit units_of, spans, units)
    left -= units
  }
}

// Looks for a cheaper way to have one of the span's units at the nights that have none to spare.
fn cheaper_spans(
  days: [DayNumber],
  short: [Size],
  quotes: [Quote],
  rented: [Size],
  span: Span,
) -> List<Span>? {
  require days.size == short.size, rented.size == short.size
  proved require is_ascending(days) and is_on_offer(quotes, span)
  proved require every night, units in rented {
    if span.covers(night) { units > 0 }
  }

  claim if result is none { has_no_idle_end(rented, short, quotes, span) }
  claim if result is some(spans) {
    spans.sum(each => span_cents(days, quotes, each)) < span_cents(days, quotes, span)
      and every each in spans {
        is_sound(days, short, quotes, each) and has_no_idle_end(rented, short, quotes, each)
      }
  }

  claim if result is some(spans) {
    every night, units in rented {
      covering(spans, night) <= (if span.covers(night) { 1 } else { 0 })
        and (covering(spans, night) == 1 or not span.covers(night) or units > short[night])
    }
  }

  if rented[span.first..=span.last] == short[span.first..=span.last] { return none }

  is_needed =
    List.filled_by(days.size, night => span.covers(night) and rented[night] <= short[night])
  spans = cheapest_for_one(days, is_needed, quotes)
  prove every each in spans { pays_its_way(days, short, quotes, each) } by {
    needed_are_short(short, is_needed, quotes, each, short.size)
  }

  cents = spans.sum(each => each.cents(days, quotes))
  if cents < span.cents(days, quotes) { return spans }

  proof idle_end_is_free(days, is_needed, quotes, span, cents)
  none
}

// Returns the position of the quote that's cheapest for this night alone.
pub fn best_for_night(quotes: [Quote], night: Size) -> Size? {
  claim (result is none) == not quotes.any(quote => quote.can_do(night))
  claim if result is some(at) {
    at < quotes.size
      and quotes[at].can_do(night)
      and quotes[at].night_cents() == least_night_cents(quotes, night)
  }

  var best: Size? = none
  for at, quote in quotes {
    if quote.nights[night] is :refused { continue }
    if best is some(other) and quotes[other].night_cents() <= quote.night_cents() { continue }
    best = at
  }

  best
}

// Rents what each night is `short` of, and returns it the same night.
pub fn single_nights(short: [Size], quotes: [Quote]) -> List<Hire> {
  claim every night, units in short { units_on(result, night) == units }
  claim every hire in result {
    is_on_offer(quotes, hire.span) and is_called_for(short, hire.span)
  }

  claim every hire in result {
    hire.span.first == hire.span.last
      and quotes[hire.span.quote].night_cents() == least_night_cents(quotes, hire.span.first)
  }

  claim every days: List<DayNumber> {
    total_cents(days, quotes, result) == single_nights_cents(short, quotes)
  }

  var hires = List<Hire>()
  for night, units in short {
    invariant every earlier in 0..night { units_on(hires, earlier) == short[earlier] }
    invariant every later in night..short.size { units_on(hires, later) == 0 }
    invariant every days: List<DayNumber> {
      total_cents(days, quotes, hires)
        == range_list(0, night).sum(at => (short.get(at) else 0) * least_night_cents(quotes, at))
    }

    if units == 0 { continue }
    quote = best_for_night(quotes, night) else panic("some firm can supply each night that's short")
    hires.push(Hire { span: Span { quote, first: night, last: night }, units })
  }

  hires
}

// Rents what each night is `short` of, and keeps a unit across shows wherever that's no dearer.
//
// The first unit is planned for all the nights that are short, the second for those that are short
// of two, and so on. No other arrangement is cheaper, as long as each firm is available throughout.
pub fn cheapest(days: [DayNumber], short: [Size], quotes: [Quote]) -> List<Hire> {
  require days.size == short.size
  claim every night, units in short { units_on(result, night) >= units }
  claim every hire in result {
    is_on_offer(quotes, hire.span) and is_called_for(short, hire.span)
  }

  claim total_cents(days, quotes, result) <= single_nights_cents(short, quotes)

  // That's true of each unit too, so none is kept at a loss that another's saving hides.
  claim every hire in result { pays_its_way(days, short, quotes, hire.span) }

  levels = short.sorted()
  var planned: Size = 0, units_of = Map<Span, Size>()
  for at, level in levels {
    invariant every earlier in levels[..at] { earlier <= planned }
    invariant every span, _ in units_of { is_on_offer(quotes, span) and is_called_for(short, span) }
    invariant every span, _ in units_of { pays_its_way(days, short, quotes, span) }
    invariant every night, units in short {
      grouped_units_on(units_of, night) >= min(units, planned)
    }

    invariant grouped_cents(days, quotes, units_of)
      <= capped_cents(short, quotes, planned, short.size)

    if level == planned { continue }
    is_needed = short.map(units => units >= level)
    proof one_more_level(short, is_needed, quotes, planned, level, short.size)
    spans = cheapest_for_one(days, is_needed, quotes)
    prove every span in spans { pays_its_way(days, short, quotes, span) } by {
      needed_are_short(short, is_needed, quotes, span, short.size)
    }

    spec before = units_of
    for done, span in spans {
      invariant every each, _ in units_of { pays_its_way(days, short, quotes, each) }
      invariant every night in 0..short.size {
        grouped_units_on(units_of, night)
          >= grouped_units_on(before, night)
            + if spans[..done].any(each => each.first <= night <= each.last) {
              level - planned
            } else {
              0
            }
      }

      invariant grouped_cents(days, quotes, units_of)
        == grouped_cents(days, quotes, before)
          + (level - planned) * spans[..done].sum(each => span_cents(days, quotes, each))

      add_units(edit units_of, span, level - planned)
    }

    planned = level
  }

  units_of.map((span, units) => Hire { span, units })
}

// Units that have the same span are one hire.
fn add_units(edit units_of: Map<Span, Size>, span: Span, units: Size) {
  claim every other, count in units_of {
    if other == span { count >= units } else { (old units_of).get(other) == count }
  }

  claim every night: Int {
    grouped_units_on(units_of, night)
      == grouped_units_on(old units_of, night)
        + if span.first <= night <= span.last { units } else { 0 }
  }

  claim every days: List<DayNumber>, quotes: List<Quote> {
    grouped_cents(days, quotes, units_of)
      == grouped_cents(days, quotes, old units_of) + units * span_cents(days, quotes, span)
  }

  units_of[span] = (units_of.get(span) else 0) + units
}

fn add_to_each(edit units_of: Map<Span, Size>, spans: [Span], units: Size) {
  claim every span, count in units_of {
    (old units_of).get(span) == count or (spans.has(span) and count >= units)
  }

  claim every night: Int {
    grouped_units_on(units_of, night)
      == grouped_units_on(old units_of, night) + units * covering(spans, night)
  }

  claim every days: List<DayNumber>, quotes: List<Quote> {
    grouped_cents(days, quotes, units_of)
      == grouped_cents(days, quotes, old units_of)
        + units * spans.sum(span => span_cents(days, quotes, span))
  }

  for span in spans { add_units(edit units_of, span, units) }
}

// Returns the cheapest spans that give one unit to each night that needs it, the latest first.
fn cheapest_for_one(days: [DayNumber], is_needed: [Bool], quotes: [Quote]) -> List<Span> {
  require days.size == is_needed.size
  claim every night, needed in is_needed {
    if needed { result.any(span => span.first <= night <= span.last) }
  }

  claim every span in result {
    is_on_offer(quotes, span) and has_needed_ends(is_needed, span)
  }

  claim every span in result { beats_needed_nights(days, is_needed, quotes, span) }
  claim result.sum(span => span_cents(days, quotes, span))
    <= needed_cents(is_needed, quotes, days.size)

  // They don't overlap, and no one span would do for less.
  claim every night: Int { covering(result, night) <= 1 }
  claim every rival: Span {
    if would_do(days, is_needed, quotes, rival) {
      result.sum(span => span_cents(days, quotes, span)) <= span_cents(days, quotes, rival)
    }
  }

  walk_back(search(days, is_needed, quotes), days, is_needed, quotes)
}

// The cheapest way to have one unit up to each night.
data Search {
  cost_before: List<Int>,  // for each night, the least that the earlier ones can cost
  endings: List<Span?>,    // for each needed night, the last span of its cheapest plan
}

// Goes through the nights in order. Each that's needed gets its unit from the firm for which that
// costs least, by keeping one that's out or by taking out another.
fn search(days: [DayNumber], is_needed: [Bool], quotes: [Quote]) -> Search {
  require days.size == is_needed.size
  claim result.is_complete(days, is_needed, quotes)
  claim result.cost_before[days.size] <= needed_cents(is_needed, quotes, days.size)
  claim every rival: Span {
    if would_do(days, is_needed, quotes, rival) {
      result.cost_before[days.size] <= span_cents(days, quotes, rival)
    }
  }

  var cost_before: List<Int> = [0], endings = List<Span?>()

  // For each firm, the best night to have taken out a unit that we'd still have.
  var starts = List<Size?>.filled(quotes.size, none)

  for night, day in days {
    invariant endings.size == night and has_plans(days, is_needed, quotes, endings, cost_before)
    invariant every start in starts {
      if start is some(first) { is_needed.get(first) == true }
    }

    invariant cost_before[night] <= needed_cents(is_needed, quotes, night)
    invariant every rival: Span {
      if would_do(days, is_needed, quotes, rival) {
        cost_before[night] <= span_cents(days, quotes, rival)
          and keeps_up(days, quotes, cost_before, rival, starts[rival.quote], night)
      }
    }

    var ending: Span? = none, least = cost_before[night]
    for at, quote in quotes {
      invariant every firm, start in starts {
        can_keep(quotes[firm], start, if firm < at { night + 1 } else { night })
      }

      invariant match ending {
        some(span) => has_needed_ends(is_needed, span)
          and span.last == night
          and is_on_offer(quotes, span)
          and least == cost_before[span.first] + span_cents(days, quotes, span)
        none => least == cost_before[night]
      }

      invariant every seen in quotes[..at] {
        if is_needed[night] and seen.can_do(night) {
          ending is not none and least <= cost_before[night] + seen.handling_cents + seen.day_cents
        }
      }

      invariant every rival: Span {
        if would_do(days, is_needed, quotes, rival) {
          if rival.quote < at and is_needed[night] {
            ending is not none
              and least <= span_cents(days, quotes, rival)
              and starts[rival.quote] is some(start)
              and is_as_early(days, quotes, cost_before, rival, start)
          } else {
            keeps_up(days, quotes, cost_before, rival, starts[rival.quote], night)
              or (rival.quote < at and not rival.covers(night))
          }
        }
      }

      availability = quote.nights[night]
      if availability is not :open { starts[at] = none }
      if availability is not :refused and is_needed[night] {
        var first = night, cost = cost_before[night] + quote.night_cents()
        if starts[at] is some(start) {
          keeping = cost_before[start] + quote.unit_cents(days[start], day)
          if keeping <= cost {
            first = start
            cost = keeping
          }
        }

        starts[at] = first
        if ending is none or cost < least {
          ending = Span { quote: at, first, last: night }
          least = cost
        }
      }
    }

    if is_needed[night] and ending is none { panic("some firm can supply each night that's short") }
    endings.push(ending)
    cost_before.push(least)
  }

  Search { cost_before, endings }
}

// Collects the spans that the search chose, from the last night back to the first. The other
// parameters are what it searched, and are only for the claims.
fn walk_back(found: Search, days: [DayNumber], is_needed: [Bool], quotes: [Quote]) -> List<Span> {
  proved require found.is_complete(days, is_needed, quotes)
  claim every night, needed in is_needed {
    if needed { result.any(span => span.first <= night <= span.last) }
  }

  claim every span in result {
    is_on_offer(quotes, span) and has_needed_ends(is_needed, span)
  }

  claim every span in result { beats_needed_nights(days, is_needed, quotes, span) }
  claim result.sum(span => span_cents(days, quotes, span)) == found.cost_before[days.size]
  claim every night: Int { covering(result, night) <= 1 }

  spec cost_before = found.cost_before
  var spans = List<Span>(), left = found.endings.size
  while left > 0 {
    invariant spans.sum(span => span_cents(days, quotes, span)) + cost_before[left]
      == cost_before[days.size]
    invariant every night: Int {
      covering(spans, night) <= if night < left { 0 } else { 1 }
    }

    if found.endings[left - 1] is some(span) {
      proof rise_is_bounded(cost_before, is_needed, quotes, span.first, left)
      spans.push(span)
      left = span.first
    } else {
      left -= 1
    }
  }

  spans
}
