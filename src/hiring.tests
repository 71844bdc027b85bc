fn quote(handling_cents: Cents, day_cents: Cents, is_available: [Bool] = [true; 4]) -> Quote {
  nights = is_available.map(is_open => if is_open { Availability.open } else { :refused })
  Quote { firm_id: 0, handling_cents, day_cents, nights }
}

// Returns (quote, first, last, units) for each.
fn listed(hires: [Hire]) -> List<(Size, Size, Size, Size)> {
  hires.map(hire => (hire.span.quote, hire.span.first, hire.span.last, hire.units)).sorted()
}

test "a unit is kept over a short break, and returned before a long one" {
  hires = cheapest([1, 2, 5, 30], [1, 1, 1, 1], [quote(100, 10)])
  expect listed(hires) == [(0, 0, 2, 1), (0, 3, 3, 1)]
}

test "a unit is kept when that costs the same, and not when it costs a cent more" {
  expect listed(cheapest([1, 4], [1, 1], [quote(20, 10)])) == [(0, 0, 1, 1)]
  expect listed(cheapest([1, 4], [1, 1], [quote(19, 10)])) == [(0, 0, 0, 1), (0, 1, 1, 1)]
}

test "extra units for one night come from the firm that's cheapest for one night" {
  hires = cheapest([1, 2, 3], [2, 5, 2], [quote(100, 10), quote(0, 60)])
  expect listed(hires) == [(0, 0, 2, 2), (1, 1, 1, 3)]
}

test "a unit isn't kept through a night that its firm can't do" {
  hires = cheapest([1, 2, 3], [1, 0, 1], [quote(100, 10, [true, false, true])])
  expect listed(hires) == [(0, 0, 0, 1), (0, 2, 2, 1)]
}

test "a unit isn't kept through a day off that its firm can't do" {
  refusing = Quote { ..quote(100, 10), nights: [:open, :open, :afresh, :open] }
  expect listed(cheapest([1, 2, 4, 5], [1, 1, 1, 1], [refusing])) == [(0, 0, 1, 1), (0, 2, 3, 1)]
}

// The price of a hire, by the words of the rule.
fn price(days: [DayNumber], quote: Quote, first: Size, last: Size) -> Int {
  var cents = Int(quote.handling_cents)
  for _ in days[first]..=days[last] { cents += quote.day_cents }
  cents
}

fn total(days: [DayNumber], quotes: [Quote], hires: [Hire]) -> Int {
  hires.sum(
    hire => hire.units * price(days, quotes[hire.span.quote], hire.span.first, hire.span.last)
  )
}

// Tries every way to rent. Some unit has to serve the first night that's short.
fn least_by_search(days: [DayNumber], short: [Int], quotes: [Quote]) -> Int {
  first = short.find_where(units => units > 0) else return 0
  var rest = copy short, least = Int.max_value()
  for last in first..days.size {
    rest[last] -= 1
    cents = quotes.map(quote => price(days, quote, first, last)).min() else panic("there's a quote")
    least = min(least, cents + least_by_search(days, rest, quotes))
  }

  least
}

type Few = Size where it <= 3
type Small = Int where 0 <= it <= 12
data Stop { days_off: Few, short: Few, is_refused: Bool }

fn days_of(stops: [Stop]) -> List<DayNumber> {
  List.filled_by(stops.size, at => DayNumber(stops[..=at].sum(stop => stop.days_off + 1)))
}

test "no way to rent is cheaper" (stops: [Stop; 5], prices: [(Small, Small); 2]) {
  (days, short) = (days_of(stops), stops.map(stop => Size(stop.short)))
  quotes = prices.map(((handling, day)) => quote(handling * 3, day, [true; 5]))
  expect total(days, quotes, cheapest(days, short, quotes))
    == least_by_search(days, short.map(units => Int(units)), quotes)
}

type Stops = List<Stop> where it.size <= 30

test "each night is covered by firms that can do it, for no more than single nights" (
  stops: Stops,
  prices: [Small; 4],
) {
  (days, short) = (days_of(stops), stops.map(stop => Size(stop.short)))
  quotes = [
    quote(prices[0], prices[1], stops.map(stop => not stop.is_refused)),
    quote(prices[2], prices[3], stops.map(_ => true)),
  ]
  (kept, single) = (cheapest(days, short, quotes), single_nights(short, quotes))
  expect total(days, quotes, kept) <= total(days, quotes, single)

  for hires in [kept, single] {
    for night, units in short {
      present = hires.filter(hire => hire.span.first <= night <= hire.span.last)
      expect present.sum(hire => hire.units) >= units
      expect present.all(hire => quotes[hire.span.quote].nights[night] is :open)
    }
  }
}
