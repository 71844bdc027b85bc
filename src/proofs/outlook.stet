// Why a line that keeps to its quote includes no day that its firm has refused.
part of outlook

// A line runs from one show to another, so each of its days has a show or is between two.
proof fn quoted_line_avoids_refusals(
  outlook: Outlook,
  stops: [Stop],
  market: [List<Quote>],
  line: PlannedLine,
) {
  require every model, quotes in market {
    outlook.are_quotes_for(quotes, outlook.rates, model, stops)
  }

  require line.is_quoted(stops, market), planning.is_in_order(stops)
  require stops.any(stop => stop.date == line.first_day),
    stops.any(stop => stop.date == line.last_day)
  claim avoids_refusals(line, outlook.supplies.rentals)

  prove every date: Date {
    if line.first_day <= date <= line.last_day {
      not has_refused(outlook.supplies.rentals, line.firm_id, line.model, date)
    }
  } by {
    next_show(stops, date, stops.size)
  }
}

proof fn next_show(stops: [Stop], date: Date, count: Int) {
  require 0 <= count <= stops.size
  claim (every night in 0..count { stops[night].date < date }) or any night in 0..count {
    date <= stops[night].date and every earlier in 0..night { stops[earlier].date < date }
  }

  if count > 0 { next_show(stops, date, count - 1) }
}
