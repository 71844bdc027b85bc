// Why no show lacks more once the surplus has gone. Only units that are spare in a show's
// assignment are taken from it, so that assignment still stands.
part of trimming

spec fn Cover.is_like(self, other: Cover) -> Bool {
  @tally == other.tally
    and @served.wants == other.served.wants
    and @served.stock.size == other.served.stock.size
}

spec fn Cover.has_lost(self, before: Cover, model: Size?, units: Int) -> Bool {
  @is_like(before) and every at, count in @served.stock {
    count == before.served.stock[at] - if model == at { units } else { 0 }
  }
}

spec fn have_same_stock(before: [Cover], after: [Cover]) -> Bool {
  after.size == before.size and every at, cover in after { cover.has_lost(before[at], none, 0) }
}

// Each cover has lost just what the later cut takes and the earlier one doesn't.
spec fn have_followed(before: [Cover], after: [Cover], earlier: Cut, later: Cut) -> Bool {
  after.size == before.size and every at, cover in after {
    cover.is_like(before[at]) and every model, units in cover.served.stock {
      units + later.units_lost(cover.tally, model)
        == before[at].served.stock[model] + earlier.units_lost(cover.tally, model)
    }
  }
}

spec fn Cover.is_after(self, wants: [Want], tally: Tally, cuts: [Cut]) -> Bool {
  @tally == tally
    and @served.wants == wants
    and @served.stock.size == tally.stock.size
    and every model, units in @served.stock {
      units == tally.stock[model] - units_lost(cuts, tally, model)
    }
}

spec fn Cut.is_like(self, other: Cut) -> Bool {
  @line == other.line and every date: Date { units_on(@kept, date) == units_on(other.kept, date) }
}

pub spec fn takes_no_more(fewer: [Cut], cuts: [Cut]) -> Bool {
  every tally: Tally, model: Int {
    units_lost(fewer, tally, model) <= units_lost(cuts, tally, model)
  }
}

proof fn cover_shows_spare(cover: Cover, wants: [Want], tally: Tally, cuts: [Cut]) {
  require cover.is_after(wants, tally, cuts)
  claim can_spare(wants, tally, cuts)

  matching.lacks_at_least_unmet(cover.served)
  prove every stock: List<Size> {
    if loses_at_most(stock, tally, cuts) { unmet(wants, stock) <= unmet(wants, tally.stock) }
  } by {
    matching.more_stock_never_hurts(wants, cover.served.stock, stock)
  }
}

proof fn fewer_can_be_spared(wants: [Want], tally: Tally, cuts: [Cut], fewer: [Cut]) {
  require can_spare(wants, tally, cuts), takes_no_more(fewer, cuts)
  claim can_spare(wants, tally, fewer)
}
