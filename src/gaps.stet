// What's covered and what's still missing. It's worked out afresh for each request and never
// stored, so it can't lag behind a withdrawal or a new list.
import json { Json }
import time { Date }
import server/db { Tx }
import server/http
import server/verbs { Verbs }
import ./access { Bearer, Member }
import ./matching { Share }
import ./needs { Kind, Need }
import ./shows { Show }
import ./stock
import ./supplies { Supplies, read_supplies, whole_tour_read }

pub fn add_routes(edit router: http.Router<Bearer>) {
  router.with(whole_tour_read, group => group.read("GET /tours/:tour/gaps", list_gaps))
  router.query("GET /tours/:tour/shows/:id/assignment", show_assignment)
}

data Units is Json { model: Text, quantity: Int }

// `not_yet_ordered` is what would still be missing if the firms confirmed every unanswered line.
data NeedStatus is Json {
  label: Text,
  kind: Kind,
  quantity: Int,
  assigned: List<Units>,
  missing: Int,
  not_yet_ordered: Int,
}

spec fn NeedStatus.describes(self, need: Need) -> Bool {
  @label == need.label and @kind == need.kind and @quantity == need.quantity
}

// `spare` has the listed models that no need is using.
data Assignment is Json { show: Show, needs: List<NeedStatus>, spare: List<Units> }

spec fn total(items: [Units]) -> Int { items.sum(item => item.quantity) }

// `items` lists one need's shares, apart from the empty ones.
spec fn lists_shares(items: [Units], shares: [Share], need: Int, names: [Text]) -> Bool {
  given = shares.filter(share => share.need == need and share.units > 0)
  items.size == given.size and every at, share in given {
    names.get(share.model) == items[at].model and items[at].quantity == share.units
  }
}

// `items` lists the first `count` models, apart from those with none.
spec fn lists_counts(items: [Units], counts: [Size], names: [Text], count: Int) -> Bool {
  models = range_list(0, count).filter(model => (counts.get(model) else 0) > 0)
  items.size == models.size and every at, model in models {
    names.get(model) == items[at].model and counts.get(model) == items[at].quantity
  }
}

fn assignment(known: Supplies, show: Size) -> Assignment {
  require show < known.shows.size
  spec names = known.catalog.names
  spec promised = stock.confirmed(names.size, known.nights[show], known.rentals)
  spec ordered = stock.expected(names.size, known.nights[show], known.rentals)
  spec matched = matching.assign(known.catalog.wants, promised)

  claim result.show == known.shows[show] and result.needs.size == known.list.size
  claim every need, status in result.needs { status.describes(known.list[need]) }

  // Only what's confirmed counts against a gap, or is shown as assigned or spare.
  claim every need, status in result.needs { status.missing == matched.missing[need] }
  claim every need, status in result.needs {
    lists_shares(status.assigned, matched.shares, need, names)
  }

  claim lists_counts(result.spare, matched.spare, names, names.size)
  claim every need, status in result.needs {
    status.not_yet_ordered == matching.assign(known.catalog.wants, ordered).missing[need]
  }

  // The crew's sums come out. Each unit of a need is assigned or missing, and no item is made up.
  claim every status in result.needs { total(status.assigned) + status.missing == status.quantity }
  claim result.needs.sum(status => total(status.assigned)) + total(result.spare) == promised.sum()

  list = known.list
  catalog = known.catalog
  sure = matching.assign(catalog.wants, known.confirmed(show))
  expected = matching.assign(catalog.wants, known.expected(show))

  var statuses = List.filled_by(list.size, at => NeedStatus {
    label: list[at].label,
    kind: list[at].kind,
    quantity: list[at].quantity,
    assigned: [],
    missing: sure.missing[at],
    not_yet_ordered: expected.missing[at],
  })

  for done, share in sure.shares {
    invariant statuses.size == list.size
    invariant statuses.sum(status => total(status.assigned))
      == matching.units_filled(sure.shares[..done])
    invariant every need, status in statuses {
      status.describes(list[need])
        and status.missing == sure.missing[need]
        and status.not_yet_ordered == expected.missing[need]
    }

    invariant every need, status in statuses {
      lists_shares(status.assigned, sure.shares[..done], need, names)
    }

    invariant every need, status in statuses {
      total(status.assigned) == matching.units_given(sure.shares[..done], need)
    }

    if share.units > 0 {
      statuses[share.need].assigned.push(Units {
        model: catalog.names[share.model],
        quantity: share.units,
      })
    }
  }

  proof matching.each_item_is_used_or_spare(sure, sure.stock.size)
  Assignment {
    show: known.shows[show],
    needs: statuses,
    spare: spare_units(sure.spare, catalog.names),
  }
}

fn spare_units(counts: [Size], names: [Text]) -> List<Units> {
  claim lists_counts(result, counts, names, counts.size) and total(result) == counts.sum()

  var spare = List<Units>()
  for model, quantity in counts {
    if quantity > 0 { spare.push(Units { model: names[model], quantity }) }
  }

  spare
}

fn show_assignment(member: Member, edit tx: Tx, id: Int) -> Assignment {
  member.must_be_crew()
  show = shows.find_show(member, edit tx, id)
  assignment(read_supplies(member, edit tx, [show]), 0)
}

data Gap is Json { label: Text, kind: Kind, missing: Int, not_yet_ordered: Int }
data ShowGaps is Json { show_id: Int, date: Date, venue: Text, gaps: List<Gap> }
data GapList is Json { shows: List<ShowGaps> }

spec fn Gap.reports(self, need: NeedStatus) -> Bool {
  @label == need.label
    and @kind == need.kind
    and @missing == need.missing
    and @not_yet_ordered == need.not_yet_ordered
}

// No gap is left out, and none is made up.
spec fn ShowGaps.sums_up(self, full: Assignment) -> Bool {
  open = full.needs.filter(need => need.missing > 0)
  @show_id == full.show.id
    and @date == full.show.date
    and @venue == full.show.venue
    and @gaps.size == open.size
    and every at, need in open { @gaps[at].reports(need) }
}

fn Assignment.gaps(self) -> ShowGaps {
  claim result.sums_up(self)

  gaps = @needs.filter(need => need.missing > 0).map(need => Gap {
    label: need.label,
    kind: need.kind,
    missing: need.missing,
    not_yet_ordered: need.not_yet_ordered,
  })

  ShowGaps { show_id: @show.id, date: @show.date, venue: @show.venue, gaps }
}

fn gap_list(known: Supplies) -> GapList {
  claim result.shows.size == known.shows.size
  claim every at, show in result.shows { show.sums_up(assignment(known, at)) }

  GapList { shows: List.filled_by(known.shows.size, show => assignment(known, show).gaps()) }
}

fn list_gaps(member: Member, request: http.Request) -> GapList {
  member.must_be_crew()
  known = db.snapshot(tx => {
    every_show = shows.read_shows(member, edit tx)
    read_supplies(member, edit tx, every_show)
  })

  request.compute(() => gap_list(known))
}
