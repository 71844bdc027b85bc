// What's covered and what's still missing. It's worked out afresh for each request and never
// stored, so it can't lag behind a withdrawal or a new list.
import json { Json }
import time { Date }
import server/db { Tx }
import server/http
import server/verbs { Verbs }
import ./access { Member }
import ./matching
import ./needs { Kind }
import ./shows { Show }
import ./stock
import ./supplies { Supplies, read_supplies, whole_tour }

pub fn add_routes(edit router: http.Router<Text>) {
  router.with(whole_tour, group => group.read("GET /tours/:tour/gaps", list_gaps))
  router.query("GET /tours/:tour/shows/:id/assignment", show_assignment)
}

data Units is Json { model: Text, quantity: Int }

// `not_yet_ordered` is what would still be missing if the firms confirmed every unanswered line.
data NeedStatus is Json {
  label: Text,
  kind: Kind,
  quantity: Int,
  assigned: List<Units>,
  missing: Int,
  not_yet_ordered: Int,
}

// `spare` has the listed models that no need is using.
data Assignment is Json { show: Show, needs: List<NeedStatus>, spare: List<Units> }

fn assignment(known: Supplies, show: Size) -> Assignment {
  // Only what's confirmed counts against a gap.
  claim result.needs.size == known.list.size
  claim every need, status in result.needs {
    status.missing
      == matching.assign(
        known.catalog.wants,
        stock.confirmed(known.catalog.names.size, known.nights[show], known.rentals),
      ).missing[need]
  }

  list = known.list
  catalog = known.catalog
  sure = matching.assign(catalog.wants, known.confirmed(show))
  expected = matching.assign(catalog.wants, known.expected(show))

  var statuses = List.filled_by(list.size, at => NeedStatus {
    label: list[at].label,
    kind: list[at].kind,
    quantity: list[at].quantity,
    assigned: [],
    missing: sure.missing[at],
    not_yet_ordered: expected.missing[at],
  })

  for share in sure.shares {
    if share.units > 0 {
      statuses[share.need].assigned.push(Units {
        model: catalog.names[share.model],
        quantity: share.units,
      })
    }
  }

  var spare = List<Units>()
  for model, quantity in sure.spare {
    if quantity > 0 { spare.push(Units { model: catalog.names[model], quantity }) }
  }

  Assignment { show: known.shows[show], needs: statuses, spare }
}

fn show_assignment(member: Member, edit tx: Tx, id: Int) -> Assignment {
  member.must_be_crew()
  show = shows.find_show(member, edit tx, id)
  assignment(read_supplies(member, edit tx, [show]), 0)
}

data Gap is Json { label: Text, kind: Kind, missing: Int, not_yet_ordered: Int }
data ShowGaps is Json { show_id: Int, date: Date, venue: Text, gaps: List<Gap> }
data GapList is Json { shows: List<ShowGaps> }

fn Assignment.gaps(self) -> ShowGaps {
  gaps = @needs.filter(need => need.missing > 0).map(need => Gap {
    label: need.label,
    kind: need.kind,
    missing: need.missing,
    not_yet_ordered: need.not_yet_ordered,
  })

  ShowGaps { show_id: @show.id, date: @show.date, venue: @show.venue, gaps }
}

fn list_gaps(member: Member, request: http.Request) -> GapList {
  member.must_be_crew()
  known = db.snapshot(tx => {
    every_show = shows.read_shows(member, edit tx)
    read_supplies(member, edit tx, every_show)
  })

  request.compute(() => {
    GapList { shows: List.filled_by(known.shows.size, show => assignment(known, show).gaps()) }
  })
}
