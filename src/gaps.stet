// What's covered and what's still missing. It's worked out afresh for each request and never
// stored, so it can't lag behind a withdrawal or a new list.
import json { Json }
import time { Date }
import server/db { Tx }
import server/http
import server/verbs { Verbs }
import ./access { Member }
import ./catalog { Catalog }
import ./lines
import ./needs { Kind, Need }
import ./offers
import ./shows { Show }
import ./stock { Night, Rental }

pub fn add_routes(edit router: http.Router<Text>) {
  router.query("GET /tours/:tour/gaps", list_gaps)
  router.query("GET /tours/:tour/shows/:id/assignment", show_assignment)
}

data Units is Json { model: Text, quantity: Int }

// `not_yet_ordered` is what would still be missing if the firms confirmed every unanswered line.
data NeedStatus is Json {
  label: Text,
  kind: Kind,
  quantity: Int,
  assigned: List<Units>,
  missing: Int,
  not_yet_ordered: Int,
}

// `spare` has the listed models that no need is using.
data Assignment is Json { show: Show, needs: List<NeedStatus>, spare: List<Units> }

fn assignment(
  list: [Need],
  catalog: Catalog,
  show: Show,
  night: Night,
  rentals: [Rental],
) -> Assignment {
  sure = catalog.assign(stock.confirmed(catalog.names.size, night, rentals))
  expected = catalog.assign(stock.expected(catalog.names.size, night, rentals))

  var statuses = List.filled_by(list.size, at => NeedStatus {
    label: list[at].label,
    kind: list[at].kind,
    quantity: list[at].quantity,
    assigned: [],
    missing: sure.missing[at],
    not_yet_ordered: expected.missing[at],
  })

  for share in sure.shares {
    if share.units > 0 {
      statuses[share.need].assigned.push(Units {
        model: catalog.names[share.model],
        quantity: share.units,
      })
    }
  }

  var spare = List<Units>()
  for model, quantity in sure.spare {
    if quantity > 0 { spare.push(Units { model: catalog.names[model], quantity }) }
  }

  Assignment { show, needs: statuses, spare }
}

fn assignments(member: Member, edit tx: Tx, wanted: [Show]) -> List<Assignment> {
  list = needs.read_list(member, edit tx)
  catalog = Catalog(list)
  nights = offers.read_nights(member, edit tx, catalog, wanted)
  rentals = lines.read_rentals(member, edit tx, catalog)
  List.filled_by(wanted.size, at => assignment(list, catalog, wanted[at], nights[at], rentals))
}

fn show_assignment(member: Member, edit tx: Tx, id: Int) -> Assignment {
  member.must_be_crew()
  assignments(member, edit tx, [shows.find_show(member, edit tx, id)])[0]
}

data Gap is Json { label: Text, kind: Kind, missing: Int, not_yet_ordered: Int }
data ShowGaps is Json { show_id: Int, date: Date, venue: Text, gaps: List<Gap> }
data GapList is Json { shows: List<ShowGaps> }

fn Assignment.gaps(self) -> ShowGaps {
  gaps = @needs.filter(need => need.missing > 0).map(need => Gap {
    label: need.label,
    kind: need.kind,
    missing: need.missing,
    not_yet_ordered: need.not_yet_ordered,
  })

  ShowGaps { show_id: @show.id, date: @show.date, venue: @show.venue, gaps }
}

fn list_gaps(member: Member, edit tx: Tx) -> GapList {
  member.must_be_crew()
  every_show = shows.read_shows(member, edit tx)
  GapList { shows: assignments(member, edit tx, every_show).map(each => each.gaps()) }
}
