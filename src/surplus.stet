// The rented gear that could be given back. Like the gaps, it's worked out afresh for each request.
import json { Json }
import time { Date }
import server/db { Tx }
import server/http
import server/verbs { Verbs }
import ./access { Bearer, Member }
import ./parts { Part }
import ./shows
import ./stock
import ./supplies { Supplies, read_supplies, whole_tour_read }
import ./trimming { Cut, Tally, can_spare }

pub fn add_routes(edit router: http.Router<Bearer>) {
  router.with(whole_tour_read, group => group.read("GET /tours/:tour/surplus", show_surplus))
}

// Everything that the surplus depends on.
pub data Inventory { today: Date, supplies: Supplies }

pub fn read_inventory(member: Member, edit tx: Tx) -> Inventory {
  member.must_be_crew()
  every_show = shows.read_shows(member, edit tx)
  known = read_supplies(member, edit tx, every_show, :all)
  Inventory { today: shows.earliest_today(Clock.now()), supplies: known }
}

pub fn Inventory.cuts(self) -> List<Cut> {
  claim every tally in @tallies() { can_spare(@supplies.catalog.wants, tally, result) }
  claim every cut in result { cut.keeps_days_through(@today) }

  trimming.surplus(@supplies.catalog.wants, @tallies(), @today, @supplies.rentals)
}

pub fn Inventory.tallies(self) -> List<Tally> {
  // These are the two counts that each show's gaps are worked out from.
  spec model_count = @supplies.catalog.names.size
  claim result.size == 2 * @supplies.shows.size
  claim every at, night in @supplies.nights {
    (sure, expected) = (result[2 * at], result[2 * at + 1])
    sure.date == night.date
      and not sure.has_unanswered
      and sure.stock == stock.confirmed(model_count, night, @supplies.rentals)
      and expected.date == night.date
      and expected.has_unanswered
      and expected.stock == stock.expected(model_count, night, @supplies.rentals)
  }

  List.filled_by(2 * @supplies.shows.size, at => {
    (show, has_unanswered) = (at / 2, at % 2 == 1)
    Tally {
      date: @supplies.shows[show].date,
      has_unanswered,
      stock: if has_unanswered { @supplies.expected(show) } else { @supplies.confirmed(show) },
    }
  })
}

// `released` is the units that would go now, and `parts` is what would remain.
pub data SurplusLine is Json {
  line_id: Int,
  firm_id: Int,
  model: Text,
  saving_cents: Int,
  released: Int,
  parts: List<Part>,
}

pub data Surplus is Json { saving_cents: Int, lines: List<SurplusLine> }

pub fn Surplus.new(cuts: [Cut]) -> Surplus {
  changed = cuts.map(cut => SurplusLine {
    line_id: cut.line.line_id,
    firm_id: cut.line.firm_id,
    model: cut.line.name,
    saving_cents: cut.saving_cents(),
    released: cut.released(),
    parts: cut.kept,
  })

  Surplus { saving_cents: changed.sum(line => line.saving_cents), lines: changed }
}

fn show_surplus(member: Member, request: http.Request) -> Surplus {
  inventory = db.snapshot(tx => read_inventory(member, edit tx))
  request.compute(() => Surplus(inventory.cuts()))
}
