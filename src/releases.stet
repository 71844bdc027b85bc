// Giving the surplus back, or just some lines' share of it.
import error
import json { Json }
import server/db { Tx }
import server/http
import server/verbs { Verbs }
import ./access { Bearer, Member }
import ./lines
import ./needs { Need }
import ./shows { Show }
import ./surplus { Inventory, Surplus }
import ./tours
import ./trimming { Cut }

pub fn add_routes(edit router: http.Router<Bearer>) {
  router.with(http.Options { cpu: 24s }, group => {
    group.change_after("POST /tours/:tour/releases", draft_release, give_back)
  })
}

// The saving is the one that the engineer saw in the surplus, and agrees to.
data Choice is Json { saving_cents: Int, line_ids: List<Int>? }

// Cuts that the engineer has agreed to, and what they were worked out from.
data Draft { cuts: List<Cut>, inventory: Inventory }

fn surplus_changed() -> error.Error {
  error.conflict("The surplus has changed. Look at it again.", code: "surplus_changed")
}

fn Choice.pick(self, take cuts: List<Cut>) -> List<Cut> {
  if @line_ids is some(ids) {
    picked = Set.of(ids)
    cuts.retain(cut => picked.has(cut.line.line_id))
    if cuts.size < picked.size { fail surplus_changed() }
  }

  if cuts.sum(cut => cut.saving_cents()) != @saving_cents { fail surplus_changed() }
  if cuts.is_empty() {
    fail error.conflict("There's nothing to give back.", code: "nothing_to_release")
  }

  cuts
}

// A long tour's surplus takes a while, so it's worked out before the transaction.
fn draft_release(
  member: Member,
  take _: http.CallKey,
  request: http.Request,
  choice: Choice,
) -> Draft {
  member.must_be_engineer()
  inventory = db.snapshot(tx => surplus.read_inventory(member, edit tx))
  cuts = choice.pick(request.compute(() => inventory.cuts()))
  Draft { cuts, inventory }
}

// An offer counts as arriving just afterward, so those aren't read again.
fn is_current(member: Member, edit tx: Tx, inventory: Inventory) -> Bool {
  known = inventory.supplies
  needs.read_list(member, edit tx) == known.list
    and shows.read_shows(member, edit tx) == known.shows
    and lines.read_holdings(member, edit tx, known.catalog) == inventory.lines
}

fn give_back(member: Member, edit tx: Tx, draft: Draft) -> Surplus {
  member.must_be_engineer()

  // Two releases would deadlock if each wrote some lines, and then waited to hold the other's.
  member.take_turn(edit tx)
  if not is_current(member, edit tx, draft.inventory) { fail surplus_changed() }

  lines.save_cuts(member, edit tx, draft.cuts)

  // These come last, so that others needn't wait while a long release is written. New lines need no
  // lock, since an order reads the lines that this writes, and so the two can't both commit.
  lines.hold(member, edit tx)
  tours.hold(member, edit tx)
  Surplus(draft.cuts)
}
