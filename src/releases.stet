// Giving the surplus back, or just some lines' share of it.
import error
import json { Json }
import server/db { Tx }
import server/http
import server/verbs { Verbs }
import ./access { Bearer, Member }
import ./lines
import ./needs
import ./shows
import ./surplus { Inventory, Surplus }
import ./tours
import ./trimming { Cut, can_spare, takes_no_more }

pub fn add_routes(edit router: http.Router<Bearer>) {
  router.with(http.Options { cpu: 24s }, group => {
    group.change_after("POST /tours/:tour/releases", draft_release, give_back)
  })
}

// The saving is the one that the engineer saw in the surplus, and agrees to.
data Choice is Json { saving_cents: Int, line_ids: List<Int>? }

spec fn Choice.is_for(self, cuts: [Cut]) -> Bool {
  cuts.sum(cut => cut.saving_cents()) == @saving_cents and every cut in cuts {
    if @line_ids is some(ids) { ids.has(cut.line.line_id) }
  }
}

// Cuts that the engineer has agreed to, and what they were worked out from.
data Draft { cuts: List<Cut>, inventory: Inventory }

fn surplus_changed() -> error.Error {
  error.conflict("The surplus has changed. Look at it again.", code: "surplus_changed")
}

fn Choice.pick(self, take cuts: List<Cut>) -> List<Cut> {
  claim if succeeds {
    takes_no_more(result, old cuts) and every cut in result { (old cuts).has(cut) }
  }

  claim if succeeds { @is_for(result) }

  if @line_ids is some(ids) {
    picked = Set.of(ids)
    cuts.retain(cut => picked.has(cut.line.line_id))
    if cuts.size < picked.size { fail surplus_changed() }
  }

  if cuts.sum(cut => cut.saving_cents()) != @saving_cents { fail surplus_changed() }
  if cuts.is_empty() {
    fail error.conflict("There's nothing to give back.", code: "nothing_to_release")
  }

  cuts
}

// A long tour's surplus takes a while, so it's worked out before the transaction.
fn draft_release(
  member: Member,
  take _: http.CallKey,
  request: http.Request,
  choice: Choice,
) -> Draft {
  // Only the saving and the lines that the engineer agreed to are given back.
  claim if succeeds { choice.is_for(result.cuts) }

  // Whichever lines are picked, no show lacks more, and no day up to today is given back.
  claim if succeeds {
    (every tally in result.inventory.tallies() {
      can_spare(result.inventory.supplies.catalog.wants, tally, result.cuts)
    }) and every cut in result.cuts { cut.keeps_days_through(result.inventory.today) }
  }

  member.must_be_engineer()
  inventory = db.snapshot(tx => surplus.read_inventory(member, edit tx))
  whole = request.compute(() => inventory.cuts())
  prove whole == inventory.cuts()
  cuts = choice.pick(whole)
  Draft { cuts, inventory }
}

// An offer counts as arriving just afterward, so those aren't read again.
fn is_current(member: Member, edit tx: Tx, inventory: Inventory) -> Bool {
  known = inventory.supplies
  needs.read_list(member, edit tx) == known.list
    and shows.read_shows(member, edit tx) == known.shows
    and lines.read_holdings(member, edit tx, known.catalog) == inventory.lines
}

fn give_back(member: Member, edit tx: Tx, draft: Draft) -> Surplus {
  // A draft is saved once, and only if this transaction has found nothing changed but offers.
  claim before lines.save_cuts(_, _, saved) {
    saved == draft.cuts and last is_current(_, _, draft.inventory) returned true
  }

  claim lines.save_cuts.calls.size <= 1

  // The lines, the list and the shows then stay the same until the commit.
  claim if succeeds { lines.hold returned _ and tours.hold returned _ }

  // It doesn't read the offers, so no venue can hold it up.
  claim never uses Member.offers

  member.must_be_engineer()

  // Two releases would deadlock if each wrote some lines, and then waited to hold the other's.
  member.take_turn(edit tx)
  if not is_current(member, edit tx, draft.inventory) { fail surplus_changed() }

  lines.save_cuts(member, edit tx, draft.cuts)

  // These come last, so that others needn't wait while a long release is written. New lines need no
  // lock, since an order reads the lines that this writes, and so the two can't both commit.
  lines.hold(member, edit tx)
  tours.hold(member, edit tx)
  Surplus(draft.cuts)
}
