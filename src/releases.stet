// Giving the surplus back, or just some lines' share of it. src/releases_route.stet
// calls `draft_release`, and then `give_back` in a transaction at read committed.
import error
import json { Json }
import server/db { Tx }
import server/http { SignedIn }
import server/repeats
import server/verbs { Caller }
import ./access { Bearer, InTour, Member }
import ./basis { Basis }
import ./lines
import ./supplies { whole_tour_write }
import ./surplus { Inventory, Surplus }
import ./tours
import ./trimming { Cut, can_spare, takes_no_more }

part releases_route

// The saving is the one that the engineer saw in the surplus, and agrees to.
data Choice is Json { saving_cents: Int, line_ids: List<Int>? }

spec fn Choice.is_for(self, cuts: [Cut]) -> Bool {
  cuts.sum(cut => cut.saving_cents()) == @saving_cents and every cut in cuts {
    if @line_ids is some(ids) { ids.has(cut.line.line_id) }
  }
}

// Cuts that the engineer has agreed to, and what they were worked out from.
data Draft { cuts: List<Cut>, inventory: Inventory }

fn Draft.basis(self) -> Basis { Basis(@inventory.supplies, :whole_tour) }

fn surplus_changed() -> error.Error {
  error.conflict("The surplus has changed. Look at it again.", code: "surplus_changed")
}

fn Choice.pick(self, take cuts: List<Cut>) -> List<Cut> {
  claim if succeeds {
    takes_no_more(result, old cuts) and every cut in result { (old cuts).has(cut) }
  }

  claim if succeeds { @is_for(result) }

  if @line_ids is some(ids) {
    picked = Set.of(ids)
    cuts.retain(cut => picked.has(cut.line.line_id))
    if cuts.size < picked.size { fail surplus_changed() }
  }

  if cuts.sum(cut => cut.saving_cents()) != @saving_cents { fail surplus_changed() }
  if cuts.is_empty() {
    fail error.conflict("There's nothing to give back.", code: "nothing_to_release")
  }

  cuts
}

// A long tour's surplus takes a while, so it's worked out before the transaction.
fn draft_release(member: Member, request: http.Request, choice: Choice) -> Draft {
  // Only the saving and the lines that the engineer agreed to are given back.
  claim if succeeds { choice.is_for(result.cuts) }

  // Whichever lines are picked, no show lacks more, and no day up to today is given back.
  claim if succeeds {
    (every tally in result.inventory.tallies() {
      can_spare(result.inventory.supplies.catalog.wants, tally, result.cuts)
    }) and every cut in result.cuts { cut.keeps_days_through(result.inventory.today) }
  }

  member.must_be_engineer()
  inventory = db.snapshot(tx => surplus.read_inventory(member, edit tx))
  whole = request.compute(() => inventory.cuts())
  prove whole == inventory.cuts()
  cuts = choice.pick(whole)
  Draft { cuts, inventory }
}

// Each statement sees what others have saved by then, and only a lock keeps that from changing.
fn give_back(member: Member, edit tx: Tx, draft: Draft) -> Surplus {
  // A draft is saved once, and only if this transaction has found nothing changed but offers.
  claim before lines.save_cuts(_, _, saved) {
    saved == draft.cuts and last Basis.is_current(draft.basis(), _, _) returned true
  }

  claim lines.save_cuts.calls.size <= 1

  // Once it's written, the lines, the list and the shows are locked, and then checked again.
  claim before lines.hold(_, _) { lines.save_cuts returned true }
  claim before tours.mark_changed(_, _) { lines.hold returned _ }
  spec once_cut = draft.basis().after(draft.cuts)
  claim after tours.mark_changed(_, _) returned _ { Basis.is_current(once_cut, _, _) called }
  claim if succeeds {
    tours.mark_changed returned _ and last Basis.is_current(once_cut, _, _) returned true
  }

  // It doesn't read the offers, so no venue can hold it up.
  claim never uses Member.offers

  member.must_be_engineer()
  basis = draft.basis()
  if not basis.is_current(member, edit tx) { fail surplus_changed() }
  if not lines.save_cuts(member, edit tx, draft.cuts) { fail surplus_changed() }

  // These come last, so that others needn't wait while a long release is written. New lines can't
  // be locked, but an order that adds any holds the tour.
  lines.hold(member, edit tx)
  tours.mark_changed(member, edit tx)
  if not basis.after(draft.cuts).is_current(member, edit tx) { fail surplus_changed() }

  Surplus(draft.cuts)
}
