// An order or a release is worked out before its transaction, which then has to ask whether
// anything has changed. This only compares. Each takes its own locks to make the answer last.
import time { Date }
import server/db { Tx }
import ./access { Member }
import ./catalog { Catalog }
import ./lines
import ./needs { Need }
import ./shows { Show }
import ./stock { Rental }
import ./supplies { Supplies }
import ./trimming { Cut }

// An order depends on the shows from a date on, and the lines of listed models. A release depends
// on every show and line.
pub type Scope = planned_from(Date) | whole_tour

// What has to stay the same. An offer counts as arriving just afterward, so those aren't here. Each
// list is read in a fixed order, so that two can be compared.
pub type Basis {
  scope: Scope,
  catalog: Catalog,
  list: List<Need>,
  shows: List<Show>,
  rentals: List<Rental>,
}

// `known` has to have been read for the same scope.
pub fn Basis.new(known: Supplies, scope: Scope) -> Basis {
  rentals = match scope {
    :planned_from(_) => as_planned_with(known.rentals)
    :whole_tour => copy known.rentals
  }

  Basis { scope, catalog: known.catalog, list: known.list, shows: known.shows, rentals }
}

// Leaves out what a plan doesn't use, so that a line that's replaced by its like isn't a change.
fn as_planned_with(take rentals: List<Rental>) -> List<Rental> {
  for edit rental in rentals {
    rental.line_id = 0
    rental.name = ""
    rental.day_cents = none
  }

  rentals
}

// Returns the basis as it will be once these cuts have been saved.
pub fn Basis.after(take self, cuts: [Cut]) -> Basis {
  cut_at = Map.of_pairs(List.filled_by(cuts.size, at => (cuts[at].line.line_id, at)))
  for edit rental in @rentals {
    if cut_at.get(rental.line_id) is some(at) { rental = cuts[at].line_left() }
  }

  self
}

pub fn Basis.is_current(self, member: Member, edit tx: Tx) -> Bool {
  claim if succeeds {
    last Basis.read_again(self, _, _) returned current and result == (current == self)
  }

  @read_again(member, edit tx) == self
}

fn Basis.read_again(self, member: Member, edit tx: Tx) -> Basis {
  list = needs.read_list(member, edit tx)
  (its_shows, rentals) = match @scope {
    :planned_from(today) => (
      shows.read_from(member, edit tx, today),
      as_planned_with(lines.read_rentals(member, edit tx, @catalog, :listed)),
    )
    :whole_tour =>
      (shows.read_shows(member, edit tx), lines.read_rentals(member, edit tx, @catalog, :all))
  }

  Basis { scope: @scope, catalog: @catalog, list, shows: its_shows, rentals }
}
