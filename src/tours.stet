// The admin opens a tour.
import json { Json }
import sql { Row }
import server/db { Page, Tx }
import server/http { Created, Staff }
import server/owned
import server/row
import server/verbs { Verbs }
import ./access { Bearer, Member }
import ./fields { Added, Name }

pub fn add_routes(edit router: http.Router<Bearer>) {
  router.change("POST /tours", add_tour)
  router.read("GET /tours", list_tours)
}

data NewTour is Json { name: Name }

fn add_tour(admin: Staff<Bearer>, edit tx: Tx, new: NewTour) -> Created<Added> {
  Created(
    row.required(
      tx.execute_one<Added>(
        "insert into {access.all_tours(admin)} (name) values ({new.name}) returning id"
      )
    )
  )
}

data Tour is Json, Row { id: Int, name: Text }

fn list_tours(admin: Staff<Bearer>, paging: owned.Wanted<100>) -> Page<Tour> {
  db.page<Tour>(access.all_tours(admin), "id", paging.page())
}

// A lock can't be taken on a need or a show that's yet to be added. So each write to those also
// writes the tour's row, which can be locked in their place. So does a release, since Postgres
// wouldn't otherwise notice that one had changed the lines that an order read.
pub fn mark_changed(member: Member, edit tx: Tx) {
  tx.must_change("update {member.editable_tour()} set name = name")
}

// Keeps the list and the shows from changing, and gear from being given back, until the commit. If
// either has happened since the transaction began, it's run again.
pub fn hold(member: Member, edit tx: Tx) {
  _ = tx.all<Int>("select id from {member.editable_tour()} for share")
}
