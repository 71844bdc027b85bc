// The admin opens a tour.
import json { Json }
import server/db { Tx }
import server/http { Created, Staff }
import server/row
import server/verbs { Verbs }
import ./access
import ./fields { Added, Name }

pub fn add_routes(edit router: http.Router<Text>) { router.change("POST /tours", add_tour) }

data NewTour is Json { name: Name }

fn add_tour(admin: Staff<Text>, edit tx: Tx, new: NewTour) -> Created<Added> {
  Created(
    row.required(
      tx.execute_one<Added>(
        "insert into {access.all_tours(admin)} (name) values ({new.name}) returning id"
      )
    )
  )
}
