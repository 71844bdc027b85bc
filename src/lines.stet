// The lines of rental orders. Each is for some units of one model, between two dates.
import json { Json }
import sql { Row }
import time { Date }
import server/db { Tx }
import ./access { Member }
import ./catalog { Catalog }
import ./stock { Rental }

pub data Line is Json, Row {
  id: Int,
  model: Text,
  first_day: Date,
  last_day: Date,
  quantity: Int,
  unit_cents: Int,
}

pub fn read_lines(member: Member, edit tx: Tx, order_id: Int) -> List<Line> {
  tx.all<Line>("select * from {member.lines()} where order_id = {order_id} order by id")
}

data StoredRental is Row { model_key: Text, first_day: Date, last_day: Date, quantity: Size }

// Returns the tour's lines for the catalog's models.
pub fn read_rentals(member: Member, edit tx: Tx, catalog: Catalog) -> List<Rental> {
  stored =
    tx.all<StoredRental>("select model_key, first_day, last_day, quantity from {member.lines()}")
  stored.filter_map(line => Rental {
    model: try catalog.find(line.model_key),
    first_day: line.first_day,
    last_day: line.last_day,
    quantity: line.quantity,
  })
}
