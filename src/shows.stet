// The tour's dates. The band plays at most one venue a day.
import error
import json { Json }
import sql { Row }
import time { Date }
import server/db { Tx }
import server/http { Created }
import server/row
import server/row_ids
import server/verbs { Verbs }
import ./access { Bearer, Member }
import ./fields { Added }
import ./tours

pub fn add_routes(edit router: http.Router<Bearer>) {
  router.change("POST /tours/:tour/shows", add_show)
  router.query("GET /tours/:tour/shows", list_shows)
  router.change("PATCH /tours/:tour/shows/:id", move_show)
  router.change("DELETE /tours/:tour/shows/:id", cancel_show)
}

const most_shows = 300

type ShowDate = Date where it.year >= 1, "can't be in the year 0"  // Postgres has no such year.
data NewShow is Json { date: ShowDate, venue_id: Int }

fn add_show(member: Member, edit tx: Tx, new: NewShow) -> Created<Added> {
  shows = member.editable_shows()
  check_venue(member, edit tx, new.venue_id)
  if row.required(tx.one<Int>("select count(*) from {shows}")) >= most_shows {
    fail error.conflict("The tour has no room for another show.", code: "too_many_shows")
  }

  tours.mark_changed(member, edit tx)
  added = tx.execute_one<Added>("""
    insert into {shows} (date, venue_id) values ({new.date}, {new.venue_id})
    on conflict (tour_id, date) do nothing returning id
    """)
  Created(added else fail date_taken())
}

fn check_venue(member: Member, edit tx: Tx, id: Int) {
  if tx.one<Int>("select id from {member.venue_names()} venue where id = {id}") is none {
    fail error.bad_request("That isn't one of this tour's venues.", code: "unknown_venue")
  }
}

fn date_taken() -> error.Error {
  error.conflict("There's already a show that day.", code: "date_taken")
}

// A show that has been to another venue and back has lost its offers. `moves` lets an order or a
// release that was worked out before then see that it has changed.
pub data Show is Row { id: Int, date: Date, venue_id: Int, venue: Text, moves: Int = 0 }
pub Show is Json { skip moves }

// A party is never deleted, so a retry can always be shown its name.
pub Show is row_ids.Searchable { skip venue }

data ShowList is Json { shows: List<Show> }

fn visible_shows(member: Member) -> sql.Rows<Show> {
  """
    select show.id, show.date, show.venue_id, venue.name as venue, show.moves
    from {member.shows()} join {member.venue_names()} venue on venue.id = show.venue_id
    """
}

// Returns the shows that the member may see, in order of date.
pub fn read_shows(member: Member, edit tx: Tx) -> List<Show> {
  tx.all<Show>("select * from {visible_shows(member)} shown order by date")
}

// Shows have no time zone, so one is past only when its date has ended everywhere.
pub fn earliest_today(now: Moment) -> Date { time.date(now - 12h) }

pub fn read_from(member: Member, edit tx: Tx, first: Date) -> List<Show> {
  read_shows(member, edit tx).filter(show => show.date >= first)
}

pub fn find_show(member: Member, edit tx: Tx, id: Int) -> Show {
  error.found(tx.find<Show>(visible_shows(member), id))
}

fn list_shows(member: Member, edit tx: Tx) -> ShowList {
  ShowList { shows: read_shows(member, edit tx) }
}

data Move { date: ShowDate?, venue_id: Int? }
Move is Json { null_is_none = false }

fn move_show(member: Member, edit tx: Tx, id: Int, move: Move) -> Show {
  // It can't write a line or an order, so rented gear keeps its dates and its prices.
  claim never uses Member.editable_lines
  claim never uses Member.lines_to_answer
  claim never uses Member.editable_orders

  shows = member.editable_shows()
  if move.date is none and move.venue_id is none {
    fail error.bad_request("Send a date, a venue_id or both.")
  }

  show = find_show(member, edit tx, id)
  (date, venue_id) = (move.date else show.date, move.venue_id else show.venue_id)
  if date == show.date and venue_id == show.venue_id { return show }

  check_venue(member, edit tx, venue_id)
  if tx.one<Int>("select id from {shows} where date = {date} and id <> {id}") is not none {
    fail date_taken()
  }

  tours.mark_changed(member, edit tx)

  // A reply is one venue's word. It can't close another's gaps, or be shown to it.
  if venue_id != show.venue_id { drop_offers(member, edit tx, id) }
  tx.must_change(
    "update {shows} set date = {date}, venue_id = {venue_id}, moves = moves + 1 where id = {id}"
  )
  find_show(member, edit tx, id)
}

pub fn drop_offers(member: Member, edit tx: Tx, id: Int) {
  tx.execute("delete from {member.offers_to_drop()} where show_id = {id}")
}

fn cancel_show(member: Member, edit tx: Tx, id: Int) {
  tours.mark_changed(member, edit tx)
  tx.must_change("delete from {member.editable_shows()} where id = {id}")
}
