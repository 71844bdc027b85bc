// No route breaks these rules, so each test sends the statement that a faulty one might.
import json
import keys
import sql
import time { Date }
import server/scenarios
import server/test_db
import ./parts { Part }
import ./scenes { appoint, old_party, short_tour, with_old_database, with_server }

with scenarios, Keys, keys.KeyChecks = scenes.test_keys()

// Line 1 is unanswered, line 2 is unanswered and canceled, and line 3 has 1 of 2 units confirmed.
fn with_lines(scene: fn()) {
  with_server(() => {
    tour = short_tour()
    expect tour.firm.line_ids(tour.engineer.order_plan()) == [1, 2, 3]
    _ = tour.engineer.delete("/lines/2")
    _ = tour.firm.answer(3, 1)
    scene()
  })
}

// Returns "saved", or the reason that the database gave for refusing.
fn outcome(statement: sql.Statement) -> Text {
  with db.Pool = db.new_pool(), db.Db = test_db.of_scene() {
    count = db.execute(statement) catch refusal { return "{refusal}" }
    if count == 1 { "saved" } else { "it matched {count} rows" }
  }
}

test "an answer can fall, but can't rise or be taken back" {
  with_lines(() => {
    rule = "answer_never_rises"
    expect outcome("update rental_line set confirmed = 2 where id = 3").contains(rule)
    expect outcome("update rental_line set confirmed = null where id = 3").contains(rule)

    expect outcome("update rental_line set confirmed = 1 where id = 3") == "saved"
    expect outcome("update rental_line set confirmed = 0 where id = 3") == "saved"
    expect outcome("update rental_line set confirmed = 1 where id = 1") == "saved"
  })
}

test "a canceled line can't be confirmed or brought back" {
  with_lines(() => {
    rule = "canceled_line_is_final"
    expect outcome("update rental_line set confirmed = 1 where id = 2").contains(rule)
    expect outcome("update rental_line set is_canceled = false where id = 2").contains(rule)

    expect outcome("update rental_line set is_canceled = true where id = 2") == "saved"
    expect outcome("update rental_line set is_canceled = true where id = 3") == "saved"
  })
}

test "a line can't be added already confirmed, or be deleted" {
  with_lines(() => {
    copied = outcome("""
      insert into rental_line
        (order_id, model_key, model, first_day, last_day, quantity, unit_cents, confirmed)
      select order_id, model_key, model, first_day, last_day, quantity, unit_cents, confirmed
      from rental_line where id = 3
      """)
    expect copied.contains("line_starts_unanswered")
    expect outcome("delete from rental_line where id = 3").contains("line_is_kept")
  })
}

test "a released unit can't come back, or stay confirmed" {
  with_lines(() => {
    rule = "released_unit_is_final"
    expect outcome("update rental_line set quantity = 1 where id = 3").contains(rule)
    expect outcome("update rental_line set quantity = 1, released = 1 where id = 3").contains(rule)
    expect outcome("update rental_line set quantity = 1, released = 1, confirmed = 0 where id = 3")
      == "saved"

    expect outcome("update rental_line set quantity = 2 where id = 3").contains(rule)
    expect outcome("update rental_line set quantity = 2, released = 0 where id = 3").contains(rule)
    expect outcome("update rental_line set quantity = 0, released = 1 where id = 1") == "saved"
  })
}

// Each part is its first and last days in April, and its quantity.
fn keep(parts: [(Int, Int, Size)]) -> Text {
  kept = json.encode(parts.map(((first, last, quantity)) => Part {
    first_day: Date { year: 2027, month: 4, day: first },
    last_day: Date { year: 2027, month: 4, day: last },
    quantity,
    unit_cents: 0,
  }))

  outcome("update rental_line set kept_parts = {kept}::text::jsonb where id = 3")
}

test "a day that's been given back can't come back" {
  with_lines(() => {
    rule = "returned_day_is_final"
    expect keep([(2, 8, 1), (4, 6, 1)]) == "saved"
    expect keep([(1, 8, 1), (4, 6, 1)]).contains(rule)
    expect keep([(2, 8, 1), (5, 7, 1)]).contains(rule)
    expect keep([(2, 8, 2)]).contains(rule)
    expect outcome("update rental_line set kept_parts = null where id = 3").contains(rule)

    expect keep([(4, 6, 2)]) == "saved" and keep([]) == "saved"
    expect keep([(5, 5, 1)]).contains(rule)
  })
}

// The venue has offered something for show 2, and nothing for show 1.
test "a show can't take its offers to another venue, or share a date" {
  with_server(() => {
    expect short_tour().engineer.invite("venue", "Vega").id == 4
    expect outcome("update show set venue_id = 4 where id = 2").contains("new_venue_has_no_offers")
    expect outcome("update show set venue_id = 4 where id = 1") == "saved"

    expect outcome("update show set date = '2027-04-01' where id = 2") == "it already exists"
    expect outcome("update show set date = '2027-04-03' where id = 2") == "saved"
  })
}

// Party 1 is the engineer who added the venue and the firm, and party 4 is another engineer.
test "a token can't outlast its issuer's, and no engineer can issue another's" {
  with_server(() => {
    expect appoint(short_tour().engineer.tour, "bo").id == 4
    expect outcome("update party set token_hash = null where id = 1")
      .contains("token_ends_with_issuer")
    expect outcome("update party set issued_by = 1 where id = 4") == "a value is invalid"
    expect outcome("update party set issued_by = 4 where id = 4") == "saved"

    expect outcome("update party set token_hash = null where id = 4") == "saved"
    expect outcome("update party set issued_by = 4 where id = 2").contains("token_ends_with_issuer")
  })
}

test "a token from before issuers were recorded works until it's replaced or its party is shut out" {
  inserts: List<Sql> = [
    "insert into tour (name) values ('Spring')",
    """
      insert into party (tour_id, role, name, token_hash) values
        (1, 'engineer', 'ann', sha256('ann')),
        (1, 'engineer', 'bo', sha256('bo')),
        (1, 'venue', 'hall', sha256('hall')),
        (1, 'firm', 'north', sha256('north'))
      """,
  ]

  with_old_database(lacks: "add issued_by", inserts: inserts, () => {
    (ann, bo) = (old_party(1, "ann"), old_party(2, "bo"))
    (hall, north) = (old_party(3, "hall"), old_party(4, "north"))
    renewed = ann.reissue(north)
    bo.shut_out(ann)
    expect [ann, bo, hall, north, renewed].map(party => party.get("/list").status())
      == [401, 200, 200, 401, 401]

    bo.shut_out(hall)
    expect hall.get("/list").status() == 401
  })
}
