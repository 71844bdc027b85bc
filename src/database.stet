// The tables.
import server/db
import server/db_rules
import server/idempotency_sql

pub type Migrations {}

// At startup the server runs any of these that it hasn't run before. To change a table, add a step
// at the end, and never edit one that has run.
pub Migrations is db.Schema {
  steps = [
    // Another app has another id, so neither starts on the other's database.
    db.app_id("7aa2cb1a94935b0a"),
    idempotency_sql.create_table,
    db.step("create_tour", "create table tour (id bigserial primary key, name text not null)"),
    db.step(
      "create_party",
      """
        create table party (
          id bigserial primary key,
          tour_id bigint not null references tour,
          role text not null check (role in ('engineer', 'manager', 'venue', 'firm')),
          name text not null,
          token_hash bytea unique,
          unique (tour_id, id))
        """,
    ),
    db.step(
      "create_need",
      """
        create table need (
          tour_id bigint not null references tour,
          position int not null,
          label text not null,
          kind text not null check (kind in ('microphone', 'monitor', 'channel')),
          quantity int not null check (quantity between 1 and 999),
          model text not null,
          alternatives text[] not null,
          primary key (tour_id, position))
        """,
    ),
    db.step(
      "create_show",
      """
        create table show (
          id bigserial primary key,
          tour_id bigint not null references tour,
          date date not null,
          venue_id bigint not null,
          unique (tour_id, date),
          unique (tour_id, id),
          foreign key (tour_id, venue_id) references party (tour_id, id))
        """,
    ),
    db.step(
      "create_offer",
      """
        create table offer (
          show_id bigint not null references show on delete cascade,
          model_key text not null,
          model text not null,
          quantity int not null check (quantity between 1 and 9999),
          primary key (show_id, model_key))
        """,
    ),
    db.step(
      "create_rate",
      """
        create table rate (
          tour_id bigint not null,
          firm_id bigint not null,
          model_key text not null,
          model text not null,
          handling_cents int not null check (handling_cents between 0 and 10000000),
          day_cents int not null check (day_cents between 0 and 10000000),
          primary key (tour_id, firm_id, model_key),
          foreign key (tour_id, firm_id) references party (tour_id, id))
        """,
    ),
    db.step(
      "create_rental_order",
      """
        create table rental_order (
          id bigserial primary key,
          tour_id bigint not null,
          firm_id bigint not null,
          placed_at timestamptz not null default now(),
          foreign key (tour_id, firm_id) references party (tour_id, id));
        create index rental_order_by_tour on rental_order (tour_id, id);
        create table rental_line (
          id bigserial primary key,
          order_id bigint not null references rental_order,
          model_key text not null,
          model text not null,
          first_day date not null,
          last_day date not null check (last_day >= first_day),
          quantity int not null check (quantity >= 1),
          unit_cents bigint not null check (unit_cents >= 0));
        create index rental_line_by_order on rental_line (order_id, id)
        """,
    ),
    db.step(
      "add_answers",
      """
        alter table rental_line add confirmed int check (confirmed between 0 and quantity)
        """,
    ),
    db.step(
      "add_cancellations",
      """
        alter table rental_line add is_canceled boolean not null default false
        """,
    ),

    // The database keeps these rules for every route, including any that's added later. What a firm
    // refused, or the engineer canceled, may have been ordered elsewhere, so it can't come back.
    db_rules.on_insert("line_starts_unanswered", "rental_line", "new.confirmed is null"),
    db_rules.on_update(
      "answer_never_rises",
      "rental_line",
      "old.confirmed is null or (new.confirmed is not null and new.confirmed <= old.confirmed)",
    ),
    db_rules.on_update(
      "canceled_line_is_final",
      "rental_line",
      "not old.is_canceled or (new.is_canceled and new.confirmed is not distinct from old.confirmed)",
    ),
    db_rules.on_delete("line_is_kept", "rental_line", "false"),

    // This is the engineer who issued the party's latest token. It's null for the admin's, and for
    // those from before this step.
    db.step(
      "add_token_issuers",
      """
        alter table party
          add issued_by bigint,
          add foreign key (tour_id, issued_by) references party (tour_id, id),
          add constraint engineer_holds_own_token
            check (role <> 'engineer' or issued_by is null or issued_by = id);
        create index party_by_issuer on party (issued_by)
        """,
    ),
    db_rules.always(
      "token_ends_with_issuer",
      "party",
      """
        token_hash is null or not exists (
          select 1 from party issuer where issuer.id = party.issued_by and issuer.token_hash is null)
        """,
    ),

    // This is the daily price that a line was ordered at. It's null for those from before this
    // step.
    db.step(
      "add_daily_prices",
      "alter table rental_line add day_cents int check (day_cents between 0 and 10000000)",
    ),

    // `kept_parts` has the parts that a line was left with when some of it was last given back, and
    // is null until then. An older build would count and charge the days that were given back.
    db.step(
      "add_releases",
      """
        alter table rental_line
          add released int not null default 0 check (released >= 0),
          add kept_parts jsonb,
          drop constraint rental_line_quantity_check,
          add constraint rental_line_quantity_check check (quantity >= 0 and quantity + released >= 1)
        """,
    ).block_rollback(),
    db_rules.on_update(
      "released_unit_is_final",
      "rental_line",
      """
        new.released >= old.released
          and new.quantity + new.released = old.quantity + old.released
          and (old.confirmed is null or new.confirmed + new.released <= old.confirmed + old.released)
        """,
    ),

    // A running sum over the parts' first and last days gives the units that each day has gained.
    db_rules.on_update(
      "returned_day_is_final",
      "rental_line",
      """
        old.kept_parts is null or new.kept_parts is not distinct from old.kept_parts or (
          new.kept_parts is not null and 0 >= all (
            select sum(side.sign * edge.sign * part.quantity) over (order by edge.day)
            from (values (new.kept_parts, 1), (old.kept_parts, -1)) side (parts, sign),
              jsonb_to_recordset(side.parts) part (first_day date, last_day date, quantity int),
              lateral (values (part.first_day, 1), (part.last_day + 1, -1)) edge (day, sign)))
        """,
    ),

    // An offer doesn't record its venue, so one that was kept would pass for the new venue's.
    db_rules.on_update(
      "new_venue_has_no_offers",
      "show",
      "new.venue_id = old.venue_id or not exists (select 1 from offer where show_id = new.id)",
    ),
    db.step("add_move_counts", "alter table show add moves bigint not null default 0"),
  ]
}
