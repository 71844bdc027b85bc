// Rental firms' price lists.
import error
import json { Json }
import sql { Row }
import server/db { Tx }
import server/http
import server/verbs { Verbs }
import ./access { Bearer, Member }
import ./fields { Model, has_repeats, model_key }

pub fn add_routes(edit router: http.Router<Bearer>) {
  router.change("PUT /tours/:tour/rates", send_rates)
  router.query("GET /tours/:tour/rates", list_rates)
}

pub type Cents = Int where 0 <= it <= 10_000_000

// The prices are for one unit. Handling is paid once each time that it goes out.
data Rate is Json { model: Model, handling_cents: Cents, day_cents: Cents }

type Rates = List<Rate> where it.size <= 800, "can have at most 800 rates"
data PriceList is Json { rates: Rates }

data FirmRate is Json, Row { firm_id: Int, model: Text, handling_cents: Cents, day_cents: Cents }
data FirmRates is Json { rates: List<FirmRate> }
data KeyedRate is Row { model_key: Text, rate: FirmRate }

fn send_rates(member: Member, edit tx: Tx, list: PriceList) {
  rows = member.own_rates()
  if has_repeats(list.rates.map(rate => rate.model)) {
    fail error.bad_request("The price list names a model twice.", code: "repeated_model")
  }

  keyed = list.rates.map(sent => {
    Rate { model, handling_cents, day_cents } = sent
    rate = FirmRate { firm_id: member.id, model, handling_cents, day_cents }
    KeyedRate { model_key: model_key(model), rate }
  })

  // A rate that hasn't changed isn't written, since that would hold up an order that uses it.
  stored = Set.of(tx.all<KeyedRate>("select * from {rows}"))
  unchanged = keyed.filter(each => stored.has(each)).map(each => each.model_key)
  tx.execute("delete from {rows} where model_key <> all({unchanged})")
  _ = tx.insert_all(rows, keyed.filter(each => not stored.has(each)))
}

fn list_rates(member: Member, edit tx: Tx) -> FirmRates {
  FirmRates {
    rates: tx.all<FirmRate>("select * from {member.rates()} order by firm_id, model_key"),
  }
}

pub data CurrentRate is Row {
  firm_id: Int,
  model_key: Text,
  handling_cents: Cents,
  day_cents: Cents,
}

// Leaves out a firm that has no token, since it couldn't confirm an order.
pub fn read_current(member: Member, edit tx: Tx) -> List<CurrentRate> {
  read_among(member, edit tx, member.rates())
}

// The same, for just the firms and models of these rates.
pub fn read_again(member: Member, edit tx: Tx, rates: [CurrentRate]) -> List<CurrentRate> {
  read_among(member, edit tx, member.rates().where(is_among(rates)))
}

fn read_among(member: Member, edit tx: Tx, rows: sql.Rows<access.Rates>) -> List<CurrentRate> {
  tx.all<CurrentRate>("""
    select firm_id, model_key, handling_cents, day_cents from {rows}
    where firm_id in (select party.id from {member.parties()} where party.token_hash is not null)
    order by firm_id, model_key
    """)
}

fn is_among(rates: [CurrentRate]) -> sql.Where<access.Rates> {
  (firm_ids, keys) = (rates.map(rate => rate.firm_id), rates.map(rate => rate.model_key))
  "(firm_id, model_key) in (select * from unnest({firm_ids}::bigint[], {keys}::text[]))"
}

// Keeps these rates, and their firms' tokens, from changing until the commit. A transaction's reads
// don't see what has changed since it began, but if a row that it locks has, it's run again.
pub fn hold(member: Member, edit tx: Tx, rates: [CurrentRate]) {
  firm_ids = rates.map(rate => rate.firm_id)
  _ = tx.all<Int>("select id from {member.editable_parties()} where id = any({firm_ids}) for share")
  _ = tx.all<Int>("select firm_id from {member.rates_to_lock().where(is_among(rates))} for share")
}
