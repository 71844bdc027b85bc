// Rental firms' price lists.
import error
import json { Json }
import sql { Row }
import server/db { Tx }
import server/http
import server/verbs { Verbs }
import ./access { Bearer, Member }
import ./fields { Model, has_repeats, model_key }

pub fn add_routes(edit router: http.Router<Bearer>) {
  router.change("PUT /tours/:tour/rates", send_rates)
  router.query("GET /tours/:tour/rates", list_rates)
}

pub type Cents = Int where 0 <= it <= 10_000_000

// The prices are for one unit. Handling is paid once each time that it goes out.
data Rate is Json, Row { model: Model, handling_cents: Cents, day_cents: Cents }

type Rates = List<Rate> where it.size <= 800, "can have at most 800 rates"
data PriceList is Json { rates: Rates }

data FirmRate is Json, Row { firm_id: Int, model: Text, handling_cents: Cents, day_cents: Cents }
data FirmRates is Json { rates: List<FirmRate> }
data KeyedRate is Row { firm_id: Int, model_key: Text, rate: Rate }

fn send_rates(member: Member, edit tx: Tx, list: PriceList) {
  rows = member.own_rates()
  if has_repeats(list.rates.map(rate => rate.model)) {
    fail error.bad_request("The price list names a model twice.", code: "repeated_model")
  }

  tx.execute("delete from {rows}")
  keyed =
    list.rates.map(rate => KeyedRate { firm_id: member.id, model_key: model_key(rate.model), rate })
  _ = tx.insert_all(rows, keyed)
}

fn list_rates(member: Member, edit tx: Tx) -> FirmRates {
  FirmRates {
    rates: tx.all<FirmRate>("select * from {member.rates()} order by firm_id, model_key"),
  }
}

pub data CurrentRate is Row {
  firm_id: Int,
  model_key: Text,
  handling_cents: Cents,
  day_cents: Cents,
}

// Leaves out a firm that has been shut out, since it couldn't confirm an order.
pub fn read_current(member: Member, edit tx: Tx) -> List<CurrentRate> {
  tx.all<CurrentRate>("""
    select firm_id, model_key, handling_cents, day_cents from {member.rates()}
    where firm_id in (select party.id from {member.parties()} where party.token_hash is not null)
    order by firm_id, model_key
    """)
}
