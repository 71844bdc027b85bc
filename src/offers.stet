// Venues' replies: how many of each model they'll have at a show.
import error
import json { Json }
import sql { Row }
import server/db { Tx }
import server/http
import server/row
import server/verbs { Verbs }
import ./access { Bearer, Member }
import ./catalog { Catalog }
import ./fields { AnyModel, check_model, has_repeats, model_key }
import ./shows { Show }
import ./stock { Night }

pub fn add_routes(edit router: http.Router<Bearer>) {
  router.change("PATCH /tours/:tour/shows/:id/offers", reply)
  router.query("GET /tours/:tour/shows/:id/offers", list_offers)
}

const most_offers = 500

// A quantity of 0 withdraws the model. Its name may be an old one, so `check_models` decides on it.
type Quantity = Int where 0 <= it <= 9999
data Offer is Json, Row { model: AnyModel, quantity: Quantity }
data OfferList is Json { offers: List<Offer> }

data KeyedOffer is Row { model_key: Text, offer: Offer }

// A reply comes in parts. Each sets the numbers of the models that it names, and leaves the rest.
fn reply(member: Member, edit tx: Tx, id: Int, part: OfferList) {
  offers = member.own_offers()
  show = shows.find_show(member, edit tx, id)
  if has_repeats(part.offers.map(offer => offer.model)) {
    fail error.bad_request("The reply names a model twice.", code: "repeated_model")
  }

  keyed = part.offers.map(offer => KeyedOffer { model_key: model_key(offer.model), offer })
  named = keyed.map(each => each.model_key)
  replaced = tx.execute_all<Text>(
    "delete from {offers} where show_id = {show.id} and model_key = any({named}) returning model_key"
  )

  // The names are checked only now, since the delete is what finds which of them were saved. A
  // refusal rolls it back.
  check_models(keyed, replaced)
  _ = tx.insert_all(offers.under_parent(show.id), keyed.filter(each => each.offer.quantity > 0))

  count = row.required(tx.one<Int>("select count(*) from {offers} where show_id = {show.id}"))
  if count > most_offers {
    fail error.conflict("The show has no room for more models.", code: "too_many_offers")
  }
}

// A name that has to be retyped can only withdraw an offer that's saved under it. Any other such
// withdrawal is refused, or the venue could think that it had withdrawn the model that looks the
// same.
fn check_models(sent: [KeyedOffer], saved_keys: [Text]) {
  for at, each in sent {
    withdraws_saved_offer = each.offer.quantity == 0 and saved_keys.has(each.model_key)
    if not withdraws_saved_offer { check_model("offers[{at}].model", each.offer.model) }
  }
}

fn list_offers(member: Member, edit tx: Tx, id: Int) -> OfferList {
  rows = member.offers()
  show = shows.find_show(member, edit tx, id)
  OfferList {
    offers: tx.all<Offer>("select * from {rows} where show_id = {show.id} order by model_key"),
  }
}

data StoredOffer is Row { show_id: Int, model_key: Text, quantity: Quantity }

// Returns a night for each of these shows, with the offers of the catalog's models.
pub fn read_nights(member: Member, edit tx: Tx, catalog: Catalog, wanted: [Show]) -> List<Night> {
  claim if succeeds {
    result.size == wanted.size and every at, show in wanted { result[at].date == show.date }
  }

  ids = wanted.map(show => show.id)
  positions = Map.of_pairs(List.filled_by(ids.size, at => (ids[at], at)))
  var nights = wanted.map(show => Night { date: show.date })
  stored = tx.all<StoredOffer>("""
    select show_id, model_key, quantity from {member.offers()}
    where show_id = any({ids}) order by show_id, model_key
    """)

  for offer in stored {
    model = catalog.find(offer.model_key) else continue
    at = positions.get(offer.show_id) else panic("only these shows' offers were read")
    nights[at].offers.push(stock.Offer { model, quantity: offer.quantity })
  }

  nights
}
