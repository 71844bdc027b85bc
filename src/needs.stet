// The band's equipment list. Saving it sends it, since every venue and firm reads this one copy.
import error
import json { Json }
import sql { Row }
import server/db { Tx }
import server/http
import server/verbs { Verbs }
import ./access { Bearer, Member }
import ./fields { AnyModel, Model, Name, has_repeats, model_key }
import ./tours

pub fn add_routes(edit router: http.Router<Bearer>) {
  router.change("PUT /tours/:tour/list", send_list)
  router.query("GET /tours/:tour/list", show_list)
}

pub type Kind = microphone | monitor | channel
pub Kind is Json
pub Kind is Row

pub type Quantity = Int where 1 <= it <= 999
pub type Alternatives<M> = List<M> where it.size <= 7, "can have at most 7 models"

// The alternatives are in order of preference. M is the type of a model's name, which is stricter
// in a new list than in one that's already saved.
pub data NeedOf<M> {
  label: Name,
  kind: Kind,
  quantity: Quantity,
  model: M,
  alternatives: Alternatives<M> = [],
}

pub NeedOf<M: Json> is Json
pub NeedOf<M: Row> is Row

pub type Need = NeedOf<AnyModel>

// Returns every model that will do, the most wanted first.
pub fn accepted_models(need: Need) -> List<Text> {
  claim result.first() == need.model and result[1..] == need.alternatives

  [copy need.model] + need.alternatives
}

fn to_save(need: NeedOf<Model>) -> Need {
  NeedOf { label, kind, quantity, model, alternatives } = need
  Need { label, kind, quantity, model, alternatives: alternatives.map(name => AnyModel(name)) }
}

// The needs are in order of priority.
type NewNeeds = List<NeedOf<Model>> where it.size <= 100, "can have at most 100 needs"
data NewList is Json { needs: NewNeeds }
data EquipmentList is Json { needs: List<Need> }

fn check_list(needs: [Need]) {
  if has_repeats(needs.map(need => need.label)) {
    fail error.bad_request("Two needs have the same label.", code: "repeated_label")
  }

  if needs.any(need => has_repeats(accepted_models(need))) {
    fail error.bad_request("A need names a model twice.", code: "repeated_model")
  }

  // Offers and rates name only a model, so it has to say what kind of thing they mean.
  var kinds = Map<Text, Kind>()
  for need in needs {
    for model in accepted_models(need) {
      if kinds.get_or_insert(model_key(model), need.kind) != need.kind {
        fail error.bad_request("A model is listed under two kinds.", code: "mixed_kinds")
      }
    }
  }
}

data ListedNeed is Row { position: Int, need: Need }

fn send_list(member: Member, edit tx: Tx, list: NewList) {
  rows = member.editable_needs()
  needs = list.needs.map(need => to_save(need))
  check_list(needs)

  // A list that hasn't changed isn't written, since that would hold up an order.
  if read_list(member, edit tx) == needs { return }

  tours.mark_changed(member, edit tx)
  tx.execute("delete from {rows}")
  listed = List.filled_by(needs.size, at => ListedNeed { position: at, need: needs[at] })
  _ = tx.insert_all(rows, listed)
}

pub fn read_list(member: Member, edit tx: Tx) -> List<Need> {
  tx.all<Need>("select * from {member.needs()} order by position")
}

fn show_list(member: Member, edit tx: Tx) -> EquipmentList {
  EquipmentList { needs: read_list(member, edit tx) }
}
