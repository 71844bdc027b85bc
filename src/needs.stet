// The band's equipment list. Saving it sends it, since every venue and firm reads this one copy.
import error
import json { Json }
import sql { Row }
import server/db { Tx }
import server/http
import server/verbs { Verbs }
import ./access { Bearer, Member }
import ./fields { Model, Name, SavedModel, has_repeats, model_key }
import ./tours

pub fn add_routes(edit router: http.Router<Bearer>) {
  router.change("PUT /tours/:tour/list", send_list)
  router.query("GET /tours/:tour/list", show_list)
}

pub type Kind = microphone | monitor | channel
pub Kind is Json
pub Kind is Row

pub type Quantity = Int where 1 <= it <= 999
pub type Alternatives<M> = List<M> where it.size <= 7, "can have at most 7 models"

// The alternatives are in order of preference.
pub data Need is Json, Row {
  label: Name,
  kind: Kind,
  quantity: Quantity,
  model: SavedModel,
  alternatives: Alternatives<SavedModel> = [],
}

// Returns every model that will do, the most wanted first.
pub fn Need.models(self) -> List<Text> {
  claim result.first() == @model and result[1..] == @alternatives

  [copy @model] + @alternatives
}

data NewNeed is Json {
  label: Name,
  kind: Kind,
  quantity: Quantity,
  model: Model,
  alternatives: Alternatives<Model> = [],
}

fn NewNeed.saved(self) -> Need {
  alternatives = @alternatives.map(model => SavedModel(model))
  Need { label: @label, kind: @kind, quantity: @quantity, model: @model, alternatives }
}

// The needs are in order of priority.
type NewNeeds = List<NewNeed> where it.size <= 100, "can have at most 100 needs"
data NewList is Json { needs: NewNeeds }
data EquipmentList is Json { needs: List<Need> }

fn check_list(needs: [Need]) {
  if has_repeats(needs.map(need => need.label)) {
    fail error.bad_request("Two needs have the same label.", code: "repeated_label")
  }

  if needs.any(need => has_repeats(need.models())) {
    fail error.bad_request("A need names a model twice.", code: "repeated_model")
  }

  // Offers and rates name only a model, so it has to say what kind of thing they mean.
  var kinds = Map<Text, Kind>()
  for need in needs {
    for model in need.models() {
      if kinds.get_or_insert(model_key(model), need.kind) != need.kind {
        fail error.bad_request("A model is listed under two kinds.", code: "mixed_kinds")
      }
    }
  }
}

data ListedNeed is Row { position: Int, need: Need }

fn send_list(member: Member, edit tx: Tx, list: NewList) {
  rows = member.editable_needs()
  needs = list.needs.map(need => need.saved())
  check_list(needs)

  // A list that hasn't changed isn't written, since that would hold up an order.
  if read_list(member, edit tx) == needs { return }

  tours.mark_changed(member, edit tx)
  tx.execute("delete from {rows}")
  listed = List.filled_by(needs.size, at => ListedNeed { position: at, need: needs[at] })
  _ = tx.insert_all(rows, listed)
}

pub fn read_list(member: Member, edit tx: Tx) -> List<Need> {
  tx.all<Need>("select * from {member.needs()} order by position")
}

fn show_list(member: Member, edit tx: Tx) -> EquipmentList {
  EquipmentList { needs: read_list(member, edit tx) }
}
