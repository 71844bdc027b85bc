// Numbers the models that an equipment list names, so that the matching can work on positions.
import ./fields { model_key }
import ./matching { Want }
import ./needs { Need }

pub type Catalog {
  pub readonly names: List<Text> = [],  // for each model, as the list first spells it
  pub readonly wants: List<Want> = [],  // for each need
  numbers: Map<Text, Size> = Map(),     // by each model's key
}

pub fn Catalog.new(list: [Need]) -> Catalog {
  var catalog = Catalog {}
  for need in list {
    models = need.models().map(model => catalog.add(model))
    catalog.wants.push(Want { quantity: need.quantity, models })
  }

  catalog
}

fn Catalog.add(edit self, model: Str) -> Size {
  key = model_key(model)
  if @numbers.get(key) is some(number) { return number }

  @numbers[key] = @names.size
  @names.push(model)
  @names.size - 1
}

// Returns none for a model that no need accepts.
pub fn Catalog.find(self, key: Str) -> Size? { @numbers.get(key) }
