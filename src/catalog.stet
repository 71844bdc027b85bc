// Numbers the models that an equipment list names, so that the matching can work on positions.
import ./fields { model_key }
import ./matching { Want }
import ./needs { Need, accepted_models }

pub type Catalog {
  pub readonly names: List<Text> = [],  // for each model, as the list first spells it
  pub readonly wants: List<Want> = [],  // for each need
  numbers: Map<Text, Size> = Map(),     // by each model's key
}
  // Each key has a number of its own.
  claim @numbers.size == @names.size
  claim every number, entry in @numbers.entry_list() { entry.value == number }

// Each need is there, with its quantity and a number for each of its models.
pub spec fn Catalog.is_for(self, list: [Need]) -> Bool {
  @wants.size == list.size and every at, need in list {
    @wants[at].quantity == need.quantity and @wants[at].models.size == need.alternatives.size + 1
  }
}

pub fn Catalog.new(list: [Need]) -> Catalog {
  claim result.is_for(list)

  // A need accepts the models that are found by its own models' keys, and no others.
  claim every at, need in list {
    every rank, number in result.wants[at].models {
      result.find(model_key(accepted_models(need)[rank])) == number
    }
  }

  // A line is ordered by its model's name, and has to be counted under the same number.
  claim every number, name in result.names { result.find(model_key(name)) == number }

  var catalog = Catalog {}
  for done, need in list {
    invariant catalog.is_for(list[..done])
    invariant every number, name in catalog.names { catalog.find(model_key(name)) == number }
    invariant every at, each in list[..done] {
      every rank, number in catalog.wants[at].models {
        catalog.find(model_key(accepted_models(each)[rank])) == number
      }
    }

    models = catalog.add_all(accepted_models(need))
    catalog.wants.push(Want { quantity: need.quantity, models })
  }

  catalog
}

spec fn Catalog.extends(self, earlier: Catalog) -> Bool {
  @wants == earlier.wants
    and earlier.names.is_prefix_of(@names)
    and every key, number in earlier.numbers { @numbers.get(key) == number }
}

fn Catalog.add_all(edit self, models: [Text]) -> List<Size> {
  claim @extends(old self) and result.size == models.size
  claim every rank, number in result { @find(model_key(models[rank])) == number }
  claim every number in (old @names).size..@names.size {
    @find(model_key(@names[number])) == number
  }

  var numbers = List<Size>()
  for done, model in models {
    invariant @extends(old self) and numbers.size == done
    invariant every rank, number in numbers { @find(model_key(models[rank])) == number }
    invariant every number in (old @names).size..@names.size {
      @find(model_key(@names[number])) == number
    }

    numbers.push(@add(model))
  }

  numbers
}

fn Catalog.add(edit self, model: Str) -> Size {
  claim @extends(old self) and @find(model_key(model)) == result
  claim @names == old @names or (@names == old @names + [model] and result == (old @names).size)

  key = model_key(model)
  if @numbers.get(key) is some(number) { return number }

  @numbers[key] = @names.size
  @names.push(model)
  @names.size - 1
}

// Returns none for a model that no need accepts.
pub fn Catalog.find(self, key: Str) -> Size? { @numbers.get(key) }

// Returns each model's key.
pub fn Catalog.keys(self) -> List<Text> {
  claim result.size == @names.size and every number, key in result { @find(key) == number }

  @numbers.keys()
}
