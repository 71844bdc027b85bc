fn want(quantity: Size, models: [Size]) -> Want { Want { quantity, models } }

// Returns (need, model, units) for each share that isn't empty.
fn Matching.given(self) -> List<(Size, Size, Size)> {
  @shares.filter(share => share.units > 0).map(share => (share.need, share.model, share.units))
}

test "one item fills one need, and the earlier need keeps it" {
  expect assign([want(1, [0]), want(1, [0])], [1]).missing == [0, 1]
  expect assign([want(1, [0, 1]), want(1, [0])], [1, 0]).missing == [0, 1]
}

test "a flexible need gives up just as many items as another needs" {
  matching = assign([want(3, [0, 1]), want(2, [0])], [3, 5])
  expect matching.given() == [(0, 0, 1), (0, 1, 2), (1, 0, 2)]
  expect matching.missing == [0, 0] and matching.spare == [0, 3]
}

test "one need giving way can make another give way" {
  matching = assign([want(1, [1, 2]), want(1, [0, 1]), want(1, [0])], [1, 1, 1])
  expect matching.given() == [(0, 2, 1), (1, 1, 1), (2, 0, 1)]
}

test "stock that comes later fills a gap, even by way of another need" {
  var matching = assign([want(1, [0, 1]), want(1, [0])], [1, 0])
  matching.add_stock(1, 1)
  expect matching.missing == [0, 0]
}

type Few = Size where it <= 3
data SmallWant { quantity: Few, models: Set<Few> }
type SmallList = List<SmallWant> where it.size <= 6

// The most units of these needs that any assignment fills. By Hall's theorem, what's left open is
// the worst shortfall of any group of needs, against all the stock that the group accepts.
fn most_filled(stock: [Size], wants: [Want]) -> Int {
  var worst = 0
  for group in 0..(1 << wants.size) {
    var asked = 0, accepted = Set<Size>()
    for at, each in wants {
      if ((group >> at) & 1) == 1 {
        asked += each.quantity
        accepted.extend(each.models)
      }
    }

    worst = max(worst, asked - accepted.keys().sum(model => stock[model]))
  }

  wants.sum(each => each.quantity) - worst
}

test "each need gets all that it can without costing an earlier one, and its best models" (
  counts: [Few; 4],
  list: SmallList,
) {
  stock = counts.map(count => Size(count))
  wants = list.map(each => want(each.quantity, each.models.keys().map(model => Size(model))))
  matching = assign(wants, stock)

  for at, each in wants {
    possible = most_filled(stock, wants[..=at]) - most_filled(stock, wants[..at])
    expect each.quantity - matching.missing[at] == possible
  }

  // No need has an alternative while a model that it prefers is lying spare.
  for (need, model, _) in matching.given() {
    rank = wants[need].models.find(model) else panic("a need got a model that it doesn't accept")
    expect wants[need].models[..rank].all(better => matching.spare[better] == 0)
  }
}
