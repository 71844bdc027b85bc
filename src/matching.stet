// Shares out one show's equipment among its needs. Models and needs are known by their positions.
//
// Needs are served in the order that they're added. A later one never leaves an earlier one short,
// but it may move that one to an alternative, which may move another, and so on.

// How many units of a model one need has been given. There's one for each model that it accepts.
pub data Share { need: Size, model: Size, units: Size }

pub type Matching {
  pub readonly stock: List<Size>,         // for each model
  pub readonly spare: List<Size>,         // for each model
  pub readonly wanted: List<Size> = [],   // for each need
  pub readonly missing: List<Size> = [],  // for each need
  pub readonly shares: List<Share> = [],

  // These are positions in `shares`. A need's are in its order of preference.
  shares_of_need: List<List<Size>> = [],
  shares_of_model: List<List<Size>>,
}

pub fn Matching.new(stock: [Size]) -> Matching {
  Matching { stock, spare: stock, shares_of_model: List.filled(stock.size, List<Size>()) }
}

// Adds a need that accepts any of `models`, the most wanted first, and fills as much as it can.
pub fn Matching.add_need(edit self, quantity: Size, models: [Size]) {
  require every model in models { model < @stock.size }

  need = @wanted.size
  @wanted.push(quantity)
  @missing.push(quantity)
  @shares_of_need.push([])
  for model in models {
    @shares_of_need[need].push(@shares.size)
    @shares_of_model[model].push(@shares.size)
    @shares.push(Share { need, model, units: 0 })
  }

  @fill_gaps()
}

// Adds units of a model, and fills what gaps it can with them.
pub fn Matching.add_stock(edit self, model: Size, units: Size) {
  require model < @stock.size

  @stock[model] += units
  @spare[model] += units
  @fill_gaps()
}

// A need takes units for the share `to`, and gives up as many of its share `from`.
data Move { from: Size?, to: Size }

fn Matching.fill_gaps(edit self) {
  loop {
    chain = @find_chain() else return
    units = @most_units(chain)
    for move in chain {
      if move.from is some(from) { @take_back(from, units) }
      @give(move.to, units)
    }
  }
}

// Looks for a chain of moves that fills part of a gap. The first takes spare units, each of the
// others takes what the one before gave up, and the last gives up nothing. The search is breadth
// first, so it moves as few needs as it can.
fn Matching.find_chain(self) -> List<Move>? {
  var queue = List<Size>(), is_queued = @missing.map(units => units > 0)
  for need, units in @missing {
    if units > 0 { queue.push(need) }
  }

  var asked_by = List<Size?>.filled(@stock.size, none)   // the share that would take each model
  var gives_up = List<Size?>.filled(@wanted.size, none)  // the share that each need would give up
  var done = 0
  while done < queue.size {
    for asking in @shares_of_need[queue[done]] {
      model = @shares[asking].model
      if asked_by[model] is not none { continue }
      asked_by[model] = asking
      if @spare[model] > 0 { return @trace_chain(model, asked_by, gives_up) }

      for holding in @shares_of_model[model] {
        holder = @shares[holding].need
        if @shares[holding].units > 0 and not is_queued[holder] {
          is_queued[holder] = true
          gives_up[holder] = holding
          queue.push(holder)
        }
      }
    }

    done += 1
  }

  none
}

fn Matching.trace_chain(
  self,
  spare_model: Size,
  asked_by: [Size?],
  gives_up: [Size?],
) -> List<Move> {
  var chain = List<Move>(), model = spare_model
  loop {
    to = asked_by[model] else panic("the search reached this model")
    move = Move { from: gives_up[@shares[to].need], to }
    chain.push(move)
    model = @shares[move.from else return chain].model
  }
}

fn Matching.most_units(self, chain: [Move]) -> Size {
  var units = @spare[@shares[chain[0].to].model]
  for move in chain {
    room = if move.from is some(from) {
      @shares[from].units
    } else {
      @missing[@shares[move.to].need]
    }

    units = min(units, room)
  }

  units
}

fn Matching.give(edit self, at: Size, units: Size) {
  edit share = @shares[at]
  @spare[share.model] -= units
  @missing[share.need] -= units
  share.units += units
}

fn Matching.take_back(edit self, at: Size, units: Size) {
  edit share = @shares[at]
  share.units -= units
  @spare[share.model] += units
  @missing[share.need] += units
}
