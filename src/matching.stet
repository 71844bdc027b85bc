// Shares out one show's equipment among its needs. Models and needs are known by their positions.
//
// Needs are served in the order that they're added. A later one never leaves an earlier one short,
// but it may move that one to an alternative, which may move another, and so on.
part proofs/matching, proofs/unmet

// A need, with the models that it accepts, the most wanted first.
pub data Want { quantity: Size, models: List<Size> }

// How many units of a model one need has been given.
pub data Share { need: Size, model: Size, units: Size }

pub spec fn units_used(shares: [Share], model: Int) -> Int {
  shares.sum(share => if share.model == model { share.units } else { 0 })
}

pub spec fn units_given(shares: [Share], need: Int) -> Int {
  shares.sum(share => if share.need == need { share.units } else { 0 })
}

pub spec fn units_filled(shares: [Share]) -> Int { shares.sum(share => share.units) }

// Each need has only models that it accepts and no more than it asked for, and no item is used
// twice.
pub spec fn is_valid(wants: [Want], stock: [Size], shares: [Share]) -> Bool {
  (every share in shares {
    share.need < wants.size
      and share.model < stock.size
      and wants[share.need].models.has(share.model)
  })
    and (every need in 0..wants.size { units_given(shares, need) <= wants[need].quantity })
    and (every model in 0..stock.size { units_used(shares, model) <= stock[model] })
}

// No other way to share out the stock fills more. So if a flexible need could give way and leave
// both it and another need met, it has.
pub spec fn is_fullest(wants: [Want], stock: [Size], shares: [Share]) -> Bool {
  every other: List<Share> {
    if is_valid(wants, stock, other) { units_filled(other) <= units_filled(shares) }
  }
}

// A group of models is written as a Bool for each.
pub spec fn Want.is_within(self, group: [Bool]) -> Bool {
  every model in @models { group.get(model) == true }
}

// What's wanted by the needs that accept nothing outside the group.
pub spec fn demand(wants: [Want], group: [Bool]) -> Int {
  wants.sum(want => if want.is_within(group) { want.quantity } else { 0 })
}

// What there is of the group's models, among the first `count`.
pub spec fn supply(stock: [Size], group: [Bool], count: Int) -> Int {
  range_list(0, count)
    .sum(model => if group.get(model) == true { stock.get(model) else 0 } else { 0 })
}

pub spec fn shortfall(wants: [Want], stock: [Size], group: [Bool]) -> Int {
  demand(wants, group) - supply(stock, group, stock.size)
}

// The fewest units that any assignment leaves missing. By Hall's theorem that's the worst shortfall
// of any group of models, which can be reasoned about without naming an assignment.
pub spec fn unmet(wants: [Want], stock: [Size]) -> Int {
  opaque
  shortfall(wants, stock, worst_group(wants, stock, []))
}

pub type Matching {
  pub readonly stock: List<Size>,         // for each model
  pub readonly spare: List<Size>,         // for each model
  pub readonly wants: List<Want> = [],    // for each need
  pub readonly missing: List<Size> = [],  // for each need
  pub readonly shares: List<Share> = [],  // one for each model that each need accepts

  // These are positions in `shares`. A need's are in its order of preference.
  shares_of_need: List<List<Size>> = [],
  shares_of_model: List<List<Size>>,
}
  claim @spare.size == @stock.size and @shares_of_model.size == @stock.size
  claim @missing.size == @wants.size and @shares_of_need.size == @wants.size
  claim every share in @shares {
    share.need < @wants.size
      and share.model < @stock.size
      and @wants[share.need].models.has(share.model)
  }

  // The two indexes leave nothing out.
  claim every at, share in @shares { @shares_of_model[share.model].has(at) }
  claim every need, want in @wants { lists_shares(@shares_of_need[need], @shares, want.models) }

  // Each item is either spare or with exactly one need, and whatever a need lacks is reported.
  claim every model in 0..@stock.size {
    units_used(@shares, model) + @spare[model] == @stock[model]
  }
  claim every need in 0..@wants.size {
    units_given(@shares, need) + @missing[need] == @wants[need].quantity
  }

// `positions` are those of one share of each of these models, in order.
spec fn lists_shares(positions: [Size], shares: [Share], models: [Size]) -> Bool {
  positions.size == models.size
    and every rank, at in positions { at < shares.size and shares[at].model == models[rank] }
}

// Shares out the stock, with the needs in order of priority.
pub fn assign(wants: [Want], stock: [Size]) -> Matching {
  claim result.wants == wants and result.stock == stock
  claim is_valid(wants, stock, result.shares) and is_fullest(wants, stock, result.shares)
  claim result.missing.sum() == unmet(wants, stock)

  // A need gets all that it can without costing an earlier one.
  claim every need in 0..wants.size {
    result.missing[need] == unmet(wants[..need + 1], stock) - unmet(wants[..need], stock)
  }

  var matching = Matching(stock)
  for at, want in wants {
    invariant matching.wants == wants[..at] and matching.stock == stock
    invariant matching.missing.sum() == unmet(wants[..at], stock)
    invariant every need in 0..at {
      matching.missing[need] == unmet(wants[..need + 1], stock) - unmet(wants[..need], stock)
    }

    matching.add_need(want)
  }

  matching
}

pub fn Matching.new(stock: [Size]) -> Matching {
  claim result.wants.is_empty() and result.stock == stock
  claim result.missing.sum() == unmet(result.wants, stock)

  proof nothing_wanted(stock)
  Matching { stock, spare: stock, shares_of_model: List.filled(stock.size, List<Size>()) }
}

// Adds a need, and fills as much of it as it can.
pub fn Matching.add_need(edit self, want: Want) {
  require every model in want.models { model < @stock.size }
  claim @wants == old @wants + [want] and @stock == old @stock
  claim is_fullest(@wants, @stock, @shares)
  claim @missing.sum() == unmet(@wants, @stock)
  claim if (old @missing).sum() == unmet(old @wants, @stock) {
    @missing[..(old @missing).size] == old @missing
  }

  spec earlier = @missing
  need = @wants.size
  @wants.push(want)
  @missing.push(want.quantity)
  @shares_of_need.push([])
  for rank, model in want.models {
    invariant lists_shares(@shares_of_need[need], @shares, want.models[..rank])

    @shares_of_need[need].push(@shares.size)
    @shares_of_model[model].push(@shares.size)
    @shares.push(Share { need, model, units: 0 })
  }

  @fill_gaps()
  proof misses_at_least_unmet(self, need)
  proof same_sum_same_items(@missing[..need], earlier)
}

// Adds units of a model, and fills what gaps it can with them.
pub fn Matching.add_stock(edit self, model: Size, units: Size) {
  require model < @stock.size
  claim @wants == old @wants and @stock.size == (old @stock).size
  claim every at, count in @stock {
    count == (old @stock)[at] + if at == model { units } else { 0 }
  }

  claim is_fullest(@wants, @stock, @shares)
  claim @missing.sum() == unmet(@wants, @stock)

  @stock[model] += units
  @spare[model] += units
  @fill_gaps()
}

// Takes away units of a model, and gives the needs that had them others where it can.
pub fn Matching.remove_stock(edit self, model: Size, units: Size) {
  require model < @stock.size and units <= @stock[model]
  claim @wants == old @wants and is_topped_up(@stock, old @stock, model, units)
  claim is_fullest(@wants, @stock, @shares)
  claim @missing.sum() == unmet(@wants, @stock)

  for at in copy @shares_of_model[model] {
    if @spare[model] < units {
      @take_back(at, min(@shares[at].units, units - @spare[model]))
    }
  }

  @stock[model] -= units
  @spare[model] -= units
  @fill_gaps()
}

// Moves needs off a model until this many of its units are spare, or all that they can do without.
pub fn Matching.free_up(edit self, model: Size, units: Size) {
  require model < @stock.size and units <= @stock[model]
  claim @wants == old @wants and @stock == old @stock
  claim @missing.sum() <= (old @missing).sum()

  @share_spare(model)
  if @spare[model] >= units { return }

  proof lacks_at_least_unmet(self)
  @remove_stock(model, units)
  @add_stock(model, units)
}

// Moves the needs that have this model straight to their others, which takes no search. Those keep
// half of what's spare, or they'd soon have to take it back.
fn Matching.share_spare(edit self, model: Size) {
  claim @wants == old @wants and @stock == old @stock
  claim @missing.sum() == (old @missing).sum()

  for from in copy @shares_of_model[model] {
    for to in copy @shares_of_need[@shares[from].need] {
      units = min(@shares[from].units, @spare[@shares[to].model].ceil_div(2))
      @take_back(from, units)
      @give(to, units)
    }
  }
}

pub fn Matching.remove_spare(edit self, model: Size, units: Size) {
  require model < @stock.size and units <= @spare[model]

  @stock[model] -= units
  @spare[model] -= units
}

// A need takes units for the share `to`, and gives up as many of its share `from`.
data Move { from: Size?, to: Size }

fn Matching.fill_gaps(edit self) {
  claim is_fullest(@wants, @stock, @shares)
  claim @missing.sum() == unmet(@wants, @stock)
  claim every need, units in @missing { units <= (old @missing)[need] }

  loop {
    invariant every need, units in @missing { units <= (old @missing)[need] }

    chain = @find_chain() else return
    units = @most_units(chain)
    for move in chain {
      invariant every need, left in @missing { left <= (old @missing)[need] }
      invariant every each in chain { each.is_by_one_need(@shares) }

      if move.from is some(from) { @take_back(from, units) }
      @give(move.to, units)
    }
  }
}

// Looks for a chain of moves that fills part of a gap. The first takes spare units, each of the
// others takes what the one before gave up, and the last gives up nothing. The search is breadth
// first, so it moves as few needs as it can.
fn Matching.find_chain(self) -> List<Move>? {
  claim if result is none { is_fullest(@wants, @stock, @shares) }
  claim if result is none { @missing.sum() == unmet(@wants, @stock) }
  claim if result is some(chain) {
    every move in chain { move.is_by_one_need(@shares) }
  }

  var queue = List<Size>(), is_queued = @missing.map(units => units > 0)
  for need, units in @missing {
    invariant every earlier in 0..need {
      if is_queued[earlier] { queue.has(earlier) }
    }

    if units > 0 { queue.push(need) }
  }

  var asked_by = List<Size?>.filled(@stock.size, none)  // the share that would take each model
  var gives_up = List<Size?>.filled(@wants.size, none)  // the share that each need would give up
  var done = 0
  while done < queue.size {
    invariant are_own_shares(gives_up, @shares)

    need = queue[done]
    for rank, asking in @shares_of_need[need] {
      invariant @is_searching(queue, done, is_queued, asked_by)
        and @has_queued_holders(is_queued, asked_by)
      invariant have_been_asked(@wants[need].models[..rank], asked_by)

      model = @shares[asking].model
      if asked_by[model] is not none { continue }
      asked_by[model] = asking
      if @spare[model] > 0 { return @trace_chain(model, asked_by, gives_up) }

      for seen, holding in @shares_of_model[model] {
        invariant @is_searching(queue, done, is_queued, asked_by)
        invariant every at, share in @shares {
          if share.units > 0
              and asked_by[share.model] is not none
              and (share.model != model or @shares_of_model[model][..seen].has(at)) {
            is_queued[share.need]
          }
        }

        holder = @shares[holding].need
        if @shares[holding].units > 0 and not is_queued[holder] {
          is_queued[holder] = true
          gives_up[holder] = holding
          queue.push(holder)
        }
      }
    }

    done += 1
  }

  prove every other: List<Share> {
    if is_valid(@wants, @stock, other) { units_filled(other) <= units_filled(@shares) }
  } by {
    dead_end_is_fullest(self, is_queued, asked_by.map(share => share is not none), other)
  }

  proof dead_end_misses_unmet(self, asked_by.map(share => share is not none))
  none
}

fn Matching.trace_chain(
  self,
  spare_model: Size,
  asked_by: [Size?],
  gives_up: [Size?],
) -> List<Move> {
  claim if are_own_shares(gives_up, @shares) {
    every move in result { move.is_by_one_need(@shares) }
  }

  var chain = List<Move>(), model = spare_model
  loop {
    to = asked_by[model] else panic("the search reached this model")
    move = Move { from: gives_up[@shares[to].need], to }
    chain.push(move)
    model = @shares[move.from else return chain].model
  }
}

fn Matching.most_units(self, chain: [Move]) -> Size {
  var units = @spare[@shares[chain[0].to].model]
  for move in chain {
    room = if move.from is some(from) {
      @shares[from].units
    } else {
      @missing[@shares[move.to].need]
    }

    units = min(units, room)
  }

  units
}

fn Matching.give(edit self, at: Size, units: Size) {
  edit share = @shares[at]
  @spare[share.model] -= units
  @missing[share.need] -= units
  share.units += units
}

fn Matching.take_back(edit self, at: Size, units: Size) {
  edit share = @shares[at]
  share.units -= units
  @spare[share.model] += units
  @missing[share.need] += units
}
