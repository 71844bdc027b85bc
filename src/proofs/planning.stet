// What stays true as a plan is built.
part of planning

spec fn is_in_order(stops: [Stop]) -> Bool {
  every later in 0..stops.size {
    every earlier in 0..later { stops[earlier].date < stops[later].date }
  }
}

proof fn neighbors_give_order(stops: [Stop], count: Int) {
  require 0 <= count <= stops.size
  require every night in 1..stops.size { stops[night - 1].date < stops[night].date }
  claim is_in_order(stops[..count])

  if count > 0 { neighbors_give_order(stops, count - 1) }
}
