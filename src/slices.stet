// Divides each arc among the ribbons that leave it and reach it, in whole points.
import ./crossings
import ./ledger { Flow, Points }

pub type Direction = outgoing | incoming

// One end of a ribbon. It covers `points` of its arc, clockwise from `start`.
pub data End { ribbon: Size, direction: Direction, start: Int, points: Points }

pub fn total_points(ends: [End]) -> Int { ends.sum(end => end.points) }

pub fn points_going(ends: [End], direction: Direction) -> Int {
  ends.sum(end => if end.direction == direction { end.points } else { 0 })
}

// The ends hold all of the arc's outgoing and incoming points, and each is as wide as its ribbon.
spec fn accounts_for(ends: [End], arc: Int, ribbons: [Flow]) -> Bool {
  ends.sum(end => if end.direction == :outgoing { end.points } else { 0 })
      == ribbons.sum(ribbon => if ribbon.from == arc { ribbon.points } else { 0 })
    and ends.sum(end => if end.direction == :incoming { end.points } else { 0 })
      == ribbons.sum(ribbon => if ribbon.to == arc { ribbon.points } else { 0 })
    and every end in ends {
      end.ribbon < ribbons.size
        and end.points == ribbons[end.ribbon].points
        and arc == match end.direction {
          :outgoing => ribbons[end.ribbon].from
          :incoming => ribbons[end.ribbon].to
        }
    }
}

spec fn count_ends(ends: [End], ribbon: Int, direction: Direction) -> Int {
  ends.count(end => end.ribbon == ribbon and end.direction == direction)
}

// The arc has one tail for each ribbon that leaves it, and one head for each that reaches it.
spec fn has_each_end_once(ends: [End], arc: Int, ribbons: [Flow]) -> Bool {
  every index, ribbon in ribbons {
    count_ends(ends, index, :outgoing) == (if ribbon.from == arc { 1 } else { 0 })
      and count_ends(ends, index, :incoming) == (if ribbon.to == arc { 1 } else { 0 })
  }
}

// The first starts at 0, and each of the others where the one before it stops.
spec fn is_gapless(ends: [End]) -> Bool {
  every at, end in ends {
    end.start == if at == 0 { 0 } else { ends[at - 1].start + ends[at - 1].points }
  }
}

fn collect_ends(ribbons: [Flow], arc_count: Size) -> List<List<End>> {
  claim result.size == arc_count
  claim every arc, ends in result { accounts_for(ends, arc, ribbons) }
  claim every arc, ends in result { has_each_end_once(ends, arc, ribbons) }
  claim every ribbon in ribbons { ribbon.from < arc_count and ribbon.to < arc_count }

  var by_arc = List.filled(arc_count, List<End>())
  for ribbon, flow in ribbons {
    invariant every arc, ends in by_arc { accounts_for(ends, arc, ribbons[..ribbon]) }
    invariant every arc, ends in by_arc { has_each_end_once(ends, arc, ribbons[..ribbon]) }

    by_arc[flow.from].push(End { ribbon, direction: :outgoing, start: 0, points: flow.points })
    by_arc[flow.to].push(End { ribbon, direction: :incoming, start: 0, points: flow.points })
  }

  by_arc
}

// Ribbons that share an arc don't cross if the one that reaches furthest clockwise comes first.
// Putting outgoing before incoming at both arcs keeps a ribbon and its reverse side by side too.
fn nesting_key(end: End, ribbons: [Flow], place_of: [Size]) -> (Int, Int) {
  ribbon = ribbons[end.ribbon]
  clockwise = place_of[ribbon.to] - place_of[ribbon.from]
  match end.direction {
    :outgoing => (-clockwise.floor_mod(place_of.size), 0)
    :incoming => (-(-clockwise).floor_mod(place_of.size), 1)
  }
}

fn line_up(ends: [End], arc: Size, ribbons: [Flow], place_of: [Size]) -> List<End> {
  proved require accounts_for(ends, arc, ribbons)
  proved require has_each_end_once(ends, arc, ribbons)
  claim accounts_for(result, arc, ribbons) and is_gapless(result)
  claim has_each_end_once(result, arc, ribbons)

  var lined_up = ends.sorted_by(end => nesting_key(end, ribbons, place_of)), start = 0
  for at in 0..lined_up.size {
    invariant accounts_for(lined_up, arc, ribbons) and is_gapless(lined_up[..at])
    invariant start == if at == 0 { 0 } else { lined_up[at - 1].start + lined_up[at - 1].points }

    lined_up[at].start = start
    start += lined_up[at].points
  }

  lined_up
}

// Returns each arc's ends, clockwise. The result is indexed by arc, and not by place.
pub fn divide(ribbons: [Flow], order: [Size]) -> List<List<End>> {
  claim result.size == order.size
  claim every arc, ends in result { accounts_for(ends, arc, ribbons) and is_gapless(ends) }

  // Each ribbon has exactly one tail and one head on the wheel, on the two arcs that it joins.
  claim every ribbon in ribbons { ribbon.from < result.size and ribbon.to < result.size }
  claim every arc, ends in result { has_each_end_once(ends, arc, ribbons) }

  place_of = crossings.places(order)
  var divided = List<List<End>>()
  for arc, ends in collect_ends(ribbons, order.size) {
    divided.push(line_up(ends, arc, ribbons, place_of))
  }

  divided
}
