// Divides each arc among the ribbons that leave it and reach it, in whole points.
import ./crossings
import ./ledger { Flow, Points }

pub type Direction = outgoing | incoming

// One end of a ribbon. It covers `points` of its arc, clockwise from `start`.
pub data End { ribbon: Size, direction: Direction, start: Int, points: Points }

pub fn points_going(ends: [End], direction: Direction) -> Int {
  ends.sum(end => if end.direction == direction { end.points } else { 0 })
}

// The ends hold all of the arc's outgoing and incoming points, and each is as wide as its ribbon.
spec fn accounts_for(ends: [End], arc: Int, ribbons: [Flow]) -> Bool {
  ends.sum(end => if end.direction == :outgoing { end.points } else { 0 })
      == ribbons.sum(ribbon => if ribbon.from == arc { ribbon.points } else { 0 })
    and ends.sum(end => if end.direction == :incoming { end.points } else { 0 })
      == ribbons.sum(ribbon => if ribbon.to == arc { ribbon.points } else { 0 })
    and every end in ends {
      end.ribbon < ribbons.size
        and end.points == ribbons[end.ribbon].points
        and arc == match end.direction {
          :outgoing => ribbons[end.ribbon].from
          :incoming => ribbons[end.ribbon].to
        }
    }
}

// The first starts at 0, and each of the others where the one before it stops.
spec fn is_gapless(ends: [End]) -> Bool {
  every at, end in ends {
    end.start == if at == 0 { 0 } else { ends[at - 1].start + ends[at - 1].points }
  }
}

fn collect_ends(ribbons: [Flow], arc_count: Size) -> List<List<End>> {
  claim result.size == arc_count
  claim every arc, ends in result { accounts_for(ends, arc, ribbons) }

  var by_arc = List.filled(arc_count, List<End>())
  for ribbon, flow in ribbons {
    invariant every arc, ends in by_arc { accounts_for(ends, arc, ribbons[..ribbon]) }

    by_arc[flow.from].push(End { ribbon, direction: :outgoing, start: 0, points: flow.points })
    by_arc[flow.to].push(End { ribbon, direction: :incoming, start: 0, points: flow.points })
  }

  by_arc
}

// Ribbons that share an arc don't cross if the one that reaches furthest clockwise comes first.
// Putting outgoing before incoming at both arcs keeps a ribbon and its reverse side by side too.
fn nesting_key(end: End, ribbons: [Flow], place_of: [Size]) -> (Int, Int) {
  ribbon = ribbons[end.ribbon]
  clockwise = place_of[ribbon.to] - place_of[ribbon.from]
  match end.direction {
    :outgoing => (-clockwise.floor_mod(place_of.size), 0)
    :incoming => (-(-clockwise).floor_mod(place_of.size), 1)
  }
}

fn line_up(ends: [End], arc: Size, ribbons: [Flow], place_of: [Size]) -> List<End> {
  proved require accounts_for(ends, arc, ribbons)
  claim accounts_for(result, arc, ribbons) and is_gapless(result)

  var lined_up = ends.sorted_by(end => nesting_key(end, ribbons, place_of)), start = 0
  for at in 0..lined_up.size {
    invariant accounts_for(lined_up, arc, ribbons) and is_gapless(lined_up[..at])
    invariant start == if at == 0 { 0 } else { lined_up[at - 1].start + lined_up[at - 1].points }

    lined_up[at].start = start
    start += lined_up[at].points
  }

  lined_up
}

// Returns each arc's ends, clockwise. The result is indexed by arc, and not by place.
pub fn divide(ribbons: [Flow], order: [Size]) -> List<List<End>> {
  claim result.size == order.size
  claim every arc, ends in result { accounts_for(ends, arc, ribbons) and is_gapless(ends) }

  place_of = crossings.places(order)
  var divided = List<List<End>>()
  for arc, ends in collect_ends(ribbons, order.size) {
    divided.push(line_up(ends, arc, ribbons, place_of))
  }

  divided
}
