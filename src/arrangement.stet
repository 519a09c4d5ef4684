// Settles what's drawn: the arcs and ribbons, and the final order.
import ./folding { Percent, Wheel }
import ./ledger { Ledger }
import ./ordering { as_listed, is_unbroken_as_circle, is_unbroken_as_line, supplied_order }
import ./search

pub data Arrangement { wheel: Wheel, order: List<Size> }

// `first` is the partner to start the wheel with, if there is one.
pub fn arrange(
  supplied: Ledger,
  fold_below: Percent,
  first: Size?,
  keep_order: Bool,
) -> Arrangement {
  require if first is some(partner) { partner < supplied.partners.size }

  // The wheel is folded as asked, so all that `fold` claims is true of it.
  claim result.wheel == folding.fold(supplied, fold_below, first)

  // Every arc is drawn once.
  claim ordering.has_each_arc_once(result.order, result.wheel.arcs)

  // Every category is in one piece, and only turning to a partner takes one across the top.
  claim is_unbroken_as_circle(result.order, result.wheel.arcs)
  claim if first is none { is_unbroken_as_line(result.order, result.wheel.arcs) }

  // The order is no more tangled than the supplied one.
  claim ordering.is_no_worse(result.order, supplied_order(result.wheel), result.wheel)

  // Nor is it more tangled than the list as it's written, if that keeps its categories unbroken.
  claim if is_unbroken_as_circle(as_listed(result.wheel.arcs), result.wheel.arcs) {
    ordering.is_no_worse(result.order, as_listed(result.wheel.arcs), result.wheel)
  }

  // --first: the named partner is alone on the first arc.
  claim if first is some(partner) { result.wheel.arcs[result.order[0]].partners == [partner] }

  // --keep-order: the order is the supplied one, which is only turned for a named partner.
  claim if keep_order {
    if first is none {
      result.order == supplied_order(result.wheel)
    } else {
      ordering.is_turn_of(result.order, supplied_order(result.wheel))
    }
  }

  wheel = folding.fold(supplied, fold_below, first)
  var order = if keep_order {
    supplied_order(wheel)
  } else {
    ordering.choose(wheel, search.propose(wheel))
  }

  if first is some(partner) { order = ordering.start_with(wheel, order, partner) }
  Arrangement { wheel, order }
}
