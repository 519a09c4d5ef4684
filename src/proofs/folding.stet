// Why an arc has just the points of its partners.
part of folding

proof fn regrouping_adds_up(moved: [Flow], flows: [Flow], arc_of: [Size], arc: Int) {
  require moved.size == flows.size
  require every at, flow in flows {
    flow.from < arc_of.size
      and flow.to < arc_of.size
      and moved[at] == Flow { ..flow, from: arc_of[flow.from], to: arc_of[flow.to] }
  }

  claim adds_up(moved, flows, arc_of, arc)
  decreases flows.size

  if flows.size > 0 {
    last = flows.size - 1
    regrouping_adds_up(moved[..last], flows[..last], arc_of, arc)
    partners = range_list(0, arc_of.size)
    sum_differs_at(
      partners,
      flows[last].from,
      at => if arc_of[at] == arc { sent(flows, at) } else { 0 },
      at => if arc_of[at] == arc { sent(flows[..last], at) } else { 0 },
    )
    sum_differs_at(
      partners,
      flows[last].to,
      at => if arc_of[at] == arc { received(flows, at) } else { 0 },
      at => if arc_of[at] == arc { received(flows[..last], at) } else { 0 },
    )
  }
}
