// What leaves each edge and what each node ends up with, given what enters the edges. The checks of
// a best flow, a shortfall and an endless gain all rest on these sums. The solver keeps its own.

import ./fraction { Fraction }
import ./network { Edge, NodeId }
import ./rational { Rational }
import ./rules { exact }

pub data Flow { entering: Fraction, leaving: Fraction }

pub spec fn amounts_entering(flows: [Flow]) -> List<Rational> {
  flows.map(flow => flow.entering.value())
}

pub spec fn multiply_exactly(edges: [Edge], flows: [Flow]) -> Bool {
  flows.size <= edges.size and every at, flow in flows {
    flow.leaving.value() == flow.entering.value().times(edges[at].multiplier.value())
  }
}

pub fn flows_from(edges: [Edge], entering: [Fraction]) -> List<Flow> {
  claim result.size == edges.size and multiply_exactly(edges, result)
  claim every at, flow in result { at < entering.size and flow.entering == entering[at] }

  var flows = List<Flow>()
  for at, edge in edges {
    flows.push(Flow { entering: entering[at], leaving: entering[at].mul(edge.multiplier) })
  }

  flows
}

pub fn balances_after(edges: [Edge], supplies: [Fraction], flows: [Flow]) -> List<Fraction> {
  spec entering = amounts_entering(flows)

  proved require flows.size == edges.size and multiply_exactly(edges, flows)
  claim result.size == supplies.size
  claim exact(result) == rules.balances(edges, exact(supplies), entering)

  var balances = copy supplies
  for at, edge in edges {
    invariant exact(balances) == rules.balances(edges, exact(supplies), entering[..at])

    credit(edit balances, edge.from, flows[at].entering.neg())
    credit(edit balances, edge.to, flows[at].leaving)
    prove entering[..at + 1][..at] == entering[..at]
  }

  balances
}

fn credit(edit balances: List<Fraction>, node: NodeId, change: Fraction) {
  claim exact(balances) == rules.credited(exact(old balances), Int(node), change.value())

  balances[Int(node)] = balances[Int(node)].add(change)
}
