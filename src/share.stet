// Finds the greatest share of the commitments that can be kept, by Newton's method. When a share
// can't be kept, the solver gives weights that leave a smaller one, and that one is tried next. No
// weights come up twice, so this ends, and the first share that's kept is the greatest.

import ./fraction { Fraction }
import ./network { Network }
import ./shortfall
import ./solver

// The weights are evidence that no greater share can be kept, and the flow that this one can.
pub data Proposal { weights: List<Fraction>, entering: List<Fraction> }

// The weights have to show that the whole of the commitments can't be kept.
pub fn find_greatest(network: Network, take weights: List<Fraction>) -> Proposal {
  loop {
    share = shortfall.share_left_by(network, weights) else panic("the weights show a debt")
    entering = solver.keep_commitments(scaled(network, share)) catch unpaid {
      weights = unpaid.weights
      continue
    }

    return Proposal { weights, entering }
  }
}

fn scaled(network: Network, share: Fraction) -> Network {
  var smaller = Network()
  {
    for at, supply in network.supplies {
      _ = smaller.add_node(supply, network.demands[at].mul(share))
    }

    for edge in network.edges {
      _ = smaller.add_edge(
        edge.from,
        edge.to,
        edge.capacity,
        edge.multiplier,
        edge.least.mul(share),
      )
    }
  } catch refusal {
    panic("a share is from 0 to 1, but {refusal}")
  }

  smaller
}
