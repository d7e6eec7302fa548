// Decides when a surplus is sent by way of a trunk instead of by rounds, which only affects the
// speed.

import ./hubs
import ./residual { Residual }
import ./routes { Routes }
import ./trunk

// A trunk only pays if it saves about this many hops.
const many_hops = 1000

const shortest_wait = 8

pub type Lines { wait: Int, rounds_waited: Int }

pub fn Lines.new() -> Lines { Lines { wait: shortest_wait, rounds_waited: 0 } }

// Now and then, sends most of the largest surplus among the senders. The routes have to be up to
// date, and are kept so.
pub fn Lines.end_round(edit self, edit residual: Residual, edit routes: Routes, senders: [Size]) {
  @rounds_waited += 1
  if @rounds_waited < @wait { return }

  // A short surplus is cheap to carry about.
  roots = senders.filter(node => {
    surplus = residual.balances[node]
    surplus.is_positive()
      and surplus.is_long()
      and routes.first_arc(node) is not none
      and not hubs.is_hub(residual, node)
  })

  root = roots.max_by(node => residual.balances[node].score()) else return
  hops_saved = trunk.send_from(edit residual, edit routes, root)
  @wait = if hops_saved >= many_hops { shortest_wait } else { 2 * @wait }
  @rounds_waited = 0
}
