// Decides when a surplus is sent by way of a trunk instead of by rounds, which only affects the
// speed.

import ./hubs
import ./residual { Residual }
import ./routes { Routes }
import ./schedule { Schedule }
import ./trunk

// A trunk only pays if it saves about this many hops.
const many_hops = 1000

pub type Lines { schedule: Schedule }

pub fn Lines.new() -> Lines { Lines { schedule: Schedule() } }

// Now and then, sends most of the largest surplus among the senders. The routes have to be up to
// date, and are kept so.
pub fn Lines.end_round(edit self, edit residual: Residual, edit routes: Routes, senders: [Size]) {
  @schedule.count_round()
  if not @schedule.is_due() { return }

  // A short surplus is cheap to carry about.
  roots = senders.filter(node => {
    surplus = residual.balances[node]
    surplus.is_positive()
      and surplus.is_long()
      and routes.first_arc(node) is not none
      and not hubs.is_hub(residual, node)
  })

  root = roots.max_by(node => residual.balances[node].score()) else return
  hops_saved = trunk.send_from(edit residual, edit routes, root)
  @schedule.restart(has_paid: hops_saved >= many_hops)
}
