// A round fills at most one arc of each node, so a hub with thousands would need as many rounds.
// Now and then, hubs hold their surplus instead, and send it by a search that fills arc after arc.
// This module decides when, which only affects the speed.

import ./outward { Search }
import ./residual { Residual }
import ./routes { Routes }
import ./schedule { Schedule }

// A search uses exact yields where a round uses scores, so it can cost as much as dozens of rounds.
// It only pays if it sends about this many times, and a node with fewer arcs isn't a hub.
const many = 32

pub fn is_hub(residual: Residual, node: Size) -> Bool { residual.arcs_from[node].size >= many }

pub type Hubs { schedule: Schedule, holding: Set<Size> }

pub fn Hubs.new() -> Hubs { Hubs { schedule: Schedule(), holding: Set() } }

// Returns true if the node is to keep its surplus until the round ends.
pub fn Hubs.hold(edit self, residual: Residual, node: Size) -> Bool {
  if not @schedule.is_due() or not is_hub(residual, node) { return false }

  @holding.add(node)
  true
}

// Sends what the hubs hold, and returns the nodes that may now be cut off or have more to send.
pub fn Hubs.end_round(edit self, edit residual: Residual, edit routes: Routes) -> Set<Size> {
  @schedule.count_round()
  if @holding.is_empty() { return Set() }

  // The first search has the whole network to itself, so it goes to the largest surplus.
  var hubs = replace(edit @holding, Set()).keys()
  hubs.sort_with((a, b) => residual.balances[a].exceeds(residual.balances[b]))

  var search = Search(), most_sends = 0
  for hub in hubs {
    most_sends = max(most_sends, search.send_from(edit residual, edit routes, hub))
  }

  // In a dense network every node is a hub and few searches pay, so those get ever rarer.
  @schedule.restart(has_paid: most_sends >= many)
  search.unsettled
}
