// Says when to try a way of sending that costs more than a round, and may or may not pay. The wait
// doubles after each try that doesn't, so those take a small part of the time.

const shortest_wait = 8

// Both are counts of rounds.
pub type Schedule { wait: Int, waited: Int }

pub fn Schedule.new() -> Schedule { Schedule { wait: shortest_wait, waited: 0 } }

pub fn Schedule.count_round(edit self) { @waited += 1 }

pub fn Schedule.is_due(self) -> Bool { @waited >= @wait }

// Begins the wait for the next try.
pub fn Schedule.restart(edit self, has_paid: Bool) {
  @wait = if has_paid { shortest_wait } else { 2 * @wait }
  @waited = 0
}
