test "the wait doubles until a try pays, and then starts over" {
  var schedule = Schedule(), waits = List<Int>()
  for has_paid in [false, false, true, true, false] {
    var rounds = 0
    while not schedule.is_due() {
      schedule.count_round()
      rounds += 1
    }

    waits.push(rounds)
    schedule.restart(has_paid)
  }

  expect waits == [8, 16, 32, 8, 8]
}
