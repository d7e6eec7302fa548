import system { FakeLog, FakeStdout }

const expected = """
  Power: the city gets 599/5 MW
    dam -> hub: 50 in, 48 out
    wind -> hub: 40 in, 36 out
    hub -> city: 84 in, 399/5 out
    dam -> city: 50 in, 40 out
    an extra unit at dam is worth 4/5
    an extra unit at wind is worth 3/4
    an extra unit at hub is worth 5/6
    an extra unit at city is worth 1
  Trades: the profit is 8 dollars
    dollars -> euros: 1000 in, 900 out
    euros -> pounds: 900 in, 720 out
    pounds -> dollars: 720 in, 1008 out
    the loop dollars, euros, pounds multiplies by 126/125
    an extra unit at dollars is worth 1
    an extra unit at euros is worth 10/9
    an extra unit at pounds is worth 7/5
  A demand of 92: 7400 in cash is left
    cash -> water: 600 in, 60 out
    cash -> gas: 2000 in, 40 out
    water -> city: 60 in, 54 out
    gas -> city: 40 in, 38 out
    an extra unit at cash is worth 1
    an extra unit at water is worth 900/19
    an extra unit at gas is worth 50
    an extra unit at city is worth 1000/19
  A demand of 300: only 1163/1500 of the commitments can be kept

  """

test "the demo prints each result" {
  var stdout = FakeStdout.new()
  code = with Console = edit stdout, Log = FakeLog.new() { main() }
  expect code == 0
  expect stdout.out.utf8_lossy() == expected
}
