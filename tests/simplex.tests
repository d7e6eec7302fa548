// A plain model of the problem: SPEC.md's rules written as a linear program, and solved by the
// textbook simplex method. It uses nothing of the package's, not even its fractions.

import big { Integer }

// A multiplier is a whole number of sixths, which keeps the program in integers and makes ties and
// loops that break even common.
pub data Link { from: Int, to: Int, capacity: Int, sixths: Int }

// The most that the destination can end up with, as a numerator and a denominator.
pub fn most_delivered(supplies: [Int], links: [Link], destination: Int) -> (Integer, Integer) {
  // A row is a limit, followed by how much each link's flow counts toward it.
  var rows = List<List<Int>>()
  for node, supply in supplies { rows.push(sending_row(node, supply, links)) }
  for at, link in links {
    var row = List.filled(1 + links.size, 0)
    (row[0], row[1 + at]) = (link.capacity, 1)
    rows.push(row)
  }

  // The last row is the goal, which is to stay as far as possible below the destination's limit.
  rows.push(sending_row(destination, supplies[destination], links))

  var table = Table {
    rows: rows.map(row => row.map(Integer.from_int)),
    scale: Integer.from_int(1),
    column_names: List.filled_by(1 + links.size, at => at),
    row_names: List.filled_by(rows.size - 1, at => 1 + links.size + at),
  }

  while table.improving_column() is some(column) { table.pivot(table.tightest_row(column), column) }
  (table.rows[rows.size - 1][0], table.scale.mul_int(6))
}

// What a node sends, less what reaches it, is at most its supply.
fn sending_row(node: Int, supply: Int, links: [Link]) -> List<Int> {
  [6 * supply] + links.map(link => 6 * Int(link.from == node) - link.sixths * Int(link.to == node))
}

// Each cell stands for itself divided by `scale`. The names number the variables, and choosing the
// lowest (Bland's rule) keeps the method from going in circles.
data Table {
  rows: List<List<Integer>>,
  scale: Integer,
  column_names: List<Int>,
  row_names: List<Int>,
}

fn Table.improving_column(self) -> Int? {
  goal = @rows[@rows.size - 1]
  columns = List.filled_by(goal.size - 1, at => at + 1).filter(column => goal[column].negative)
  columns.min_by(column => @column_names[column])
}

fn Table.tightest_row(self, column: Int) -> Int {
  var limiting = List.filled_by(@rows.size - 1, at => at).filter(at => @rows[at][column].sign() > 0)
  limiting.sort_with((a, b) => {
    order = @rows[a][0].mul(@rows[b][column]).compare(@rows[b][0].mul(@rows[a][column]))
    order < 0 or (order == 0 and @row_names[a] < @row_names[b])
  })

  limiting[0]
}

fn Table.pivot(edit self, pivot_at: Int, column: Int) {
  pivot_row = copy @rows[pivot_at]
  for at, edit row in @rows {
    if at == pivot_at { continue }
    factor = copy row[column]
    for place, edit cell in row {
      scaled = cell.mul(pivot_row[column]).sub(factor.mul(pivot_row[place]))
      cell = (scaled.div_rem_truncated(@scale) else panic("a pivot is positive")).quotient
    }

    row[column] = factor.neg()
  }

  @rows[pivot_at][column] = replace(edit @scale, pivot_row[column])
  swap(edit @row_names[pivot_at], edit @column_names[column])
}

test "the model solves a loop that was worked by hand" {
  links = [
    Link { from: 0, to: 1, capacity: 10, sixths: 12 },
    Link { from: 1, to: 0, capacity: 9, sixths: 4 },
  ]
  (numerator, denominator) = most_delivered([0, 1], links, 1)
  expect numerator == denominator.mul_int(4)
}
