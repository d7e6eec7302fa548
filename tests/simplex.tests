// A plain model of the problem: SPEC.md's rules written as a linear program, and solved by the
// textbook simplex method. It uses nothing of the package's, not even its fractions.

import big { Integer }

// Every number is a count of parts, and `whole` of them make 1. That keeps the program in integers.
pub data Problem { whole: Integer, supplies: List<Integer>, links: List<Link>, destination: Int }

pub data Link { from: Int, to: Int, capacity: Integer, multiplier: Integer }

// The most that the destination can end up with, as a numerator and a denominator.
pub fn most_delivered(problem: Problem) -> (Integer, Integer) {
  // A row is a limit, followed by how much each link's flow counts toward it.
  links = problem.links
  var rows = List.filled_by(problem.supplies.size, node => sending_row(problem, node))
  for at, link in links {
    var row = List.filled(1 + links.size, Integer.from_int(0))
    (row[0], row[1 + at]) = (link.capacity, problem.whole)
    rows.push(row)
  }

  // The last row is the goal, which is to stay as far as possible below the destination's limit.
  rows.push(sending_row(problem, problem.destination))

  var table = Table {
    rows,
    scale: Integer.from_int(1),
    column_names: List.filled_by(1 + links.size, at => at),
    row_names: List.filled_by(rows.size - 1, at => 1 + links.size + at),
  }

  while table.improving_column() is some(column) { table.pivot(table.tightest_row(column), column) }
  (table.rows[rows.size - 1][0], table.scale.mul(problem.whole))
}

// What a node sends, less what reaches it, is at most its supply.
fn sending_row(problem: Problem, node: Int) -> List<Integer> {
  [problem.supplies[node]] + problem.links.map(link => {
    problem.whole.mul_int(Int(link.from == node)).sub(link.multiplier.mul_int(Int(link.to == node)))
  })
}

// Each cell stands for itself divided by `scale`. The names number the variables, and choosing the
// lowest (Bland's rule) keeps the method from going in circles.
data Table {
  rows: List<List<Integer>>,
  scale: Integer,
  column_names: List<Int>,
  row_names: List<Int>,
}

fn Table.improving_column(self) -> Int? {
  goal = @rows[@rows.size - 1]
  columns = List.filled_by(goal.size - 1, at => at + 1).filter(column => goal[column].negative)
  columns.min_by(column => @column_names[column])
}

fn Table.tightest_row(self, column: Int) -> Int {
  var limiting = List.filled_by(@rows.size - 1, at => at).filter(at => @rows[at][column].sign() > 0)
  limiting.sort_with((a, b) => {
    order = @rows[a][0].mul(@rows[b][column]).compare(@rows[b][0].mul(@rows[a][column]))
    order < 0 or (order == 0 and @row_names[a] < @row_names[b])
  })

  limiting[0]
}

fn Table.pivot(edit self, pivot_at: Int, column: Int) {
  pivot_row = copy @rows[pivot_at]
  for at, edit row in @rows {
    if at == pivot_at { continue }
    factor = copy row[column]
    for place, edit cell in row {
      scaled = cell.mul(pivot_row[column]).sub(factor.mul(pivot_row[place]))
      cell = (scaled.div_rem_truncated(@scale) else panic("a pivot is positive")).quotient
    }

    row[column] = factor.neg()
  }

  @rows[pivot_at][column] = replace(edit @scale, pivot_row[column])
  swap(edit @row_names[pivot_at], edit @column_names[column])
}

test "the model solves a loop that was worked by hand" {
  (numerator, denominator) = most_delivered(Problem {
    whole: Integer.from_int(6),
    supplies: [Integer.from_int(0), Integer.from_int(6)],
    links: [
      Link { from: 0, to: 1, capacity: Integer.from_int(60), multiplier: Integer.from_int(12) },
      Link { from: 1, to: 0, capacity: Integer.from_int(54), multiplier: Integer.from_int(4) },
    ],
    destination: 1,
  })

  expect numerator == denominator.mul_int(4)
}
