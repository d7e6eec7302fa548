// A plain model of the problem: SPEC.md's rules written as a linear program, and solved by the
// textbook simplex method. It uses nothing of the package's, not even its fractions.

import big { Integer }

// Every number is a count of parts, and `whole` of them make 1. That keeps the program in integers.
pub data Problem {
  whole: Integer,
  supplies: List<Integer>,
  demands: List<Integer>,
  links: List<Link>,
  destination: Int,
}

pub data Link {
  from: Int,
  to: Int,
  // None is no limit.
  capacity: Integer?,
  multiplier: Integer,
  least: Integer = Integer.from_int(0),
}

// The greatest share of the commitments that can be kept, up to 1, and the most that the
// destination can then end up with. Each is a numerator and a denominator, and there may be no
// most.
pub data Answer { share: (Integer, Integer), delivered: (Integer, Integer)? }

pub fn solve(problem: Problem) -> Answer {
  // A row is a limit, followed by how much the share and each link's flow count toward it.
  links = problem.links
  (zero, one) = (Integer.from_int(0), Integer.from_int(1))
  var rows = List.filled_by(problem.supplies.size, node => {
    [problem.supplies[node], problem.demands[node]] + sent_from(problem, node)
  })

  for at, link in links {
    if link.capacity is some(capacity) {
      rows.push([capacity, zero] + only_at(links.size, at, problem.whole))
    }

    if link.least.is_zero() { continue }
    rows.push([zero, link.least] + only_at(links.size, at, problem.whole.neg()))
  }

  rows.push([one, one] + List.filled(links.size, zero))

  // The last two rows are goals, each to stay as far as possible below its limit. The share comes
  // first, and then what the destination sends.
  limits = rows.size
  rows.push([zero, one.neg()] + List.filled(links.size, zero))
  rows.push([problem.supplies[problem.destination], zero] + sent_from(problem, problem.destination))

  var table = Table {
    rows,
    scale: one,
    column_names: List.filled_by(2 + links.size, at => at),
    row_names: List.filled_by(limits, at => 2 + links.size + at),
  }

  var has_most = true
  while table.improving_column() is some(column) {
    if table.tightest_row(column) is some(row) {
      table.pivot(row, column)
    } else {
      // Nothing limits the second goal, so only the share is left to find.
      has_most = false
      table.rows[limits + 1] = List.filled(2 + links.size, zero)
    }
  }

  Answer {
    share: (table.rows[limits][0], table.scale),
    delivered: if has_most {
      (table.rows[limits + 1][0], table.scale.mul(problem.whole))
    } else {
      none
    },
  }
}

// How each link counts toward what a node sends, less what reaches it.
fn sent_from(problem: Problem, node: Int) -> List<Integer> {
  problem.links.map(link => {
    problem.whole.mul_int(Int(link.from == node)).sub(link.multiplier.mul_int(Int(link.to == node)))
  })
}

fn only_at(size: Size, at: Int, cell: Integer) -> List<Integer> {
  List.filled_by(size, place => cell.mul_int(Int(place == at)))
}

// Each cell stands for itself divided by `scale`. The names number the variables, and choosing the
// lowest (Bland's rule) keeps the method from going in circles.
data Table {
  rows: List<List<Integer>>,
  scale: Integer,
  column_names: List<Int>,
  row_names: List<Int>,
}

fn Table.improving_column(self) -> Int? {
  (first, second) = (@rows[@rows.size - 2], @rows[@rows.size - 1])
  columns = List.filled_by(first.size - 1, at => at + 1).filter(column => {
    first[column].negative or (first[column].is_zero() and second[column].negative)
  })

  columns.min_by(column => @column_names[column])
}

fn Table.tightest_row(self, column: Int) -> Int? {
  var limiting = List.filled_by(@rows.size - 2, at => at).filter(at => @rows[at][column].sign() > 0)
  limiting.sort_with((a, b) => {
    order = @rows[a][0].mul(@rows[b][column]).compare(@rows[b][0].mul(@rows[a][column]))
    order < 0 or (order == 0 and @row_names[a] < @row_names[b])
  })

  limiting.first()
}

fn Table.pivot(edit self, pivot_at: Int, column: Int) {
  pivot_row = copy @rows[pivot_at]
  for at, edit row in @rows {
    if at == pivot_at { continue }
    factor = copy row[column]
    for place, edit cell in row {
      scaled = cell.mul(pivot_row[column]).sub(factor.mul(pivot_row[place]))
      cell = (scaled.div_rem_truncated(@scale) else panic("a pivot is positive")).quotient
    }

    row[column] = factor.neg()
  }

  @rows[pivot_at][column] = replace(edit @scale, pivot_row[column])
  swap(edit @row_names[pivot_at], edit @column_names[column])
}

test "the model solves a loop that was worked by hand" {
  answer = solve(Problem {
    whole: Integer.from_int(6),
    supplies: [Integer.from_int(0), Integer.from_int(6)],
    demands: [Integer.from_int(0), Integer.from_int(0)],
    links: [
      Link { from: 0, to: 1, capacity: Integer.from_int(60), multiplier: Integer.from_int(12) },
      Link { from: 1, to: 0, capacity: Integer.from_int(54), multiplier: Integer.from_int(4) },
    ],
    destination: 1,
  })

  expect answer.delivered is some((top, bottom)) and top == bottom.mul_int(4)
}

test "the model finds a share that was worked by hand" {
  // Of a supply of 6, the demand would take 8 and the least amount 2.
  (zero, two, four) = (Integer.from_int(0), Integer.from_int(2), Integer.from_int(4))
  answer = solve(Problem {
    whole: two,
    supplies: [Integer.from_int(12), zero],
    demands: [zero, Integer.from_int(8)],
    links: [
      Link { from: 0, to: 1, capacity: Integer.from_int(18), multiplier: Integer.from_int(1) },
      Link { from: 0, to: 1, capacity: four, multiplier: zero, least: four },
    ],
    destination: 1,
  })

  expect answer.share.0.mul_int(5) == answer.share.1.mul_int(3)
}
