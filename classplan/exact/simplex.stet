// Solves equations as if their variables could be fractions, by the dual simplex method. It works
// in floating point, so its answers are only proposals.
import random
import ./equations { Equation, Range, System, Variable }

// A number that's nearer to 0 than this is taken for a rounding error.
pub const tolerance = 0.000_001

// A factor that's nearer to 0 than this isn't even passed on.
const noise = 0.000_000_000_1

// This is far more than a solution needs, so it only stops a search that's going round in circles.
const max_pivots_per_variable = 20

// What raising the first goal gains, and the share of that which each next goal keeps. The true
// order of goals needs more digits than a float has, so these only steer toward it, and the solver
// settles it exactly. The 200th goal is still worth over 20, where each free variable costs 1 to 2.
// Other values would change the speed, and which of several equally good plans is found.
const first_goal_worth = 10_000.0
const next_goal_share = 0.97

// A conflict's weights are scaled up to this before they're rounded. That loses far less than the
// tolerance, and leaves room in an i128 for the exact check to multiply them and add them up.
const largest_weight = 1 << 40

// How many sums are kept side by side.
const lanes = 16

// The equations, rearranged so that each basic variable is a sum of the free ones. That holds
// whatever the ranges are, so each search can begin where the last one ended.
pub type Tableau {
  basic: List<Variable>,
  free: List<Variable>,
  rows: List<List<F64>>,  // For each basic variable, the factor of each free one.
  gains: List<F64>,       // How much is gained by raising each free variable.
}

pub type Proposal =
  | point(values: List<F64>)
  | conflict(weights: List<Int>)  // For `equations.combine`.
  | stuck

// Its solutions tend to be high on the goals, and most of all on the first ones.
pub fn Tableau.new(system: System, goals: [Variable]) -> Tableau {
  basic = system.equations.map(equation => equation.total)
  totals = Set.of(basic)
  free = List.filled_by(system.ranges.size, at => Variable(at)).filter(each => not totals.has(each))

  var columns = List.filled(system.ranges.size, 0)
  for column, variable in free { columns[variable] = column }
  rows = system.equations.map(equation => {
    var row = List.filled(free.size, 0.0)
    for part in equation.parts { row[columns[part.variable]] += F64(part.factor) }
    row
  })

  // Equal gains would let the search go round in circles.
  var rng = random.new(0)
  var gains = free.map(_ => -1.0 - rng.float()), worth = first_goal_worth
  for goal in goals {
    if basic.find(goal) is some(row) {
      for column, factor in rows[row] { gains[column] += worth * factor }
    } else {
      gains[columns[goal]] += worth
    }

    worth *= next_goal_share
  }

  Tableau { basic, free, rows, gains }
}

// Each free variable is at one end of its range. One basic variable at a time is brought into its
// own, by changing the free ones that lose the least.
pub fn Tableau.solve(edit self, equations: [Equation], ranges: [Range]) -> Proposal {
  var values = @best_values(ranges)
  for _ in 0..max_pivots_per_variable * (ranges.size + 1) {
    row = @worst_row(values, ranges) else return :point(values)
    error = excess(values[@basic[row]], ranges[@basic[row]])
    if not @mend(row, error, edit values, ranges) {
      return :conflict(@weights(equations, row, error))
    }
  }

  :stuck
}

// Returns the row whose basic variable is furthest out of its range, if any is. The distance is
// measured in the free variables, which takes far fewer pivots than comparing the errors does.
fn Tableau.worst_row(self, values: [F64], ranges: [Range]) -> Size? {
  var worst: Size? = none, furthest = 0.0
  for row, variable in @basic {
    error = excess(values[variable], ranges[variable])
    if error.abs() < tolerance { continue }
    distance = error * error / (1.0 + sum_of_squares(@rows[row]))
    if distance > furthest {
      worst = row
      furthest = distance
    }
  }

  worst
}

// Adding them up one after another took a third of a search's time.
simd fn sum_of_squares(row: [F64]) -> F64 {
  var sums = [0.0; lanes], at = 0
  while at + lanes <= row.size {
    for lane in 0..lanes { sums[lane] += row[at + lane] * row[at + lane] }
    at += lanes
  }

  sums.sum() + row[at..].sum(factor => factor * factor)
}

// Takes free variables to the other ends of their ranges until a row's error is gone, or returns
// false if that isn't enough. The last may stop on the way, so it becomes the row's basic variable.
fn Tableau.mend(edit self, row: Size, error: F64, edit values: [F64], ranges: [Range]) -> Bool {
  var changes = List<(F64, Size, F64)>()
  for column, factor in @rows[row] {
    if factor.abs() < tolerance { continue }
    range = ranges[@free[column]]
    change = F64(if factor * error < 0.0 { range.high } else { range.low }) - values[@free[column]]
    if change != 0.0 {
      changes.push(((@gains[column] / factor).abs(), column, change))
    }
  }

  var left = error
  for (_, column, change) in changes.sorted_by(each => each.0) {
    factor = @rows[row][column]
    is_enough = (factor * change).abs() > left.abs() - tolerance
    step = if is_enough { -left / factor } else { change }
    left += factor * step
    values[@free[column]] += step
    for at, variable in @basic { values[variable] += @rows[at][column] * step }
    if is_enough {
      values[@basic[row]] = values[@basic[row]].round()
      @pivot(row, column)
      return true
    }
  }

  false
}

// Returns how far a value is above its range, which is negative if it's below.
fn excess(value: F64, range: Range) -> F64 {
  max(value - F64(range.high), 0.0) + min(value - F64(range.low), 0.0)
}

// Returns the values that gain the most, if the basic variables needn't be within their ranges.
fn Tableau.best_values(self, ranges: [Range]) -> List<F64> {
  var values = List.filled(ranges.size, 0.0), nonzero = List<(Size, F64)>()
  for column, variable in @free {
    value = if @gains[column] > 0.0 { ranges[variable].high } else { ranges[variable].low }
    values[variable] = F64(value)
    if value != 0 { nonzero.push((column, F64(value))) }
  }

  for at, row in @rows {
    values[@basic[at]] = nonzero.sum(((column, value)) => row[column] * value)
  }

  values
}

// Makes a row's basic variable free, and a column's free one basic.
fn Tableau.pivot(edit self, row: Size, column: Size) {
  factor = @rows[row][column]
  var solved = @rows[row].map(each => if each.abs() < noise { 0.0 } else { -each / factor })
  solved[column] = 1.0 / factor
  for edit other in @rows { substitute(edit other, column, solved) }
  substitute(edit @gains, column, solved)
  @rows[row] = solved
  swap(edit @basic[row], edit @free[column])
}

fn substitute(edit row: [F64], column: Size, solved: [F64]) {
  require row.size == solved.size

  factor = replace(edit row[column], 0.0)
  if factor.abs() < noise { return }
  for at in 0..row.size { row[at] += factor * solved[at] }
}

// Returns the multiple of each equation that makes up a row, scaled to whole numbers. A total is in
// just one equation, so its factor in the row gives that equation's weight.
fn Tableau.weights(self, equations: [Equation], row: Size, error: F64) -> List<Int> {
  var factors = List.filled(@basic.size + @free.size, 0.0)
  factors[@basic[row]] = -1.0
  for column, variable in @free { factors[variable] = @rows[row][column] }

  largest = factors.max_by(each => each.abs()) else panic("a row has a variable")
  scale = error.sign() * F64(largest_weight) / largest.abs()
  equations.map(equation => (factors[equation.total] * scale).to_int_clamped())
}
