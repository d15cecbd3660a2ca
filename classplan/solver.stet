// Finds the best solution of a system in whole numbers, by branch and bound. It only accepts a
// solution, or gives up on some ranges, once that has been checked exactly.
import ./equations { Range, System, Variable, is_solution, rules_out }
import ./simplex { Tableau, tolerance }

// A variable to make as large as possible, and the value that it has to be compared with.
pub data Goal { variable: Variable, to_beat: Int }

type Solver {
  system: read System,
  preferred: Set<Variable>,
  split_first: List<Variable>,
  tableau: Tableau,
  ranges: List<Range>,
}

// Returns the solution that does best on the first goal, then on the second, and so on, unless it's
// no better than the values to beat. The other parameters only affect the speed, and which of
// several equal solutions is found: it looks first where the `preferred` unknowns are high, and
// first settles the variables in `split_first`, in that order.
pub fn improve(
  system: System,
  goals: [Goal],
  take preferred: Set<Variable>,
  take split_first: List<Variable>,
) -> List<Int>? {
  if system.ranges.any(range => range.low > range.high) { return none }

  tableau = Tableau.new(system, preferred)
  var solver = Solver { system, preferred, split_first, tableau, ranges: system.ranges }
  var best: List<Int>? = none, is_ahead = false
  for goal in goals {
    var least = goal.to_beat
    if best is some(values) and (is_ahead or values[goal.variable] >= least) {
      least = values[goal.variable] + 1
    } else {
      best = none
    }

    while solver.solve_with(goal.variable, Range { low: least, high: Int.max_value() })
        is some(values) {
      least = values[goal.variable] + 1
      best = values
    }

    most = (try best)[goal.variable]
    solver.ranges[goal.variable] = Range { low: most, high: most }
    if most > goal.to_beat { is_ahead = true }
  }

  if is_ahead { best } else { none }
}

// Returns a solution in which a variable is also within these limits, if there is one.
fn Solver.solve_with(edit self, variable: Variable, limits: Range) -> List<Int>? {
  before = @ranges[variable]
  narrowed = Range { low: max(before.low, limits.low), high: min(before.high, limits.high) }
  if narrowed.low > narrowed.high { return none }

  @ranges[variable] = narrowed
  solution = @solve()
  @ranges[variable] = before
  solution
}

fn Solver.solve(edit self) -> List<Int>? {
  equations = @system.equations
  match @tableau.solve(equations, @ranges) {
    :conflict(weights) => if rules_out(equations, @ranges, weights) { return none }
    :point(point) => {
      values = point.map(value => value.round().to_int_clamped())
      if is_solution(equations, @ranges, values) { return values }
      fraction = @split_first.first_where(each => is_fraction(point[each]))
        else point.find_where(value => is_fraction(value))
      if fraction is some(variable) and @is_open(variable) {
        return @split(variable, point[variable])
      }
    }
    :stuck => {}
  }

  // Rounding errors have built up, so this starts afresh, on a smaller problem.
  @tableau = Tableau.new(@system, @preferred)
  lows = @ranges.map(range => range.low)
  variable = @ranges.find_where(range => range.low < range.high) else {
    return if is_solution(equations, @ranges, lows) { lows } else { none }
  }

  @split(variable, F64(lows[variable]))
}

fn is_fraction(value: F64) -> Bool { (value - value.round()).abs() > tolerance }

fn Solver.is_open(self, variable: Variable) -> Bool {
  @ranges[variable].low < @ranges[variable].high
}

// Searches the values of a variable on either side of `near`, with the nearer side first.
fn Solver.split(edit self, variable: Variable, near: F64) -> List<Int>? {
  Range { low, high } = @ranges[variable]
  below = near.floor().to_int_clamped(low, high - 1)
  var halves = [Range { low, high: below }, Range { low: below + 1, high }]
  if near - F64(below) > 0.5 { halves.reverse() }
  @solve_with(variable, halves[0]) else @solve_with(variable, halves[1])
}
