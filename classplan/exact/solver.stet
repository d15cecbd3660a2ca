// Finds the best solution of a system in whole numbers, by branch and bound. It only accepts a
// solution, or gives up on some ranges, once that has been checked exactly.
import ./equations { Range, System, Variable, combine, is_solution, rules_out }
import ./simplex { Tableau, tolerance }

// A variable to make as large as possible, and the value that it has to be compared with.
pub data Goal {
  variable: Variable,
  to_beat: Int,
  // If the variable can't be above 0, then nor can these. It only saves finding that out for each.
  harder: List<Variable> = [],
}

// A search that splits the wrong variables first can take very long. So it starts again after this
// many steps, and then after more each time, with those that it has learned to blame.
const first_allowance = 200

type Solver {
  system: read System,
  goals: List<Variable>,
  tableau: Tableau,
  settled: List<Range>,  // The ranges before any split.
  ranges: List<Range>,
  blame: List<F64>,    // How much each variable has had to do with dead ends.
  allowance: Int = 0,  // How many more steps the search may take before it starts again.
}

// A solution that beats the goal at this position, and matches those before it.
data Lead { goal: Size, values: List<Int> }

type Outcome =
  | found(values: List<Int>)
  // There's no solution, even if only these variables' ranges are split as they are now.
  | dead_end(culprits: Set<Variable>)
  | out_of_steps

// Returns the solution that does best on the first goal, then on the second, and so on, unless it's
// no better than the values to beat. It begins by settling the variables in `split_first`, in that
// order, which only affects the speed and which of several equal solutions is found. The caller
// may know that it can't get ahead on the first `unbeatable` goals, which saves finding that out.
pub fn improve(
  system: System,
  goals: [Goal],
  split_first: [Variable],
  unbeatable: Size = 0,
) -> List<Int>? {
  var solver = Solver.new(system, goals.map(goal => goal.variable), split_first)
  lead = try solver.find_lead(goals, unbeatable)
  var best = lead.values
  for goal in goals[lead.goal..] {
    while solver.solve_with(goal.variable, best[goal.variable] + 1) is :found(values) {
      best = values
    }

    solver.settle(goal, best[goal.variable])
  }

  best
}

// Returns the position of the goal on which `improve` would get ahead, if it would.
pub fn winning_goal(system: System, goals: [Goal], split_first: [Variable]) -> Size? {
  var solver = Solver.new(system, goals.map(goal => goal.variable), split_first)
  solver.find_lead(goals, unbeatable: 0)?.goal
}

fn Solver.new(system: System, take goals: List<Variable>, split_first: [Variable]) -> Solver {
  from system

  var blame = List.filled(system.ranges.size, 0.0)
  for at, variable in split_first { blame[variable] = 1.0 + 1.0 / F64(at + 1) }
  tableau = Tableau.new(system, goals)
  Solver { system, goals, tableau, settled: system.ranges, ranges: system.ranges, blame }
}

// Finds the first goal that can be beaten, and settles those before it at their values to beat. It
// doesn't look for a solution that matches them, since most systems never get ahead anyway.
fn Solver.find_lead(edit self, goals: [Goal], unbeatable: Size) -> Lead? {
  for goal in goals[..unbeatable] { @settle(goal, goal.to_beat) }
  for at in unbeatable..goals.size {
    goal = goals[at]
    match @solve_with(goal.variable, goal.to_beat + 1) {
      :found(values) => return Lead { goal: at, values }
      // The earlier goals can't even be matched.
      :dead_end(culprits) if not culprits.has(goal.variable) => return none
      else => @settle(goal, goal.to_beat)
    }
  }

  none
}

// This may leave a range empty, and then there's no solution.
fn Solver.settle(edit self, goal: Goal, value: Int) {
  Range { low, high } = @settled[goal.variable]
  @settled[goal.variable] = Range { low: max(low, value), high: min(high, value) }
  if value == 0 {
    for variable in goal.harder { @settled[variable].high = 0 }
  }
}

// Looks for a solution in which a variable is at least this, for as many steps as that takes. The
// condition counts as a split, so a dead end says whether it's to blame.
fn Solver.solve_with(edit self, variable: Variable, least: Int) -> Outcome {
  if least > @settled[variable].high { return :dead_end(Set.of([variable])) }
  if @settled.any(range => range.low > range.high) { return :dead_end(Set()) }

  @ranges = @settled
  @ranges[variable].low = max(@settled[variable].low, least)
  var outcome = Outcome.out_of_steps, allowance = first_allowance
  while outcome is :out_of_steps {
    @allowance = allowance
    outcome = @search()
    allowance *= 3
  }

  outcome
}

fn Solver.search(edit self) -> Outcome {
  if @allowance == 0 { return :out_of_steps }
  @allowance -= 1

  equations = @system.equations
  match @tableau.solve(equations, @ranges) {
    :conflict(weights) => {
      factors = combine(equations, weights, @ranges.size)
      if rules_out(factors, @ranges) { return :dead_end(@blame_for(factors)) }
    }
    :point(point) => {
      values = point.map(value => value.round().to_int_clamped())
      if is_solution(equations, @ranges, values) { return :found(values) }
      fractions = @variables_where(each => is_fraction(point[each]) and @is_open(each))
      if fractions.max_by(each => @blame[each]) is some(variable) {
        return @split(variable, point[variable])
      }
    }
    :stuck => {}
  }

  // Rounding errors have built up, so this starts afresh, on a smaller problem.
  @tableau = Tableau.new(@system, @goals)
  lows = @ranges.map(range => range.low)
  variable = @ranges.find_where(range => range.low < range.high) else {
    if is_solution(equations, @ranges, lows) { return :found(lows) }
    return :dead_end(Set.of(@variables_where(_ => true)))
  }

  @split(variable, F64(lows[variable]))
}

fn Solver.variables_where(self, is_wanted: fn(Variable) -> Bool) -> List<Variable> {
  List.filled_by(@ranges.size, at => Variable(at)).filter(is_wanted)
}

// Returns the variables whose splits these factors need in order to rule out the ranges, and blames
// them.
fn Solver.blame_for(edit self, factors: [i128]) -> Set<Variable> {
  var wider = copy @ranges, culprits = Set<Variable>()
  for variable in @variables_where(each => @ranges[each] != @settled[each])
      .sorted_by(each => @blame[each]) {
    wider[variable] = @settled[variable]
    if rules_out(factors, wider) { continue }
    wider[variable] = @ranges[variable]
    _ = culprits.add(variable)
  }

  for variable in culprits { @blame[variable] += 1.0 / F64(culprits.size) }
  culprits
}

fn is_fraction(value: F64) -> Bool { (value - value.round()).abs() > tolerance }

fn Solver.is_open(self, variable: Variable) -> Bool {
  @ranges[variable].low < @ranges[variable].high
}

// Searches the values of a variable on either side of `near`, with the nearer side first. If that's
// a dead end for other reasons, so is the other side.
fn Solver.split(edit self, variable: Variable, near: F64) -> Outcome {
  whole = @ranges[variable]
  below = near.floor().to_int_clamped(whole.low, whole.high - 1)
  var halves = [Range { ..whole, high: below }, Range { ..whole, low: below + 1 }]
  if near - F64(below) > 0.5 { halves.reverse() }

  var of_both = Set<Variable>()
  for half in halves {
    @ranges[variable] = half
    outcome = @search()
    @ranges[variable] = whole
    :dead_end(culprits) = outcome else return outcome
    if not culprits.has(variable) { return outcome }
    of_both.add_all(culprits)
  }

  :dead_end(of_both)
}
