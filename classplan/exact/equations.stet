// Equations in whole numbers that each lie in a range, and exact checks of what's said about them.

pub type Variable = Size

// Both ends are included.
pub data Range { low: Int, high: Int }

pub data Part { variable: Variable, factor: Int = 1 }

// The variable `total` equals the sum of the parts, none of which is itself a total.
pub data Equation { total: Variable, parts: List<Part> }

pub type System {
  pub readonly ranges: List<Range> = [],  // One for each variable.
  pub readonly equations: List<Equation> = [],
  totals: Map<List<Part>, Variable> = Map(),
}

pub fn System.new() -> System { System {} }

// Adds a variable that's anything from 0 to `most`.
pub fn System.unknown(edit self, most: Int) -> Variable {
  @ranges.push(Range { low: 0, high: most })
  @ranges.size - 1
}

// Returns a variable that equals this sum of unknowns. Asking again gives the same one.
pub fn System.total(edit self, parts: [Part]) -> Variable {
  if parts is [Part { variable, factor: 1 }] { return variable }
  if @totals.get(parts) is some(known) { return known }

  var range = Range { low: 0, high: 0 }
  for part in parts {
    Range { low, high } = @ranges[part.variable]
    range.low += min(part.factor * low, part.factor * high)
    range.high += max(part.factor * low, part.factor * high)
  }

  total: Variable = @ranges.size
  @ranges.push(range)
  @equations.push(Equation { total, parts })
  @totals[parts] = total
  total
}

pub fn System.at_least(edit self, variable: Variable, low: Int) {
  @ranges[variable].low = max(@ranges[variable].low, low)
}

pub fn System.at_most(edit self, variable: Variable, high: Int) {
  @ranges[variable].high = min(@ranges[variable].high, high)
}

pub fn is_solution(equations: [Equation], ranges: [Range], values: [Int]) -> Bool {
  values.size == ranges.size
    and (every at, range in ranges { range.low <= values[at] <= range.high })
    and equations.all(equation => {
      values[equation.total] == equation.parts.sum(part => part.factor * values[part.variable])
    })
}

// Multiplies each equation by its weight, and adds them up. Returns the factor of each variable in
// a sum that's 0 for every solution.
pub fn combine(equations: [Equation], weights: [Int], variable_count: Size) -> List<i128> {
  var factors = List<i128>.filled(variable_count, 0)
  for at, equation in equations {
    weight: i128 = weights[at]
    if weight == 0 { continue }
    factors[equation.total] -= weight
    for part in equation.parts { factors[part.variable] += weight * part.factor }
  }

  factors
}

// Says whether the sum with these factors is below 0 for any values within the ranges.
pub fn rules_out(factors: [i128], ranges: [Range]) -> Bool {
  var most: i128 = 0
  for at, range in ranges {
    most += max(factors[at] * range.low, factors[at] * range.high)
  }

  most < 0
}
