import random
import ./equations { Part, every_solution, random_system }

test "the best solution is found exactly when it beats the values given" {
  var improved = 0
  for seed in 0..5000 {
    system = random_system(seed)
    var rng = random.stream(seed, 1)
    variables = List.filled_by(3, _ => Variable(rng.below(system.ranges.size)))
    goals = variables.map(variable => Goal { variable, to_beat: rng.below(3) })
    solutions = every_solution(system)
    best = solutions
      .map(values => variables.map(each => values[each]))
      .filter(scores => scores > goals.map(goal => goal.to_beat))
      .max()

    found = improve(system, goals, Set.of([variables[0]]), [variables[1]])
    expect found.map(values => variables.map(each => values[each])) == best
    if found is some(values) {
      expect solutions.has(values)
      improved += 1
    }
  }

  expect 500 < improved < 4500
}

// A tableau of other equations stands in for one that rounding errors have ruined.
test "wrong proposals don't lead to a wrong answer" {
  for seed in 0..5000 {
    system = random_system(seed)
    other = random_system(seed + 1)
    if other.ranges.size != system.ranges.size { continue }
    tableau = Tableau.new(other, Set())
    var solver = Solver {
      system,
      preferred: Set(),
      split_first: [],
      tableau,
      ranges: system.ranges,
    }

    if system.ranges.any(range => range.low > range.high) { continue }
    solutions = every_solution(system)
    expect match solver.solve() {
      some(values) => solutions.has(values)
      none => solutions.is_empty()
    }
  }
}
