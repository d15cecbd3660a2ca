import random
import ./equations { Part, every_solution, random_system }

test "the best solution is found exactly when it beats the values given" {
  var improved = 0
  for seed in 0..5000 {
    system = random_system(seed)
    var rng = random.stream(seed, 1)
    variables = List.filled_by(3, _ => Variable(rng.below(system.ranges.size)))
    goals = variables.map(variable => Goal { variable, to_beat: rng.below(3) })
    solutions = every_solution(system)
    best = solutions
      .map(values => variables.map(each => values[each]))
      .filter(scores => scores > goals.map(goal => goal.to_beat))
      .max()

    found = improve(system, goals, [variables[1]])
    expect found.map(values => variables.map(each => values[each])) == best
    winning = winning_goal(system, goals, [variables[1]])
    expect (winning is none) == (best is none)
    if found is some(values) {
      expect solutions.has(values)
      expect winning == goals.find_where(goal => values[goal.variable] > goal.to_beat)
      expect improve(system, goals, [], unbeatable: try winning)
          .map(other => variables.map(each => other[each]))
        == best
      improved += 1
    }
  }

  expect 500 < improved < 4500
}

// A tableau of other equations stands in for one that rounding errors have ruined.
test "wrong proposals don't winning to a wrong answer" {
  for seed in 0..5000 {
    system = random_system(seed)
    other = random_system(seed + 1)
    if other.ranges.size != system.ranges.size { continue }
    if system.ranges.any(range => range.low > range.high) { continue }
    var solver = Solver.new(system, [], [])
    solver.tableau = Tableau.new(other, [])
    solutions = every_solution(system)
    expect match solver.solve_with(0, least: 0) {
      :found(values) => solutions.has(values)
      :dead_end(_) => solutions.is_empty()
      :out_of_steps => false
    }
  }
}

// The first 60 unknowns are each a fraction until they're split, and any split will do. Trying them
// all before finding that twice the last can't be 1 would take 2^60 steps.
test "splits that have nothing to do with a dead end aren't all tried" {
  var system = System.new(), harmless = List<Variable>()
  for _ in 0..60 {
    variable = system.unknown(1)
    total =
      system.total([Part { variable, factor: 4 }, Part { variable: system.unknown(2), factor: 1 }])
    system.at_least(total, 1)
    system.at_most(total, 5)
    harmless.push(variable)
  }

  doubled = system.total([Part { variable: system.unknown(1), factor: 2 }])
  system.at_most(doubled, 1)
  expect improve(system, [Goal { variable: doubled, to_beat: 1 }], harmless) is none
}
