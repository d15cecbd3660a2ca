import ./equations { Part, combine, random_system, rules_out }

test "a proposal is a point that solves the equations, or weights that rule them out" {
  var conflicts = 0
  for seed in 0..3000 {
    system = random_system(seed)
    var tableau = Tableau.new(system, [0, 3])
    match tableau.solve(system.equations, system.ranges) {
      :point(values) => {
        for at, range in system.ranges { expect excess(values[at], range).abs() < tolerance }
        for equation in system.equations {
          sum = equation.parts.sum(part => F64(part.factor) * values[part.variable])
          expect sum.is_near(values[equation.total], tolerance)
        }
      }
      :conflict(weights) => {
        conflicts += 1
        expect rules_out(combine(system.equations, weights, system.ranges.size), system.ranges)
      }
      :stuck => panic("it's stuck on seed {seed}")
    }
  }

  expect 300 < conflicts < 2700
}

test "the goal is the one that's raised" {
  var system = System.new()
  total = system.total([Part { variable: system.unknown(1) }, Part { variable: system.unknown(1) }])
  system.at_least(total, 1)
  (goal, values) = each((0, [1.0, 0.0, 1.0]), (1, [0.0, 1.0, 1.0]))
  var tableau = Tableau.new(system, [goal])
  expect tableau.solve(system.equations, system.ranges) == :point(values)
}

test "every square is added once, however long the row" {
  size = each(0..50)
  expect sum_of_squares(List.filled_by(size, at => -F64(at + 1)))
    == F64(size * (size + 1) * (2 * size + 1) / 6)
}
