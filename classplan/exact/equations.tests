import random
import ../samples { range_of }

// Returns five unknowns of up to 2, and a few sums of them whose ranges are narrowed at random.
pub fn random_system(seed: Int) -> System {
  var rng = random.new(seed), system = System.new()
  unknowns = range_of(5).map(_ => system.unknown(rng.between(1, 2)))
  for _ in 0..rng.below(5) {
    chosen = unknowns.filter(_ => rng.chance(0.6))
    total = system.total(chosen.map(variable => Part { variable, factor: rng.between(-3, 4) }))
    Range { low, high } = system.ranges[total]
    middle = rng.between(low, high)
    system.at_least(total, middle)
    system.at_most(total, middle + rng.below(3))
  }

  system
}

// Tries every value for each of the five unknowns.
pub fn every_solution(system: System) -> List<List<Int>> {
  range_of(243).filter_map(number => {
    var values = range_of(5).map(at => number / 3.pow(at) % 3)
    for equation in system.equations {
      values.push(equation.parts.sum(part => part.factor * values[part.variable]))
    }

    fits = every at, range in system.ranges { range.low <= values[at] <= range.high }
    if fits { values } else { none }
  })
}

test "a total has the range of its parts, and is only added once" {
  var system = System.new()
  parts = [
    Part { variable: system.unknown(2), factor: 3 },
    Part { variable: system.unknown(1), factor: -1 },
  ]
  total = system.total(parts)
  expect system.ranges[total] == Range { low: -1, high: 6 }
  expect system.total(parts) == total and system.total([Part { variable: 1 }]) == 1

  expect is_solution(system.equations, system.ranges, [2, 1, 5])
  expect not is_solution(system.equations, system.ranges, [2, 1, 6])
  system.at_most(total, 4)
  expect not is_solution(system.equations, system.ranges, [2, 1, 5])
}

test "no weights rule out a system that has a solution" {
  var ruled_out = 0
  for seed in 0..6000 {
    system = random_system(seed)
    var rng = random.stream(seed, 1)
    weights = system.equations.map(_ => rng.between(-2, 2))
    if rules_out(combine(system.equations, weights, system.ranges.size), system.ranges) {
      ruled_out += 1
      expect every_solution(system) == []
    }
  }

  expect ruled_out > 50
}
