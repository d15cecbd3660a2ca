import random
import ./best_plan { seats_of }
import ./model { Standing, standing }
import ./random_centers { uniform_center, with_urgent }
import ./random_promises { Case, with_promises }
import ./term { ClassId, Term }

// Seats learners at random. Only the classes that get somebody are on offer.
fn random_roster(term: Term, edit rng: random.Rng) -> Roster {
  from term

  var roster = Roster.new(term, []), learners = List.filled_by(term.queue.size, id => LearnerId(id))
  rng.shuffle(edit learners)
  for learner in learners {
    class: ClassId = rng.choice(term.options[learner]) else continue
    if not roster.would_have_care(learner, class) { continue }
    if not roster.is_offered[class] { roster.offer(class) }
    _ = roster.try_seat(learner, class)
  }

  roster
}

fn standing_of(case: Case, roster: Roster) -> Standing {
  standing(case.center, case.promised, seats_of(case.center, roster))
}

test "the order is the model's, and each point sometimes decides" {
  var deciding = Set<Point>()
  for seed in 0..5000 {
    case = with_promises(with_urgent(uniform_center(seed, 6), seed), :scattered, seed)
    term = Term.new(case.center, case.promised)
    var rng = random.stream(seed, 5)
    roster = random_roster(term, edit rng)
    other = random_roster(term, edit rng)
    point = winning_point(roster, other)
    expect (point is not none) == (standing_of(case, roster) < standing_of(case, other))
    if point is some(found) { _ = deciding.add(found) }
  }

  expect deciding == Set.of(Point.all)
}
