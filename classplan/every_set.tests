// The search usually starts from a roster that's already the best, which would hide a set that it
// wrongly skips. So these tests start from one with nobody in it.
import ./center { Center }
import ./model { Seats, Standing, best_standing, is_allowed, standing }
import ./random_centers { uniform_center }
import ./random_promises { Case, with_promises }
import ./samples { range_of }

// A few promises leave most classes alike.
fn uniform_case(seed: Int, learner_count: Int, has_promises: Bool) -> Case {
  var case = with_promises(uniform_center(seed, learner_count), :scattered, seed)
  case.promised.retain((name, _) => has_promises and (seed % 2 == 0 or name == "learner 0"))
  case
}

fn standing_of(case: Case, roster: Roster) -> Standing {
  seats: Seats = case.center.learners.map(learner => {
    Int(try roster.class_of[try roster.term.queue.find(learner)])
  })

  expect is_allowed(case.center, seats)
  standing(case.center, case.promised, seats)
}

fn standing_found(case: Case) -> Standing {
  term = Term.new(case.center, case.promised)
  classes = List.filled_by(term.classes.size, id => ClassId(id))
  standing_of(case, best_roster(term, Staffing.new(case.center), classes, Roster.new(term, [])))
}

// Seats every set of classes that can be taught, and skips none.
fn standing_by_every_set(case: Case) -> Standing {
  term = Term.new(case.center, case.promised)
  staffing = Staffing.new(case.center)
  var offers: List<List<ClassId>> = [[]], best = Roster.new(term, [])
  for class in 0..term.classes.size { offers += offers.map(smaller => smaller + [class]) }
  for offer in offers.filter(each => staffing.can_teach(each)) {
    seats = exact_seating.seats_that_beat(best, offer) else continue
    best = Roster.new(term, offer)
    for seat in seats { best.put_back(seat.learner, seat.class) }
  }

  standing_of(case, best)
}

test "the best of all plans is found where many sets of classes are alike" {
  set_time_limit(120s)
  has_promises = each(false, true)
  misses = range_of(1000).filter(seed => {
    case = uniform_case(seed, learner_count: 6, has_promises)
    standing_found(case) != best_standing(case.center, case.promised, [])
  })

  expect misses == []
}

test "in larger centers like those, no set that's skipped would have been better" {
  set_time_limit(120s)
  has_promises = each(false, true)
  misses = range_of(300).filter(seed => {
    case = uniform_case(seed, learner_count: 20, has_promises)
    standing_found(case) != standing_by_every_set(case)
  })

  expect misses == []
}
