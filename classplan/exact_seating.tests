import ./center { Center }
import ./model { Seats, Standing, best_standing, is_allowed, standing }
import ./random_centers { uniform_center, varied_center }
import ./random_promises { Case, tight_case, with_promises }
import ./samples { range_of }
import ./staffing { Staffing }

// Tries every set of classes that can be taught, starting from a roster with nobody in it.
fn standing_found(case: Case) -> Standing {
  term = Term.new(case.center, case.promised)
  staffing = Staffing.new(case.center)
  var offers: List<List<ClassId>> = [[]], best = Roster.new(term, [])
  for class in 0..term.classes.size { offers += offers.map(smaller => smaller + [class]) }
  for offer in offers.filter(each => staffing.can_teach(each)) {
    seats = seats_that_beat(best, offer) else continue
    best = Roster.new(term, offer)
    for seat in seats { best.put_back(seat.learner, seat.class) }
  }

  seats: Seats =
    case.center.learners.map(learner => Int(try best.class_of[try term.queue.find(learner)]))
  expect is_allowed(case.center, seats)
  standing(case.center, case.promised, seats)
}

test "the best seating of each set of classes leads to the best of all plans" {
  set_time_limit(120s)
  is_tight = each(true, false)
  for seed in range_of(1000) {
    case = if is_tight {
      tight_case(seed)
    } else {
      with_promises(varied_center(seed, 5, 8), :scattered, seed)
    }

    best = best_standing(case.center, case.promised, []) else panic("an empty plan is allowed")
    expect standing_found(case) == best
  }
}

test "it does so too where many learners could take each other's seats" {
  set_time_limit(120s)
  has_promises = each(false, true)
  for seed in range_of(200) {
    var case = with_promises(uniform_center(seed, 7), :scattered, seed)
    if not has_promises { case.promised.clear() }
    expect standing_found(case) == best_standing(case.center, case.promised, [])
  }
}
