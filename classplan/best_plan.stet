// The usual search can miss the best plan when families compete for childcare. This makes sure that
// promised learners never pay for that, by seating every set of classes exactly.
import ./choosing
import ./exact_seating { Aim }
import ./keeping
import ./placing
import ./roster { Roster }
import ./staffing { Staffing }
import ./term { ClassId, Term }

type Search {
  term: read Term,
  ample: Term,  // The same, with no family competing for childcare.
  staffing: Staffing,
  aim: Aim,
  best: Roster,
}

// Returns `good` if no roster does better for promised learners, or else the best of all rosters.
pub fn best_for_promises(term: Term, staffing: Staffing, take good: Roster) -> Roster {
  from term, good

  classes = choosing.promising_classes(term, staffing)
  ample = term.with_ample_childcare()
  var search = Search { term, ample, staffing, aim: :promised_learners, best: good }
  search.visit([], classes)
  if not choosing.is_better(search.best, good) { return good }

  search.aim = :everyone
  search.visit([], classes)
  placing.resume(term, search.best.seats_from(0))
}

// Tries each set that has all of `chosen`, and any of `undecided`.
fn Search.visit(edit self, chosen: [ClassId], undecided: [ClassId]) {
  if not @has_a_chance(chosen, undecided) { return }

  class = undecided.first() else {
    if exact_seating.improve(@term, chosen.sorted(), @aim, @best) is some(roster) { @best = roster }
    return
  }

  widened = chosen + [class]
  if @staffing.can_teach(widened) and placing.can_meet_minimums(@ample, widened) {
    @visit(widened, undecided[1..])
  }

  @visit(chosen, undecided[1..])
}

fn Search.has_a_chance(self, chosen: [ClassId], undecided: [ClassId]) -> Bool {
  offer = chosen + undecided
  keeping.most_kept(@term, offer) >= @best.kept().size and match @aim {
    :promised_learners =>
      choosing.lead_by_priority(@ample, offer, @best, @term.promised_class.size) > 0
    :everyone => choosing.might_beat(@ample, offer, chosen.size, @best)
  }
}
