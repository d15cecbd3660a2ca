// The exact search. It finds the best of all plans, by seating every set of classes that has a
// chance exactly. It only skips a set that would lose even if childcare weren't scarce, since
// without children the placing is exact, one that can't keep enough promises, or one whose shape
// has no chance.
import ../bounds { might_beat, might_win_last_tie, most_kept }
import ../placing/topping_up
import ../roster { Roster }
import ../staffing { Staffing }
import ../term { ClassId, Term }
import ./exact_seating
import ./shapes { Shapes }

type Search {
  term: read Term,
  ample: Term,  // The same, with no family competing for childcare.
  shapes: Shapes,
  staffing: Staffing,
  best: Roster,
}

// Returns the best roster of any set of these classes, or `good` if none is better.
pub fn best_roster(
  term: Term,
  staffing: Staffing,
  classes: [ClassId],
  take good: Roster,
) -> Roster {
  from term, good

  var search = Search {
    term,
    ample: term.with_ample_childcare(),
    shapes: Shapes.new(term),
    staffing,
    best: good,
  }

  search.visit([], classes)
  search.best
}

// Tries each set that has all of `chosen`, and any of `undecided`.
fn Search.visit(edit self, chosen: [ClassId], undecided: [ClassId]) {
  offer = chosen + undecided
  if not might_beat(@ample, offer, chosen.size, @best)
      and not might_win_last_tie(@ample, offer, chosen.size, @best) {
    return
  }

  if @term.has_promises() and most_kept(@term, offer) < @best.kept().size { return }

  class = undecided.first() else return @consider(chosen.sorted())

  widened = chosen + [class]
  if @staffing.can_teach(widened) and topping_up.can_meet_minimums(@ample, widened) {
    @visit(widened, undecided[1..])
  }

  @visit(chosen, undecided[1..])
}

// Filling by trial can miss an arrangement of the families that frees childcare, so the seating has
// to be exact.
fn Search.consider(edit self, offer: [ClassId]) {
  goal = @shapes.winning_goal(@best, offer) else return
  seats = exact_seating.seats_that_beat(@best, offer, unbeatable: goal) else return
  @shapes.forget_wins()
  @best = Roster.new(@term, offer)
  for seat in seats { @best.seat(seat.learner, seat.class) }
}
