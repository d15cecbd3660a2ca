// Finds the best set of classes, by filling every one that has a chance. It only skips a set that
// would lose even if childcare weren't scarce, since without children the placing is exact, or one
// that can't keep enough promises. With promises, it finds the best of all plans.
import ./choosing { is_better, lead_by_priority, might_beat }
import ./exact_seating
import ./keeping
import ./placing
import ./roster { Roster }
import ./staffing { Staffing }
import ./term { ClassId, Term }

type Search {
  term: read Term,
  ample: Term,  // The same, with no family competing for childcare.
  staffing: Staffing,
  best: Roster,
  filled: Map<List<ClassId>, Roster?> = Map(),
}

// Returns the best roster of any set of these classes, or `good` if none is better.
pub fn best_roster(
  term: Term,
  staffing: Staffing,
  classes: [ClassId],
  take good: Roster,
) -> Roster {
  from term, good

  var search = Search { term, ample: term.with_ample_childcare(), staffing, best: good }
  search.visit([], classes)
  search.best
}

// Tries each set that has all of `chosen`, and any of `undecided`.
fn Search.visit(edit self, chosen: [ClassId], undecided: [ClassId]) {
  offer = chosen + undecided
  if not might_beat(@ample, offer, chosen.size, @best) { return }
  if @term.has_promises() and keeping.most_kept(@term, offer) < @best.kept().size { return }

  class = undecided.first() else return @consider(chosen.sorted())

  widened = chosen + [class]
  if @staffing.can_teach(widened) and placing.can_meet_minimums(@ample, widened) {
    @visit(widened, undecided[1..])
  }

  @visit(chosen, undecided[1..])
}

// Filling by trial can leave childcare with a newcomer where another use of it would keep a
// promise, so with promises the seating has to be exact.
fn Search.consider(edit self, offer: [ClassId]) {
  if @term.has_promises() {
    // Its choice among those with the same waiting date is arbitrary, and resuming puts that right.
    if exact_seating.seats_that_beat(@best, offer) is some(seats) {
      @best = placing.resume(@term, seats)
    }
  } else if @fill(offer) is some(roster) and is_better(roster, @best) {
    @best = roster
  }
}

// Returns the best roster that's found for just these classes, or none if they can't all open. It
// doesn't depend on the center's other classes, so striking those off the list can't improve it.
fn Search.fill(edit self, offer: [ClassId]) -> Roster? {
  if @filled.get(offer) is some(known) { return known }

  afresh = placing.settle(@term, offer)
  var best: Roster? = if afresh.offered.size == offer.size { afresh } else { none }

  // Where the others do as well without a class, it may still open with what they leave over.
  for last in offer {
    others = offer.filter(class => class != last)
    if lead_by_priority(@ample, others, afresh) < 0 { continue }
    var trial = @fill(others) else continue
    if is_better(afresh, trial) or not placing.open_with_the_rest(edit trial, last) { continue }
    if best is some(other) and not is_better(trial, other) { continue }
    best = trial
  }

  @filled[offer] = best
  best
}
