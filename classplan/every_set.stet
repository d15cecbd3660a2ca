// Finds the best set of classes, by filling every one that has a chance. It only skips a set that
// would lose even if childcare weren't scarce, since without children the placing is exact, or one
// that can't keep enough promises.
import ./choosing { is_better, lead_by_priority, might_beat }
import ./keeping
import ./placing
import ./roster { Roster }
import ./staffing { Staffing }
import ./term { ClassId, Term }

type Search {
  term: read Term,
  ample: Term,  // The same, with no family competing for childcare.
  staffing: Staffing,
  best: Roster,
  filled: Map<List<ClassId>, Roster?> = Map(),
}

// Returns the best roster of any set of these classes, or `good` if none is better.
pub fn best_roster(
  term: Term,
  staffing: Staffing,
  classes: [ClassId],
  take good: Roster,
) -> Roster {
  from term, good

  var search = Search { term, ample: term.with_ample_childcare(), staffing, best: good }
  search.visit([], classes)
  search.best
}

// Tries each set that has all of `chosen`, and any of `undecided`.
fn Search.visit(edit self, chosen: [ClassId], undecided: [ClassId]) {
  if not might_beat(@ample, chosen + undecided, chosen.size, @best) { return }

  class = undecided.first() else {
    if @is_hopeless(chosen.sorted(), @best) { return }
    if @fill(chosen.sorted()) is some(roster) and is_better(roster, @best) { @best = roster }
    return
  }

  widened = chosen + [class]
  if @staffing.can_teach(widened) and placing.can_meet_minimums(@ample, widened) {
    @visit(widened, undecided[1..])
  }

  @visit(chosen, undecided[1..])
}

// Filling a set costs more with promises, so it pays to look harder for a reason not to.
fn Search.is_hopeless(self, offer: [ClassId], to_beat: Roster) -> Bool {
  @term.has_promises()
    and (keeping.most_kept(@term, offer) < to_beat.kept().size
      or is_better(to_beat, placing.settle(@ample, offer)))
}

// Returns the best roster that's found for just these classes, or none if they can't all open. It
// doesn't depend on the center's other classes, so striking those off the list can't improve it.
fn Search.fill(edit self, offer: [ClassId]) -> Roster? {
  if @filled.get(offer) is some(known) { return known }

  afresh = placing.settle(@term, offer)
  var best: Roster? = if afresh.offered.size == offer.size { afresh } else { none }

  // Where the others do as well without a class, it may still open with what they leave over.
  for last in offer {
    others = offer.filter(class => class != last)
    if lead_by_priority(@ample, others, afresh) < 0 or @is_hopeless(others, afresh) { continue }
    var trial = @fill(others) else continue
    if is_better(afresh, trial) or not placing.open_with_the_rest(edit trial, last) { continue }
    if best is some(other) and not is_better(trial, other) { continue }
    best = trial
  }

  @filled[offer] = best
  best
}
