// Estimates how well a set of classes could do on the points in order.stet, so that both searches
// can skip most sets without filling them.
import ./order
import ./placing/admitting
import ./roster { Roster }
import ./term { ClassId, Term }

// Says whether `fewest` or more of these classes have a chance of `order.is_better`. It rules out
// most offers cheaply, by placing learners only until the first rank at which the two differ.
// Meeting the minimums would seldom help an offer that's behind by then.
pub fn might_beat(term: Term, offer: [ClassId], fewest: Size, best: Roster) -> Bool {
  margin = margin_without_minimums(term, offer, best)
  if margin != 0 { return margin > 0 }

  // Then it's down to `fewer_classes`, and after that to `whose_promises`.
  if fewest != best.offered.size { return fewest < best.offered.size }
  offer.any(class => term.holders[class].any(learner => not best.is_kept(learner)))
}

// Says whether they could match the best roster until the last point, and win on that. The term
// must have no children, since only then does nothing beat going down the queue.
pub fn might_win_last_tie(term: Term, offer: [ClassId], fewest: Size, best: Roster) -> Bool {
  if fewest != best.offered.size or margin_without_minimums(term, offer, best) != 0 { return false }

  var trial = Roster.new(term, offer)
  admitting.seat_by_queue(edit trial)
  order.margin(:whose_places, trial, best) > 0
}

// Returns the margin that these classes could have if they had no minimums: on `promises_kept`, or
// else on `places_by_rank`.
fn margin_without_minimums(term: Term, offer: [ClassId], other: Roster) -> Int {
  promised_seats = offer.sum(class => min(term.holders[class].size, term.classes[class].max_size))
  margin = promised_seats - other.kept().size
  if margin != 0 { return margin }

  // With more promises than seats, it depends on whose are kept, so the offer has a chance.
  if offer.any(class => term.holders[class].size > term.classes[class].max_size) { return 1 }

  var trial = Roster.new(term, offer), dead_ends = admitting.DeadEnds()
  admitting.seat_as_promised(edit trial)
  order.extra_places(other, learner => {
    if trial.is_waiting(learner) { admitting.admit(edit trial, learner, edit dead_ends) }
    not trial.is_waiting(learner)
  })
}

// Returns a number of promises that no seating in these classes keeps more than. It only counts
// the competition for childcare between classes that have the same hours.
pub fn most_kept(term: Term, classes: [ClassId]) -> Int {
  empty = Roster.new(term, classes)
  var most = 0
  for _, together in classes.group_by(class => term.timetable.periods_of_class[class]) {
    holders = together.flat_map(class => term.holders[class])
    parents = holders.filter(each => term.is_parent(each))
    most += holders.size - parents.size + empty.most_with_care(parents, together[0]).size
  }

  most
}
