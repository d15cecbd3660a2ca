// The order of plans, which is rule 9 in NOTES.md. The searches need it in several forms, and a
// change to it has to reach each of them:
// - `is_better` compares two rosters, on every point but the last.
// - `Seating.add_goals` states every point as goals for the exact search.
// - bounds.stet estimates how a set of classes could do on each point, without filling it.
// - `Gain` in exchanging.stet adds up what single moves do on each point but `fewer_classes`.
// The tests judge all of them by `standing` in model.tests, which is written separately.
import ./roster { Roster }
import ./term { LearnerId }

// The first of these on which two plans differ decides between them.
pub type Point =
  | promises_kept   // More learners have their promised seats.
  | places_by_rank  // More of the first rank have a place, then more of the next, and so on.
  | fewer_classes   // Fewer classes are open.
  | whose_promises  // The first in the queue has their promised seat, then the next, and so on.
  | whose_places    // The first in the queue has a place, then the next, and so on.

// Returns a number that's above 0 if the roster is ahead on this point, and below if it's behind.
pub fn margin(point: Point, roster: Roster, other: Roster) -> Int {
  match point {
    :promises_kept => roster.kept().size - other.kept().size
    :places_by_rank => extra_places(other, learner => not roster.is_waiting(learner))
    :fewer_classes => other.offered.size - roster.offered.size
    :whose_promises => first_difference(roster, other, (each, learner) => each.is_kept(learner))
    :whose_places =>
      first_difference(roster, other, (each, learner) => not each.is_waiting(learner))
  }
}

// Says whether the search in steps should go on from this roster in place of the other. It doesn't
// for `whose_places` alone, so only the exact search settles that between different classes.
pub fn is_better(roster: Roster, other: Roster) -> Bool {
  winning_point(roster, other) is some(point) and point != :whose_places
}

// Returns the point that decides between two rosters, if it favors the first.
fn winning_point(roster: Roster, other: Roster) -> Point? {
  for point in Point.all {
    ahead_by = margin(point, roster, other)
    if ahead_by > 0 { return point }
    if ahead_by < 0 { return none }
  }

  none
}

// Returns how many more learners have a place than in `other`, at the first rank where the numbers
// differ, or else 0. It asks about the learners in the order of the queue, and stops at that rank.
pub fn extra_places(other: Roster, has_place: fn(LearnerId) -> Bool) -> Int {
  ranks = other.term.ranks
  var extra = 0
  for id, rank in ranks {
    if extra != 0 and rank != ranks[id - 1] { break }
    if has_place(id) { extra += 1 }
    if not other.is_waiting(id) { extra -= 1 }
  }

  extra
}

// Finds the first in the queue whom just one roster favors. Returns 1 if that's the first
// roster, -1 if it's the other, and 0 if there's nobody.
fn first_difference(roster: Roster, other: Roster, favors: fn(Roster, LearnerId) -> Bool) -> Int {
  for learner in 0..roster.term.queue.size {
    difference = Int(favors(roster, learner)) - Int(favors(other, learner))
    if difference != 0 { return difference }
  }

  0
}
