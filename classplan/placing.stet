// Places learners in a given set of classes.
import ./roster { Roster }
import ./term { ClassId, LearnerId }

// Gives each waiting learner a place if there is one, in the order of the queue. Someone who has a
// place may be moved to another class that suits them, but never loses it.
pub fn seat_by_priority(edit roster: Roster) {
  // A class in which no room could be made stays that way until the roster changes.
  var tried = Set<ClassId>()
  for learner in 0..roster.term.queue.size {
    if roster.is_waiting(learner) and make_room(edit roster, learner, edit tried) { tried.clear() }
  }
}

fn seat_anywhere(edit roster: Roster, learner: LearnerId) -> Bool {
  term = roster.term
  for class in term.options[learner] {
    if roster.try_seat(learner, class) { return true }
  }

  false
}

// Seats a learner, if need be by a chain of moves in which each takes the next one's place. If that
// fails, everyone is back where they were.
fn make_room(edit roster: Roster, learner: LearnerId, edit tried: Set<ClassId>) -> Bool {
  if seat_anywhere(edit roster, learner) { return true }

  term = roster.term
  for class in term.options[learner] {
    if not roster.is_offered[class] or not tried.add(class) { continue }
    for rival in roster.members[class].sorted().reversed() {
      left = roster.unseat(rival)
      if roster.try_seat(learner, class) {
        if make_room(edit roster, rival, edit tried) { return true }
        _ = roster.unseat(learner)
      }

      roster.put_back(rival, left)
    }
  }

  false
}
