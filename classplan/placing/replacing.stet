// Seats one waiting learner in place of one other, and keeps every minimum.
import ../roster { Roster }
import ../term { ClassId, LearnerId }

// Seats a learner in place of the first of these rivals who has to give way, or who has another
// class to go to. A promise is only broken to keep another. If there's no such rival, it changes
// nothing.
pub fn replace_one(
  edit roster: Roster,
  learner: LearnerId,
  class: ClassId,
  rivals: [LearnerId],
) -> Bool {
  for rival in rivals {
    if roster.is_kept(rival) and not roster.term.is_promised(learner, class) { continue }
    may_wait = gives_way(roster, rival, learner, class)
    left = roster.unseat(rival)
    if (left == class or roster.shortfall(left) <= 0) and roster.try_seat(learner, class) {
      if may_wait or seat_anywhere(edit roster, rival) { return true }
      _ = roster.unseat(learner)
    }

    roster.seat(rival, left)
  }

  false
}

// Says whether a rival has to give up their place, so that a learner can have a seat in this class.
pub fn gives_way(roster: Roster, rival: LearnerId, learner: LearnerId, class: ClassId) -> Bool {
  (not roster.term.is_promised(learner, class), learner) < (not roster.is_kept(rival), rival)
}

pub fn seat_anywhere(edit roster: Roster, learner: LearnerId) -> Bool {
  term = roster.term
  for class in term.options[learner] {
    if roster.try_seat(learner, class) { return true }
  }

  false
}
