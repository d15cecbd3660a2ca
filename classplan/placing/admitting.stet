// Gives waiting learners a place, in the order of the queue, without anybody losing theirs.
import ../roster { Roster }
import ../term { ClassId, FamilyKind, LearnerId }

// Gives each waiting learner their promised seat if it's free, in the order of the queue.
pub fn seat_as_promised(edit roster: Roster) {
  term = roster.term
  for learner, promise in term.promised_class {
    if promise is some(class) and roster.is_waiting(learner) { _ = roster.try_seat(learner, class) }
  }
}

// Keeps the promises that it can, and then gives each waiting learner a place if there is one, in
// the order of the queue.
pub fn seat_by_queue(edit roster: Roster) {
  seat_as_promised(edit roster)
  var dead_ends = DeadEnds()
  for learner in 0..roster.term.queue.size {
    if roster.is_waiting(learner) { admit(edit roster, learner, edit dead_ends) }
  }
}

// The classes in which no room could be made for a family like this one. Seating more learners
// hardly ever makes room, so they aren't searched again.
pub type DeadEnds = Set<(ClassId, FamilyKind)>

// Gives a waiting learner a place if there is one. Someone who has a place may be moved to another
// class that suits them, unless it's the seat that they were promised, but never loses it.
pub fn admit(edit roster: Roster, learner: LearnerId, edit dead_ends: DeadEnds) {
  var tried = DeadEnds()
  if not make_room(edit roster, learner, dead_ends, edit tried) { dead_ends.add_all(tried) }
}

// Seats a learner, if need be by a chain of moves in which each takes the next one's place. If that
// fails, everyone is back where they were.
fn make_room(
  edit roster: Roster,
  learner: LearnerId,
  dead_ends: DeadEnds,
  edit tried: DeadEnds,
) -> Bool {
  term = roster.term
  kind = term.family_kinds[learner]
  for class in term.options[learner] {
    if roster.is_offered[class]
        and not dead_ends.has((class, kind))
        and roster.try_seat(learner, class) {
      return true
    }
  }

  for class in term.options[learner] {
    if not roster.is_offered[class]
        or dead_ends.has((class, kind))
        or not tried.add((class, kind)) {
      continue
    }

    for rival in roster.rivals(learner, class) {
      if not has_way_out(roster, rival, dead_ends) { continue }
      left = roster.unseat(rival)
      if roster.try_seat(learner, class) {
        if make_room(edit roster, rival, dead_ends, edit tried) { return true }
        _ = roster.unseat(learner)
      }

      roster.seat(rival, left)
    }
  }

  false
}

fn has_way_out(roster: Roster, learner: LearnerId, dead_ends: DeadEnds) -> Bool {
  not roster.is_kept(learner) and roster.term.options[learner].any(class => {
    roster.is_offered[class]
      and roster.class_of[learner] != class
      and not dead_ends.has((class, roster.term.family_kinds[learner]))
  })
}
