// Places learners in a given set of classes.
import ./care { Family }
import ./roster { Roster }
import ./term { ClassId, LearnerId, Term }

// Places the learners, and withdraws classes until each one that's left has its minimum. They're
// withdrawn one at a time, since the learners of one may be what another needs.
pub fn settle(term: Term, offered: [ClassId]) -> Roster {
  from term

  var left = copy offered
  loop {
    var roster = Roster.new(term, left)
    seat_by_priority(edit roster)
    for class in left { top_up(edit roster, class) }

    weakest = left.find_max_by(class => roster.shortfall(class)) else return roster
    if roster.shortfall(left[weakest]) <= 0 { return roster }
    _ = left.remove(weakest)
  }
}

// Gives each waiting learner a place if there is one, in the order of the queue. Someone who has a
// place may be moved to another class that suits them, but never loses it.
fn seat_by_priority(edit roster: Roster) {
  // Where no room could be made for one family, there's none for its like until the roster changes.
  var tried = Set<(ClassId, Family)>()
  for learner in 0..roster.term.queue.size {
    if roster.is_waiting(learner) and make_room(edit roster, learner, edit tried) { tried.clear() }
  }
}

fn seat_anywhere(edit roster: Roster, learner: LearnerId) -> Bool {
  term = roster.term
  for class in term.options[learner] {
    if roster.try_seat(learner, class) { return true }
  }

  false
}

// Seats a learner, if need be by a chain of moves in which each takes the next one's place. If that
// fails, everyone is back where they were.
fn make_room(edit roster: Roster, learner: LearnerId, edit tried: Set<(ClassId, Family)>) -> Bool {
  if seat_anywhere(edit roster, learner) { return true }

  term = roster.term
  for class in term.options[learner] {
    if not roster.is_offered[class] or not tried.add((class, term.families[learner])) { continue }
    for rival in roster.rivals(learner, class) {
      left = roster.unseat(rival)
      if roster.try_seat(learner, class) {
        if make_room(edit roster, rival, edit tried) { return true }
        _ = roster.unseat(learner)
      }

      roster.put_back(rival, left)
    }
  }

  false
}

// Brings a class as near to its minimum as it can, without taking another below its own.
pub fn top_up(edit roster: Roster, class: ClassId) {
  while roster.shortfall(class) > 0 {
    var tried = Set<ClassId>()
    if not recruit(edit roster, class, edit tried) { return }
  }
}

// Adds one learner to a class, if need be by a chain of moves in which each class that loses one
// recruits another. If that fails, everyone is back where they were.
fn recruit(edit roster: Roster, class: ClassId, edit tried: Set<ClassId>) -> Bool {
  _ = tried.add(class)
  term = roster.term
  for learner in term.candidates[class] {
    if roster.is_waiting(learner) and roster.try_seat(learner, class) { return true }
  }

  for learner in term.candidates[class] {
    source = roster.class_of[learner] else continue
    if tried.has(source) or not roster.try_move(learner, class) { continue }
    if roster.shortfall(source) <= 0 or recruit(edit roster, source, edit tried) { return true }
    _ = roster.unseat(learner)
    roster.put_back(learner, source)
  }

  false
}
