// Brings classes up to their minimums, with waiting learners or with those that others can spare.
import ../roster { Roster }
import ../term { ClassId, Term }

// Says whether topping up alone meets every minimum. If nobody has children, nothing else could.
pub fn can_meet_minimums(term: Term, offered: [ClassId]) -> Bool {
  var roster = Roster.new(term, offered)
  top_up_all(edit roster)
  roster.has_every_minimum()
}

pub fn top_up_all(edit roster: Roster) {
  for class in copy roster.offered { top_up(edit roster, class) }
}

// Brings a class as near to its minimum as it can, without taking another below its own. Nobody is
// moved from a promised seat until there's no other way.
pub fn top_up(edit roster: Roster, class: ClassId) {
  recruit_enough(edit roster, class, breaks_promises: false)
  if roster.term.has_promises() { recruit_enough(edit roster, class, breaks_promises: true) }
}

fn recruit_enough(edit roster: Roster, class: ClassId, breaks_promises: Bool) {
  while roster.shortfall(class) > 0 {
    var tried = Set<ClassId>()
    if not recruit(edit roster, class, breaks_promises, edit tried) { return }
  }
}

// Adds one learner to a class, if need be by a chain of moves in which each class that loses one
// recruits another. If that fails, everyone is back where they were.
fn recruit(
  edit roster: Roster,
  class: ClassId,
  breaks_promises: Bool,
  edit tried: Set<ClassId>,
) -> Bool {
  _ = tried.add(class)
  term = roster.term
  for learner in term.smallest_families_first[class] {
    if roster.is_waiting(learner) and roster.try_seat(learner, class) { return true }
  }

  for learner in term.smallest_families_first[class] {
    source = roster.class_of[learner] else continue
    if roster.is_kept(learner) and not breaks_promises { continue }
    if tried.has(source) or not roster.try_move(learner, class) { continue }
    if roster.shortfall(source) <= 0 or recruit(edit roster, source, breaks_promises, edit tried) {
      return true
    }

    _ = roster.unseat(learner)
    roster.seat(learner, source)
  }

  false
}
