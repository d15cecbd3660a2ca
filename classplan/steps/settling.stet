// Turns a set of classes into a roster that could be the plan, with every minimum met and nobody
// passed over.
import ../placing/adding { add_class }
import ../roster { Roster, Seat }
import ../term { ClassId, Term }
import ./filling { fill }
import ./keeping
import ./restoring { restore_priority }

// Places the learners, and withdraws classes until each one that's left has its minimum. They're
// withdrawn one at a time, since the learners of one may be what another needs.
pub fn settle(term: Term, offered: [ClassId]) -> Roster {
  from term

  var left = copy offered
  loop {
    var roster = fill(term, left)
    if not roster.has_every_minimum() { _ = keeping.choose_other_families(edit roster) }
    weakest =
      left.filter(class => roster.shortfall(class) > 0).max_by(class => roster.shortfall(class))
    if weakest is none {
      finish(edit roster)
      return roster
    }

    left.retain(class => class != weakest)
  }
}

// Starts from seats that keep every rule, and places more learners in their classes.
pub fn resume(term: Term, seats: [Seat]) -> Roster {
  from term

  var roster = Roster.new(term, Set.of(seats.map(seat => seat.class)).keys().sorted())
  for seat in seats { roster.seat(seat.learner, seat.class) }
  finish(edit roster)
  roster
}

// Adds a class, and returns whether it reaches its minimum. If it doesn't, the roster is no plan.
pub fn open_with_the_rest(edit roster: Roster, class: ClassId) -> Bool {
  add_class(edit roster, class)
  if roster.shortfall(class) > 0 { return false }
  finish(edit roster)
  true
}

// Improves a roster that meets every minimum, until there's nothing more to try.
fn finish(edit roster: Roster) {
  restore_priority(edit roster)
  while keeping.choose_other_families(edit roster) { restore_priority(edit roster) }
}
