// Places learners in a given set of classes.
import ./placing/adding { add_class }
import ./placing/admitting { seat_by_priority }
import ./placing/topping_up { top_up_all }
import ./roster { Roster, Seat }
import ./steps/keeping
import ./steps/restoring { restore_priority }
import ./term { ClassId, Term }

// Places the learners, and withdraws classes until each one that's left has its minimum. They're
// withdrawn one at a time, since the learners of one may be what another needs.
pub fn settle(term: Term, offered: [ClassId]) -> Roster {
  from term

  var left = copy offered
  loop {
    var roster = fill(term, left)
    if not roster.has_every_minimum() { _ = keeping.choose_other_families(edit roster) }
    weakest =
      left.filter(class => roster.shortfall(class) > 0).max_by(class => roster.shortfall(class))
    if weakest is none {
      finish(edit roster)
      return roster
    }

    left.retain(class => class != weakest)
  }
}

// Starts from seats that keep every rule, and places more learners in their classes.
pub fn resume(term: Term, seats: [Seat]) -> Roster {
  from term

  var roster = Roster.new(term, Set.of(seats.map(seat => seat.class)).keys().sorted())
  for seat in seats { roster.put_back(seat.learner, seat.class) }
  finish(edit roster)
  roster
}

// Improves a roster that meets every minimum, until there's nothing more to try.
fn finish(edit roster: Roster) {
  restore_priority(edit roster)
  while keeping.choose_other_families(edit roster) { restore_priority(edit roster) }
}

// Places learners in all of these classes, some of which may stay below their minimum.
fn fill(term: Term, offered: [ClassId]) -> Roster {
  from term

  var by_priority = Roster.new(term, offered)
  seat_by_priority(edit by_priority)
  top_up_all(edit by_priority)
  if not offered.any(class => is_short_of_childcare(by_priority, class)) { return by_priority }

  // One large family can take the childcare that a class needs in order to open at all, and then
  // nobody has a place. So try again, with the minimums met first.
  var minimums_first = Roster.new(term, offered)
  fill_the_rest(edit minimums_first)
  if minimums_first.has_every_minimum() { minimums_first } else { by_priority }
}

// Fills the seats that are empty, with the minimums met first. Some may still be missed.
pub fn fill_the_rest(edit roster: Roster) {
  top_up_all(edit roster)
  seat_by_priority(edit roster)
  top_up_all(edit roster)
}

// Promised families are seated first, so they can also take the childcare of someone who has a
// place elsewhere, and would have to move to this class.
fn is_short_of_childcare(roster: Roster, class: ClassId) -> Bool {
  roster.shortfall(class) > 0
    and (roster.term.has_promises()
      or roster.term.candidates[class].any(each => roster.is_waiting(each)))
}

// Adds a class, and returns whether it reaches its minimum. If it doesn't, the roster is no plan.
pub fn open_with_the_rest(edit roster: Roster, class: ClassId) -> Bool {
  add_class(edit roster, class)
  if roster.shortfall(class) > 0 { return false }
  finish(edit roster)
  true
}
