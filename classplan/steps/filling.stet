// Fills a given set of classes by trial, as a first seating for settling.stet to improve.
import ../placing/admitting { seat_by_queue }
import ../placing/topping_up { top_up_all }
import ../roster { Roster }
import ../term { ClassId, Term }

// Places learners in all of these classes, some of which may stay below their minimum.
pub fn fill(term: Term, offered: [ClassId]) -> Roster {
  from term

  var by_queue = Roster.new(term, offered)
  seat_by_queue(edit by_queue)
  top_up_all(edit by_queue)
  if not offered.any(class => is_short_of_childcare(by_queue, class)) { return by_queue }

  // One large family can take the childcare that a class needs in order to open at all, and then
  // nobody has a place. So try again, with the minimums met first.
  var minimums_first = Roster.new(term, offered)
  fill_the_rest(edit minimums_first)
  if minimums_first.has_every_minimum() { minimums_first } else { by_queue }
}

// Fills the seats that are empty, with the minimums met first. Some may still be missed.
pub fn fill_the_rest(edit roster: Roster) {
  top_up_all(edit roster)
  seat_by_queue(edit roster)
  top_up_all(edit roster)
}

// Promised families are seated first, so they can also take the childcare of someone who has a
// place elsewhere, and would have to move to this class.
fn is_short_of_childcare(roster: Roster, class: ClassId) -> Bool {
  roster.shortfall(class) > 0
    and (roster.term.has_promises()
      or roster.term.candidates[class].any(each => roster.is_waiting(each)))
}
