// Chooses which classes open, and who sits in them. The search in steps/ finds a good plan. If the
// center is small enough, the search in exact/ then compares that with every other.
import ./exact/every_set
import ./roster { Roster, Seat }
import ./staffing { Staffing }
import ./steps/improving { improve_in_steps }
import ./term { ClassId, Term }

// The largest center that's promised the best of all plans.
const max_classes_for_best = 16
const max_learners_for_best = 200

// Returns a roster whose classes all have their minimum, and can all be taught. It's at least as
// good as `fallback`, whose seats have to keep those rules too.
pub fn choose_classes(term: Term, staffing: Staffing, fallback: [Seat] = []) -> Roster {
  from term

  promising = promising_classes(term, staffing)
  good = improve_in_steps(term, staffing, promising, fallback)
  if is_within_limit(term) { every_set.best_roster(term, staffing, promising, good) } else { good }
}

pub fn is_within_limit(term: Term) -> Bool {
  term.classes.size <= max_classes_for_best and term.queue.size <= max_learners_for_best
}

// Returns the classes that have a teacher and enough candidates. Those with the most promises come
// first, and then those whose first candidate is furthest ahead in the queue.
fn promising_classes(term: Term, staffing: Staffing) -> List<ClassId> {
  var classes = List<ClassId>()
  for id, class in term.classes {
    if term.candidates[id].size >= class.min_size and staffing.can_teach([id]) { classes.push(id) }
  }

  classes.sorted_by(id => (-term.holders[id].size, term.candidates[id][0]))
}
