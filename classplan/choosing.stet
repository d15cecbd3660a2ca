// Chooses which classes open. It improves one step at a time, until no small change is better. If
// the center is small enough, it then compares that with every other plan.
import ./every_set
import ./placing
import ./roster { Roster, Seat }
import ./staffing { Staffing }
import ./term { ClassId, LearnerId, Term }

// The largest center that's promised the best of all plans.
const max_classes_for_best = 16
const max_learners_for_best = 200

// Returns a roster whose classes all have their minimum, and can all be taught. It's at least as
// good as `fallback`, whose seats have to keep those rules too.
pub fn choose_classes(term: Term, staffing: Staffing, fallback: [Seat] = []) -> Roster {
  from term

  promising = promising_classes(term, staffing)
  good = improve_in_steps(term, staffing, promising, fallback)
  if is_within_limit(term) { every_set.best_roster(term, staffing, promising, good) } else { good }
}

pub fn is_within_limit(term: Term) -> Bool {
  term.classes.size <= max_classes_for_best and term.queue.size <= max_learners_for_best
}

fn improve_in_steps(
  term: Term,
  staffing: Staffing,
  promising: [ClassId],
  fallback: [Seat],
) -> Roster {
  from term

  // Starting from just the promised classes keeps every promise, if they fit the rules.
  promised = promising.filter(class => not term.holders[class].is_empty())
  var first_offer = List<ClassId>()
  for class in if promised.is_empty() { promising } else { promised[..] } {
    first_offer.push(class)
    if not staffing.can_teach(first_offer) { _ = first_offer.pop() }
  }

  var best = placing.settle(term, first_offer.sorted())
  resumed = placing.resume(term, fallback)
  if is_better(resumed, best) { best = resumed }

  // The best roster only gets better, so an offer that lost once would lose again.
  var tried = Set<List<ClassId>>()
  var tries_splits = false  // There are many splits, so they wait until nothing simpler helps.
  loop {
    var has_improved = false
    for class in promising {
      offers = if tries_splits { splits(best, class) } else { offers_around(best, class) }
      for offer in offers {
        if not tried.add(offer) or not staffing.can_teach(offer) { continue }
        if not might_beat(term, offer, offer.size, best) { continue }
        roster = placing.settle(term, offer)
        if is_better(roster, best) {
          best = roster
          has_improved = true
          break
        }
      }
    }

    is_stuck = tries_splits and not has_improved
    if is_stuck and not open_one_more(edit best, promising, staffing) { return best }
    tries_splits = not tries_splits and not has_improved
  }
}

// Looks for a class that can open with what's left over. Placing everyone afresh can miss one, and
// no class should be reported as closed when it has all that it needs and someone is waiting for
// it.
fn open_one_more(edit roster: Roster, classes: [ClassId], staffing: Staffing) -> Bool {
  for class in classes {
    if roster.is_offered[class] or not staffing.can_teach(roster.offered_with([class])) { continue }
    var trial = copy roster
    if placing.open_with_the_rest(edit trial, class) and is_better(trial, roster) {
      roster = trial
      return true
    }
  }

  false
}

// Returns the classes that have a teacher and enough candidates. Those with the most promises come
// first, and then those whose first candidate is furthest ahead in the queue.
fn promising_classes(term: Term, staffing: Staffing) -> List<ClassId> {
  var classes = List<ClassId>()
  for id, class in term.classes {
    if term.candidates[id].size >= class.min_size and staffing.can_teach([id]) { classes.push(id) }
  }

  classes.sorted_by(id => (-term.holders[id].size, term.candidates[id][0]))
}

// Returns the sets of classes that close this one if it's open, or else that open it, either beside
// the open ones or in place of one of them.
fn offers_around(roster: Roster, class: ClassId) -> List<List<ClassId>> {
  if roster.is_offered[class] { return [roster.offered.filter(other => other != class)] }

  widened = roster.offered_with([class])
  [widened] + roster.offered.map(closed => widened.filter(other => other != closed))
}

// Returns the sets that open this class and a second one in place of an open class of their level.
// Two can place more than the one did, even where neither has enough learners while it's open.
fn splits(roster: Roster, class: ClassId) -> List<List<ClassId>> {
  if roster.is_offered[class] { return [] }

  classes = roster.term.classes
  rivals = roster.offered.filter(open => classes[open].level == classes[class].level)
  var offers = List<List<ClassId>>()
  for second in class + 1..classes.size {
    if roster.is_offered[second] or classes[second].level != classes[class].level { continue }
    widened = roster.offered_with([class, second])
    for closed in rivals { offers.push(widened.filter(other => other != closed)) }
  }

  offers
}

// Says whether `fewest` or more of these classes have a chance. It rules out most offers cheaply,
// by placing learners only until the first rank at which the two differ. Meeting the minimums would
// seldom help an offer that's behind by then.
pub fn might_beat(term: Term, offer: [ClassId], fewest: Size, best: Roster) -> Bool {
  lead = lead_by_priority(term, offer, best)
  if lead != 0 { return lead > 0 }
  if fewest != best.offered.size { return fewest < best.offered.size }
  offer.any(class => term.holders[class].any(learner => not best.is_kept(learner)))
}

// Returns the lead that these classes could have if they had no minimums: in promises kept, or else
// their `first_lead`.
pub fn lead_by_priority(term: Term, offer: [ClassId], other: Roster) -> Int {
  most_kept = offer.sum(class => min(term.holders[class].size, term.classes[class].max_size))
  lead = most_kept - other.kept().size
  if lead != 0 { return lead }

  // With more promises than seats, it depends on whose are kept, so the offer has a chance.
  if offer.any(class => term.holders[class].size > term.classes[class].max_size) { return 1 }

  var trial = Roster.new(term, offer), dead_ends = placing.DeadEnds()
  placing.seat_as_promised(edit trial)
  first_lead(other, learner => {
    if trial.is_waiting(learner) { placing.admit(edit trial, learner, edit dead_ends) }
    not trial.is_waiting(learner)
  })
}

// The better roster keeps more promises. Next, it places more of those with the first rank, then
// more of those with the next, and so on. If that's a tie, it's the one that needs fewer teachers,
// and then the one that keeps the promises of those who are ahead in the queue.
pub fn is_better(roster: Roster, other: Roster) -> Bool {
  kept = roster.kept()
  other_kept = other.kept()
  if kept.size != other_kept.size { return kept.size > other_kept.size }

  lead = first_lead(other, learner => not roster.is_waiting(learner))
  lead > 0 or (lead == 0 and (roster.offered.size, kept) < (other.offered.size, other_kept))
}

// Returns how many more learners have a place than in `other`, at the first rank where the numbers
// differ, or else 0. It asks about the learners in the order of the queue.
fn first_lead(other: Roster, has_place: fn(LearnerId) -> Bool) -> Int {
  ranks = other.term.ranks
  var lead = 0
  for id, rank in ranks {
    if lead != 0 and rank != ranks[id - 1] { break }
    if has_place(id) { lead += 1 }
    if not other.is_waiting(id) { lead -= 1 }
  }

  lead
}
