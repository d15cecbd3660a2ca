// The search in steps. It opens, closes or swaps a class at a time, until no such change is better.
// It's quick at any size, but can miss the best plan.
import ../bounds { might_beat }
import ../order { is_better }
import ../roster { Roster, Seat }
import ../staffing { Staffing }
import ../term { ClassId, Term }
import ./settling

// Returns a roster of some of the `promising` classes that's at least as good as `fallback`.
pub fn improve_in_steps(
  term: Term,
  staffing: Staffing,
  promising: [ClassId],
  fallback: [Seat],
) -> Roster {
  from term

  // Starting from just the promised classes keeps every promise, if they fit the rules.
  promised = promising.filter(class => not term.holders[class].is_empty())
  var first_offer = List<ClassId>()
  for class in if promised.is_empty() { promising } else { promised[..] } {
    first_offer.push(class)
    if not staffing.can_teach(first_offer) { _ = first_offer.pop() }
  }

  var best = settling.settle(term, first_offer.sorted())
  resumed = settling.resume(term, fallback)
  if is_better(resumed, best) { best = resumed }

  // The best roster only gets better, so an offer that lost once would lose again.
  var tried = Set<List<ClassId>>()
  var tries_splits = false  // There are many splits, so they wait until nothing simpler helps.
  loop {
    var has_improved = false
    for class in promising {
      offers = if tries_splits { splits(best, class) } else { offers_around(best, class) }
      for offer in offers {
        if not tried.add(offer) or not staffing.can_teach(offer) { continue }
        if not might_beat(term, offer, offer.size, best) { continue }
        roster = settling.settle(term, offer)
        if is_better(roster, best) {
          best = roster
          has_improved = true
          break
        }
      }
    }

    is_stuck = tries_splits and not has_improved
    if is_stuck and not open_one_more(edit best, promising, staffing) { return best }
    tries_splits = not tries_splits and not has_improved
  }
}

// Looks for a class that can open with what's left over. Placing everyone afresh can miss one, and
// no class should be reported as closed when it has all that it needs and someone is waiting for
// it.
fn open_one_more(edit roster: Roster, classes: [ClassId], staffing: Staffing) -> Bool {
  for class in classes {
    if roster.is_offered[class] or not staffing.can_teach(roster.offered_with([class])) { continue }
    var trial = copy roster
    if settling.open_with_the_rest(edit trial, class) and is_better(trial, roster) {
      roster = trial
      return true
    }
  }

  false
}

// Returns the sets of classes that close this one if it's open, or else that open it, either beside
// the open ones or in place of one of them.
fn offers_around(roster: Roster, class: ClassId) -> List<List<ClassId>> {
  if roster.is_offered[class] { return [roster.offered.filter(other => other != class)] }

  widened = roster.offered_with([class])
  [widened] + roster.offered.map(closed => widened.filter(other => other != closed))
}

// Returns the sets that open this class and a second one in place of an open class of their level.
// Two can place more than the one did, even where neither has enough learners while it's open.
fn splits(roster: Roster, class: ClassId) -> List<List<ClassId>> {
  if roster.is_offered[class] { return [] }

  classes = roster.term.classes
  rivals = roster.offered.filter(open => classes[open].level == classes[class].level)
  var offers = List<List<ClassId>>()
  for second in class + 1..classes.size {
    if roster.is_offered[second] or classes[second].level != classes[class].level { continue }
    widened = roster.offered_with([class, second])
    for closed in rivals { offers.push(widened.filter(other => other != closed)) }
  }

  offers
}
