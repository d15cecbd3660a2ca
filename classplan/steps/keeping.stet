// When promised families compete for childcare, one that's seated first may keep out several, or
// one that has no other class to go to. This tries other choices of families.
import ../care { burden }
import ../order { is_better }
import ../roster { Roster, Seat }
import ../term { ClassId, FamilyKind, LearnerId }
import ./exchanging
import ./filling

// Gives a promised parent a new seat, in place of other families, if that leads to a better roster.
// Any roster that meets every minimum is better than one that doesn't. Places may be left empty.
pub fn choose_other_families(edit roster: Roster) -> Bool {
  term = roster.term

  // What failed for one family would seldom work for a later one in the same position.
  var tried = Set<(FamilyKind, ClassId?, ClassId?, ClassId)>()
  for learner, promise in term.promised_class {
    if not term.is_parent(learner) { continue }
    source = roster.class_of[learner]
    for class in term.options[learner] {
      if not roster.is_offered[class] or source == class { continue }
      if not tried.add((term.family_kinds[learner], promise, source, class)) { continue }
      for leaving in who_could_leave(roster, learner, class) {
        if try_in_place_of(edit roster, Seat { learner, class }, leaving) { return true }
      }
    }
  }

  false
}

// Returns the groups that might free enough childcare: nobody, any one family, those who are behind
// the learner, and everyone.
fn who_could_leave(roster: Roster, learner: LearnerId, class: ClassId) -> List<List<LearnerId>> {
  rivals = roster.competing_parents(class).filter(rival => rival != learner)
  var groups: List<List<LearnerId>> = [[]]
  for rival in rivals { groups.push([rival]) }
  groups.push_unique(rivals.filter(rival => rival > learner))
  groups.push_unique(rivals)
  groups
}

fn try_in_place_of(edit roster: Roster, seat: Seat, leaving: [LearnerId]) -> Bool {
  var trial = copy roster
  for rival in leaving { _ = trial.unseat(rival) }
  if not trial.is_waiting(seat.learner) { _ = trial.unseat(seat.learner) }
  if trial.is_full(seat.class) {
    last = trial.members[seat.class].max_by(each => (not trial.is_kept(each), each))
    _ = trial.unseat(last else panic("a full class has members"))
  }

  if not trial.try_seat(seat.learner, seat.class) { return false }
  keep_smallest_families_first(edit trial, except: seat.learner)

  // Filling the rest costs the most, and seldom keeps more promises.
  if roster.has_every_minimum() and trial.kept().size < roster.kept().size { return false }

  // It can also undo a minimum, so a roster that's already better is taken as it is.
  if not improves_on(trial, roster) {
    filling.fill_the_rest(edit trial)
    if trial.has_every_minimum() { _ = exchanging.make_exchanges(edit trial) }
  }

  if not improves_on(trial, roster) { return false }
  roster = trial
  true
}

fn improves_on(trial: Roster, roster: Roster) -> Bool {
  trial.has_every_minimum() and (not roster.has_every_minimum() or is_better(trial, roster))
}

// Gives learners the promised seats that are free, unless the class that they're in needs them.
fn keep_smallest_families_first(edit roster: Roster, except: LearnerId) {
  term = roster.term
  hopeful = roster.offered
    .flat_map(class => term.holders[class])
    .filter(each => each != except and not roster.is_kept(each))
  for learner in hopeful.sorted_by(each => (burden(term.families[each]), each)) {
    class = term.promised_class[learner] else panic("a holder has a promised class")
    if roster.class_of[learner] is some(source) {
      if roster.shortfall(source) < 0 { _ = roster.try_move(learner, class) }
    } else {
      _ = roster.try_seat(learner, class)
    }
  }
}
