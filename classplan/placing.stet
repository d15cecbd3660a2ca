// Places learners in a given set of classes.
import ./moving
import ./placing/admitting { seat_by_priority }
import ./placing/replacing { replace_one }
import ./placing/topping_up { top_up, top_up_all }
import ./roster { Roster, Seat }
import ./steps/keeping
import ./steps/restoring { restore_priority }
import ./term { ClassId, LearnerId, Term }

// Places the learners, and withdraws classes until each one that's left has its minimum. They're
// withdrawn one at a time, since the learners of one may be what another needs.
pub fn settle(term: Term, offered: [ClassId]) -> Roster {
  from term

  var left = copy offered
  loop {
    var roster = fill(term, left)
    if not roster.has_every_minimum() { _ = keeping.choose_other_families(edit roster) }
    weakest =
      left.filter(class => roster.shortfall(class) > 0).max_by(class => roster.shortfall(class))
    if weakest is none {
      finish(edit roster)
      return roster
    }

    left.retain(class => class != weakest)
  }
}

// Starts from seats that keep every rule, and places more learners in their classes.
pub fn resume(term: Term, seats: [Seat]) -> Roster {
  from term

  var roster = Roster.new(term, Set.of(seats.map(seat => seat.class)).keys().sorted())
  for seat in seats { roster.put_back(seat.learner, seat.class) }
  finish(edit roster)
  roster
}

// Improves a roster that meets every minimum, until there's nothing more to try.
fn finish(edit roster: Roster) {
  restore_priority(edit roster)
  while keeping.choose_other_families(edit roster) { restore_priority(edit roster) }
}

// Places learners in all of these classes, some of which may stay below their minimum.
fn fill(term: Term, offered: [ClassId]) -> Roster {
  from term

  var by_priority = Roster.new(term, offered)
  seat_by_priority(edit by_priority)
  top_up_all(edit by_priority)
  if not offered.any(class => is_short_of_childcare(by_priority, class)) { return by_priority }

  // One large family can take the childcare that a class needs in order to open at all, and then
  // nobody has a place. So try again, with the minimums met first.
  var minimums_first = Roster.new(term, offered)
  fill_the_rest(edit minimums_first)
  if minimums_first.has_every_minimum() { minimums_first } else { by_priority }
}

// Fills the seats that are empty, with the minimums met first. Some may still be missed.
pub fn fill_the_rest(edit roster: Roster) {
  top_up_all(edit roster)
  seat_by_priority(edit roster)
  top_up_all(edit roster)
}

// Promised families are seated first, so they can also take the childcare of someone who has a
// place elsewhere, and would have to move to this class.
fn is_short_of_childcare(roster: Roster, class: ClassId) -> Bool {
  roster.shortfall(class) > 0
    and (roster.term.has_promises()
      or roster.term.candidates[class].any(each => roster.is_waiting(each)))
}

// Adds a class, and returns whether it reaches its minimum. If it doesn't, the roster is no plan.
pub fn open_with_the_rest(edit roster: Roster, class: ClassId) -> Bool {
  add_class(edit roster, class)
  if roster.shortfall(class) > 0 { return false }
  finish(edit roster)
  true
}

// Offers one more class, and fills it as far as it can without anybody losing their place. The
// class may stay below its minimum, but not if enough of those who wait could join it. A `mover` is
// tried before anyone else, which may leave their own class short.
pub fn add_class(edit roster: Roster, class: ClassId, mover: LearnerId? = none) {
  term = roster.term
  before = copy roster.class_of
  roster.offer(class)
  if mover is some(learner)
      and before[learner] is some(source)
      and roster.try_move(learner, class) {
    top_up(edit roster, source)
  }

  waiting = term.smallest_families_first[class].filter(learner => roster.is_waiting(learner))

  // The queue's own order comes first, so that it wins unless small families get the class nearer
  // to its minimum. One baby can shrink a group by more than a family of older children would, so
  // this also tries putting off those with the strictest ratio, then the next strictest as well,
  // and so on.
  in_turn = waiting.sorted()
  limits = Set.of(term.candidates[class].flat_map(learner => term.families[learner])).keys()
  var orders = [in_turn] + limits.sorted().map(lowest => {
    waiting.sorted_by(each => term.families[each].any(limit => limit < lowest))
  })

  // Those orders are quick, but each of them can miss a mix of families that would be enough.
  if orders.all(order => shortfall_after(roster, class, order) > 0) {
    most = roster.most_with_care(waiting, class)
    orders.push(waiting.sorted_by(each => not most.has(each)))
  }

  best = orders.min_by(order => shortfall_after(roster, class, order))
    else panic("there's always an order")
  fill_in_order(edit roster, class, best)
  while hand_on_a_seat(edit roster, class, in_turn)
    or moving.prefer_a_longer_wait(edit roster, before, class)
    or moving.spare_a_move(edit roster, before, class) {}
}

// Seats the first of these newcomers who is still waiting and fits in the class, if need be in
// place of a later one. Those who already had a place are left alone.
fn hand_on_a_seat(edit roster: Roster, class: ClassId, newcomers: [LearnerId]) -> Bool {
  for at, learner in newcomers {
    if not roster.is_waiting(learner) { continue }
    later = newcomers[at..].filter(each => roster.class_of[each] == class).reversed()
    if roster.try_seat(learner, class) or replace_one(edit roster, learner, class, later) {
      return true
    }
  }

  false
}

fn shortfall_after(roster: Roster, class: ClassId, order: [LearnerId]) -> Int {
  var trial = copy roster
  fill_in_order(edit trial, class, order)
  max(trial.shortfall(class), 0)
}

fn fill_in_order(edit roster: Roster, class: ClassId, waiting: [LearnerId]) {
  for learner in waiting { _ = roster.try_seat(learner, class) }
  top_up(edit roster, class)

  // Topping up can move a parent to other hours, which frees childcare.
  for learner in waiting {
    if roster.is_waiting(learner) { _ = roster.try_seat(learner, class) }
  }
}
