// Tries out one more class beside those that are open, with nobody losing their place. The closed
// classes' report describes the outcome, and the search in steps keeps it if it's better.
import ../roster { Roster, Seat }
import ../term { ClassId, FamilyKind, LearnerId }
import ./replacing { replace_one }
import ./topping_up { top_up }

// Offers one more class, and fills it as far as it can without anybody losing their place. The
// class may stay below its minimum, but not if enough of those who wait could join it. A `mover` is
// tried before anyone else, which may leave their own class short.
pub fn add_class(edit roster: Roster, class: ClassId, mover: LearnerId? = none) {
  term = roster.term
  before = copy roster.class_of
  roster.offer(class)
  if mover is some(learner)
      and before[learner] is some(source)
      and roster.try_move(learner, class) {
    top_up(edit roster, source)
  }

  waiting = term.smallest_families_first[class].filter(learner => roster.is_waiting(learner))

  // The queue's own order comes first, so that it wins unless small families get the class nearer
  // to its minimum. One baby can shrink a group by more than a family of older children would, so
  // this also tries putting off those with the strictest ratio, then the next strictest as well,
  // and so on.
  in_turn = waiting.sorted()
  limits = Set.of(term.candidates[class].flat_map(learner => term.families[learner])).keys()
  var orders = [in_turn] + limits.sorted().map(lowest => {
    waiting.sorted_by(each => term.families[each].any(limit => limit < lowest))
  })

  // Those orders are quick, but each of them can miss a mix of families that would be enough.
  if orders.all(order => shortfall_after(roster, class, order) > 0) {
    most = roster.most_with_care(waiting, class)
    orders.push(waiting.sorted_by(each => not most.has(each)))
  }

  best = orders.min_by(order => shortfall_after(roster, class, order))
    else panic("there's always an order")
  fill_in_order(edit roster, class, best)
  while hand_on_a_seat(edit roster, class, in_turn)
    or prefer_earlier_in_queue(edit roster, before, class)
    or spare_a_move(edit roster, before, class) {}
}

fn shortfall_after(roster: Roster, class: ClassId, order: [LearnerId]) -> Int {
  var trial = copy roster
  fill_in_order(edit trial, class, order)
  max(trial.shortfall(class), 0)
}

fn fill_in_order(edit roster: Roster, class: ClassId, waiting: [LearnerId]) {
  for learner in waiting { _ = roster.try_seat(learner, class) }
  top_up(edit roster, class)

  // Topping up can move a parent to other hours, which frees childcare.
  for learner in waiting {
    if roster.is_waiting(learner) { _ = roster.try_seat(learner, class) }
  }
}

// Of those who were waiting before the class was added, seats the first who still is and fits in
// it, if need be in place of one who's behind them. Those who already had a place are left alone.
fn hand_on_a_seat(edit roster: Roster, class: ClassId, were_waiting: [LearnerId]) -> Bool {
  for at, learner in were_waiting {
    if not roster.is_waiting(learner) { continue }
    later = were_waiting[at..].filter(each => roster.class_of[each] == class).reversed()
    if roster.try_seat(learner, class) or replace_one(edit roster, learner, class, later) {
      return true
    }
  }

  false
}

// When learners leave open classes for the added one, others may have to take their seats. The rest
// of this file decides who. It leaves every class the size that it is, and the added one as it is.

// Returns the seats in other classes that have changed hands since this one was added, in the order
// of the queue. Those who hold them are the movers.
pub fn other_moves(roster: Roster, before: [ClassId?], added: ClassId) -> List<Seat> {
  roster.seats_from(0).filter(seat => seat.class != added and seat.class != before[seat.learner])
}

// Seats the first learner who waits and could be one of the movers in place of one who was waiting
// too, and is behind them in the queue.
fn prefer_earlier_in_queue(edit roster: Roster, before: [ClassId?], added: ClassId) -> Bool {
  term = roster.term
  movers = other_moves(roster, before, added).map(seat => seat.learner)
  were_waiting = movers.filter(mover => before[mover] is none)
  last = were_waiting.last() else return false
  for learner in 0..last {
    if not roster.is_waiting(learner) { continue }
    for later in were_waiting.filter(each => each > learner).reversed() {
      if give_way(edit roster, later, learner, term.options[learner], movers) { return true }
    }
  }

  false
}

// Sends the first mover back to their own class whose new seat the other movers can fill.
fn spare_a_move(edit roster: Roster, before: [ClassId?], added: ClassId) -> Bool {
  movers = other_moves(roster, before, added).map(seat => seat.learner)
  for mover in movers {
    own_class = before[mover] else continue
    others = movers.filter(each => each != mover)
    if give_way(edit roster, mover, mover, [own_class], others) { return true }
  }

  false
}

// Takes a mover's seat away, and has it filled by seating a learner in one of these classes. If
// that fails, it changes nothing.
fn give_way(
  edit roster: Roster,
  mover: LearnerId,
  learner: LearnerId,
  classes: [ClassId],
  movers: [LearnerId],
) -> Bool {
  vacant = roster.unseat(mover)
  var tried = Set<(ClassId, FamilyKind)>()
  if move_along(edit roster, learner, classes, vacant, movers, edit tried) { return true }
  roster.seat(mover, vacant)
  false
}

// Seats a learner in one of these classes: the vacant one, or else in place of a mover, who then
// does the same. If that fails, everyone is back where they were.
fn move_along(
  edit roster: Roster,
  learner: LearnerId,
  classes: [ClassId],
  vacant: ClassId,
  movers: [LearnerId],
  edit tried: Set<(ClassId, FamilyKind)>,
) -> Bool {
  term = roster.term
  if classes.has(vacant) and roster.try_seat(learner, vacant) { return true }

  for class in classes {
    if class == vacant or not tried.add((class, term.family_kinds[learner])) { continue }
    for mover in movers.filter(each => roster.class_of[each] == class) {
      _ = roster.unseat(mover)
      if roster.try_seat(learner, class) {
        if move_along(edit roster, mover, term.options[mover], vacant, movers, edit tried) {
          return true
        }

        _ = roster.unseat(learner)
      }

      roster.seat(mover, class)
    }
  }

  false
}
