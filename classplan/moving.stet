// When learners leave open classes for a new one, others may have to take their seats. This decides
// who. It leaves every class the size that it is, and the new one's learners as they are.
import ./roster { Roster, Seat }
import ./term { ClassId, FamilyKind, LearnerId }

// Returns the seats in other classes that have changed hands since this one was added, in the order
// of the queue. Those who hold them are the movers.
pub fn other_moves(roster: Roster, before: [ClassId?], added: ClassId) -> List<Seat> {
  roster.seats_from(0).filter(seat => seat.class != added and seat.class != before[seat.learner])
}

// Seats the first learner who waits and could be one of the movers in place of a later newcomer.
pub fn prefer_a_longer_wait(edit roster: Roster, before: [ClassId?], added: ClassId) -> Bool {
  term = roster.term
  movers = other_moves(roster, before, added).map(seat => seat.learner)
  newcomers = movers.filter(mover => before[mover] is none)
  last = newcomers.last() else return false
  for learner in 0..last {
    if not roster.is_waiting(learner) { continue }
    for later in newcomers.filter(each => each > learner).reversed() {
      if give_way(edit roster, later, learner, term.options[learner], movers) { return true }
    }
  }

  false
}

// Sends the first mover back to their own class whose new seat the other movers can fill.
pub fn spare_a_move(edit roster: Roster, before: [ClassId?], added: ClassId) -> Bool {
  movers = other_moves(roster, before, added).map(seat => seat.learner)
  for mover in movers {
    own_class = before[mover] else continue
    others = movers.filter(each => each != mover)
    if give_way(edit roster, mover, mover, [own_class], others) { return true }
  }

  false
}

// Takes a mover's seat away, and has it filled by seating a learner in one of these classes. If
// that fails, it changes nothing.
fn give_way(
  edit roster: Roster,
  mover: LearnerId,
  learner: LearnerId,
  classes: [ClassId],
  movers: [LearnerId],
) -> Bool {
  vacant = roster.unseat(mover)
  var tried = Set<(ClassId, FamilyKind)>()
  if move_along(edit roster, learner, classes, vacant, movers, edit tried) { return true }
  roster.put_back(mover, vacant)
  false
}

// Seats a learner in one of these classes: the vacant one, or else in place of a mover, who then
// does the same. If that fails, everyone is back where they were.
fn move_along(
  edit roster: Roster,
  learner: LearnerId,
  classes: [ClassId],
  vacant: ClassId,
  movers: [LearnerId],
  edit tried: Set<(ClassId, FamilyKind)>,
) -> Bool {
  term = roster.term
  if classes.has(vacant) and roster.try_seat(learner, vacant) { return true }

  for class in classes {
    if class == vacant or not tried.add((class, term.family_kinds[learner])) { continue }
    for mover in movers.filter(each => roster.class_of[each] == class) {
      _ = roster.unseat(mover)
      if roster.try_seat(learner, class) {
        if move_along(edit roster, mover, term.options[mover], vacant, movers, edit tried) {
          return true
        }

        _ = roster.unseat(learner)
      }

      roster.put_back(mover, class)
    }
  }

  false
}
