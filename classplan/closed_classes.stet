// The report on the closed classes: how near each came to opening, and who would have to move.
import ./placing/adding
import ./plan { ClosedClass, Move, Waiting }
import ./roster { Roster }
import ./rules
import ./staffing { Staffing }
import ./term { ClassId }

// Returns the classes that the roster doesn't offer, with the nearest to opening first.
pub fn describe(roster: Roster, staffing: Staffing, waiting: [Waiting]) -> List<ClosedClass> {
  claim rules.closed_classes_are_in_order(result, waiting)

  var closed = List<ClosedClass>()
  for class in 0..roster.term.classes.size {
    if not roster.is_offered[class] { closed.push(closed_class(roster, staffing, class)) }
  }

  closed.sorted_by(each => {
    demand = waiting.count(other => each.class.suits(other.learner))
    (demand == 0, each.short_by, not each.has_teacher, -demand)
  })
}

fn closed_class(roster: Roster, staffing: Staffing, class: ClassId) -> ClosedClass {
  has_teacher = staffing.can_teach(roster.offered_with([class]))
  trial = trial_to_report(roster, class, has_teacher)
  left_out = roster.term.candidates[class].filter(id => trial.is_waiting(id))
  moves = adding.other_moves(trial, roster.class_of, class)
  ClosedClass {
    class: roster.term.classes[class],
    short_by: max(trial.shortfall(class), 0),
    has_teacher,
    ready: roster.term.listed(trial.members[class].filter(id => roster.is_waiting(id))),
    movable: roster.term.listed(trial.members[class].filter(id => not roster.is_waiting(id))),
    other_moves: moves
      .sorted_by(seat => roster.term.list_positions[seat.learner])
      .map(seat => Move {
        learner: roster.term.queue[seat.learner],
        class: roster.term.classes[seat.class],
      }),
    without_care: if trial.is_full(class) { [] } else { roster.term.listed(left_out) },
    needs_agreement: has_teacher and is_worth_asking(roster, trial),
  }
}

// Returns the seats as they would be if this class were opened too, if possible in a way that
// places somebody new.
fn trial_to_report(roster: Roster, class: ClassId, has_teacher: Bool) -> Roster {
  from roster

  var usual = copy roster
  adding.add_class(edit usual, class)
  if not has_teacher or usual.shortfall(class) > 0 or places_somebody_new(roster, usual) {
    return usual
  }

  // It can depend on who moves whether a place is left that somebody is waiting for.
  for mover in roster.term.candidates[class].filter(id => roster.is_kept(id)) {
    var trial = copy roster
    adding.add_class(edit trial, class, mover)
    if is_worth_asking(roster, trial) { return trial }
  }

  usual
}

fn is_worth_asking(before: Roster, after: Roster) -> Bool {
  after.has_every_minimum()
    and before.kept().any(id => not after.is_kept(id))
    and places_somebody_new(before, after)
}

// That includes someone who could take a seat or childcare that the moves leave free.
fn places_somebody_new(before: Roster, after: Roster) -> Bool {
  before.term.everyone().any(id => {
    before.is_waiting(id)
      and (not after.is_waiting(id) or before.term.options[id].any(class => {
        after.is_offered[class] and not after.is_full(class) and after.would_have_care(id, class)
      }))
  })
}
