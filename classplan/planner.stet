// Runs the search, and turns the roster that it chose into a Plan.
import ./care { Period }
import ./center { Center, Learner, Name }
import ./choosing
import ./moving
import ./placing
import ./plan {
  CareGroup, CareList, CarePlace, Change, ClassList, ClosedClass, Difference, Move, Obstacle, Plan,
  Waiting,
}
import ./promises { Promised }
import ./roster { Roster, Seat }
import ./rules
import ./staffing { Staffing }
import ./term { ClassId, LearnerId, Term }

pub fn propose(center: Center, promised: Promised = Map()) -> Plan {
  claim rules.closed_classes_are_in_order(result.closed, result.waiting)

  term = Term.new(center, promised)
  staffing = Staffing.new(center)
  fallback = if choosing.is_within_limit(term) {
    List<Seat>()
  } else {
    seats_without_newcomers(center, promised, staffing)
  }

  roster = choosing.choose_classes(term, staffing, fallback)
  waiting = waiting_list(roster)
  Plan {
    open: class_lists(center, roster, staffing),
    care: care_lists(center, roster),
    closed: closed_classes(roster, staffing, waiting),
    waiting,
    changes: changes(roster, promised),
  }
}

// Past the limit the search isn't exact, so newcomers could lead it away from what's best for
// promised learners. This plans for those alone, as a plan to beat. They're first in the queue, so
// their ids are the same with or without the others.
fn seats_without_newcomers(center: Center, promised: Promised, staffing: Staffing) -> List<Seat> {
  learners = center.learners.filter(learner => promised.has(learner.name))
  if learners.is_empty() or learners.size == center.learners.size { return [] }

  term = Term.new(Center { ..center, learners }, promised)
  choosing.choose_classes(term, staffing).seats_from(0)
}

fn class_lists(center: Center, roster: Roster, staffing: Staffing) -> List<ClassList> {
  classes = roster.offered.sorted()
  teachers = staffing.assign(classes) else panic("only classes that can be taught are chosen")
  List.filled_by(classes.size, at => ClassList {
    class: center.classes[classes[at]],
    teacher: center.teachers[teachers[at]],
    learners: learners_of(roster, roster.members[classes[at]]),
  })
}

fn learners_of(roster: Roster, ids: [LearnerId]) -> List<Learner> {
  roster.term.in_list_order(ids).map(id => roster.term.queue[id])
}

fn everyone(term: Term) -> List<LearnerId> {
  term.in_list_order(List.filled_by(term.queue.size, id => LearnerId(id)))
}

// Periods with the same groups share one list.
fn care_lists(center: Center, roster: Roster) -> List<CareList> {
  var lists = List<CareList>()
  for period in roster.term.timetable.periods {
    groups = care_groups(center, roster, period)
    if groups.is_empty() { continue }
    if lists.find_where(list => list.groups == groups) is some(at) {
      lists[at].hours = lists[at].hours.union(period.hours)
    } else {
      lists.push(CareList { hours: period.hours, groups })
    }
  }

  lists
}

fn care_groups(center: Center, roster: Roster, period: Period) -> List<CareGroup> {
  var places = List<CarePlace>()
  for id in roster.term.in_list_order(period.classes.flat_map(class => roster.members[class])) {
    parent = roster.term.queue[id]
    for child in parent.children { places.push(CarePlace { child, parent: parent.name }) }
  }

  places.sort_by(place => center.childcare.group_limit(place.child))
  limits = places.map(place => center.childcare.group_limit(place.child))

  var groups = List<CareGroup>(), grouped = 0
  for at, size in care.group_sizes(limits) {
    caregiver = center.childcare.caregivers[period.caregivers[at]]
    groups.push(CareGroup { caregiver, places: copy places[grouped..grouped + size] })
    grouped += size
  }

  groups
}

fn closed_classes(roster: Roster, staffing: Staffing, waiting: [Waiting]) -> List<ClosedClass> {
  claim rules.closed_classes_are_in_order(result, waiting)

  var closed = List<ClosedClass>()
  for class in 0..roster.term.classes.size {
    if not roster.is_offered[class] { closed.push(closed_class(roster, staffing, class)) }
  }

  closed.sorted_by(each => {
    demand = waiting.count(other => each.class.suits(other.learner))
    (demand == 0, each.short_by, not each.has_teacher, -demand)
  })
}

fn closed_class(roster: Roster, staffing: Staffing, class: ClassId) -> ClosedClass {
  has_teacher = staffing.can_teach(roster.offered_with([class]))
  trial = with_class(roster, class, has_teacher)
  left_out = roster.term.candidates[class].filter(id => trial.is_waiting(id))
  moves = moving.other_moves(trial, roster.class_of, class)
  ClosedClass {
    class: roster.term.classes[class],
    short_by: max(trial.shortfall(class), 0),
    has_teacher,
    ready: learners_of(roster, trial.members[class].filter(id => roster.is_waiting(id))),
    movable: learners_of(roster, trial.members[class].filter(id => not roster.is_waiting(id))),
    other_moves: moves
      .sorted_by(seat => roster.term.list_positions[seat.learner])
      .map(seat => Move {
        learner: roster.term.queue[seat.learner],
        class: roster.term.classes[seat.class],
      }),
    without_care: if trial.is_full(class) { [] } else { learners_of(roster, left_out) },
    needs_agreement: has_teacher and is_worth_asking(roster, trial),
  }
}

// Returns the seats as they would be if this class were opened too.
fn with_class(roster: Roster, class: ClassId, has_teacher: Bool) -> Roster {
  from roster

  var usual = copy roster
  placing.add_class(edit usual, class)
  if not has_teacher or usual.shortfall(class) > 0 or places_somebody_new(roster, usual) {
    return usual
  }

  // It can depend on who moves whether a place is left that somebody is waiting for.
  for mover in roster.term.candidates[class].filter(id => roster.is_kept(id)) {
    var trial = copy roster
    placing.add_class(edit trial, class, mover)
    if is_worth_asking(roster, trial) { return trial }
  }

  usual
}

fn is_worth_asking(before: Roster, after: Roster) -> Bool {
  after.has_every_minimum()
    and before.kept().any(id => not after.is_kept(id))
    and places_somebody_new(before, after)
}

// That includes someone who could take a seat or childcare that the moves leave free.
fn places_somebody_new(before: Roster, after: Roster) -> Bool {
  everyone(before.term).any(id => {
    before.is_waiting(id)
      and (not after.is_waiting(id) or before.term.options[id].any(class => {
        after.is_offered[class] and not after.is_full(class) and after.would_have_care(id, class)
      }))
  })
}

fn waiting_list(roster: Roster) -> List<Waiting> {
  waiting = everyone(roster.term).filter(id => roster.is_waiting(id))
  waiting.map(id => Waiting { learner: roster.term.queue[id], obstacle: obstacle(roster, id) })
}

fn obstacle(roster: Roster, learner: LearnerId) -> Obstacle {
  options = roster.term.options[learner]
  if options.is_empty() { return :no_suitable_class }
  if roster.term.families[learner].has(0) { return :no_care_for_age }

  open = options.filter(class => roster.is_offered[class])
  if open.any(class => not roster.is_full(class)) { return :no_childcare }
  if open.any(class => roster.would_have_care(learner, class)) { return :classes_full }
  if open.is_empty() { :classes_closed } else { :classes_full_and_no_childcare }
}

fn changes(roster: Roster, promised: Promised) -> List<Change> {
  term = roster.term
  var found = List<Change>()
  for id in everyone(term) {
    learner = term.queue[id]
    seat = roster.class_of[id].map(class => term.classes[class].name)
    if difference_between(promised.get(learner.name), seat) is some(difference) {
      found.push(Change { learner: learner.name, difference })
    }
  }

  present = Set.of(term.queue.map(learner => learner.name))
  for learner, class in promised {
    if not present.has(learner) { found.push(Change { learner, difference: :has_left(class) }) }
  }

  found
}

fn difference_between(promised: Name?, seat: Name?) -> Difference? {
  before = promised else return :joins(try seat)
  after = seat else return :loses_seat(before)
  if after == before { none } else { :moves(before, after) }
}
