// Runs the search, and turns the roster that it chose into a Plan.
import ./care { Period }
import ./center { Center, Name }
import ./choosing
import ./closed_classes
import ./plan {
  CareGroup, CareList, CarePlace, Change, ClassList, Difference, Obstacle, Plan, Waiting,
}
import ./promises { Promised }
import ./roster { Roster, Seat }
import ./rules
import ./staffing { Staffing }
import ./term { LearnerId, Term }

pub fn propose(center: Center, promised: Promised = Map()) -> Plan {
  claim rules.closed_classes_are_in_order(result.closed, result.waiting)

  term = Term.new(center, promised)
  staffing = Staffing.new(center)
  fallback = if choosing.is_within_limit(term) {
    List<Seat>()
  } else {
    seats_without_newcomers(center, promised, staffing)
  }

  roster = choosing.choose_classes(term, staffing, fallback)
  waiting = waiting_list(roster)
  Plan {
    open: class_lists(center, roster, staffing),
    care: care_lists(center, roster),
    closed: closed_classes.describe(roster, staffing, waiting),
    waiting,
    changes: changes(roster, promised),
  }
}

// Past the limit the search isn't exact, so newcomers could lead it away from what's best for
// promised learners. This plans for those alone, as a plan to beat. They're first in the queue, so
// their ids are the same with or without the others.
fn seats_without_newcomers(center: Center, promised: Promised, staffing: Staffing) -> List<Seat> {
  learners = center.learners.filter(learner => promised.has(learner.name))
  if learners.is_empty() or learners.size == center.learners.size { return [] }

  term = Term.new(Center { ..center, learners }, promised)
  choosing.choose_classes(term, staffing).seats_from(0)
}

fn class_lists(center: Center, roster: Roster, staffing: Staffing) -> List<ClassList> {
  classes = roster.offered.sorted()
  teachers = staffing.assign(classes) else panic("only classes that can be taught are chosen")
  List.filled_by(classes.size, at => ClassList {
    class: center.classes[classes[at]],
    teacher: center.teachers[teachers[at]],
    learners: roster.term.listed(roster.members[classes[at]]),
  })
}

// Periods with the same groups share one list.
fn care_lists(center: Center, roster: Roster) -> List<CareList> {
  var lists = List<CareList>()
  for period in roster.term.timetable.periods {
    groups = care_groups(center, roster, period)
    if groups.is_empty() { continue }
    if lists.find_where(list => list.groups == groups) is some(at) {
      lists[at].hours = lists[at].hours.union(period.hours)
    } else {
      lists.push(CareList { hours: period.hours, groups })
    }
  }

  lists
}

fn care_groups(center: Center, roster: Roster, period: Period) -> List<CareGroup> {
  var places = List<CarePlace>()
  for id in roster.term.in_list_order(period.classes.flat_map(class => roster.members[class])) {
    parent = roster.term.queue[id]
    for child in parent.children { places.push(CarePlace { child, parent: parent.name }) }
  }

  places.sort_by(place => center.childcare.group_limit(place.child))
  limits = places.map(place => center.childcare.group_limit(place.child))

  var groups = List<CareGroup>(), grouped = 0
  for at, size in care.group_sizes(limits) {
    caregiver = center.childcare.caregivers[period.caregivers[at]]
    groups.push(CareGroup { caregiver, places: copy places[grouped..grouped + size] })
    grouped += size
  }

  groups
}

fn waiting_list(roster: Roster) -> List<Waiting> {
  waiting = roster.term.everyone().filter(id => roster.is_waiting(id))
  waiting.map(id => Waiting { learner: roster.term.queue[id], obstacle: obstacle(roster, id) })
}

fn obstacle(roster: Roster, learner: LearnerId) -> Obstacle {
  options = roster.term.options[learner]
  if options.is_empty() { return :no_suitable_class }
  if roster.term.families[learner].has(0) { return :no_care_for_age }

  open = options.filter(class => roster.is_offered[class])
  if open.any(class => not roster.is_full(class)) { return :no_childcare }
  if open.any(class => roster.would_have_care(learner, class)) { return :classes_full }
  if open.is_empty() { :classes_closed } else { :classes_full_and_no_childcare }
}

fn changes(roster: Roster, promised: Promised) -> List<Change> {
  term = roster.term
  var found = List<Change>()
  for id in term.everyone() {
    learner = term.queue[id]
    seat = roster.class_of[id].map(class => term.classes[class].name)
    if difference_between(promised.get(learner.name), seat) is some(difference) {
      found.push(Change { learner: learner.name, difference })
    }
  }

  present = Set.of(term.queue.map(learner => learner.name))
  for learner, class in promised {
    if not present.has(learner) { found.push(Change { learner, difference: :has_left(class) }) }
  }

  found
}

fn difference_between(promised: Name?, seat: Name?) -> Difference? {
  before = promised else return :joins(try seat)
  after = seat else return :loses_seat(before)
  if after == before { none } else { :moves(before, after) }
}
