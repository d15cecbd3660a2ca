// Runs the search, and turns the roster that it chose into a Plan.
import ./care { Period }
import ./center { Center }
import ./choosing
import ./plan { CareGroup, CareList, CarePlace, ClassList, Plan }
import ./roster { Roster }
import ./staffing { Staffing }
import ./term { Term }

pub fn propose(center: Center) -> Plan {
  term = Term.new(center)
  staffing = Staffing.new(center)
  roster = choosing.choose_classes(term, staffing)
  Plan { open: class_lists(center, roster, staffing), care: care_lists(center, roster) }
}

fn class_lists(center: Center, roster: Roster, staffing: Staffing) -> List<ClassList> {
  classes = roster.offered.sorted()
  teachers = staffing.assign(classes) else panic("only classes that can be taught are chosen")
  List.filled_by(classes.size, at => ClassList {
    class: center.classes[classes[at]],
    teacher: center.teachers[teachers[at]],
    learners: roster.members[classes[at]].sorted().map(id => roster.term.queue[id]),
  })
}

// Periods with the same groups share one list.
fn care_lists(center: Center, roster: Roster) -> List<CareList> {
  var lists = List<CareList>()
  for period in roster.term.timetable.periods {
    groups = care_groups(center, roster, period)
    if groups.is_empty() { continue }
    if lists.find_where(list => list.groups == groups) is some(at) {
      lists[at].hours = lists[at].hours.union(period.hours)
    } else {
      lists.push(CareList { hours: period.hours, groups })
    }
  }

  lists
}

fn care_groups(center: Center, roster: Roster, period: Period) -> List<CareGroup> {
  var places = List<CarePlace>()
  for id in period.classes.flat_map(class => roster.members[class]).sorted() {
    parent = roster.term.queue[id]
    for child in parent.children { places.push(CarePlace { child, parent: parent.name }) }
  }

  places.sort_by(place => center.childcare.group_limit(place.child))
  limits = places.map(place => center.childcare.group_limit(place.child))

  var groups = List<CareGroup>(), grouped = 0
  for at, size in care.group_sizes(limits) {
    caregiver = center.childcare.caregivers[period.caregivers[at]]
    groups.push(CareGroup { caregiver, places: copy places[grouped..grouped + size] })
    grouped += size
  }

  groups
}
