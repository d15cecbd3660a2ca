// Runs the search, and turns the roster that it chose into a Plan.
import ./center { Center }
import ./choosing
import ./plan { ClassList, Plan }
import ./roster { Roster }
import ./staffing { Staffing }
import ./term { Term }

pub fn propose(center: Center) -> Plan {
  term = Term.new(center)
  staffing = Staffing.new(center)
  roster = choosing.choose_classes(term, staffing)
  Plan { open: class_lists(center, roster, staffing) }
}

fn class_lists(center: Center, roster: Roster, staffing: Staffing) -> List<ClassList> {
  classes = roster.offered.sorted()
  teachers = staffing.assign(classes) else panic("only classes that can be taught are chosen")
  List.filled_by(classes.size, at => ClassList {
    class: center.classes[classes[at]],
    teacher: center.teachers[teachers[at]],
    learners: roster.members[classes[at]].sorted().map(id => roster.term.queue[id]),
  })
}
