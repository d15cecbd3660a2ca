// Finds teachers for a set of classes, by matching each class with a shift of its own.
import graph
import ./center { Center }
import ./term { ClassId }

// A teacher's position in the center's list.
pub type TeacherId = Size

pub type Staffing {
  teacher_of_shift: List<TeacherId>,
  shifts_of_class: List<List<Size>>,  // The shifts in which each class could be taught.
}

pub fn Staffing.new(center: Center) -> Staffing {
  var teacher_of_shift = List<TeacherId>()
  var shifts_of_class = List.filled(center.classes.size, List<Size>())
  for teacher_id, teacher in center.teachers {
    for shift in teacher.shifts {
      for class_id, class in center.classes {
        if teacher.teaches(class.level) and shift.covers(class.hours) {
          shifts_of_class[class_id].push(teacher_of_shift.size)
        }
      }

      teacher_of_shift.push(teacher_id)
    }
  }

  Staffing { teacher_of_shift, shifts_of_class }
}

// Returns a teacher for each of these classes, or none if there's no way to teach them all.
pub fn Staffing.assign(self, classes: [ClassId]) -> List<TeacherId>? {
  // The graph's nodes are these classes, and then the shifts.
  var edges = List<(Int, Int)>()
  for node, class in classes {
    for shift in @shifts_of_class[class] { edges.push((node, classes.size + shift)) }
  }

  network = graph.Network.undirected(classes.size + @teacher_of_shift.size, edges)
    else panic("each edge joins a class and a shift")

  var teachers = List<TeacherId>()
  for partner in network.maximum_matching()[..classes.size] {
    teachers.push(@teacher_of_shift[Int(try partner) - classes.size])
  }

  teachers
}

pub fn Staffing.can_teach(self, classes: [ClassId]) -> Bool { @assign(classes) is not none }
