// What the library answers.
import ./center { Caregiver, Child, Class, Count, Learner, Name, Teacher }
import ./hours { Hours }
import ./promises { Promise }

// The learners are in order of priority: the urgent ones and then the others, each by waiting date.
pub data ClassList { class: Class, teacher: Teacher, learners: List<Learner> }

pub data CarePlace { child: Child, parent: Name }
pub data CareGroup { caregiver: Caregiver, places: List<CarePlace> }

// Everyone who's in the childcare during these hours. No two lists overlap.
pub data CareList { hours: Hours, groups: List<CareGroup> }

// A learner who has to take a seat in an open class, whether they're waiting or in another one.
pub data Move { learner: Learner, class: Class }

// A class that stays closed, and how near it came, given that nobody who has a place loses it.
pub data ClosedClass {
  class: Class,
  short_by: Count,              // How far `ready` and `movable` together are below its minimum.
  has_teacher: Bool,            // Whether it could be taught along with all the open classes.
  ready: List<Learner>,         // They're waiting, and could all join, with their children.
  movable: List<Learner>,       // They have a place, but could join without closing another class.
  other_moves: List<Move>,      // What else it takes for `movable` to leave, in order of priority.
  without_care: List<Learner>,  // They're waiting, and could join if there were more childcare.
  // It has enough learners and a teacher, and would place somebody new, but only because some of
  // those who are named would leave their promised seats.
  needs_agreement: Bool,
}

// What stands between a learner and a place. The first of these that applies is the one given.
pub type Obstacle =
  | no_suitable_class  // No possible class is at their level and within their hours.
  | no_care_for_age  // No ratio covers the age of one of their children.
  | no_childcare  // An open class has a seat for them, but not all their children would have care.
  | classes_full  // One more seat in some open class would get them in.
  | classes_full_and_no_childcare  // In none of those would all their children have care.
  | classes_closed

pub data Waiting { learner: Learner, obstacle: Obstacle }

// How a learner's seat differs from what they were promised. The names are those of classes.
pub type Difference =
  | joins(class: Name)
  | moves(promised: Name, class: Name)
  | loses_seat(promised: Name)
  | has_left(promised: Name)

// Names are spelled as in the center, or else as in the promise.
pub data Change { learner: Name, difference: Difference }

pub data Plan {
  open: List<ClassList>,
  care: List<CareList>,
  closed: List<ClosedClass>,  // Nearest to opening first.
  waiting: List<Waiting>,  // In order of priority.
  changes: List<Change>,  // In the same order, and then those who have left, as they were promised.
}

// Returns the seats in the order of the class lists, as promises for a later plan to keep.
pub fn Plan.seats(self) -> List<Promise> {
  @open.flat_map(list => list.learners.map(each => Promise {
    learner: each.name,
    class: list.class.name,
  }))
}
