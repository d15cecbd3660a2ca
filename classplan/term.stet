// A center in the form that the search needs. Learners and classes are known by their positions.
import ./care { Family, Load, Timetable }
import ./center { Center, Class, Learner }

// A learner's position in the queue, where 0 has waited longest.
pub type LearnerId = Size
pub type ClassId = Size

// Families that need the same of the childcare have the same kind.
pub type FamilyKind = Size

pub data Term {
  classes: List<Class>,
  timetable: Timetable,
  queue: List<Learner>,
  families: List<Family>,
  family_kinds: List<FamilyKind>,
  options: List<List<ClassId>>,                    // For each learner, the classes that suit them.
  candidates: List<List<LearnerId>>,               // For each class, the learners that it suits.
  smallest_families_first: List<List<LearnerId>>,  // The same learners, in that order.
}

pub fn Term.new(center: Center) -> Term {
  // The sort is stable, so among equal dates the one who was entered first is ahead.
  queue = center.learners.sorted_by(learner => learner.waiting_since)
  var options = List.filled(queue.size, List<ClassId>())
  var candidates = List.filled(center.classes.size, List<LearnerId>())
  for learner_id, learner in queue {
    for class_id, class in center.classes {
      if not class.suits(learner) { continue }
      options[learner_id].push(class_id)
      candidates[class_id].push(learner_id)
    }
  }

  families = queue.map(learner => {
    learner.children.map(child => center.childcare.group_limit(child)).sorted()
  })

  kinds = Set.of(families).keys()
  family_kinds: List<FamilyKind> =
    families.map(family => kinds.find(family) else panic("every family has a kind"))

  // Between families of one size, the one whose children may be in larger groups is easier to fit.
  smallest_families_first = candidates.map(learners => {
    learners.sorted_by(id => (families[id].size, families[id].map(limit => -limit)))
  })

  timetable = Timetable.new(center)
  Term {
    classes: center.classes,
    timetable,
    queue,
    families,
    family_kinds,
    options,
    candidates,
    smallest_families_first,
  }
}

// Returns a term in which nobody needs childcare, but a class only suits a parent whose children
// would fit if they had the childcare to themselves. Any seating in this term is one in that too.
pub fn Term.with_ample_childcare(self) -> Term {
  empty = Load.new(@timetable)
  options = List.filled_by(@queue.size, learner => {
    @options[learner].filter(class => empty.fits(@families[learner], class))
  })

  candidates = List.filled_by(@classes.size, class => {
    @candidates[class].filter(learner => options[learner].has(ClassId(class)))
  })

  Term {
    ..self,
    families: List.filled(@queue.size, Family()),
    family_kinds: List.filled(@queue.size, 0),
    options,
    candidates,
    smallest_families_first: candidates,
  }
}

pub fn Term.is_parent(self, learner: LearnerId) -> Bool { not @families[learner].is_empty() }
