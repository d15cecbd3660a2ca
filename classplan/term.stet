// A center in the form that the search needs. Learners and classes are known by their positions.
import time
import ./care { Family, Load, Timetable, burden }
import ./center { Center, Class, Learner }
import ./promises { Promised }

// A learner's position in the queue. Those with a promise come first, and then the newcomers, who
// have none. Each group is in order of priority.
pub type LearnerId = Size
pub type ClassId = Size

// Families that need the same of the childcare have the same kind.
pub type FamilyKind = Size

pub data Term {
  classes: List<Class>,
  timetable: Timetable,
  queue: List<Learner>,
  ranks: List<Size>,  // It rises along the queue, and is the same where a plan may place either.
  list_positions: List<Size>,  // Where each one comes in the plan's lists, which ignore promises.
  families: List<Family>,
  family_kinds: List<FamilyKind>,
  options: List<List<ClassId>>,                    // For each learner, the classes that suit them.
  candidates: List<List<LearnerId>>,               // For each class, the learners that it suits.
  smallest_families_first: List<List<LearnerId>>,  // The same learners, in that order.
  // For each learner with a promise, its class, if they could attend.
  promised_class: List<ClassId?>,
  holders: List<List<LearnerId>>,  // For each class, the learners who have it in `promised_class`.
}

// Returns a key that sorts the urgent learners first, and then the others, each by waiting date.
fn priority(learner: Learner) -> (Bool, time.Date) { (not learner.urgent, learner.waiting_since) }

pub fn Term.new(center: Center, promised: Promised = Map()) -> Term {
  // The sort is stable, so among equals the one who was entered first is ahead.
  listed = center.learners.sorted_by(learner => priority(learner))
  list_positions =
    List.filled_by(listed.size, at => Size(at)).sorted_by(at => not promised.has(listed[at].name))
  queue = list_positions.map(at => listed[at])
  standings = queue.map(learner => (not promised.has(learner.name), priority(learner)))
  ranks = standings.map(standing => Size(standings.partition_point(each => each < standing)))

  var options = List.filled(queue.size, List<ClassId>())
  var candidates = List.filled(center.classes.size, List<LearnerId>())
  for learner_id, learner in queue {
    for class_id, class in center.classes {
      if not class.suits(learner) { continue }
      options[learner_id].push(class_id)
      candidates[class_id].push(learner_id)
    }
  }

  families = queue.map(learner => {
    learner.children.map(child => center.childcare.group_limit(child)).sorted()
  })

  kinds = Set.of(families).keys()
  family_kinds: List<FamilyKind> =
    families.map(family => kinds.find(family) else panic("every family has a kind"))

  smallest_families_first =
    candidates.map(learners => learners.sorted_by(id => burden(families[id])))

  timetable = Timetable.new(center)
  empty = Load.new(timetable)
  promised_class = List.filled_by(queue.count(learner => promised.has(learner.name)), id => {
    name = promised.get(queue[id].name)
    class: ClassId? = options[id].first_where(
      each => center.classes[each].name == name and empty.fits(families[id], each)
    )
    class
  })

  var holders = List.filled(center.classes.size, List<LearnerId>())
  for id, promise in promised_class {
    if promise is some(class) { holders[class].push(id) }
  }

  Term {
    classes: center.classes,
    timetable,
    queue,
    ranks,
    list_positions,
    families,
    family_kinds,
    options,
    candidates,
    smallest_families_first,
    promised_class,
    holders,
  }
}

// Returns a term in which nobody needs childcare, but a class only suits a parent whose children
// would fit if they had the childcare to themselves. Any seating in this term is one in that too.
pub fn Term.with_ample_childcare(self) -> Term {
  empty = Load.new(@timetable)
  options = List.filled_by(@queue.size, learner => {
    @options[learner].filter(class => empty.fits(@families[learner], class))
  })

  candidates = List.filled_by(@classes.size, class => {
    @candidates[class].filter(learner => options[learner].has(ClassId(class)))
  })

  Term {
    ..self,
    families: List.filled(@queue.size, Family()),
    family_kinds: List.filled(@queue.size, 0),
    options,
    candidates,
    smallest_families_first: candidates,
  }
}

// Returns a term in which anyone who can attend some class can attend all those at their level, and
// each class may have any size that one at its level may. Any seating in this term is one in that.
pub fn Term.with_loose_classes(self) -> Term {
  ids = List.filled_by(@classes.size, id => ClassId(id))
  peers = @classes.map(class => ids.filter(id => @classes[id].level == class.level))
  var classes = copy @classes
  for id in ids {
    for peer in peers[id] {
      classes[id].min_size = min(classes[id].min_size, @classes[peer].min_size)
      classes[id].max_size = max(classes[id].max_size, @classes[peer].max_size)
    }
  }

  candidates = peers.map(each => Set.of(each.flat_map(peer => @candidates[peer])).keys().sorted())
  Term {
    ..self,
    classes,
    options: @options.map(suitable => suitable.first_items(1).flat_map(class => peers[class])),
    candidates,
    smallest_families_first: candidates.map(each => each.sorted_by(id => burden(@families[id]))),
  }
}

pub fn Term.is_parent(self, learner: LearnerId) -> Bool { not @families[learner].is_empty() }

pub fn Term.has_promises(self) -> Bool { not @promised_class.is_empty() }

pub fn Term.is_promised(self, learner: LearnerId, class: ClassId) -> Bool {
  learner < @promised_class.size and @promised_class[learner] == class
}

pub fn Term.in_list_order(self, learners: [LearnerId]) -> List<LearnerId> {
  learners.sorted_by(learner => @list_positions[learner])
}

// Returns every learner, in the order of the plan's lists.
pub fn Term.everyone(self) -> List<LearnerId> {
  @in_list_order(List.filled_by(@queue.size, id => LearnerId(id)))
}

// Returns these learners as the plan lists them.
pub fn Term.listed(self, learners: [LearnerId]) -> List<Learner> {
  @in_list_order(learners).map(id => @queue[id])
}
