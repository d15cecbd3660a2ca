// A slow and obvious model of the rules. It calls none of the planner, and none of its check.
import ./center { Center, Child, Childcare, Class, Learner, Teacher }
import ./hours { Hours }
import ./plan { Plan }
import ./promises { Promised }
import ./samples { range_of }

// For each learner in the order that they were entered, the position of their class.
pub type Seats = List<Int?>

pub fn seats_in(center: Center, plan: Plan) -> Seats {
  center.learners.map(learner => {
    list = try plan.open.first_where(each => each.learners.has(learner))
    Int(try center.classes.find(list.class))
  })
}

fn lies_within(inner: Hours, outer: Hours) -> Bool {
  inner.spans.all(
    span => outer.spans.any(each => each.start <= span.start and span.end <= each.end)
  )
}

pub fn can_attend(learner: Learner, class: Class) -> Bool {
  learner.level == class.level and lies_within(class.hours, learner.hours)
}

// Says whether these seats keep the rules on sizes, childcare and teachers.
pub fn is_allowed(center: Center, seats: Seats) -> Bool {
  var open = List<Class>()
  for at, class in center.classes {
    size = seats.count(seat => seat == at)
    if size == 0 { continue }
    if size < class.min_size or size > class.max_size { return false }
    open.push(class)
  }

  has_care(center, seats) and can_teach(open, center.teachers)
}

// Childcare only gets tighter when a class begins or a caregiver leaves.
pub fn has_care(center: Center, seats: Seats) -> Bool {
  center.classes.all(class => class.hours.spans.all(span => has_care_at(center, seats, span.start)))
    and center.childcare.caregivers.all(
      caregiver => caregiver.hours.spans.all(span => has_care_at(center, seats, span.end))
    )
}

fn has_care_at(center: Center, seats: Seats, minute: Int) -> Bool {
  var limits = List<Int>()
  for at, seat in seats {
    if seat is some(class) and center.classes[class].hours.has(minute) {
      for child in center.learners[at].children {
        limits.push(group_limit(center.childcare, child))
      }
    }
  }

  on_duty = center.childcare.caregivers.count(caregiver => caregiver.hours.has(minute))
  limits.size <= center.childcare.places and can_share(limits, on_duty, [])
}

fn group_limit(childcare: Childcare, child: Child) -> Int {
  childcare.ratios.sum(ratio => {
    if ratio.min_age <= child.age <= ratio.max_age { ratio.children_per_caregiver } else { 0 }
  })
}

// Tries every size for the groups of the caregivers who haven't got one yet. The sizes will do if,
// for each child, there's room for all who are as strict in groups that are small enough for them.
fn can_share(limits: [Int], caregivers: Int, sizes: [Int]) -> Bool {
  if sizes.size < caregivers and not limits.is_empty() {
    return Set.of(limits).any(size => can_share(limits, caregivers, sizes + [size]))
  }

  limits.all(limit => {
    limits.count(other => other <= limit) <= sizes.sum(size => if size <= limit { size } else { 0 })
  })
}

// Tries every way of giving each class a shift of its own.
pub fn can_teach(classes: [Class], teachers: [Teacher]) -> Bool {
  class = classes.first() else return true
  for at, teacher in teachers {
    if not teacher.levels.is_empty() and not teacher.levels.has(class.level) { continue }
    for number, shift in teacher.shifts {
      if not lies_within(class.hours, shift) { continue }
      var left = copy teachers
      _ = left[at].shifts.remove(number)
      if can_teach(classes[1..], left) { return true }
    }
  }

  false
}

// A learner's group, which is 0 if they're urgent and else 1, and their waiting date. The smaller
// one goes first.
pub type Turn = (Int, Int)

const after_everyone: Turn = (2, 0)

pub fn turn_of(learner: Learner) -> Turn {
  (if learner.urgent { 0 } else { 1 }, learner.waiting_since.day_number())
}

// Returns a value that's smaller for a learner who has more right to a seat in this class.
fn right_to(center: Center, promised: Promised, id: Int, seat: Int?) -> (Bool, Bool, Turn) {
  learner = center.learners[id]
  (not is_as_promised(center, promised, id, seat), not promised.has(learner.name), turn_of(learner))
}

// Says that nobody who waits could take an empty place, or that of someone who came later.
pub fn is_fair(center: Center, seats: Seats, promised: Promised = Map()) -> Bool {
  for waiting, learner in center.learners {
    if seats[waiting] is not none { continue }
    for at, class in center.classes {
      if not seats.has(at) or not can_attend(learner, class) { continue }
      var changed = copy seats
      changed[waiting] = at
      if is_allowed(center, changed) { return false }

      right = (right_to(center, promised, waiting, at), waiting)
      for later, seat in seats {
        if seat is none or (right_to(center, promised, later, seat), later) <= right { continue }
        left = changed[later].take() else continue
        if changed.has(left) and is_allowed(center, changed) { return false }
        changed[later] = left
      }
    }
  }

  true
}

// Says whether someone waits who could be placed if one other learner changed to another open
// class, from a seat that they weren't promised.
pub fn misses_a_move(center: Center, seats: Seats, promised: Promised = Map()) -> Bool {
  open = range_of(center.classes.size).filter(at => seats.has(at))
  var joins = List<(Int, Int)>(), moves = List<(Int, Int)>()
  for id, learner in center.learners {
    if is_as_promised(center, promised, id, seats[id]) { continue }
    for at in open {
      if seats[id] == at or not can_attend(learner, center.classes[at]) { continue }
      if seats[id] is none { joins.push((id, at)) } else { moves.push((id, at)) }
    }
  }

  for (mover, moves_to) in moves {
    var changed = copy seats
    changed[mover] = moves_to
    if not has_care(center, changed) { continue }
    for (waiting, joined) in joins {
      changed[waiting] = joined
      if open.all(at => changed.has(at)) and is_allowed(center, changed) { return true }
      changed[waiting] = none
    }
  }

  false
}

// Says whether a parent waits although any number of families with later turns could make way for
// them, without a class closing. Those in promised seats needn't, and those with no promise count
// as later.
pub fn passes_over_a_family(center: Center, seats: Seats, promised: Promised = Map()) -> Bool {
  for waiting, learner in center.learners {
    if seats[waiting] is not none or learner.children.is_empty() { continue }
    later = range_of(seats.size).filter(id => {
      other = center.learners[id]
      seats[id] is not none
        and not other.children.is_empty()
        and right_to(center, promised, id, seats[id]) > right_to(center, promised, waiting, none)
    })

    for at, class in center.classes {
      if not seats.has(at) or not can_attend(learner, class) { continue }
      var changed = copy seats
      changed[waiting] = at
      if can_make_way(center, changed, later) { return true }
    }
  }

  false
}

// Tries every choice of these learners to give up their seats.
fn can_make_way(center: Center, seats: Seats, learners: [Int]) -> Bool {
  first = learners.first() else return is_allowed(center, seats)

  var without_all = copy seats
  for id in learners { without_all[id] = none }
  if not has_care(center, without_all) { return false }

  var without_first = copy seats
  left = without_first[first].take() else panic("only those with a seat make way")
  is_spare = without_first.count(seat => seat == left) >= center.classes[left].min_size
  (is_spare and can_make_way(center, without_first, learners[1..]))
    or can_make_way(center, seats, learners[1..])
}

pub fn is_as_promised(center: Center, promised: Promised, id: Int, seat: Int?) -> Bool {
  seat is some(at) and promised.get(center.learners[id].name) == center.classes[at].name
}

// The order of plans, written from NOTES.md: how many aren't in a promised seat, the turns of the
// promised learners and of the newcomers who are placed, how many classes are open, whether each in
// the queue is out of a promised seat, and whether each waits. It's smaller for a better plan.
pub type Standing = (Int, List<Turn>, List<Turn>, Int, List<Bool>, List<Bool>)

pub fn standing(center: Center, promised: Promised, seats: Seats) -> Standing {
  ids = range_of(seats.size)
  has_promise = center.learners.map(learner => promised.has(learner.name))
  in_turn = ids.sorted_by(id => (not has_promise[id], turn_of(center.learners[id]), id))
  is_unkept = in_turn.map(id => not is_as_promised(center, promised, id, seats[id]))

  (
    is_unkept.count(each => each),
    turns_placed(center, ids.map(id => if has_promise[id] { seats[id] } else { none })),
    turns_placed(center, ids.map(id => if has_promise[id] { none } else { seats[id] })),
    range_of(center.classes.size).count(at => seats.has(at)),
    is_unkept,
    in_turn.map(id => seats[id] is none),
  )
}

// Returns the turns of those who have a seat, as a list that's smaller for a better plan.
fn turns_placed(center: Center, seats: Seats) -> List<Turn> {
  turns = List.filled_by(seats.size, at => {
    if seats[at] is none { after_everyone } else { turn_of(center.learners[at]) }
  })

  turns.sorted()
}

// Tries every way of seating the learners who come after those in `seats`.
pub fn best_standing(center: Center, promised: Promised, seats: Seats) -> Standing? {
  learner = center.learners.get(seats.size) else {
    return if is_allowed(center, seats) { standing(center, promised, seats) } else { none }
  }

  var choices: Seats = [none]
  for at, class in center.classes {
    if can_attend(learner, class) and seats.count(seat => seat == at) < class.max_size {
      choices.push(at)
    }
  }

  choices.filter_map(choice => best_standing(center, promised, seats + [choice])).sorted().first()
}

// Says whether some plan places more learners than `before`, with nobody losing a place or a
// promised seat. It tries every way of seating those who come after the ones in `seats`.
pub fn could_add_somebody(center: Center, promised: Promised, before: Seats, seats: Seats) -> Bool {
  id = seats.size
  learner = center.learners.get(id)
    else return seats.count(seat => seat is none) < before.count(seat => seat is none)
      and is_allowed(center, seats)

  var choices: Seats = [before[id]]
  if not is_as_promised(center, promised, id, before[id]) {
    for at, class in center.classes {
      if can_attend(learner, class) { choices.push_unique(at) }
    }
  }

  choices.any(choice => could_add_somebody(center, promised, before, seats + [choice]))
}

// Says whether the promised seats of those who are still in the center keep the rules by
// themselves.
pub fn promises_fit(center: Center, promised: Promised) -> Bool {
  seats: Seats = center.learners.map(learner => {
    name = try promised.get(learner.name)
    Int(try center.classes.find_where(class => class.name == name and can_attend(learner, class)))
  })

  seats.count(seat => seat is not none) == center.learners.count(each => promised.has(each.name))
    and is_allowed(center, seats)
}
