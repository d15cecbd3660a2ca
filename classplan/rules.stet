// The rules that a plan has to keep, and a check of them. This shares nothing with the search: it
// only compares the finished plan with what staff entered. The rules call none of the check's
// helpers, since a slip in one would then change both.
import ./center { Center, Child, Childcare, Class, Learner, Name, name_key, roles_are_apart }
import ./fairness
import ./hours { Hours }
import ./plan { CareGroup, CareList, CarePlace, Change, ClassList, ClosedClass, Plan, Waiting }
import ./promises { Promised }

pub spec fn sizes_are_kept(center: Center, plan: Plan) -> Bool {
  every list in plan.open {
    center.classes.has(list.class)
      and list.class.min_size <= list.learners.size <= list.class.max_size
  }
}

pub spec fn classes_suit_their_learners(center: Center, plan: Plan) -> Bool {
  every list in plan.open {
    every learner in list.learners {
      center.learners.has(learner)
        and learner.level == list.class.level
        and lies_within(list.class.hours, learner.hours)
    }
  }
}

pub spec fn nobody_is_placed_twice(plan: Plan) -> Bool {
  every list in plan.open {
    every learner in list.learners {
      plan.open.sum(other => other.learners.count(each => each.name == learner.name)) == 1
    }
  }
}

pub spec fn each_learner_is_placed_or_waiting(center: Center, plan: Plan) -> Bool {
  (every learner in center.learners {
    plan.open.sum(list => list.learners.count(each => each == learner))
        + plan.waiting.count(each => each.learner == learner)
      == 1
  }) and every each in plan.waiting { center.learners.has(each.learner) }
}

pub spec fn each_class_is_open_or_closed(center: Center, plan: Plan) -> Bool {
  (every class in center.classes {
    plan.open.count(each => each.class == class) + plan.closed.count(each => each.class == class)
      == 1
  }) and every each in plan.closed { center.classes.has(each.class) }
}

pub spec fn every_child_has_care(plan: Plan) -> Bool {
  every list in plan.open {
    every parent in list.learners {
      every child in parent.children { has_care_throughout(plan, parent, child, list.class.hours) }
    }
  }
}

spec fn has_care_throughout(plan: Plan, parent: Learner, child: Child, hours: Hours) -> Bool {
  every minute: Int {
    if hours.has(minute) {
      any list in plan.care { list.hours.has(minute) and has_place_in(list, parent, child) }
    }
  }
}

// Children of different families may have the same name and age, so the parent has to match too.
spec fn has_place_in(list: CareList, parent: Learner, child: Child) -> Bool {
  any group in list.groups {
    any place in group.places { place.parent == parent.name and place.child == child }
  }
}

// A place that's kept for anyone else, or twice for one child, is one that another family lacks.
pub spec fn care_is_only_for_parents_in_class(plan: Plan) -> Bool {
  every list in plan.care {
    every group in list.groups {
      every place in group.places {
        parent_is_in_class(plan, place, list.hours)
          and list.groups.sum(other => other.places.count(each => each == place)) == 1
      }
    }
  }
}

spec fn parent_is_in_class(plan: Plan, place: CarePlace, hours: Hours) -> Bool {
  any list in plan.open {
    lies_within(hours, list.class.hours) and any parent in list.learners {
      parent.name == place.parent and parent.children.has(place.child)
    }
  }
}

// Since no two lists overlap, the limits on each list hold for the whole childcare at every minute.
pub spec fn care_is_never_overfull(childcare: Childcare, plan: Plan) -> Bool {
  every i, list in plan.care {
    list.groups.sum(group => group.places.size) <= childcare.places
      and (every earlier in plan.care[..i] { are_apart(earlier.hours, list.hours) })
      and every j, group in list.groups {
        childcare.caregivers.has(group.caregiver)
          and lies_within(list.hours, group.caregiver.hours)
          and (every earlier in list.groups[..j] { earlier.caregiver.name != group.caregiver.name })
          and every place in group.places {
            any ratio in childcare.ratios {
              ratio.min_age <= place.child.age <= ratio.max_age
                and group.places.size <= ratio.children_per_caregiver
            }
          }
      }
  }
}

pub spec fn every_class_has_a_teacher(center: Center, plan: Plan) -> Bool {
  every i, list in plan.open {
    center.teachers.has(list.teacher)
      and (list.teacher.levels.is_empty() or list.teacher.levels.has(list.class.level))
      and (any shift in list.teacher.shifts { lies_within(list.class.hours, shift) })
      and every earlier in plan.open[..i] {
        earlier.teacher.name != list.teacher.name
          or are_apart(earlier.class.hours, list.class.hours)
      }
  }
}

pub spec fn no_shift_has_two_classes(plan: Plan) -> Bool {
  every i, list in plan.open {
    every earlier in plan.open[..i] {
      earlier.teacher.name != list.teacher.name or every shift in list.teacher.shifts {
        not (lies_within(earlier.class.hours, shift) and lies_within(list.class.hours, shift))
      }
    }
  }
}

// Each learner who's named goes to one class that suits them, and everyone else stays where they
// are. That the childcare would cope is only tested.
pub spec fn named_moves_can_be_made(center: Center, plan: Plan) -> Bool {
  every closed in plan.closed {
    moves_suit(center, plan, closed) and moves_keep_sizes(plan, closed)
  }
}

spec fn moves_suit(center: Center, plan: Plan, closed: ClosedClass) -> Bool {
  (every learner in closed.ready { may_go(center, closed, learner, closed.class) })
    and (every learner in closed.movable { may_go(center, closed, learner, closed.class) })
    and every move in closed.other_moves {
      may_go(center, closed, move.learner, move.class)
        and any list in plan.open { list.class == move.class }
    }
}

spec fn may_go(center: Center, closed: ClosedClass, learner: Learner, class: Class) -> Bool {
  center.learners.has(learner)
    and times_named(closed, learner) == 1
    and learner.level == class.level
    and lies_within(class.hours, learner.hours)
}

spec fn moves_keep_sizes(plan: Plan, closed: ClosedClass) -> Bool {
  closed.ready.size + closed.movable.size <= closed.class.max_size and every list in plan.open {
    staying = list.learners.count(each => times_named(closed, each) == 0)
    joining = closed.other_moves.count(move => move.class == list.class)
    list.class.min_size <= staying + joining <= list.class.max_size
  }
}

spec fn times_named(closed: ClosedClass, learner: Learner) -> Int {
  closed.ready.count(each => each.name == learner.name)
    + closed.movable.count(each => each.name == learner.name)
    + closed.other_moves.count(move => move.learner.name == learner.name)
}

// Everyone whose seat differs from their promise is named once, and nobody else is.
pub spec fn changes_are_exact(center: Center, promised: Promised, plan: Plan) -> Bool {
  (every learner in center.learners {
    times_changed(plan, learner.name)
      == if seat_of(plan, learner.name) == promised.get(learner.name) { 0 } else { 1 }
  })
    and (every name, _ in promised { is_present(center, name) or times_changed(plan, name) == 1 })
    and every change in plan.changes { is_true(center, promised, plan, change) }
}

spec fn times_changed(plan: Plan, name: Name) -> Int {
  plan.changes.count(change => change.learner == name)
}

spec fn is_present(center: Center, name: Name) -> Bool {
  any learner in center.learners { learner.name == name }
}

spec fn seat_of(plan: Plan, name: Name) -> Name? {
  list = plan.open.first_where(each => each.learners.any(learner => learner.name == name))
    else return none
  list.class.name
}

spec fn is_true(center: Center, promised: Promised, plan: Plan, change: Change) -> Bool {
  before = promised.get(change.learner)
  after = seat_of(plan, change.learner)
  match change.difference {
    :joins(class) => before is none and after == class
    :moves(left, class) => before == left and after == class
    :loses_seat(left) => before == left and after is none and is_present(center, change.learner)
    :has_left(left) => before == left and not is_present(center, change.learner)
  }
}

// This one isn't in the check, since it follows from the rules above for a consistent center.
pub spec fn nobody_has_two_roles(plan: Plan) -> Bool {
  every list in plan.open {
    is_not_minding(plan, list.teacher.name, list.class.hours)
      and is_not_learning(plan, list.teacher.name, list.class.hours)
      and every learner in list.learners { is_not_minding(plan, learner.name, list.class.hours) }
  }
}

pub proof fn apart_roles_never_meet(center: Center, plan: Plan) {
  require roles_are_apart(center)
  require classes_suit_their_learners(center, plan)
  require care_is_never_overfull(center.childcare, plan)
  require every_class_has_a_teacher(center, plan)
  claim nobody_has_two_roles(plan)
}

spec fn is_not_minding(plan: Plan, name: Name, hours: Hours) -> Bool {
  every list in plan.care {
    every group in list.groups {
      name_key(group.caregiver.name) != name_key(name) or are_apart(list.hours, hours)
    }
  }
}

spec fn is_not_learning(plan: Plan, name: Name, hours: Hours) -> Bool {
  every list in plan.open {
    every learner in list.learners {
      name_key(learner.name) != name_key(name) or are_apart(list.class.hours, hours)
    }
  }
}

// This one isn't in the check, since it's proved of the planner itself.
pub spec fn closed_classes_are_in_order(closed: [ClosedClass], waiting: [Waiting]) -> Bool {
  every i, early in closed {
    every j, late in closed {
      if i < j { not is_nearer(late, early, waiting) }
    }
  }
}

spec fn is_nearer(closed: ClosedClass, other: ClosedClass, waiting: [Waiting]) -> Bool {
  demand = waiting.count(each => closed.class.suits(each.learner))
  other_demand = waiting.count(each => other.class.suits(each.learner))
  if demand == 0 and other_demand > 0 { return false }
  if demand > 0 and other_demand == 0 { return true }
  if closed.short_by != other.short_by { return closed.short_by < other.short_by }
  if closed.has_teacher != other.has_teacher { return closed.has_teacher }
  demand > other_demand
}

spec fn lies_within(inner: Hours, outer: Hours) -> Bool {
  every minute: Int {
    if inner.has(minute) { outer.has(minute) }
  }
}

spec fn are_apart(hours: Hours, other: Hours) -> Bool {
  every minute: Int { not (hours.has(minute) and other.has(minute)) }
}

pub type Rule =
  | class_size
  | suitable_class
  | one_place_each
  | care_for_all
  | care_limits
  | no_spare_care
  | teacher
  | one_class_per_shift
  | placed_or_waiting
  | open_or_closed
  | fairness
  | needless_move
  | named_moves
  | exact_changes
  | misleading_reason

// Returns the first rule that the plan breaks, if any.
pub fn broken_rule(center: Center, plan: Plan, promised: Promised = Map()) -> Rule? {
  claim if result is none {
    sizes_are_kept(center, plan)
      and classes_suit_their_learners(center, plan)
      and nobody_is_placed_twice(plan)
      and every_child_has_care(plan)
      and care_is_never_overfull(center.childcare, plan)
      and care_is_only_for_parents_in_class(plan)
      and every_class_has_a_teacher(center, plan)
      and no_shift_has_two_classes(plan)
      and each_learner_is_placed_or_waiting(center, plan)
      and each_class_is_open_or_closed(center, plan)
      and fairness.nobody_is_passed_over(center, promised, plan)
      and fairness.nobody_moves_for_a_newcomer(center, promised, plan)
      and named_moves_can_be_made(center, plan)
      and changes_are_exact(center, promised, plan)
      and fairness.a_seat_is_all_they_lack(center, plan)
  }

  if not check_sizes(center, plan) { return :class_size }
  if not check_learners(center, plan) { return :suitable_class }
  if not check_repeats(plan) { return :one_place_each }
  if not check_children(plan) { return :care_for_all }
  if not check_care_limits(center.childcare, plan) { return :care_limits }
  if not check_places(plan) { return :no_spare_care }
  if not check_teachers(center, plan) { return :teacher }
  if not check_shifts(plan) { return :one_class_per_shift }
  if not check_all_learners(center, plan) { return :placed_or_waiting }
  if not check_all_classes(center, plan) { return :open_or_closed }
  if not fairness.check_fairness(center, plan, promised) { return :fairness }
  if not fairness.check_movers(center, promised, plan) { return :needless_move }
  if not plan.closed.all(closed => check_moves(center, plan, closed)) { return :named_moves }
  if not check_changes(center, promised, plan) { return :exact_changes }
  if not fairness.check_reasons(center, plan) { return :misleading_reason }
  none
}

fn check_sizes(center: Center, plan: Plan) -> Bool {
  claim if result { sizes_are_kept(center, plan) }

  plan.open.all(list => {
    center.classes.has(list.class)
      and list.class.min_size <= list.learners.size <= list.class.max_size
  })
}

fn check_learners(center: Center, plan: Plan) -> Bool {
  claim if result { classes_suit_their_learners(center, plan) }

  plan.open.all(
    list => list.learners.all(each => center.learners.has(each) and list.class.suits(each))
  )
}

fn check_repeats(plan: Plan) -> Bool {
  claim if result { nobody_is_placed_twice(plan) }

  plan.open.all(list => list.learners.all(learner => seats_held(plan, learner) == 1))
}

fn seats_held(plan: Plan, learner: Learner) -> Int {
  plan.open.sum(list => list.learners.count(each => each.name == learner.name))
}

fn check_children(plan: Plan) -> Bool {
  claim if result { every_child_has_care(plan) }

  plan.open.all(list => list.learners.all(parent => {
    parent.children.all(child => check_child(plan, parent, child, list.class.hours))
  }))
}

fn check_child(plan: Plan, parent: Learner, child: Child, hours: Hours) -> Bool {
  claim if result { has_care_throughout(plan, parent, child, hours) }

  lists = plan.care.filter(list => is_listed(list, parent, child))
  Hours.of(lists.flat_map(list => list.hours.spans)).covers(hours)
}

fn is_listed(list: CareList, parent: Learner, child: Child) -> Bool {
  claim result == has_place_in(list, parent, child)

  list.groups.any(
    group => group.places.any(place => place.parent == parent.name and place.child == child)
  )
}

fn check_care_limits(childcare: Childcare, plan: Plan) -> Bool {
  claim if result { care_is_never_overfull(childcare, plan) }

  every i, list in plan.care {
    list.groups.sum(group => group.places.size) <= childcare.places
      and not plan.care[..i].any(earlier => earlier.hours.overlaps(list.hours))
      and every j, group in list.groups {
        check_group(childcare, group, list.hours)
          and not list.groups[..j].any(earlier => earlier.caregiver.name == group.caregiver.name)
      }
  }
}

fn check_group(childcare: Childcare, group: CareGroup, hours: Hours) -> Bool {
  childcare.caregivers.has(group.caregiver)
    and group.caregiver.hours.covers(hours)
    and group.places.all(place => group.places.size <= childcare.group_limit(place.child))
}

fn check_places(plan: Plan) -> Bool {
  claim if result { care_is_only_for_parents_in_class(plan) }

  plan.care.all(list => list.groups.all(group => group.places.all(place => {
    check_parent(plan, place, list.hours)
      and list.groups.sum(other => other.places.count(each => each == place)) == 1
  })))
}

fn check_parent(plan: Plan, place: CarePlace, hours: Hours) -> Bool {
  claim if result { parent_is_in_class(plan, place, hours) }

  plan.open.any(list => {
    list.class.hours.covers(hours)
      and list.learners.any(each => each.name == place.parent and each.children.has(place.child))
  })
}

fn check_teachers(center: Center, plan: Plan) -> Bool {
  claim if result { every_class_has_a_teacher(center, plan) }

  every i, list in plan.open {
    center.teachers.has(list.teacher)
      and list.teacher.teaches(list.class.level)
      and list.teacher.shifts.any(shift => shift.covers(list.class.hours))
      and not plan.open[..i].any(earlier => {
        earlier.teacher.name == list.teacher.name and earlier.class.hours.overlaps(list.class.hours)
      })
  }
}

fn check_shifts(plan: Plan) -> Bool {
  claim if result { no_shift_has_two_classes(plan) }

  every i, list in plan.open {
    not plan.open[..i].any(earlier => {
      earlier.teacher.name == list.teacher.name
        and list.teacher.shifts.any(
          shift => shift.covers(earlier.class.hours) and shift.covers(list.class.hours)
        )
    })
  }
}

fn check_all_learners(center: Center, plan: Plan) -> Bool {
  claim if result { each_learner_is_placed_or_waiting(center, plan) }

  plan.waiting.all(each => center.learners.has(each.learner)) and center.learners.all(learner => {
    seats = plan.open.sum(list => list.learners.count(each => each == learner))
    seats + plan.waiting.count(each => each.learner == learner) == 1
  })
}

fn check_all_classes(center: Center, plan: Plan) -> Bool {
  claim if result { each_class_is_open_or_closed(center, plan) }

  plan.closed.all(each => center.classes.has(each.class)) and center.classes.all(class => {
    open = plan.open.count(each => each.class == class)
    open + plan.closed.count(each => each.class == class) == 1
  })
}

fn check_moves(center: Center, plan: Plan, closed: ClosedClass) -> Bool {
  claim if result {
    moves_suit(center, plan, closed) and moves_keep_sizes(plan, closed)
  }

  closed.ready.all(learner => check_move(center, closed, learner, closed.class))
    and closed.movable.all(learner => check_move(center, closed, learner, closed.class))
    and closed.other_moves.all(move => {
      check_move(center, closed, move.learner, move.class)
        and plan.open.any(list => list.class == move.class)
    })
    and closed.ready.size + closed.movable.size <= closed.class.max_size
    and plan.open.all(list => check_size_after(list, closed))
}

fn check_move(center: Center, closed: ClosedClass, learner: Learner, class: Class) -> Bool {
  claim if result { may_go(center, closed, learner, class) }

  center.learners.has(learner) and mentions(closed, learner) == 1 and class.suits(learner)
}

fn check_size_after(list: ClassList, closed: ClosedClass) -> Bool {
  size = list.learners.count(each => mentions(closed, each) == 0)
    + closed.other_moves.count(move => move.class == list.class)
  list.class.min_size <= size <= list.class.max_size
}

fn mentions(closed: ClosedClass, learner: Learner) -> Int {
  claim result == times_named(closed, learner)

  closed.ready.count(each => each.name == learner.name)
    + closed.movable.count(each => each.name == learner.name)
    + closed.other_moves.count(move => move.learner.name == learner.name)
}

fn check_changes(center: Center, promised: Promised, plan: Plan) -> Bool {
  claim if result { changes_are_exact(center, promised, plan) }

  center.learners.all(learner => {
    differs = find_seat(plan, learner.name) != promised.get(learner.name)
    plan.changes.count(change => change.learner == learner.name) == Int(differs)
  })
    and promised.all((name, _) => {
      center.learners.any(learner => learner.name == name)
        or plan.changes.count(change => change.learner == name) == 1
    })
    and plan.changes.all(change => check_change(center, promised, plan, change))
}

fn check_change(center: Center, promised: Promised, plan: Plan, change: Change) -> Bool {
  claim if result { is_true(center, promised, plan, change) }

  before = promised.get(change.learner)
  after = find_seat(plan, change.learner)
  is_in_center = center.learners.any(learner => learner.name == change.learner)
  match change.difference {
    :joins(class) => before is none and after == class
    :moves(left, class) => before == left and after == class
    :loses_seat(left) => before == left and after is none and is_in_center
    :has_left(left) => before == left and not is_in_center
  }
}

fn find_seat(plan: Plan, name: Name) -> Name? {
  claim result == seat_of(plan, name)

  plan.open.first_where(list => list.learners.any(learner => learner.name == name))?.class.name
}
