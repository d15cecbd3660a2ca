// The rules about who could have had a seat, and checks of them: nobody is passed over, nobody is
// moved for a newcomer, and nobody is wrongly told that a seat is all they lack. Like those in
// rules.stet, they share nothing with the search, and are stated without the checks' helpers.
import ./center { Center, Childcare, Class, Count, Learner, Name }
import ./hours { Minute, Span }
import ./plan { ClassList, Plan }
import ./promises { Promised }

pub spec fn nobody_is_passed_over(center: Center, promised: Promised, plan: Plan) -> Bool {
  every each in plan.waiting { waits_fairly(center, promised, plan, each.learner) }
}

spec fn waits_fairly(center: Center, promised: Promised, plan: Plan, learner: Learner) -> Bool {
  every at, list in plan.open {
    if list.class.suits(learner) { is_rightly_left_out(center, promised, plan, learner, at) }
  }
}

// A classmate who makes way frees a seat, and perhaps childcare. Anyone else only frees childcare,
// and their class has to keep its minimum.
spec fn is_rightly_left_out(
  center: Center,
  promised: Promised,
  plan: Plan,
  learner: Learner,
  at: Size,
) -> Bool {
  opaque

  list = plan.open.get(at) else return false
  has_seat = list.learners.size < list.class.max_size
  not (has_seat and would_have_care(center, plan, learner, list, none))
    and every left_at, left in plan.open {
      if left_at == at or (has_seat and left.learners.size > left.class.min_size) {
        every other in left.learners {
          leaving: Name? = if other.children.is_empty() { none } else { other.name }
          not would_have_care(center, plan, learner, list, leaving)
            or comes_first(center, promised, other, left.class, learner, list.class)
        }
      }
    }
}

// Someone who would have their promised seat comes first, and then someone who has any promise.
spec fn comes_first(
  center: Center,
  promised: Promised,
  learner: Learner,
  class: Class,
  other: Learner,
  other_class: Class,
) -> Bool {
  is_kept = promised.get(learner.name) == class.name
  if is_kept != (promised.get(other.name) == other_class.name) { return is_kept }
  if promised.has(learner.name) != promised.has(other.name) { return promised.has(learner.name) }
  is_ahead(center, learner, other)
}

spec fn is_ahead(center: Center, learner: Learner, other: Learner) -> Bool {
  if learner.urgent != other.urgent { return learner.urgent }
  learner.waiting_since < other.waiting_since
    or (learner.waiting_since == other.waiting_since
      and center.learners.find(learner) is some(at)
      and center.learners.find(other) is some(other_at)
      and at < other_at)
}

// This one isn't in the check, since it follows from the rule above. An urgent learner who needs no
// childcare only waits if each open class that suits them is full of urgent or promised learners.
pub spec fn urgent_learners_get_seats(promised: Promised, plan: Plan) -> Bool {
  every each in plan.waiting {
    if each.learner.urgent and each.learner.children.is_empty() {
      every list in plan.open {
        if list.class.suits(each.learner) {
          list.learners.size >= list.class.max_size
            and every other in list.learners { other.urgent or promised.has(other.name) }
        }
      }
    }
  }
}

pub proof fn fairness_seats_urgent_learners(center: Center, promised: Promised, plan: Plan) {
  require nobody_is_passed_over(center, promised, plan)
  claim urgent_learners_get_seats(promised, plan)
}

// Nobody is in another class than they were promised, if that one can spare them, and they could
// have an empty seat in the promised one, or that of someone without a promise.
pub spec fn nobody_moves_for_a_newcomer(center: Center, promised: Promised, plan: Plan) -> Bool {
  every attended in plan.open {
    every learner in attended.learners {
      every list in plan.open {
        if promised.get(learner.name) == list.class.name
            and list.class.name != attended.class.name
            and attended.learners.size > attended.class.min_size
            and list.class.suits(learner) {
          has_no_way_back(center, promised, plan, learner, list)
        }
      }
    }
  }
}

spec fn has_no_way_back(
  center: Center,
  promised: Promised,
  plan: Plan,
  learner: Learner,
  list: ClassList,
) -> Bool {
  opaque

  not (list.learners.size < list.class.max_size
      and would_have_care(center, plan, learner, list, none))
    and every other in list.learners {
      promised.has(other.name) or not would_have_care(center, plan, learner, list, other.name)
    }
}

// Staff who are told only that the classes are full will look for one more seat, so that has to be
// enough in one of them.
pub spec fn a_seat_is_all_they_lack(center: Center, plan: Plan) -> Bool {
  every each in plan.waiting {
    if each.obstacle == :classes_full {
      any list in plan.open {
        list.class.suits(each.learner) and would_have_care(center, plan, each.learner, list, none)
      }
    }
  }
}

// Says whether the learner's children would fit, once those of the parent who's leaving have gone.
spec fn would_have_care(
  center: Center,
  plan: Plan,
  learner: Learner,
  list: ClassList,
  leaving: Name?,
) -> Bool {
  learner.children.is_empty() or every minute: Int {
    if list.class.hours.has(minute) { has_room(center.childcare, plan, learner, leaving, minute) }
  }
}

spec fn has_room(
  care: Childcare,
  plan: Plan,
  parent: Learner,
  leaving: Name?,
  minute: Int,
) -> Bool {
  groups = plan.care.filter(list => list.hours.has(minute)).flat_map(list => list.groups)
  staying = groups.flat_map(group => group.places).filter(place => place.parent != leaving)
  children = staying.map(place => place.child) + parent.children
  if children.size > Size.max_items() { return false }  // No real list is that long.

  limits = children.map(child => care.group_limit(child)).sorted()
  children.size <= care.places
    and can_be_grouped(limits, care.caregivers.count(each => each.hours.has(minute)))
}

// The limits are in rising order, and each caregiver in turn takes all that the first child allows.
// That no other way needs fewer caregivers is only tested.
spec fn can_be_grouped(limits: [Count], caregivers: Int) -> Bool {
  decreases caregivers

  if limits.size == 0 { return true }
  caregivers > 0 and can_be_grouped(limits[min(limits[0], limits.size)..], caregivers - 1)
}

pub fn check_fairness(center: Center, plan: Plan, promised: Promised = Map()) -> Bool {
  claim if result { nobody_is_passed_over(center, promised, plan) }

  minutes = tightest_minutes(center)
  plan.waiting.all(each => check_learner(center, promised, plan, each.learner, minutes))
}

fn check_learner(
  center: Center,
  promised: Promised,
  plan: Plan,
  learner: Learner,
  minutes: [Minute],
) -> Bool {
  claim if result { waits_fairly(center, promised, plan, learner) }

  every at, list in plan.open {
    not list.class.suits(learner) or check_left_out(center, promised, plan, learner, at, minutes)
  }
}

fn check_left_out(
  center: Center,
  promised: Promised,
  plan: Plan,
  learner: Learner,
  at: Size,
  minutes: [Minute],
) -> Bool {
  claim if result { is_rightly_left_out(center, promised, plan, learner, at) }

  list = plan.open[at]
  has_seat = list.learners.size < list.class.max_size
  lacks_care_now = lacks_care(center, plan, learner, list, none, minutes)
  if has_seat and not lacks_care_now { return false }

  every left_at, left in plan.open {
    can_make_way = left_at == at or (has_seat and left.learners.size > left.class.min_size)
    not can_make_way or left.learners.all(other => {
      (lacks_care_now and other.children.is_empty())
        or check_first(center, promised, other, left.class, learner, list.class)
        or (not other.children.is_empty()
          and lacks_care(center, plan, learner, list, other.name, minutes))
    })
  }
}

pub fn check_movers(center: Center, promised: Promised, plan: Plan) -> Bool {
  claim if result { nobody_moves_for_a_newcomer(center, promised, plan) }

  minutes = tightest_minutes(center)
  plan.open.all(attended => attended.learners.all(learner => plan.open.all(list => {
    promised.get(learner.name) != list.class.name
      or list.class.name == attended.class.name
      or attended.learners.size <= attended.class.min_size
      or not list.class.suits(learner)
      or check_way_back(center, promised, plan, learner, list, minutes)
  })))
}

fn check_way_back(
  center: Center,
  promised: Promised,
  plan: Plan,
  learner: Learner,
  list: ClassList,
  minutes: [Minute],
) -> Bool {
  claim if result { has_no_way_back(center, promised, plan, learner, list) }

  is_full = list.learners.size >= list.class.max_size
  (is_full or lacks_care(center, plan, learner, list, none, minutes))
    and list.learners.all(other => {
      promised.has(other.name) or lacks_care(center, plan, learner, list, other.name, minutes)
    })
}

pub fn check_reasons(center: Center, plan: Plan) -> Bool {
  claim if result { a_seat_is_all_they_lack(center, plan) }

  plan.waiting.all(
    each => each.obstacle != :classes_full or plan.open.any(list => {
      list.class.suits(each.learner) and has_care(center, plan, each.learner, list)
    })
  )
}

fn has_care(center: Center, plan: Plan, learner: Learner, list: ClassList) -> Bool {
  claim if result { would_have_care(center, plan, learner, list, none) }

  learner.children.is_empty()
    or list.class.hours.spans.all(span => has_room_during(center.childcare, plan, learner, span))
}

// Counting the children at every minute would be slow, so it's only done when something changes.
fn has_room_during(care: Childcare, plan: Plan, parent: Learner, span: Span) -> Bool {
  claim if result {
    every minute in span.start..span.end { has_room(care, plan, parent, none, minute) }
  }

  for minute in span.start..span.end {
    invariant every earlier in span.start..minute { has_room(care, plan, parent, none, earlier) }

    if minute > span.start and is_as_before(care, plan, minute) {
      proof room_stays(care, plan, parent, minute)
    } else if not check_room(care, plan, parent, none, minute) {
      return false
    }
  }

  true
}

fn is_as_before(care: Childcare, plan: Plan, minute: Minute) -> Bool {
  plan.care.all(list => list.hours.has(minute) == list.hours.has(minute - 1))
    and care.caregivers.all(each => each.hours.has(minute) == each.hours.has(minute - 1))
}

proof fn room_stays(care: Childcare, plan: Plan, parent: Learner, minute: Minute) {
  require is_as_before(care, plan, minute)
  claim has_room(care, plan, parent, none, minute) == has_room(care, plan, parent, none, minute - 1)

  prove plan.care.filter(list => list.hours.has(minute))
    == plan.care.filter(list => list.hours.has(minute - 1))
  prove care.caregivers.count(each => each.hours.has(minute))
    == care.caregivers.count(each => each.hours.has(minute - 1))
}

fn check_first(
  center: Center,
  promised: Promised,
  learner: Learner,
  class: Class,
  other: Learner,
  other_class: Class,
) -> Bool {
  claim if result {
    comes_first(center, promised, learner, class, other, other_class)
  }

  lead = entitlement(promised, learner, class) - entitlement(promised, other, other_class)
  lead > 0 or (lead == 0 and check_ahead(center, learner, other))
}

fn entitlement(promised: Promised, learner: Learner, class: Class) -> Int {
  name = promised.get(learner.name) else return 0
  if name == class.name { 2 } else { 1 }
}

fn check_ahead(center: Center, learner: Learner, other: Learner) -> Bool {
  claim if result { is_ahead(center, learner, other) }

  if learner.urgent != other.urgent { return learner.urgent }
  if learner.waiting_since != other.waiting_since {
    return learner.waiting_since < other.waiting_since
  }

  at = center.learners.find(learner) else return false
  other_at = center.learners.find(other) else return false
  at < other_at
}

fn lacks_care(
  center: Center,
  plan: Plan,
  learner: Learner,
  list: ClassList,
  leaving: Name?,
  minutes: [Minute],
) -> Bool {
  claim if result { not would_have_care(center, plan, learner, list, leaving) }

  not learner.children.is_empty() and minutes.any(minute => {
    list.class.hours.has(minute)
      and not check_room(center.childcare, plan, learner, leaving, minute)
  })
}

fn check_room(care: Childcare, plan: Plan, parent: Learner, leaving: Name?, minute: Int) -> Bool {
  claim result == has_room(care, plan, parent, leaving, minute)

  groups = plan.care.filter(list => list.hours.has(minute)).flat_map(list => list.groups)
  staying = groups.flat_map(group => group.places).filter(place => place.parent != leaving)
  children = staying.map(place => place.child) + parent.children
  limits = children.map(child => care.group_limit(child)).sorted()
  children.size <= care.places
    and check_groups(limits, care.caregivers.count(each => each.hours.has(minute)))
}

fn check_groups(limits: [Count], caregivers: Size) -> Bool {
  claim result == can_be_grouped(limits, caregivers)

  var grouped = 0
  for used in 0..caregivers {
    invariant 0 <= grouped <= limits.size
    invariant can_be_grouped(limits, caregivers)
      == can_be_grouped(limits[grouped..], caregivers - used)

    if grouped < limits.size { grouped += min(limits[grouped], limits.size - grouped) }
  }

  grouped == limits.size
}

// Childcare only gets tighter when a class begins or a caregiver leaves. The proof doesn't rely on
// that: leaving a minute out could only make the check refuse a fair plan.
fn tightest_minutes(center: Center) -> List<Minute> {
  starts = center.classes.flat_map(class => class.hours.spans).map(span => span.start)
  ends = center.childcare.caregivers.flat_map(each => each.hours.spans).map(span => span.end)
  Set.of(starts + ends).keys()
}
