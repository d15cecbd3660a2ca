import random
import ./center { Childcare }
import ./samples { any_time, center_of, childcare, class, evening, morning, range_of }

const early = 0
const overlapping = 1
const late = 2

fn timetable_with(take care: Childcare) -> Timetable {
  classes = [
    class("early", morning, 1, 9),
    class("overlapping", "Thu 11:59-14:00", 1, 9),
    class("late", evening, 1, 9),
  ]

  Timetable.new(Center { ..center_of(classes, []), childcare: care })
}

test "places are shared by classes that overlap, even by a minute, and are free at other hours" {
  timetable = timetable_with(childcare(2, [any_time]))
  var load = Load.new(timetable)
  expect load.try_add([4, 4], early)
  expect not load.try_add([4], overlapping)
  expect load.try_add([4, 4], late)

  load.remove([4, 4], early)
  expect load.try_add([4], overlapping)
}

test "a family that doesn't fit takes no places" {
  timetable = timetable_with(childcare(2, [any_time]))
  var load = Load.new(timetable)
  expect not load.try_add([4, 4, 4], early)
  expect not load.try_add([4, 0], early)
  expect load.try_add([4, 4], early)
}

test "one baby makes a caregiver's whole group small" {
  timetable = timetable_with(childcare(9, [any_time]))
  var load = Load.new(timetable)
  expect load.try_add([4, 2], early)
  expect not load.try_add([4], early)
}

test "caregivers may take turns, but may not leave a gap" {
  handover = each("10:30", "10:31")
  timetable = timetable_with(childcare(9, ["Mon-Thu 08:00-10:30", "Mon-Thu {handover}-12:00"]))
  var load = Load.new(timetable)
  expect load.try_add([4], early) == (handover == "10:30")
}

// Tries every way of giving each child to one of the caregivers.
fn can_be_shared(limits: [Count], caregivers: Int) -> Bool {
  for way in 0..caregivers.pow(limits.size) {
    owners = List.filled_by(limits.size, child => way / caregivers.pow(child) % caregivers)
    if every child, owner in owners { owners.count(other => other == owner) <= limits[child] } {
      return true
    }
  }

  false
}

type SmallLimit = Int where 1 <= it <= 4

test "no sharing needs fewer caregivers" (drawn: [SmallLimit; 5]) {
  limits: List<Count> = drawn.sorted().map(limit => Count(limit))
  needed = group_sizes(limits).size
  expect can_be_shared(limits, needed) and not can_be_shared(limits, needed - 1)
}

test "no choice of families fits more of them" (seed: Int) {
  var rng = random.new(seed)
  shifts = List<Str>.filled(rng.between(1, 3), any_time)
  timetable = timetable_with(childcare(rng.between(4, 16), shifts))
  var load = Load.new(timetable)
  if rng.chance(0.3) { expect load.try_add([rng.between(1, 8)], overlapping) }

  limits: [Count; 6] = [1, 2, 4, 8, 8, 8]
  families = List<Family>.filled_by(8, _ => {
    List.filled_by(rng.between(1, 3), _ => limits[rng.below(limits.size)]).sorted()
  })

  most = load.most_that_fit(families, early)
  expect Set.of(most).size == most.size and all_fit(load, most.map(at => families[at]))
  for subset in 0..1 << families.size {
    chosen = range_of(families.size).filter(at => (subset >> at) % 2 == 1)
    expect chosen.size <= most.size or not all_fit(load, chosen.map(at => families[at]))
  }
}

fn all_fit(load: Load, families: [Family]) -> Bool {
  var trial = copy load
  for family in families {
    if not trial.try_add(family, early) { return false }
  }

  true
}
