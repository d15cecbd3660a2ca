import ./center { Learner }
import ./model {
  Seats, can_attend, can_teach, has_care, is_allowed, is_as_promised, is_fair, misses_a_move,
  passes_over_a_family, seats_in, turn_of,
}
import ./plan { ClosedClass }
import ./promises { Promised }
import ./random_centers {
  Kind, center_of_kind, ordinary_center, small_center, varied_center, with_urgent,
}
import ./random_promises { Case, History, with_promises }
import ./rules
import ./samples { range_of }

test "a plan keeps the rules, and nobody is passed over" (seed: Int, kind: Kind) {
  expect_sound_plan(center_of_kind(kind, seed))
}

test "the same holds for 200 ordinary centers" {
  set_time_limit(120s)
  for seed in 0..200 { expect_sound_plan(ordinary_center(seed)) }
}

fn expect_sound_plan(center: Center) {
  plan = propose(center)
  seats = seats_in(center, plan)
  expect rules.broken_rule(center, plan) is none
  expect is_allowed(center, seats)
  expect is_fair(center, seats)

  for at, learner in center.learners {
    expect plan.waiting.count(each => each.learner == learner) == Int(seats[at] is none)
  }

  // No child is listed while their parent isn't in class.
  for list in plan.care {
    for place in list.groups.flat_map(group => group.places) {
      attended = plan.open.first_where(open => open.learners.any(each => each.name == place.parent))
      expect attended is some(open) and open.class.hours.covers(list.hours)
    }
  }
}

test "no family waits while several later ones could make way" {
  set_time_limit(300s)
  kind = each(Kind.all)
  misses = range_of(1000).count(seed => {
    center = center_of_kind(kind, seed)
    passes_over_a_family(center, seats_in(center, propose(center)))
  })

  expect misses == 0
}

test "nobody waits while one learner could make room by changing class" {
  set_time_limit(300s)
  kind = each(Kind.all)
  misses = range_of(1000).count(seed => {
    center = center_of_kind(kind, seed)
    misses_a_move(center, seats_in(center, propose(center)))
  })

  expect misses == 0
}

test "no closed class could open with those who wait and what's left over" (
  seed: Int,
  is_varied: Bool,
) {
  center = small_center(seed, class_count: 6, learner_count: 10, is_varied)
  plan = propose(center)
  seats = seats_in(center, plan)
  expect plan.open.size + plan.closed.size == center.classes.size

  for closed in plan.closed {
    expect closed.short_by > 0 or not closed.has_teacher or closed.ready.is_empty()
    expect closed.short_by
      == max(closed.class.min_size - closed.ready.size - closed.movable.size, 0)

    expect (closed.ready + closed.movable + closed.without_care).all(
      each => can_attend(each, closed.class)
    )
    expect closed.without_care.all(each => not each.children.is_empty())

    at = try center.classes.find(closed.class)
    waiting = List.filled_by(seats.size, id => id).filter(id => {
      seats[id] is none and can_attend(center.learners[id], closed.class)
    })

    for subset in 1..1 << waiting.size {
      var changed = copy seats
      for bit, id in waiting {
        if (subset >> bit) % 2 == 1 { changed[id] = at }
      }

      expect not is_allowed(center, changed)
    }
  }
}

// Returns the seats after staff have made exactly the moves that a closed class names.
fn seats_if_opened(center: Center, before: Seats, closed: ClosedClass) -> Seats {
  List.filled_by(before.size, id => {
    learner = center.learners[id]
    if (closed.ready + closed.movable).has(learner) {
      return Int(try center.classes.find(closed.class))
    }

    move = closed.other_moves.first_where(each => each.learner == learner) else return before[id]
    Int(try center.classes.find(move.class))
  })
}

// Returns the learners at the positions that are wanted, in order of priority.
fn learners_where(center: Center, is_wanted: fn(Int) -> Bool) -> List<Learner> {
  ids = range_of(center.learners.size).filter(id => is_wanted(id))
  ids.sorted_by(id => (turn_of(center.learners[id]), id)).map(id => center.learners[id])
}

// This reads only the plan, as staff do. It's the model that says whether its moves are possible.
fn expect_true_reports(center: Center, promised: Promised = Map()) {
  plan = propose(center, promised)
  before = seats_in(center, plan)
  for closed in plan.closed {
    at = center.classes.find(closed.class) else panic("a closed class is one of the center's")
    after = seats_if_opened(center, before, closed)
    expect closed.ready == learners_where(center, id => after[id] == at and before[id] is none)
    expect closed.movable
      == learners_where(center, id => after[id] == at and before[id] is not none)

    expect closed.other_moves.map(move => move.learner)
      == learners_where(center, id => after[id] != at and after[id] != before[id])

    // They could all join: nobody loses a place, no class closes, and the childcare copes.
    expect has_care(center, after)
    for id, learner in center.learners {
      expect if after[id] is some(class) {
        can_attend(learner, center.classes[class])
      } else {
        before[id] is none
      }
    }

    joined = closed.ready.size + closed.movable.size
    for id, class in center.classes {
      size = after.count(seat => seat == id)
      expect if before.has(id) { class.min_size <= size } else { id == at or size == 0 }
      expect size <= class.max_size
    }

    expect closed.short_by == max(closed.class.min_size - joined, 0)
    could_open = closed.short_by == 0 and closed.has_teacher
    expect closed.needs_agreement
      == (could_open and has_room_for_somebody_new(center, before, after))
    expect not could_open or closed.ready.is_empty() or closed.needs_agreement
    expect not closed.needs_agreement or range_of(before.size).any(id => {
      after[id] != before[id] and is_as_promised(center, promised, id, before[id])
    })

    expect closed.has_teacher
      == can_teach(plan.open.map(list => list.class) + [closed.class], center.teachers)

    // Childcare is what keeps out the rest, unless there would be no seat for them anyway.
    expect closed.without_care == learners_where(center, id => {
      joined < closed.class.max_size
        and after[id] is none
        and can_attend(center.learners[id], closed.class)
    })

    for id, learner in center.learners {
      if not closed.without_care.has(learner) { continue }
      var with_them = copy after
      with_them[id] = at
      expect not has_care(center, with_them)
    }

    expect_named_by_priority(center, promised, at, before, after)
    expect_other_moves_by_priority(center, promised, at, before, after)
    expect_other_moves_are_needed(center, at, before, after)
  }
}

fn has_room_for_somebody_new(center: Center, before: Seats, after: Seats) -> Bool {
  for id, learner in center.learners {
    if before[id] is not none { continue }
    if after[id] is not none { return true }
    for at, class in center.classes {
      if not after.has(at) or not can_attend(learner, class) { continue }
      var with_them = copy after
      with_them[id] = at
      if is_allowed(center, with_them) { return true }
    }
  }

  false
}

fn in_order_of_priority(center: Center, promised: Promised) -> List<Int> {
  range_of(center.learners.size).sorted_by(id => {
    (not promised.has(center.learners[id].name), turn_of(center.learners[id]))
  })
}

fn expect_named_by_priority(
  center: Center,
  promised: Promised,
  at: Int,
  before: Seats,
  after: Seats,
) {
  class = center.classes[at]
  queue = in_order_of_priority(center, promised)
    .filter(id => before[id] is none and can_attend(center.learners[id], class))

  // Nobody is left out who could have the place of someone behind them.
  for position, id in queue {
    if after[id] is not none { continue }
    for later in queue[position..].filter(each => after[each] == at) {
      var swapped = copy after
      swapped.swap(id, later)
      expect not has_care(center, swapped)
    }
  }

  // If going down the waiting list fills the class, there's no reason to name anyone else.
  var in_turn = copy before
  for id in queue {
    in_turn[id] = at
    if in_turn.count(seat => seat == at) > class.max_size or not has_care(center, in_turn) {
      in_turn[id] = none
    }
  }

  if in_turn.count(seat => seat == at) >= class.min_size { expect after == in_turn }
}

// Nobody is left waiting who could have a later newcomer's seat in an open class, or that of
// another mover who could have it.
fn expect_other_moves_by_priority(
  center: Center,
  promised: Promised,
  at: Int,
  before: Seats,
  after: Seats,
) {
  queue = in_order_of_priority(center, promised)
  movers = queue.filter(id => after[id] != at and after[id] != before[id])
  for position, later in queue {
    if before[later] is not none or not movers.has(later) { continue }
    for id in queue[..position].filter(each => after[each] is none) {
      for mover in movers {
        var changed = copy after
        changed.swap(id, mover)
        changed.swap(mover, later)
        expect not (suit(center, changed, [id, mover]) and has_care(center, changed))
      }
    }
  }
}

// Each one fills a seat that a class needs, and nobody changes class who could stay if another
// mover went in their place.
fn expect_other_moves_are_needed(center: Center, at: Int, before: Seats, after: Seats) {
  movers = range_of(before.size).filter(id => after[id] != at and after[id] != before[id])
  for id in movers {
    class = after[id] else panic("nobody loses a place")
    expect after.count(seat => seat == class) == center.classes[class].min_size

    for other in movers.filter(each => after[each] == before[id]) {
      var changed = copy after
      changed.swap(id, other)
      expect not (suit(center, changed, [other]) and has_care(center, changed))
    }
  }
}

// Says whether those of these learners who have a seat can attend its class.
fn suit(center: Center, seats: Seats, learners: [Int]) -> Bool {
  learners.all(id => {
    class = seats[id] else return true
    can_attend(center.learners[id], center.classes[class])
  })
}

test "what's said of a closed class is true" (seed: Int, kind: Kind) {
  expect_true_reports(center_of_kind(kind, seed))
}

test "what's said of a closed class is true in thousands of small centers" {
  set_time_limit(120s)
  kind = each(Kind.plain, :varied, :urgent)
  for seed in 0..2000 { expect_true_reports(center_of_kind(kind, seed)) }
}

test "what's said of a closed class is true with promises too" {
  set_time_limit(120s)
  history = each(History.all)
  (kind, count) = each((Kind.plain, 1500), (:varied, 1500), (:urgent, 1500), (:ordinary, 10))
  for seed in 0..count {
    Case { center, promised } = with_promises(center_of_kind(kind, seed), history, seed)
    expect_true_reports(center, promised)
  }
}

test "promising a plan's own seats changes neither them nor what's said of closed classes" {
  set_time_limit(120s)
  (kind, count) = each((Kind.plain, 1000), (:varied, 1000), (:urgent, 1000), (:ordinary, 50))
  misses = range_of(count).filter(seed => {
    center = center_of_kind(kind, seed)
    plan = propose(center)
    again = propose(center, Promised.of(plan.seats(), seat => (seat.learner, seat.class)))
    again != Plan { ..plan, changes: [] }
  })

  expect misses == []
}

test "the lists are in order of priority, and each reason for waiting is true" (
  seed: Int,
  kind: Kind,
) {
  center = center_of_kind(kind, seed)
  plan = propose(center)
  seats = seats_in(center, plan)
  for list in plan.open {
    at = center.classes.find(list.class) else panic("an open class is one of the center's")
    expect list.learners == learners_where(center, id => seats[id] == at)
  }

  expect plan.waiting.map(each => each.learner) == learners_where(center, id => seats[id] is none)
  for each in plan.waiting {
    open = plan.open.filter(list => can_attend(each.learner, list.class))
    id = try center.learners.find(each.learner)
    would_have_care = open.any(list => {
      var with_seat = copy seats
      with_seat[id] = center.classes.find(list.class).map(at => Int(at))
      has_care(center, with_seat)
    })

    reasons: [(Obstacle, Bool); 6] = [
      (:no_suitable_class, not center.classes.any(class => can_attend(each.learner, class))),
      (:no_care_for_age, each.learner.children.any(child => child.age > 6)),
      (:no_childcare, open.any(list => list.learners.size < list.class.max_size)),
      (:classes_full, would_have_care),
      (:classes_full_and_no_childcare, not open.is_empty()),
      (:classes_closed, true),
    ]

    expect reasons.first_where(reason => reason.1) == (each.obstacle, true)
  }
}

// Takes the mark off an urgent learner, and moves their date back to before everyone else's.
fn backdated(learner: Learner) -> Learner {
  if not learner.urgent { return learner }
  waiting_since = learner.waiting_since.plus_days(-1000) else panic("that's a date")
  Learner { ..learner, waiting_since, urgent: false }
}

// Returns every name in a plan, list by list.
fn names_in(plan: Plan) -> List<List<Name>> {
  learners = plan.open.map(list => list.learners)
    + plan.closed.flat_map(each => [each.ready, each.movable, each.without_care])
    + plan.closed.map(each => each.other_moves.map(move => move.learner))
    + [plan.waiting.map(each => each.learner)]

  learners.map(list => list.map(each => each.name))
    + [plan.open.map(list => list.class.name), plan.closed.map(each => each.class.name)]
}

// This is what staff used to do, and it works at a size where not every plan can be tried.
test "an ordinary center is planned as if its urgent learners had come years earlier" {
  set_time_limit(120s)
  (has_promises, is_past_limit) = (each(false, true), each(false, true))
  for seed in 0..30 {
    var case = with_promises(ordinary_center(seed), :replanned, seed)
    if not has_promises { case.promised.clear() }
    if is_past_limit { case.center.learners = ordinary_center(seed, 201).learners }
    center = with_urgent(case.center, seed)
    plan = propose(center, case.promised)
    expect rules.broken_rule(center, plan, case.promised) is none
    expect is_allowed(center, seats_in(center, plan))

    other = propose(
      Center { ..center, learners: center.learners.map(each => backdated(each)) },
      case.promised,
    )
    expect names_in(plan) == names_in(other)
    expect plan.care == other.care and plan.changes == other.changes
  }
}

test "varied centers often open two classes with one teacher" {
  busy = range_of(100).count(seed => {
    plan = propose(varied_center(seed, class_count: 6, learner_count: 16))
    Set.of(plan.open.map(list => list.teacher.name)).size < plan.open.size
  })

  expect busy >= 20
}

// Centers in which nothing was scarce, or nothing opened, would pass the tests above too easily.
test "in ordinary centers most learners get a place, and others wait for each reason" {
  plans = range_of(20).map(seed => propose(ordinary_center(seed)))
  expect plans.all(plan => plan.open.size >= 4 and plan.waiting.size < 100)
  full: List<Obstacle> = [:classes_full, :classes_full_and_no_childcare]
  others: List<List<Obstacle>> = [[:no_care_for_age], [:no_childcare], [:classes_closed]]
  for reasons in others + [full] {
    expect plans.count(plan => plan.waiting.any(each => reasons.has(each.obstacle))) >= 10
  }

  for reason in full {
    expect plans.count(plan => plan.waiting.any(each => each.obstacle == reason)) >= 5
  }
}
