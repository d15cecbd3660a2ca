// Tests that no plan is better than the one given. The model's `standing` is always the judge.
import ./center { Center }
import ./choosing
import ./exact/every_set
import ./exact/exact_seating
import ./model {
  Seats, Standing, best_standing, could_add_somebody, is_allowed, seats_in, standing, turn_of,
}
import ./planner { propose }
import ./promises { Promised }
import ./random_centers {
  Kind, center_of_kind, crowded_center, ordinary_center, past_the_limit, small_center,
  uniform_center, varied_center, with_urgent,
}
import ./random_promises { Case, History, tight_case, with_promises }
import ./roster { Roster }
import ./rules
import ./samples { day, range_of }
import ./staffing { Staffing }
import ./steps/settling
import ./term { ClassId, LearnerId, Term }

// Small centers, compared with every possible plan

fn misses_the_best(case: Case) -> Bool {
  plan = case.plan()
  expect rules.broken_rule(case.center, plan, case.promised) is none
  case.standing_of(plan) != best_standing(case.center, case.promised, [])
}

test "without children, no seating in the open classes is better" (seed: Int, is_varied: Bool) {
  var center = small_center(seed, class_count: 4, learner_count: 7, is_varied)
  for edit learner in center.learners { learner.children.clear() }
  plan = propose(center)
  center.classes = plan.open.map(list => list.class)
  expect Case { center }.standing_of(plan) == best_standing(center, Map(), [])
}

test "the best of all plans is found for 2,000 small centers" {
  set_time_limit(120s)
  is_varied = each(false, true)
  misses = range_of(1000).filter(seed => {
    misses_the_best(Case {
      center: small_center(seed, class_count: 5, learner_count: 8, is_varied),
    })
  })

  expect misses == []
}

test "no plan is better than the first, where families compete for the childcare" {
  set_time_limit(300s)
  expect range_of(5000).filter(seed => misses_the_best(Case { center: crowded_center(seed) })) == []
}

test "no plan is better when some learners are urgent, with or without promises" {
  set_time_limit(300s)
  history: History? = each(none, History.replanned, History.scattered)
  misses = range_of(2000).filter(seed => {
    var case = Case { center: crowded_center(seed) }
    if history is some(kind) { case = with_promises(case.center, kind, seed) }
    misses_the_best(Case { ..case, center: with_urgent(case.center, seed) })
  })

  expect misses == []
}

fn small_case(seed: Int, history: History) -> Case {
  center = small_center(seed, class_count: 5, learner_count: 8, is_varied: seed % 2 == 1)
  with_promises(center, history, seed)
}

test "with promises and no children, the best of all plans is found" {
  set_time_limit(120s)
  history = each(History.all)
  misses = range_of(2000).filter(seed => {
    var case = small_case(seed, history)
    for edit learner in case.center.learners { learner.children.clear() }
    misses_the_best(case)
  })

  expect misses == []
}

test "with promises and children, the best of all plans is found for 4,000 small centers" {
  set_time_limit(120s)
  history = each(History.all)
  expect range_of(2000).filter(seed => misses_the_best(small_case(seed, history))) == []
}

test "no plan does better, where newcomers compete with promised learners for the childcare" {
  set_time_limit(120s)
  expect range_of(5000).filter(seed => misses_the_best(tight_case(seed))) == []
}

test "the largest numbers don't overflow the equations" {
  var case = tight_case(391)
  case.center.childcare.places = each(case.center.childcare.places, Int.max_value())
  for edit class in case.center.classes { class.max_size = Int.max_value() }
  case.center.childcare.ratios[1].children_per_caregiver = Int.max_value()
  expect not misses_the_best(case)
}

// This doesn't depend on the order of plans.
test "nobody waits who could be added by rearranging the others" {
  set_time_limit(300s)
  has_promises = each(false, true)
  misses = range_of(3000).filter(seed => {
    var case = with_promises(crowded_center(seed), :scattered, seed)
    if not has_promises { case.promised.clear() }
    Case { center, promised } = case
    could_add_somebody(center, promised, seats_in(center, propose(center, promised)), [])
  })

  expect misses == []
}

// The exact search by itself. It usually starts from a roster that's already the best, which would
// hide its mistakes, so here it starts from one with nobody in it.

pub fn seats_of(center: Center, roster: Roster) -> Seats {
  classes = Map.of(roster.seats_from(0), seat => (roster.term.queue[seat.learner].name, seat.class))
  center.learners.map(learner => Int(try classes.get(learner.name)))
}

fn standing_of_allowed(case: Case, roster: Roster) -> Standing {
  seats = seats_of(case.center, roster)
  expect is_allowed(case.center, seats)
  standing(case.center, case.promised, seats)
}

fn subsets(class_count: Size, most: Size) -> List<List<ClassId>> {
  var found: List<List<ClassId>> = [[]]
  for class in 0..class_count {
    for smaller in found.filter(each => each.size < most) { found.push(smaller + [class]) }
  }

  found
}

// Seats every set of classes that can be taught, and skips none.
fn standing_by_every_set(case: Case) -> Standing {
  term = Term.new(case.center, case.promised)
  staffing = Staffing.new(case.center)
  var best = Roster.new(term, [])
  for offer in subsets(term.classes.size, most: term.classes.size) {
    if not staffing.can_teach(offer) { continue }
    seats = exact_seating.seats_that_beat(best, offer) else continue
    best = Roster.new(term, offer)
    for seat in seats { best.seat(seat.learner, seat.class) }
  }

  standing_of_allowed(case, best)
}

fn standing_with_skips(case: Case) -> Standing {
  term = Term.new(case.center, case.promised)
  classes = List.filled_by(term.classes.size, id => ClassId(id))
  best = every_set.best_roster(term, Staffing.new(case.center), classes, Roster.new(term, []))
  standing_of_allowed(case, best)
}

test "the best seating of each set of classes leads to the best of all plans" {
  set_time_limit(120s)
  is_tight = each(true, false)
  for seed in range_of(1000) {
    case = if is_tight {
      tight_case(seed)
    } else {
      with_promises(varied_center(seed, 5, 8), :scattered, seed)
    }

    best = best_standing(case.center, case.promised, []) else panic("an empty plan is allowed")
    expect standing_by_every_set(case) == best
  }
}

test "it does so too where many learners could take each other's seats" {
  set_time_limit(120s)
  has_promises = each(false, true)
  for seed in range_of(200) {
    var case = with_promises(uniform_center(seed, 7), :scattered, seed)
    if not has_promises { case.promised.clear() }
    expect standing_by_every_set(case) == best_standing(case.center, case.promised, [])
  }
}

// A few promises leave most classes alike.
fn uniform_case(seed: Int, learner_count: Int, has_promises: Bool) -> Case {
  var case = with_promises(uniform_center(seed, learner_count), :scattered, seed)
  case.promised.retain((name, _) => has_promises and (seed % 2 == 0 or name == "learner 0"))
  case
}

test "the best of all plans is found where many sets of classes are alike" {
  set_time_limit(120s)
  has_promises = each(false, true)
  misses = range_of(1000).filter(seed => {
    case = uniform_case(seed, learner_count: 6, has_promises)
    standing_with_skips(case) != best_standing(case.center, case.promised, [])
  })

  expect misses == []
}

test "in larger centers like those, no set that's skipped would have been better" {
  set_time_limit(120s)
  has_promises = each(false, true)
  misses = range_of(300).filter(seed => {
    case = uniform_case(seed, learner_count: 20, has_promises)
    standing_with_skips(case) != standing_by_every_set(case)
  })

  expect misses == []
}

// Centers with too many seatings to try them all, compared with every other set of classes

// Says whether filling one of the offers by trial gives a better plan, which the model allows.
fn can_be_bettered(case: Case, offers: [List<ClassId>]) -> Bool {
  Case { center, promised } = case
  term = Term.new(center, promised)
  staffing = Staffing.new(center)
  chosen = choosing.choose_classes(term, staffing)
  to_beat = standing(center, promised, seats_of(center, chosen))
  ranks = range_of(term.queue.size).group_by(learner => term.ranks[learner]).values()

  for offer in offers {
    if is_hopeless(offer, chosen, ranks) or not staffing.can_teach(offer) { continue }
    seats = seats_of(center, settling.settle(term, offer))
    if standing(center, promised, seats) < to_beat {
      expect is_allowed(center, seats)
      return true
    }
  }

  false
}

// Says whether an offer would lose even with room for everyone whom it suits.
fn is_hopeless(offer: [ClassId], chosen: Roster, ranks: [List<Int>]) -> Bool {
  term = chosen.term
  spare_promises = offer.sum(class => term.holders[class].size) - chosen.kept().size
  if spare_promises != 0 { return spare_promises < 0 }

  for rank in ranks {
    placed = rank.count(id => not chosen.is_waiting(LearnerId(id)))
    suited = rank.count(id => {
      not term.families[id].has(0) and term.options[id].any(class => offer.has(class))
    })

    if suited != placed { return suited < placed }
  }

  false
}

test "no other classes give a better plan in ordinary centers, up to the largest within the limit" {
  set_time_limit(300s)
  (learner_count, count) = each((160, 200), (200, 20))
  offers = subsets(class_count: 16, most: 6)
  misses = range_of(count).filter(seed => {
    can_be_bettered(Case { center: ordinary_center(seed, learner_count) }, offers)
  })

  expect misses == []
}

test "nor do they in thousands of small centers" {
  set_time_limit(120s)
  kind = each(Kind.plain, :varied)
  offers = subsets(class_count: 6, most: 6)
  misses = range_of(2000).filter(seed => {
    can_be_bettered(Case { center: center_of_kind(kind, seed) }, offers)
  })

  expect misses == []
}

test "no other classes give a better plan with promises" {
  set_time_limit(300s)
  (kind, history, count) = each(
    (Kind.plain, History.replanned, 500),
    (:plain, :scattered, 500),
    (:varied, :replanned, 500),
    (:varied, :scattered, 500),
    (:ordinary, :replanned, 30),
  )

  misses = range_of(count).filter(seed => {
    case = with_promises(center_of_kind(kind, seed), history, seed)
    can_be_bettered(case, subsets(case.center.classes.size, most: 6))
  })

  expect misses == []
}

// Ordinary centers have too many plans to try them all. So these tests change the input, as staff
// might. The search then takes another path, and a plan that it can miss would show up.

test "striking a class off the list never gives a better plan" {
  set_time_limit(300s)
  (kind, count) = each((Kind.plain, 1000), (:varied, 1000), (:ordinary, 40))
  misses = range_of(count).filter(seed => {
    case = Case { center: center_of_kind(kind, seed) }
    with_all = case.standing_of(case.plan())
    case.center.classes.any(struck => {
      classes = case.center.classes.filter(each => each != struck)
      case.standing_of(propose(Center { ..case.center, classes })) < with_all
    })
  })

  expect misses == []
}

// The fewer dates there are, the more plans nearly tie.
fn ordinary_with_dates(seed: Int, date_count: Int) -> Center {
  var center = ordinary_center(seed)
  for edit learner in center.learners {
    days = learner.waiting_since.day_number() - day(0).day_number()
    learner.waiting_since = day(days % date_count)
  }

  center
}

test "an ordinary plan is as good after promising its first seat, or reordering the classes" {
  set_time_limit(300s)
  (date_count, count) = each((300, 200), (5, 50), (1, 20))
  misses = range_of(count).filter(seed => {
    center = ordinary_with_dates(seed, date_count)
    plan = propose(center)
    placed = center.learners.filter(learner => plan.open.any(list => list.learners.has(learner)))
    first = placed.sorted_by(learner => turn_of(learner))[0]
    promised = Promised.of(plan.seats().filter(seat => seat.learner == first.name), seat => {
      (seat.learner, seat.class)
    })

    reordered = Center { ..center, classes: center.classes.reversed() }
    without_promises = Case { center }
    [propose(center, promised), propose(reordered)].any(other => {
      without_promises.standing_of(other) != without_promises.standing_of(plan)
    })
  })

  expect misses == []
}

test "the order of the classes makes no difference to how good an ordinary center's plan is" {
  set_time_limit(300s)
  (history, count) = each((History.replanned, 100), (:scattered, 15))
  misses = range_of(count).filter(seed => {
    case = with_promises(ordinary_center(seed), history, seed)
    reordered = Center { ..case.center, classes: case.center.classes.reversed() }
    case.standing_of(propose(reordered, case.promised)) != case.standing_of(case.plan())
  })

  expect misses == []
}

test "taking one level's newcomers off the list never does better for promised learners" {
  set_time_limit(300s)
  (history, count) = each((History.replanned, 100), (:scattered, 15))
  misses = range_of(count).filter(seed => {
    case = with_promises(ordinary_center(seed), history, seed)
    with_all = case.promised_standing_of(case.plan())
    case.center.levels.any(level => {
      var fewer = copy case.center
      fewer.learners.retain(each => each.level != level or case.promised.has(each.name))
      case.promised_standing_of(propose(fewer, case.promised)) < with_all
    })
  })

  expect misses == []
}

// Past the limit, the best plan is often missed. A change shouldn't raise these figures, and one
// that lowers them should bring README.md up to date.

test "past the limit, other classes would give a better plan in 53 of 200 centers" {
  set_time_limit(300s)
  offers = subsets(class_count: 16, most: 6)
  misses = range_of(200).count(seed => {
    can_be_bettered(Case { center: past_the_limit(ordinary_center(seed)) }, offers)
  })

  expect misses == 53
}

// This also counts the centers in which only another seating would be better.
test "past the limit, a better plan exists in 62 of 200 centers" {
  set_time_limit(300s)
  misses = range_of(200).count(seed => {
    case = Case { center: ordinary_center(seed) }
    case.standing_of(case.plan()) < case.standing_of(propose(past_the_limit(case.center)))
  })

  expect misses == 62
}

test "past the limit, promised learners could do better in 14 of 200 centers" {
  set_time_limit(300s)
  misses = range_of(200).count(seed => {
    case = with_promises(ordinary_center(seed), :replanned, seed)
    case.promised_standing_of(propose(past_the_limit(case.center), case.promised))
      != case.promised_standing_of(case.plan())
  })

  expect misses == 14
}
