import ./center { Center }
import ./model { Seats, Turn, is_allowed, merit, seats_in, standing }
import ./planner
import ./random_centers { Kind, center_of_kind, ordinary_center }
import ./random_promises { Case, History, with_promises }
import ./samples { any_time, center_of, class, evening, learner, morning, range_of }

test "a seat that's left for a class that opens last goes to someone who waits" {
  center = center_of(
    [class("early", morning, 1, 2), class("late", evening, 1, 2)],
    [learner("Amal", any_time, 0), learner("Bilal", morning, 1), learner("Chaya", morning, 2)],
  )

  term = Term.new(center)
  var roster = placing.settle(term, [0])
  expect open_one_more(edit roster, [1], Staffing.new(center))
  expect seats_of(roster) == [1, 0, 0]
}

fn subsets(class_count: Size, most: Size) -> List<List<ClassId>> {
  var found: List<List<ClassId>> = [[]]
  for class in 0..class_count {
    for smaller in found.filter(each => each.size < most) { found.push(smaller + [class]) }
  }

  found
}

fn seats_of(roster: Roster) -> Seats { roster.class_of.map(class => Int(try class)) }

// Says whether one of the offers gives a plan that the model allows, and finds better.
fn can_be_bettered(entered: Center, offers: [List<ClassId>]) -> Bool {
  term = Term.new(entered)
  staffing = Staffing.new(entered)
  chosen = choose_classes(term, staffing)
  center = Center { ..entered, learners: term.queue }
  to_beat = (merit(center, seats_of(chosen)), chosen.offered.size)

  for offer in offers {
    // An offer is hopeless if it would lose even with room for everyone whom it suits.
    lead = first_lead(chosen, learner => {
      not term.families[learner].has(0) and term.options[learner].any(class => offer.has(class))
    })

    if lead < 0 or not staffing.can_teach(offer) { continue }
    roster = placing.settle(term, offer)
    if (merit(center, seats_of(roster)), roster.offered.size) < to_beat {
      expect is_allowed(center, seats_of(roster))
      return true
    }
  }

  false
}

// At this size there are far too many seatings to try them all, but not too many sets of classes.
test "no other classes give a better plan in 200 ordinary centers" {
  set_time_limit(300s)
  offers = subsets(class_count: 16, most: 6)
  misses = range_of(200).count(seed => can_be_bettered(ordinary_center(seed), offers))
  expect misses == 0
}

test "nor do they in the largest center that's promised the best classes" {
  set_time_limit(120s)
  offers = subsets(class_count: 16, most: 6)
  misses = range_of(20).count(seed => can_be_bettered(ordinary_center(seed, 200), offers))
  expect misses == 0
}

test "nor do they in thousands of small centers" {
  set_time_limit(120s)
  kind = each(Kind.plain, :varied)
  offers = subsets(class_count: 6, most: 6)
  expect range_of(2000).count(seed => can_be_bettered(center_of_kind(kind, seed), offers)) == 0
}

// Says whether another set of classes gives a plan with promises that the model finds better.
fn can_be_bettered_with_promises(case: Case) -> Bool {
  term = Term.new(case.center, case.promised)
  staffing = Staffing.new(case.center)
  chosen = choose_classes(term, staffing)
  by_date = term.in_list_order(List.filled_by(term.queue.size, id => LearnerId(id)))
  center = Center { ..case.center, learners: by_date.map(id => term.queue[id]) }
  to_beat = standing(center, case.promised, by_date.map(id => Int(try chosen.class_of[id])))

  subsets(center.classes.size, most: 6).any(offer => {
    if offer.sum(class => term.holders[class].size) < chosen.kept().size { return false }
    if not staffing.can_teach(offer) { return false }
    roster = placing.settle(term, offer)
    standing(center, case.promised, by_date.map(id => Int(try roster.class_of[id]))) < to_beat
  })
}

test "no other classes give a better plan with promises" {
  set_time_limit(300s)
  (kind, history, count) = each(
    (Kind.plain, History.replanned, 500),
    (:plain, :scattered, 500),
    (:varied, :replanned, 500),
    (:varied, :scattered, 500),
    (:ordinary, :replanned, 30),
  )

  misses = range_of(count).filter(seed => {
    can_be_bettered_with_promises(with_promises(center_of_kind(kind, seed), history, seed))
  })

  expect misses == []
}

// With a 17th class, only the search in steps is used. README.md gives the figure. A change
// shouldn't raise it, and one that lowers it should say so there.
test "past the limit, other classes would give a better plan in 53 of 200 centers" {
  set_time_limit(300s)
  offers = subsets(class_count: 16, most: 6)
  misses = range_of(200).count(seed => {
    var center = ordinary_center(seed)
    center.classes.push(class("unwanted", "Sun 09:00-12:00", 1, 9))
    can_be_bettered(center, offers)
  })

  expect misses == 53
}

// Returns a value that's smaller for a better plan.
fn rank(center: Center) -> (List<Turn>, Int) {
  plan = planner.propose(center)
  (merit(center, seats_in(center, plan)), plan.open.size)
}

// This also counts the centers in which only another seating would be better.
test "past the limit, a better plan exists in 62 of 200 centers" {
  set_time_limit(300s)
  misses = range_of(200).count(seed => {
    var center = ordinary_center(seed)
    best = rank(center)
    center.classes.push(class("unwanted", "Sun 09:00-12:00", 1, 9))
    best < rank(center)
  })

  expect misses == 62
}

// This is how staff would find out, and it doesn't depend on how the search fills a set of classes.
test "striking a class off the list never gives a better plan" {
  set_time_limit(300s)
  (kind, count) = each((Kind.plain, 1000), (:varied, 1000), (:ordinary, 40))
  misses = range_of(count).count(seed => {
    center = center_of_kind(kind, seed)
    with_all = rank(center)
    center.classes.any(struck => {
      rank(Center { ..center, classes: center.classes.filter(each => each != struck) }) < with_all
    })
  })

  expect misses == 0
}
