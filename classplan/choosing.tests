import ./center { Center }
import ./model { Seats, is_allowed, merit }
import ./random_centers { ordinary_center }
import ./samples { any_time, center_of, class, evening, learner, morning }

test "a seat that's left for a class that opens last goes to someone who waits" {
  center = center_of(
    [class("early", morning, 1, 2), class("late", evening, 1, 2)],
    [learner("Amal", any_time, 0), learner("Bilal", morning, 1), learner("Chaya", morning, 2)],
  )

  term = Term.new(center)
  var roster = placing.settle(term, [0])
  expect open_one_more(edit roster, [1], Staffing.new(center))
  expect seats_of(roster) == [1, 0, 0]
}

fn subsets(class_count: Size, most: Size) -> List<List<ClassId>> {
  var found: List<List<ClassId>> = [[]]
  for class in 0..class_count {
    for smaller in found.filter(each => each.size < most) { found.push(smaller + [class]) }
  }

  found
}

fn seats_of(roster: Roster) -> Seats { roster.class_of.map(class => Int(try class)) }

// Says whether one of the offers gives a plan that the model allows, and finds better.
fn can_be_bettered(entered: Center, offers: [List<ClassId>]) -> Bool {
  term = Term.new(entered)
  staffing = Staffing.new(entered)
  chosen = choose_classes(term, staffing)
  center = Center { ..entered, learners: term.queue }
  to_beat = (merit(center, seats_of(chosen)), chosen.offered.size)

  for offer in offers {
    // An offer is hopeless if it would lose even with room for everyone whom it suits.
    lead = first_lead(chosen, learner => {
      not term.families[learner].has(0) and term.options[learner].any(class => offer.has(class))
    })

    if lead < 0 or not staffing.can_teach(offer) { continue }
    roster = placing.settle(term, offer)
    if (merit(center, seats_of(roster)), roster.offered.size) < to_beat {
      expect is_allowed(center, seats_of(roster))
      return true
    }
  }

  false
}

// At this size there are far too many seatings to try them all, but not too many sets of classes.
// README.md gives the figure. A change shouldn't raise it, and one that lowers it should say so
// there.
test "other classes would give a better plan in 53 of 200 ordinary centers" {
  set_time_limit(300s)
  offers = subsets(class_count: 16, most: 6)
  var misses = 0
  for seed in 0..200 {
    if can_be_bettered(ordinary_center(seed), offers) { misses += 1 }
  }

  expect misses == 53
}
