// Keeping one promise can break another, and the choice of who moves decides who else gets a place.
// This improves a roster by exchanges, in which each learner takes the seat that the next one
// leaves. If nobody has children, it stops only at the best seating of these classes.
import ../roster { Roster }
import ../term { ClassId, LearnerId, Term }

// What some steps do for a roster on each point in order.stet. An exchange never opens or closes a
// class, so `fewer_classes` is left out.
data Gain {
  promises_kept: Int = 0,
  places_by_rank: Int = 0,
  // The precedence of each learner who gets their promised seat, or its negative for one who leaves
  // it. They're in the order of the queue.
  whose_promises: List<Int> = [],
  whose_places: Int = 0,
}

fn Gain.plus(self, other: Gain) -> Gain {
  Gain {
    promises_kept: @promises_kept + other.promises_kept,
    places_by_rank: @places_by_rank + other.places_by_rank,
    whose_promises: (@whose_promises + other.whose_promises).sorted_by(each => -each.abs()),
    whose_places: @whose_places + other.whose_places,
  }
}

fn Gain.exceeds(self, other: Gain) -> Bool {
  if @promises_kept != other.promises_kept { return @promises_kept > other.promises_kept }
  if @places_by_rank != other.places_by_rank { return @places_by_rank > other.places_by_rank }

  // The 0 puts a list that has ended above one that goes on with a loss.
  (@whose_promises + [0], @whose_places) > (other.whose_promises + [0], other.whose_places)
}

// A class, or none for the waiting list.
type Place = ClassId?

// A step without a learner begins an exchange at a class that has one to spare, or ends it at a
// class that has an empty seat.
data Step { learner: LearnerId?, source: Place, target: Place, gain: Gain = Gain {} }

// Makes exchanges until none helps, and returns whether there were any. Every class has to have its
// minimum, and keeps it.
pub fn make_exchanges(edit roster: Roster) -> Bool {
  var has_changed = false, without_care = Set<(LearnerId, ClassId)>()
  loop {
    exchange = find_exchange(best_steps(roster, without_care)) else return has_changed
    var trial = copy roster
    if make_steps(edit trial, exchange) is some(misfit) {
      _ = without_care.add(misfit)
    } else {
      roster = trial
      has_changed = true
    }
  }
}

// If a family doesn't fit, this stops halfway and returns it, with the class.
fn make_steps(edit roster: Roster, steps: [Step]) -> (LearnerId, ClassId)? {
  for step in steps {
    if step.learner is some(learner) and step.source is not none { _ = roster.unseat(learner) }
  }

  for step in steps {
    (some(learner), some(class)) = (step.learner, step.target) else continue
    if not roster.try_seat(learner, class) { return (learner, class) }
  }

  none
}

// Returns the step that gains the most from each place to each other one.
fn best_steps(roster: Roster, without_care: Set<(LearnerId, ClassId)>) -> List<Step> {
  var best = Map<(Place, Place), Step>()
  for class in roster.offered {
    if roster.shortfall(class) < 0 {
      best[(none, class)] = Step { learner: none, source: none, target: class }
    }

    if not roster.is_full(class) {
      best[(class, none)] = Step { learner: none, source: class, target: none }
    }
  }

  for learner, source in roster.class_of {
    var targets: List<Place> = [none]
    for class in roster.term.options[learner] {
      if roster.is_offered[class] and not without_care.has((learner, class)) { targets.push(class) }
    }

    for target in targets {
      if target == source { continue }
      gain = gain_of(roster.term, learner, source, target)
      if best.get((source, target)) is some(other) and not gain.exceeds(other.gain) { continue }

      // Parents who are seated may free childcare for each other, so that's left to `make_steps`.
      if source is none and target is some(class) and not roster.would_have_care(learner, class) {
        continue
      }

      best[(source, target)] = Step { learner, source, target, gain }
    }
  }

  best.values()
}

// An exchange passes the waiting list at most once, so it compares at most two learners' ranks.
fn gain_of(term: Term, learner: LearnerId, source: Place, target: Place) -> Gain {
  kept = Int(target is some(class) and term.is_promised(learner, class))
    - Int(source is some(class) and term.is_promised(learner, class))
  placed = Int(source is none) - Int(target is none)
  precedence = term.queue.size - learner
  Gain {
    promises_kept: kept,
    places_by_rank: placed * (term.queue.size - term.ranks[learner]),
    whose_promises: if kept == 0 { [] } else { [kept * precedence] },
    whose_places: placed * precedence,
  }
}

// Returns a cycle of these steps whose gain is above nothing, by the Bellman-Ford algorithm.
fn find_exchange(steps: [Step]) -> List<Step>? {
  var gains = Map<Place, Gain>(), arrivals = Map<Place, Step>()
  loop {
    var has_risen = false
    for step in steps {
      gain = (gains.get(step.source) else Gain {}).plus(step.gain)
      if not gain.exceeds(gains.get(step.target) else Gain {}) { continue }
      gains[step.target] = gain
      arrivals[step.target] = step
      has_risen = true
      if cycle_through(step.target, arrivals) is some(cycle) { return cycle }
    }

    if not has_risen { return none }
  }
}

// Follows the arrivals back from a place. Any cycle among them has to pass through it.
fn cycle_through(place: Place, arrivals: Map<Place, Step>) -> List<Step>? {
  var steps = List<Step>(), at = place
  loop {
    step = try arrivals.get(at)
    steps.push(step)
    at = step.source
    if at == place { return steps }
  }
}
