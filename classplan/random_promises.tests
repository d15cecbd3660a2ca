// Draws promises for tests. The same seed always gives the same ones.
import random
import ./center { Center, Child }
import ./model { Standing, Turn, can_attend, seats_in, standing }
import ./plan { Plan }
import ./planner
import ./promises { Promised }
import ./samples { any_time, center_of, childcare, day, evening, morning, parent }

pub data Case { center: Center, promised: Promised = Map() }

// Returns the model's judgment of a plan, which may have been made for fewer learners or classes.
pub fn Case.standing_of(self, plan: Plan) -> Standing {
  standing(@center, @promised, seats_in(@center, plan))
}

// Returns the part of that which is about the seats and places of promised learners.
pub fn Case.promised_standing_of(self, plan: Plan) -> (Int, List<Turn>) {
  whole = @standing_of(plan)
  (whole.0, whole.1)
}

pub fn Case.plan(self) -> Plan { planner.propose(@center, @promised) }

// Promises are either the seats of an earlier plan, or made with no regard for the rules.
pub type History = replanned | scattered

pub fn with_promises(center: Center, history: History, seed: Int) -> Case {
  var rng = random.stream(seed, 2)
  match history {
    :replanned => Case {
      center: some_weeks_later(center, edit rng),
      promised: Promised.of(planner.propose(center).seats(), seat => (seat.learner, seat.class)),
    }
    :scattered => Case { center, promised: scattered_promises(center, edit rng) }
  }
}

fn scattered_promises(center: Center, edit rng: random.Rng) -> Promised {
  share = rng.float() + 0.3
  var promised = Promised()
  for learner in center.learners {
    suitable = center.classes.filter(class => can_attend(learner, class) or rng.chance(0.03))
    if rng.choice(suitable) is some(class) and rng.float() < share {
      promised[learner.name] = class.name
    }
  }

  promised
}

// Learners leave and enroll, and their hours and families change. So may classes and staff.
fn some_weeks_later(before: Center, edit rng: random.Rng) -> Center {
  var center = copy before
  upheaval = rng.float() * 0.3
  for edit learner in center.learners {
    other = before.learners[rng.below(before.learners.size)]
    if rng.chance(upheaval) {
      learner = other
      learner.name = "newcomer {rng.below(1 << 50)}"
      learner.waiting_since = day(rng.below(400))
    }

    if rng.chance(upheaval / 2.0) { learner.hours = other.hours }
    if rng.chance(upheaval / 4.0) { learner.children.push(Child { name: "baby", age: 0 }) }
  }

  for edit class in center.classes {
    if rng.chance(upheaval / 2.0) { class.max_size = rng.between(class.min_size, class.max_size) }
  }

  if rng.chance(0.2) { _ = center.classes.remove(rng.below(center.classes.size)) }
  if rng.chance(0.2) { _ = center.teachers.pop() }
  if rng.chance(0.2) { _ = center.childcare.caregivers.pop() }
  if rng.chance(0.2) { center.childcare.places /= 2 }
  center
}

// A small center in which promised classes are often short, and most of those who could top them up
// compete for the childcare.
pub fn tight_case(seed: Int) -> Case {
  var rng = random.new(seed), promised = Promised()
  slots = [("A1", morning), ("A1", evening), ("A2", morning), ("A2", evening)]
  classes = rng.sample(slots, rng.between(2, 4)).map(((level, meets)) => {
    samples.class("{level} {meets}", meets, rng.between(2, 3), rng.between(3, 4), level)
  })

  has_ties = rng.chance(0.3)
  learners = List.filled_by(rng.between(7, 9), number => {
    name = "learner {number}"
    class = classes[rng.below(classes.size)]
    is_promised = rng.chance(0.55)
    if is_promised { promised[name] = class.name }
    child_count = if rng.chance(if is_promised { 0.4 } else { 0.8 }) {
      rng.between(1, 2)
    } else {
      0
    }

    parent(
      name,
      if rng.chance(0.4) { "{any_time}" } else { "{class.hours}" },
      since: rng.below(if has_ties { 3 } else { 300 }),
      ages: List.filled_by(child_count, _ => rng.between(2, 6)),
      class.level,
    )
  })

  var center = center_of(classes, learners)
  center.teachers.truncate(rng.between(2, 4))
  center.childcare = childcare(rng.between(1, 4), [any_time, morning][..rng.between(1, 2)])
  Case { center, promised }
}
