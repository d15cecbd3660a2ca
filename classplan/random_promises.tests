// Draws promises for tests. The same seed always gives the same ones.
import random
import ./center { Center, Child }
import ./model { can_attend }
import ./planner
import ./promises { Promised }
import ./samples { day }

pub data Case { center: Center, promised: Promised }

// Promises are either the seats of an earlier plan, or made with no regard for the rules.
pub type History = replanned | scattered

pub fn with_promises(center: Center, history: History, seed: Int) -> Case {
  var rng = random.stream(seed, 2)
  match history {
    :replanned => Case {
      center: some_weeks_later(center, edit rng),
      promised: Promised.of(planner.propose(center).seats(), seat => (seat.learner, seat.class)),
    }
    :scattered => Case { center, promised: scattered_promises(center, edit rng) }
  }
}

fn scattered_promises(center: Center, edit rng: random.Rng) -> Promised {
  share = rng.float() + 0.3
  var promised = Promised()
  for learner in center.learners {
    suitable = center.classes.filter(class => can_attend(learner, class) or rng.chance(0.03))
    if rng.choice(suitable) is some(class) and rng.float() < share {
      promised[learner.name] = class.name
    }
  }

  promised
}

// Learners leave and enroll, and their hours and families change. So may classes and staff.
fn some_weeks_later(before: Center, edit rng: random.Rng) -> Center {
  var center = copy before
  upheaval = rng.float() * 0.3
  for edit learner in center.learners {
    other = before.learners[rng.below(before.learners.size)]
    if rng.chance(upheaval) {
      learner = other
      learner.name = "newcomer {rng.below(1 << 50)}"
      learner.waiting_since = day(rng.below(400))
    }

    if rng.chance(upheaval / 2.0) { learner.hours = other.hours }
    if rng.chance(upheaval / 4.0) { learner.children.push(Child { name: "baby", age: 0 }) }
  }

  for edit class in center.classes {
    if rng.chance(upheaval / 2.0) { class.max_size = rng.between(class.min_size, class.max_size) }
  }

  if rng.chance(0.2) { _ = center.classes.remove(rng.below(center.classes.size)) }
  if rng.chance(0.2) { _ = center.teachers.pop() }
  if rng.chance(0.2) { _ = center.childcare.caregivers.pop() }
  if rng.chance(0.2) { center.childcare.places /= 2 }
  center
}
