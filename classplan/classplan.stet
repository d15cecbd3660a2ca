// Decides which language classes can open and who gets a place.
pub module

import ./center
import ./fairness
import ./hours
import ./plan
import ./planner
import ./promises
import ./rules

// What staff enter.
pub type Center = center.Center
pub type Class = center.Class
pub type Learner = center.Learner
pub type Teacher = center.Teacher
pub type Child = center.Child
pub type Childcare = center.Childcare
pub type Caregiver = center.Caregiver
pub type Ratio = center.Ratio
pub type Name = center.Name
pub type Count = center.Count
pub type PositiveCount = center.PositiveCount
pub type Promise = promises.Promise
pub type Mistake = center.Mistake
pub type Role = center.Role

// What they get back.
pub type Plan = plan.Plan
pub type ClassList = plan.ClassList
pub type CareList = plan.CareList
pub type CareGroup = plan.CareGroup
pub type CarePlace = plan.CarePlace
pub type ClosedClass = plan.ClosedClass
pub type Move = plan.Move
pub type Waiting = plan.Waiting
pub type Obstacle = plan.Obstacle
pub type Change = plan.Change
pub type Difference = plan.Difference

pub type Hours = hours.Hours
pub type Span = hours.Span
pub type Minute = hours.Minute

// Decides which classes open and who gets a place. The same input always gets the same plan.
pub fn make_plan(entered: Center, to_keep: [Promise] = []) -> Plan fails Mistake {
  claim succeeds
    == (center.is_consistent(entered) and center.are_distinct(to_keep.map(each => each.learner)))
  claim if succeeds { rules.sizes_are_kept(entered, result) }
  claim if succeeds { rules.classes_suit_their_learners(entered, result) }
  claim if succeeds { rules.nobody_is_placed_twice(result) }
  claim if succeeds { rules.every_child_has_care(result) }
  claim if succeeds { rules.care_is_never_overfull(entered.childcare, result) }
  claim if succeeds { rules.care_is_only_for_parents_in_class(result) }
  claim if succeeds { rules.every_class_has_a_teacher(entered, result) }
  claim if succeeds { rules.no_shift_has_two_classes(result) }
  claim if succeeds { rules.nobody_has_two_roles(result) }
  claim if succeeds { rules.each_learner_is_placed_or_waiting(entered, result) }
  claim if succeeds { rules.each_class_is_open_or_closed(entered, result) }
  claim if succeeds {
    fairness.nobody_is_passed_over(entered, promises.match_names(entered, to_keep), result)
  }

  claim if succeeds {
    fairness.urgent_learners_get_seats(promises.match_names(entered, to_keep), result)
  }

  claim if succeeds {
    fairness.nobody_moves_for_a_newcomer(entered, promises.match_names(entered, to_keep), result)
  }

  claim if succeeds { fairness.a_seat_is_all_they_lack(entered, result) }
  claim if succeeds { rules.named_moves_can_be_made(entered, result) }
  claim if succeeds {
    rules.changes_are_exact(entered, promises.match_names(entered, to_keep), result)
  }

  claim if succeeds {
    rules.closed_classes_are_in_order(result.closed, result.waiting)
  }

  entered.validate()
  promises.validate(to_keep)
  promised = promises.match_names(entered, to_keep)
  proposed = planner.propose(entered, promised)
  if rules.broken_rule(entered, proposed, promised) is some(rule) {
    panic("the search broke the rule {rule}")
  }

  proof rules.apart_roles_never_meet(entered, proposed)
  proof fairness.fairness_seats_urgent_learners(entered, promised, proposed)
  proposed
}
