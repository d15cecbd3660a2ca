// Decides which language classes can open and who gets a place.
pub module

import ./center
import ./hours

// What staff enter.
pub type Center = center.Center
pub type Class = center.Class
pub type Learner = center.Learner
pub type Teacher = center.Teacher
pub type Name = center.Name
pub type PositiveCount = center.PositiveCount
pub type Mistake = center.Mistake

pub type Hours = hours.Hours
pub type Span = hours.Span
pub type Minute = hours.Minute
