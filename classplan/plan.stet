// What the library answers.
import ./center { Class, Learner, Teacher }

// The learners are in order of priority.
pub data ClassList { class: Class, teacher: Teacher, learners: List<Learner> }

pub data Plan { open: List<ClassList> }
