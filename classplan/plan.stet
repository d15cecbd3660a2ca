// What the library answers.
import ./center { Caregiver, Child, Class, Learner, Name, Teacher }
import ./hours { Hours }

// The learners are in order of priority.
pub data ClassList { class: Class, teacher: Teacher, learners: List<Learner> }

pub data CarePlace { child: Child, parent: Name }
pub data CareGroup { caregiver: Caregiver, places: List<CarePlace> }

// Everyone who's in the childcare during these hours. No two lists overlap.
pub data CareList { hours: Hours, groups: List<CareGroup> }

pub data Plan { open: List<ClassList>, care: List<CareList> }
