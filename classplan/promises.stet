// The seats that staff have promised.
import json { Json }
import ./center { Name }

// A list of these is what's saved, and staff may edit it.
pub data Promise { learner: Name, class: Name }

pub Promise is Json { is_saved = true }
