// The seats that staff have promised.
import json { Json }
import ./center { Center, Mistake, Name, are_distinct, name_key, refuse_repeats }

// A list of these is what's saved, and staff may edit it.
pub data Promise { learner: Name, class: Name }

pub Promise is Json { is_saved = true }

// The class that's promised to each learner, in the order that the promises were given. Names are
// spelled as in the center, or else as in the promise.
pub type Promised = Map<Name, Name>

pub fn validate(promises: [Promise]) fails Mistake {
  claim succeeds == are_distinct(promises.map(promise => promise.learner))

  refuse_repeats(promises.map(promise => promise.learner)) catch :repeated_name(name) {
    first = promises.first_where(promise => name_key(promise.learner) == name_key(name))
    fail :promised_twice(first?.learner else panic("a repeated name is in the list"))
  }
}

pub fn match_names(center: Center, promises: [Promise]) -> Promised {
  learners = Map.of(center.learners, learner => (name_key(learner.name), learner.name))
  classes = Map.of(center.classes, class => (name_key(class.name), class.name))
  Map.of(promises, promise => {
    (spelling(learners, promise.learner), spelling(classes, promise.class))
  })
}

fn spelling(names_by_key: Map<Text, Name>, name: Name) -> Name {
  names_by_key.get(name_key(name)) else name
}
