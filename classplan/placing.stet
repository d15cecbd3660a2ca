// Places learners in a given set of classes.
import ./care { is_as_easy }
import ./moving
import ./roster { Roster, Seat }
import ./steps/exchanging
import ./steps/keeping
import ./term { ClassId, FamilyKind, LearnerId, Term }

// Places the learners, and withdraws classes until each one that's left has its minimum. They're
// withdrawn one at a time, since the learners of one may be what another needs.
pub fn settle(term: Term, offered: [ClassId]) -> Roster {
  from term

  var left = copy offered
  loop {
    var roster = fill(term, left)
    if not roster.has_every_minimum() { _ = keeping.choose_other_families(edit roster) }
    weakest =
      left.filter(class => roster.shortfall(class) > 0).max_by(class => roster.shortfall(class))
    if weakest is none {
      finish(edit roster)
      return roster
    }

    left.retain(class => class != weakest)
  }
}

// Starts from seats that keep every rule, and places more learners in their classes.
pub fn resume(term: Term, seats: [Seat]) -> Roster {
  from term

  var roster = Roster.new(term, Set.of(seats.map(seat => seat.class)).keys().sorted())
  for seat in seats { roster.put_back(seat.learner, seat.class) }
  finish(edit roster)
  roster
}

// Improves a roster that meets every minimum, until there's nothing more to try.
fn finish(edit roster: Roster) {
  restore_priority(edit roster)
  while keeping.choose_other_families(edit roster) { restore_priority(edit roster) }
}

// Places learners in all of these classes, some of which may stay below their minimum.
fn fill(term: Term, offered: [ClassId]) -> Roster {
  from term

  var by_priority = Roster.new(term, offered)
  seat_by_priority(edit by_priority)
  top_up_all(edit by_priority)
  if not offered.any(class => is_short_of_childcare(by_priority, class)) { return by_priority }

  // One large family can take the childcare that a class needs in order to open at all, and then
  // nobody has a place. So try again, with the minimums met first.
  var minimums_first = Roster.new(term, offered)
  fill_the_rest(edit minimums_first)
  if minimums_first.has_every_minimum() { minimums_first } else { by_priority }
}

// Fills the seats that are empty, with the minimums met first. Some may still be missed.
pub fn fill_the_rest(edit roster: Roster) {
  top_up_all(edit roster)
  seat_by_priority(edit roster)
  top_up_all(edit roster)
}

// Promised families are seated first, so they can also take the childcare of someone who has a
// place elsewhere, and would have to move to this class.
fn is_short_of_childcare(roster: Roster, class: ClassId) -> Bool {
  roster.shortfall(class) > 0
    and (roster.term.has_promises()
      or roster.term.candidates[class].any(each => roster.is_waiting(each)))
}

// Gives each waiting learner their promised seat if it's free, in the order of the queue.
pub fn seat_as_promised(edit roster: Roster) {
  term = roster.term
  for learner, promise in term.promised_class {
    if promise is some(class) and roster.is_waiting(learner) { _ = roster.try_seat(learner, class) }
  }
}

// Keeps the promises that it can, and then gives each waiting learner a place if there is one, in
// the order of the queue.
pub fn seat_by_priority(edit roster: Roster) {
  seat_as_promised(edit roster)
  var dead_ends = DeadEnds()
  for learner in 0..roster.term.queue.size {
    if roster.is_waiting(learner) { admit(edit roster, learner, edit dead_ends) }
  }
}

// The classes in which no room could be made for a family like this one. Seating more learners
// hardly ever makes room, so they aren't searched again.
pub type DeadEnds = Set<(ClassId, FamilyKind)>

// Gives a waiting learner a place if there is one. Someone who has a place may be moved to another
// class that suits them, unless it's the seat that they were promised, but never loses it.
pub fn admit(edit roster: Roster, learner: LearnerId, edit dead_ends: DeadEnds) {
  var tried = DeadEnds()
  if not make_room(edit roster, learner, dead_ends, edit tried) { dead_ends.add_all(tried) }
}

// Seats a learner, if need be by a chain of moves in which each takes the next one's place. If that
// fails, everyone is back where they were.
fn make_room(
  edit roster: Roster,
  learner: LearnerId,
  dead_ends: DeadEnds,
  edit tried: DeadEnds,
) -> Bool {
  term = roster.term
  kind = term.family_kinds[learner]
  for class in term.options[learner] {
    if roster.is_offered[class]
        and not dead_ends.has((class, kind))
        and roster.try_seat(learner, class) {
      return true
    }
  }

  for class in term.options[learner] {
    if not roster.is_offered[class]
        or dead_ends.has((class, kind))
        or not tried.add((class, kind)) {
      continue
    }

    for rival in roster.rivals(learner, class) {
      if not has_way_out(roster, rival, dead_ends) { continue }
      left = roster.unseat(rival)
      if roster.try_seat(learner, class) {
        if make_room(edit roster, rival, dead_ends, edit tried) { return true }
        _ = roster.unseat(learner)
      }

      roster.put_back(rival, left)
    }
  }

  false
}

fn has_way_out(roster: Roster, learner: LearnerId, dead_ends: DeadEnds) -> Bool {
  not roster.is_kept(learner) and roster.term.options[learner].any(class => {
    roster.is_offered[class]
      and roster.class_of[learner] != class
      and not dead_ends.has((class, roster.term.family_kinds[learner]))
  })
}

// Says whether topping up alone meets every minimum. If nobody has children, nothing else could.
pub fn can_meet_minimums(term: Term, offered: [ClassId]) -> Bool {
  var roster = Roster.new(term, offered)
  top_up_all(edit roster)
  roster.has_every_minimum()
}

fn top_up_all(edit roster: Roster) {
  for class in copy roster.offered { top_up(edit roster, class) }
}

// Brings a class as near to its minimum as it can, without taking another below its own. Nobody is
// moved from a promised seat until there's no other way.
fn top_up(edit roster: Roster, class: ClassId) {
  recruit_enough(edit roster, class, breaks_promises: false)
  if roster.term.has_promises() { recruit_enough(edit roster, class, breaks_promises: true) }
}

fn recruit_enough(edit roster: Roster, class: ClassId, breaks_promises: Bool) {
  while roster.shortfall(class) > 0 {
    var tried = Set<ClassId>()
    if not recruit(edit roster, class, breaks_promises, edit tried) { return }
  }
}

// Adds one learner to a class, if need be by a chain of moves in which each class that loses one
// recruits another. If that fails, everyone is back where they were.
fn recruit(
  edit roster: Roster,
  class: ClassId,
  breaks_promises: Bool,
  edit tried: Set<ClassId>,
) -> Bool {
  _ = tried.add(class)
  term = roster.term
  for learner in term.smallest_families_first[class] {
    if roster.is_waiting(learner) and roster.try_seat(learner, class) { return true }
  }

  for learner in term.smallest_families_first[class] {
    source = roster.class_of[learner] else continue
    if roster.is_kept(learner) and not breaks_promises { continue }
    if tried.has(source) or not roster.try_move(learner, class) { continue }
    if roster.shortfall(source) <= 0 or recruit(edit roster, source, breaks_promises, edit tried) {
      return true
    }

    _ = roster.unseat(learner)
    roster.put_back(learner, source)
  }

  false
}

// Adds a class, and returns whether it reaches its minimum. If it doesn't, the roster is no plan.
pub fn open_with_the_rest(edit roster: Roster, class: ClassId) -> Bool {
  add_class(edit roster, class)
  if roster.shortfall(class) > 0 { return false }
  finish(edit roster)
  true
}

// Offers one more class, and fills it as far as it can without anybody losing their place. The
// class may stay below its minimum, but not if enough of those who wait could join it. A `mover` is
// tried before anyone else, which may leave their own class short.
pub fn add_class(edit roster: Roster, class: ClassId, mover: LearnerId? = none) {
  term = roster.term
  before = copy roster.class_of
  roster.offer(class)
  if mover is some(learner)
      and before[learner] is some(source)
      and roster.try_move(learner, class) {
    top_up(edit roster, source)
  }

  waiting = term.smallest_families_first[class].filter(learner => roster.is_waiting(learner))

  // The queue's own order comes first, so that it wins unless small families get the class nearer
  // to its minimum. One baby can shrink a group by more than a family of older children would, so
  // this also tries putting off those with the strictest ratio, then the next strictest as well,
  // and so on.
  in_turn = waiting.sorted()
  limits = Set.of(term.candidates[class].flat_map(learner => term.families[learner])).keys()
  var orders = [in_turn] + limits.sorted().map(lowest => {
    waiting.sorted_by(each => term.families[each].any(limit => limit < lowest))
  })

  // Those orders are quick, but each of them can miss a mix of families that would be enough.
  if orders.all(order => shortfall_after(roster, class, order) > 0) {
    most = roster.most_with_care(waiting, class)
    orders.push(waiting.sorted_by(each => not most.has(each)))
  }

  best = orders.min_by(order => shortfall_after(roster, class, order))
    else panic("there's always an order")
  fill_in_order(edit roster, class, best)
  while hand_on_a_seat(edit roster, class, in_turn)
    or moving.prefer_a_longer_wait(edit roster, before, class)
    or moving.spare_a_move(edit roster, before, class) {}
}

// Seats the first of these newcomers who is still waiting and fits in the class, if need be in
// place of a later one. Those who already had a place are left alone.
fn hand_on_a_seat(edit roster: Roster, class: ClassId, newcomers: [LearnerId]) -> Bool {
  for at, learner in newcomers {
    if not roster.is_waiting(learner) { continue }
    later = newcomers[at..].filter(each => roster.class_of[each] == class).reversed()
    if roster.try_seat(learner, class) or replace_one(edit roster, learner, class, later) {
      return true
    }
  }

  false
}

fn shortfall_after(roster: Roster, class: ClassId, order: [LearnerId]) -> Int {
  var trial = copy roster
  fill_in_order(edit trial, class, order)
  max(trial.shortfall(class), 0)
}

fn fill_in_order(edit roster: Roster, class: ClassId, waiting: [LearnerId]) {
  for learner in waiting { _ = roster.try_seat(learner, class) }
  top_up(edit roster, class)

  // Topping up can move a parent to other hours, which frees childcare.
  for learner in waiting {
    if roster.is_waiting(learner) { _ = roster.try_seat(learner, class) }
  }
}

// Meeting minimums and moving parents can leave a place empty, or with someone who came later or
// could go elsewhere. This hands such places on until there are none, and keeps every minimum. It
// ends because each change makes a better roster, or else seats someone in place of one who has the
// same rank, and is behind them in the queue.
fn restore_priority(edit roster: Roster) {
  // Looking for a move costs the most and seldom helps, so it waits until nothing else does.
  while (roster.term.has_promises() and exchanging.make_exchanges(edit roster))
    or hand_on_places(edit roster, tries_moves: false)
    or replace_later_families(edit roster)
    or hand_on_places(edit roster, tries_moves: true) {}
}

// Goes down the queue once, and returns whether it seated anybody.
fn hand_on_places(edit roster: Roster, tries_moves: Bool) -> Bool {
  // Until something changes, what failed for one family would fail for a later one like it.
  var has_changed = false, tried = DeadEnds()
  for learner in 0..roster.term.queue.size {
    if not roster.is_waiting(learner) { continue }
    if seat_anywhere(edit roster, learner)
        or replace_anywhere(edit roster, learner, tries_moves, edit tried) {
      has_changed = true
      tried.clear()
    }
  }

  has_changed
}

fn seat_anywhere(edit roster: Roster, learner: LearnerId) -> Bool {
  term = roster.term
  for class in term.options[learner] {
    if roster.try_seat(learner, class) { return true }
  }

  false
}

fn replace_anywhere(
  edit roster: Roster,
  learner: LearnerId,
  tries_moves: Bool,
  edit tried: DeadEnds,
) -> Bool {
  term = roster.term
  kind = term.family_kinds[learner]
  for class in term.options[learner] {
    if not roster.is_offered[class] { continue }
    if not tried.add((class, kind)) and not term.is_promised(learner, class) { continue }
    rivals = roster.rivals(learner, class)
      .filter(rival => tries_moves or gives_way(roster, rival, learner, class))
    if replace_one(edit roster, learner, class, rivals) { return true }
  }

  false
}

// Says whether a rival has to give up their place, so that a learner can have a seat in this class.
fn gives_way(roster: Roster, rival: LearnerId, learner: LearnerId, class: ClassId) -> Bool {
  (not roster.term.is_promised(learner, class), learner) < (not roster.is_kept(rival), rival)
}

// Seats a learner in place of the first of these rivals who has to give way, or who has another
// class to go to. A promise is only broken to keep another. If there's no such rival, it changes
// nothing.
fn replace_one(
  edit roster: Roster,
  learner: LearnerId,
  class: ClassId,
  rivals: [LearnerId],
) -> Bool {
  for rival in rivals {
    if roster.is_kept(rival) and not roster.term.is_promised(learner, class) { continue }
    may_wait = gives_way(roster, rival, learner, class)
    left = roster.unseat(rival)
    if (left == class or roster.shortfall(left) <= 0) and roster.try_seat(learner, class) {
      if may_wait or seat_anywhere(edit roster, rival) { return true }
      _ = roster.unseat(learner)
    }

    roster.put_back(rival, left)
  }

  false
}

// Seats the first waiting parent for whom families with later ranks can make way, however many of
// them it takes. Those in promised seats don't.
fn replace_later_families(edit roster: Roster) -> Bool {
  term = roster.term

  // This holds those in promised seats, and the others who have a seat, as far as the end of the
  // rank that the loop has reached.
  var ahead = Roster.new(term, roster.offered), first_later = 0
  for seat in roster.seats_from(0) {
    if roster.is_kept(seat.learner) { ahead.put_back(seat.learner, seat.class) }
  }

  var tried = DeadEnds()  // What failed for one family would fail for a later one like it.
  for id, rank in term.ranks {
    while term.ranks.get(first_later) == rank {
      if roster.class_of[first_later] is some(class) and not roster.is_kept(first_later) {
        ahead.put_back(first_later, class)
      }

      first_later += 1
    }

    if not roster.is_waiting(id) or not term.is_parent(id) { continue }
    for class in term.options[id] {
      if not tried.add((class, term.family_kinds[id])) or not ahead.try_seat(id, class) { continue }
      var trial = copy ahead
      _ = ahead.unseat(id)
      later = roster.seats_from(first_later).filter(seat => not roster.is_kept(seat.learner))
      if regain_minimums(edit trial, later, class) and trial.kept().size >= roster.kept().size {
        roster = trial
        return true
      }
    }
  }

  false
}

// Gives back the seats that need no childcare during the class `joined`, and then seats as many
// more as the minimums need. Returns whether they're all met.
fn regain_minimums(edit roster: Roster, seats: [Seat], joined: ClassId) -> Bool {
  term = roster.term
  var contested = List<Seat>()
  for seat in seats {
    if term.is_parent(seat.learner) and term.timetable.meet_together(joined, seat.class) {
      contested.push(seat)
    } else {
      _ = roster.try_seat(seat.learner, seat.class)  // The newcomer may have had the last seat.
    }
  }

  contested.sort_by(seat => term.families[seat.learner].size)
  if not give_back_enough(edit roster, contested) { top_up_all(edit roster) }
  roster.has_every_minimum()
}

// Gives back some choice of these seats that meets every minimum, or returns false and changes
// nothing if there's none.
fn give_back_enough(edit roster: Roster, seats: [Seat]) -> Bool {
  seat = seats.first() else return roster.has_every_minimum()
  if roster.shortfall(seat.class) <= 0 { return give_back_enough(edit roster, seats[1..]) }
  if roster.try_seat(seat.learner, seat.class) {
    if give_back_enough(edit roster, seats[1..]) { return true }
    _ = roster.unseat(seat.learner)
  }

  // No choice works with this family, so none works with a harder one from its class.
  families = roster.term.families
  rest = seats[1..].filter(other => {
    other.class != seat.class or not is_as_easy(families[seat.learner], families[other.learner])
  })

  rest.count(other => other.class == seat.class) >= roster.shortfall(seat.class)
    and give_back_enough(edit roster, rest)
}
