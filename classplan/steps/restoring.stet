// Hands places on to those who are ahead in the queue, once every class has its minimum.
import ../care { is_as_easy }
import ../placing/admitting { DeadEnds }
import ../placing/replacing { gives_way, replace_one, seat_anywhere }
import ../placing/topping_up { top_up_all }
import ../roster { Roster, Seat }
import ../term { ClassId, LearnerId }
import ./exchanging

// Meeting minimums and moving parents can leave a place empty, or with someone who's further back
// or could go elsewhere. This hands such places on until there are none, and keeps every minimum.
// It ends because each change makes a better roster, or else seats someone in place of one who has
// the same rank, and is behind them in the queue.
pub fn restore_priority(edit roster: Roster) {
  // Looking for a move costs the most and seldom helps, so it waits until nothing else does.
  while (roster.term.has_promises() and exchanging.make_exchanges(edit roster))
    or hand_on_places(edit roster, tries_moves: false)
    or replace_later_families(edit roster)
    or hand_on_places(edit roster, tries_moves: true) {}
}

// Goes down the queue once, and returns whether it seated anybody.
fn hand_on_places(edit roster: Roster, tries_moves: Bool) -> Bool {
  // Until something changes, what failed for one family would fail for a later one like it.
  var has_changed = false, tried = DeadEnds()
  for learner in 0..roster.term.queue.size {
    if not roster.is_waiting(learner) { continue }
    if seat_anywhere(edit roster, learner)
        or replace_anywhere(edit roster, learner, tries_moves, edit tried) {
      has_changed = true
      tried.clear()
    }
  }

  has_changed
}

fn replace_anywhere(
  edit roster: Roster,
  learner: LearnerId,
  tries_moves: Bool,
  edit tried: DeadEnds,
) -> Bool {
  term = roster.term
  kind = term.family_kinds[learner]
  for class in term.options[learner] {
    if not roster.is_offered[class] { continue }
    if not tried.add((class, kind)) and not term.is_promised(learner, class) { continue }
    rivals = roster.rivals(learner, class)
      .filter(rival => tries_moves or gives_way(roster, rival, learner, class))
    if replace_one(edit roster, learner, class, rivals) { return true }
  }

  false
}

// Seats the first waiting parent for whom families with later ranks can make way, however many of
// them it takes. Those in promised seats don't.
fn replace_later_families(edit roster: Roster) -> Bool {
  term = roster.term

  // This holds those in promised seats, and the others who have a seat, as far as the end of the
  // rank that the loop has reached.
  var ahead = Roster.new(term, roster.offered), first_later = 0
  for seat in roster.seats_from(0) {
    if roster.is_kept(seat.learner) { ahead.seat(seat.learner, seat.class) }
  }

  var tried = DeadEnds()  // What failed for one family would fail for a later one like it.
  for id, rank in term.ranks {
    while term.ranks.get(first_later) == rank {
      if roster.class_of[first_later] is some(class) and not roster.is_kept(first_later) {
        ahead.seat(first_later, class)
      }

      first_later += 1
    }

    if not roster.is_waiting(id) or not term.is_parent(id) { continue }
    for class in term.options[id] {
      if not tried.add((class, term.family_kinds[id])) or not ahead.try_seat(id, class) { continue }
      var trial = copy ahead
      _ = ahead.unseat(id)
      later = roster.seats_from(first_later).filter(seat => not roster.is_kept(seat.learner))
      if regain_minimums(edit trial, later, class) and trial.kept().size >= roster.kept().size {
        roster = trial
        return true
      }
    }
  }

  false
}

// Gives back the seats that need no childcare during the class `joined`, and then seats as many
// more as the minimums need. Returns whether they're all met.
fn regain_minimums(edit roster: Roster, seats: [Seat], joined: ClassId) -> Bool {
  term = roster.term
  var contested = List<Seat>()
  for seat in seats {
    if term.is_parent(seat.learner) and term.timetable.meet_together(joined, seat.class) {
      contested.push(seat)
    } else {
      _ = roster.try_seat(seat.learner, seat.class)  // Whoever joined may have the last seat.
    }
  }

  contested.sort_by(seat => term.families[seat.learner].size)
  if not give_back_enough(edit roster, contested) { top_up_all(edit roster) }
  roster.has_every_minimum()
}

// Gives back some choice of these seats that meets every minimum, or returns false and changes
// nothing if there's none.
fn give_back_enough(edit roster: Roster, seats: [Seat]) -> Bool {
  seat = seats.first() else return roster.has_every_minimum()
  if roster.shortfall(seat.class) <= 0 { return give_back_enough(edit roster, seats[1..]) }
  if roster.try_seat(seat.learner, seat.class) {
    if give_back_enough(edit roster, seats[1..]) { return true }
    _ = roster.unseat(seat.learner)
  }

  // No choice works with this family, so none works with a harder one from its class.
  families = roster.term.families
  rest = seats[1..].filter(other => {
    other.class != seat.class or not is_as_easy(families[seat.learner], families[other.learner])
  })

  rest.count(other => other.class == seat.class) >= roster.shortfall(seat.class)
    and give_back_enough(edit roster, rest)
}
