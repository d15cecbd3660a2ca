// Who sits in which class. A Roster never overfills a class or the childcare, but its classes may
// be too small.
import ./care { Load }
import ./term { ClassId, LearnerId, Term }

pub data Seat { learner: LearnerId, class: ClassId }

pub type Roster {
  pub readonly term: read Term,
  pub readonly offered: List<ClassId>,
  pub readonly is_offered: List<Bool>,
  pub readonly class_of: List<ClassId?>,
  pub readonly members: List<List<LearnerId>>,
  load: Load,
}

// Returns a roster in which nobody is seated yet.
pub fn Roster.new(term: Term, offered: [ClassId]) -> Roster {
  from term

  var roster = Roster {
    term,
    offered: [],
    is_offered: List.filled(term.classes.size, false),
    class_of: List<ClassId?>.filled(term.queue.size, none),
    members: List.filled(term.classes.size, List<LearnerId>()),
    load: Load.new(term.timetable),
  }

  for class in offered { roster.offer(class) }
  roster
}

pub fn Roster.offer(edit self, class: ClassId) {
  require not @is_offered[class]

  @offered.push(class)
  @is_offered[class] = true
}

pub fn Roster.offered_with(self, more: [ClassId]) -> List<ClassId> { (@offered + more).sorted() }

pub fn Roster.is_waiting(self, learner: LearnerId) -> Bool { @class_of[learner] is none }

// Says whether a learner is in the seat that they were promised.
pub fn Roster.is_kept(self, learner: LearnerId) -> Bool {
  @class_of[learner] is some(class) and @term.is_promised(learner, class)
}

// Returns the learners who are in their promised seats, in the order of the queue.
pub fn Roster.kept(self) -> List<LearnerId> {
  List
    .filled_by(@term.promised_class.size, at => LearnerId(at))
    .filter(learner => @is_kept(learner))
}

pub fn Roster.is_full(self, class: ClassId) -> Bool {
  @members[class].size >= @term.classes[class].max_size
}

// How many more learners the class needs. It's negative if the class has some to spare.
pub fn Roster.shortfall(self, class: ClassId) -> Int {
  @term.classes[class].min_size - @members[class].size
}

pub fn Roster.has_every_minimum(self) -> Bool { @offered.all(class => @shortfall(class) <= 0) }

// Returns the seats of this learner and of those behind them, in the order of the queue.
pub fn Roster.seats_from(self, first: LearnerId) -> List<Seat> {
  var seats = List<Seat>()
  for learner in first..@class_of.size {
    if @class_of[learner] is some(class) { seats.push(Seat { learner, class }) }
  }

  seats
}

// Returns those who hold a seat or childcare that a learner would need for this class, with the
// last in the queue first.
pub fn Roster.rivals(self, learner: LearnerId, class: ClassId) -> List<LearnerId> {
  // In a full class, only a classmate's leaving can help.
  if @is_full(class) or not @term.is_parent(learner) { return @members[class].sorted().reversed() }
  @competing_parents(class)
}

// Returns the parents who use the childcare during a class, with the last in the queue first.
pub fn Roster.competing_parents(self, class: ClassId) -> List<LearnerId> {
  overlapping = @offered.filter(other => @term.timetable.meet_together(class, other))
  parents = overlapping.flat_map(other => @members[other].filter(each => @term.is_parent(each)))
  parents.sorted().reversed()
}

// Returns as many of these waiting learners as the childcare has room for during the class.
pub fn Roster.most_with_care(self, learners: [LearnerId], class: ClassId) -> List<LearnerId> {
  @load.most_that_fit(learners.map(each => @term.families[each]), class).map(at => learners[at])
}

// Says whether the childcare has room for a waiting learner's children during a class.
pub fn Roster.would_have_care(self, learner: LearnerId, class: ClassId) -> Bool {
  not @term.is_parent(learner) or @load.fits(@term.families[learner], class)
}

// Seats a waiting learner in a class that suits them, and takes their children into care, or
// returns false and changes nothing.
pub fn Roster.try_seat(edit self, learner: LearnerId, class: ClassId) -> Bool {
  require @is_waiting(learner)

  if not @is_offered[class] or @is_full(class) { return false }
  if not @load.try_add(@term.families[learner], class) { return false }
  @class_of[learner] = class
  @members[class].push(learner)
  true
}

// Sends a learner back to wait, and returns the class that they were in.
pub fn Roster.unseat(edit self, learner: LearnerId) -> ClassId {
  class = @class_of[learner].take() else panic("only a seated learner is unseated")
  at = @members[class].find(learner) else panic("a seated learner is among the members")
  _ = @members[class].swap_remove(at)
  @load.remove(@term.families[learner], class)
  class
}

// Seats a waiting learner where the caller knows that they fit.
pub fn Roster.seat(edit self, learner: LearnerId, class: ClassId) {
  if not @try_seat(learner, class) { panic("the learner is known to fit") }
}

// Moves a seated learner to another class that suits them, or returns false and changes nothing.
pub fn Roster.try_move(edit self, learner: LearnerId, class: ClassId) -> Bool {
  left = @unseat(learner)
  if @try_seat(learner, class) { return true }
  @seat(learner, left)
  false
}
