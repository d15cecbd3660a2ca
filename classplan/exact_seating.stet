// Finds the best seating of a set of classes, by stating the rules as equations. There's an unknown
// for each seat that a learner could have, which is 1 if they get it.
import ./care { Period }
import ./equations { Part, System, Variable }
import ./roster { Roster, Seat }
import ./solver { Goal }
import ./term { ClassId, Term }

type Seating {
  term: read Term,
  system: System = System.new(),
  unknowns: Map<Seat, Variable> = Map(),
}

// Returns the best seats for which just these classes open, if they're better than the roster's.
pub fn seats_that_beat(to_beat: Roster, offer: [ClassId]) -> List<Seat>? {
  term = to_beat.term
  var seating = Seating { term }
  seating.add_seats(offer)
  periods = tightest_periods(term, offer)
  groups = periods.flat_map(period => seating.add_childcare(period))
  goals = seating.add_goals(offer, to_beat)
  split_first = groups + seating.add_parent_counts(offer, periods)
  preferred = seating.unknowns.filter_map((seat, unknown) => {
    if to_beat.class_of[seat.learner] == seat.class or term.is_promised(seat.learner, seat.class) {
      unknown
    } else {
      none
    }
  })

  values = try solver.improve(seating.system, goals, Set.of(preferred), split_first)
  seating.unknowns.filter_map((seat, unknown) => if values[unknown] == 1 { seat } else { none })
}

// Each class is within its sizes, and nobody has two seats.
fn Seating.add_seats(edit self, offer: [ClassId]) {
  term = @term
  for class in offer {
    for learner in term.candidates[class] {
      if not term.families[learner].has(0) {
        @unknowns[Seat { learner, class }] = @system.unknown(1)
      }
    }

    size = @count(seat => seat.class == class)
    @system.at_least(size, term.classes[class].min_size)
    @system.at_most(size, term.classes[class].max_size)
  }

  for learner in 0..term.queue.size { @system.at_most(@count(seat => seat.learner == learner), 1) }
}

// Returns the variable for how many of these seats are taken.
fn Seating.count(edit self, is_counted: fn(Seat) -> Bool) -> Variable {
  @system.total(@parts(seat => Int(is_counted(seat))))
}

fn Seating.parts(self, factor_of: fn(Seat) -> Int) -> List<Part> {
  @unknowns.filter_map((seat, variable) => {
    factor = factor_of(seat)
    if factor == 0 { none } else { Part { variable, factor } }
  })
}

// Leaves out each period whose classes also meet together with no more caregivers.
fn tightest_periods(term: Term, offer: [ClassId]) -> List<Period> {
  periods = term.timetable.periods.map(period => {
    Period { ..period, classes: period.classes.filter(class => offer.has(class)) }
  })

  var tightest = List<Period>()
  for period in periods.sorted_by(each => (each.caregivers.size, -each.classes.size)) {
    if period.classes.is_empty() { continue }
    if not tightest.any(other => period.classes.all(class => other.classes.has(class))) {
      tightest.push(period)
    }
  }

  tightest
}

// The children have places, and can be shared among the caregivers. There's an unknown for how many
// groups have each limit, and children may be in any group whose limit is no more than their own.
// Returns those unknowns.
fn Seating.add_childcare(edit self, period: Period) -> List<Variable> {
  term = @term
  children = @system.total(@children_in(period, up_to_limit: Int.max_value()))
  @system.at_most(children, term.timetable.places)
  most_children = @system.ranges[children].high

  parents = @unknowns.keys().filter(seat => period.classes.has(seat.class))
  limits = Set.of(parents.flat_map(seat => term.families[seat.learner])).keys().sorted()
  var groups = List<Variable>(), room = List<Part>()
  for limit in limits {
    variable = @system.unknown(period.caregivers.size)
    groups.push(variable)
    room.push(Part { variable, factor: -min(limit, most_children) })
    @system.at_most(@system.total(@children_in(period, up_to_limit: limit) + copy room), 0)
  }

  @system.at_most(@system.total(groups.map(variable => Part { variable })), period.caregivers.size)
  groups
}

fn Seating.children_in(self, period: Period, up_to_limit: Int) -> List<Part> {
  @parts(seat => {
    if not period.classes.has(seat.class) { return 0 }
    @term.families[seat.learner].count(limit => limit <= up_to_limit)
  })
}

// The goals are the order of plans, as in `choosing.is_better`.
fn Seating.add_goals(edit self, offer: [ClassId], to_beat: Roster) -> List<Goal> {
  term = @term
  var goals: List<Goal> = [@goal(to_beat, seat => term.is_promised(seat.learner, seat.class))]
  for rank in Set.of(term.ranks) {
    goals.push(@goal(to_beat, seat => term.ranks[seat.learner] == rank))
  }

  closed = @system.unknown(term.classes.size - offer.size)
  goals.push(Goal { variable: closed, to_beat: term.classes.size - to_beat.offered.size })
  for learner, class in term.promised_class {
    goals.push(@goal(to_beat, seat => seat.learner == learner and seat.class == class))
  }

  goals
}

fn Seating.goal(edit self, to_beat: Roster, is_counted: fn(Seat) -> Bool) -> Goal {
  Goal { variable: @count(is_counted), to_beat: to_beat.seats_from(0).count(is_counted) }
}

// Many choices of parents need the same childcare, so the solver should settle how many there are
// before it asks who they are.
fn Seating.add_parent_counts(edit self, offer: [ClassId], periods: [Period]) -> List<Variable> {
  term = @term
  kept = periods.map(period => @count(seat => {
    period.classes.has(seat.class)
      and term.is_parent(seat.learner)
      and term.is_promised(seat.learner, seat.class)
  }))

  sets = periods.map(period => period.classes) + offer.map(class => List<ClassId>.filled(1, class))
  kept
    + sets.map(classes => @count(seat => classes.has(seat.class) and term.is_parent(seat.learner)))
}
