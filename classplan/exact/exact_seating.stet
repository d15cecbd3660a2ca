// Finds the best seating of a set of classes, by stating the rules as equations.
import ../care { Period, is_as_easy }
import ../center { Count, Name }
import ../order { Point }
import ../roster { Roster, Seat }
import ../term { ClassId, FamilyKind, LearnerId, Term }
import ./equations { Part, System, Variable }
import ./solver { Goal }

// Learners who could take each other's seats, in the order of the queue. The equations only say how
// many of them each class has, which makes them far smaller.
type Cohort = List<LearnerId>

// An unknown number of a cohort's seats in a class. `learner` is any of its members, except in the
// class that they're promised, where each has an unknown of their own.
data Share { learner: LearnerId, class: ClassId, count: Variable }

// An unknown number of childcare groups in a period, whose strictest children have this limit.
data Groups { limit: Count, count: Variable }

type Seating {
  term: read Term,
  system: System = System.new(),
  goals: List<Goal> = [],
  split_first: List<Variable> = [],
  shares: List<Share> = [],
  cohorts: List<(Cohort, List<Share>)> = [],
  placed: Map<LearnerId, Variable> = Map(),        // It's 1 for a learner who has any seat.
  harder: Map<LearnerId, List<Variable>> = Map(),  // Those in `placed` whose seat each could take.
}

// Returns the best seats for which just these classes open, if they're better than the roster's.
// The caller may know that they can't get ahead on the first `unbeatable` goals.
pub fn seats_that_beat(to_beat: Roster, offer: [ClassId], unbeatable: Size = 0) -> List<Seat>? {
  seating = Seating.new(to_beat.term, to_beat, offer)
  values = try solver.improve(seating.system, seating.goals, seating.split_first, unbeatable)

  // The first in each cohort have its seats, beginning with the promised ones.
  var seats = List<Seat>()
  for (cohort, shares) in seating.cohorts {
    classes = shares.flat_map(share => List.filled(values[share.count], share.class))
    for place, class in classes { seats.push(Seat { learner: cohort[place], class }) }
  }

  seats
}

// Returns the position of the goal on which these classes would get ahead of the roster, if they
// would by this term's rules. Terms with the same queue have the same goals, whatever the classes.
pub fn winning_goal(term: Term, to_beat: Roster, offer: [ClassId]) -> Size? {
  seating = Seating.new(term, to_beat, offer)
  solver.winning_goal(seating.system, seating.goals, seating.split_first)
}

fn Seating.new(term: Term, to_beat: Roster, offer: [ClassId]) -> Seating {
  from term

  var seating = Seating { term }
  seating.cohorts =
    cohorts_for(term, offer).map(cohort => (cohort, seating.add_cohort(cohort, offer)))
  seating.find_harder_learners(offer)
  for class in offer {
    size = seating.count(share => share.class == class)
    seating.system.at_least(size, term.classes[class].min_size)
    seating.system.at_most(size, term.classes[class].max_size)
  }

  periods = tightest_periods(term, offer)
  groups = periods.map(period => seating.add_childcare(period))
  seating.goals = seating.add_goals(offer, to_beat)
  seating.split_first =
    seating.add_group_counts(periods, groups) + seating.add_parent_counts(offer, periods)
  seating
}

// Returns the classes on offer that a learner could attend, with any promised one first.
fn choices(term: Term, learner: LearnerId, offer: [ClassId]) -> List<ClassId> {
  if term.families[learner].has(0) { return [] }
  term.options[learner]
    .filter(class => offer.has(class))
    .sorted_by(class => not term.is_promised(learner, class))
}

fn cohorts_for(term: Term, offer: [ClassId]) -> List<Cohort> {
  var cohorts = Map<(List<ClassId>, Bool, FamilyKind), Cohort>()
  for learner, kind in term.family_kinds {
    classes = choices(term, learner, offer)
    first = classes.first() else continue
    cohorts.get_or_insert((classes, term.is_promised(learner, first), kind), []).push(learner)
  }

  cohorts.values()
}

// A cohort has as many seats as it has learners who are placed. Returns its shares.
fn Seating.add_cohort(edit self, cohort: Cohort, offer: [ClassId]) -> List<Share> {
  var shares = List<Share>()
  for class in choices(@term, cohort[0], offer) {
    if @term.is_promised(cohort[0], class) {
      for learner in cohort {
        shares.push(Share { learner, class, count: @system.unknown(1) })
      }
    } else {
      shares.push(Share { learner: cohort[0], class, count: @system.unknown(cohort.size) })
    }
  }

  var parts = shares.map(share => Part { variable: share.count })
  for learner in cohort {
    variable = @system.unknown(1)
    @placed[learner] = variable
    parts.push(Part { variable, factor: -1 })
  }

  balance = @system.total(parts)
  @system.at_least(balance, 0)
  @system.at_most(balance, 0)
  @shares.extend(shares)
  shares
}

// A learner could take the seat of anyone behind them who has no other classes to choose from, and
// needs at least as much childcare. That makes a better plan, unless the seat was promised. So if
// there's no room for the first, there's none for the second.
fn Seating.find_harder_learners(edit self, offer: [ClassId]) {
  term = @term
  cohorts = @cohorts.map(each => each.0)
  classes = cohorts.map(cohort => choices(term, cohort[0], offer))
  for at, cohort in cohorts {
    var harder = List<LearnerId>()
    for other_at, other in cohorts {
      if is_as_easy(term.families[cohort[0]], term.families[other[0]])
          and classes[other_at].all(
            class => classes[at].has(class) and not term.is_promised(other[0], class)
          ) {
        harder.extend(other)
      }
    }

    for learner in cohort {
      @harder[learner] =
        harder.filter(other => other > learner).filter_map(other => @placed.get(other))
    }
  }
}

// Returns the variable for how many seats these shares have.
fn Seating.count(edit self, is_counted: fn(Share) -> Bool) -> Variable {
  @system.total(@parts(share => Int(is_counted(share))))
}

fn Seating.parts(self, factor_of: fn(Share) -> Int) -> List<Part> {
  @shares
    .map(share => Part { variable: share.count, factor: factor_of(share) })
    .filter(part => part.factor != 0)
}

// Leaves out each period whose classes also meet together with no more caregivers.
pub fn tightest_periods(term: Term, offer: [ClassId]) -> List<Period> {
  periods = term.timetable.periods.map(period => {
    Period { ..period, classes: period.classes.filter(class => offer.has(class)) }
  })

  var tightest = List<Period>()
  for period in periods.sorted_by(each => (each.caregivers.size, -each.classes.size)) {
    if period.classes.is_empty() { continue }
    if not tightest.any(other => period.classes.all(class => other.classes.has(class))) {
      tightest.push(period)
    }
  }

  tightest
}

// The children have places, and can be shared among the caregivers. There's an unknown for how many
// groups have each limit, and children may be in any group whose limit is no more than their own.
// Returns those unknowns.
fn Seating.add_childcare(edit self, period: Period) -> List<Groups> {
  term = @term
  children = @system.total(@children_in(period, up_to_limit: Int.max_value()))
  @system.at_most(children, term.timetable.places)
  most_children = @system.ranges[children].high

  parents = @shares.filter(share => period.classes.has(share.class))
  limits = Set.of(parents.flat_map(share => term.families[share.learner])).keys().sorted()
  var groups = List<Groups>(), room = List<Part>()
  for limit in limits {
    variable = @system.unknown(period.caregivers.size)
    groups.push(Groups { limit, count: variable })
    room.push(Part { variable, factor: -min(limit, most_children) })
    @system.at_most(@system.total(@children_in(period, up_to_limit: limit) + copy room), 0)
  }

  @system.at_most(
    @system.total(groups.map(each => Part { variable: each.count })),
    period.caregivers.size,
  )
  groups
}

fn Seating.children_in(self, period: Period, up_to_limit: Int) -> List<Part> {
  @parts(share => {
    if not period.classes.has(share.class) { return 0 }
    @term.families[share.learner].count(limit => limit <= up_to_limit)
  })
}

// Returns the order of plans as goals, with the most important first.
fn Seating.add_goals(edit self, offer: [ClassId], to_beat: Roster) -> List<Goal> {
  Point.all.flat_map(point => @goals_for(point, offer, to_beat))
}

fn Seating.goals_for(edit self, point: Point, offer: [ClassId], to_beat: Roster) -> List<Goal> {
  term = @term
  learners = List.filled_by(term.queue.size, id => LearnerId(id))
  match point {
    :promises_kept => {
      kept = @count(share => term.is_promised(share.learner, share.class))
      [Goal { variable: kept, to_beat: to_beat.kept().size }]
    }
    :places_by_rank => learners
      .group_by(learner => term.ranks[learner])
      .map((_, equals) => @placing_goal(equals, to_beat))
    :fewer_classes => {
      closed = @system.unknown(term.classes.size - offer.size)
      [Goal { variable: closed, to_beat: term.classes.size - to_beat.offered.size }]
    }
    :whose_promises => learners[..term.promised_class.size].map(learner => {
      is_kept = @count(share => share.learner == learner and term.is_promised(learner, share.class))
      Goal { variable: is_kept, to_beat: Int(to_beat.is_kept(learner)) }
    })
    :whose_places => learners.map(learner => @placing_goal([learner], to_beat))
  }
}

// Returns the goal of placing as many of these learners as possible.
fn Seating.placing_goal(edit self, learners: [LearnerId], to_beat: Roster) -> Goal {
  placed = @system.total(learners.filter_map(each => Part { variable: try @placed.get(each) }))
  Goal {
    variable: placed,
    to_beat: learners.count(each => not to_beat.is_waiting(each)),
    harder: learners.flat_map(each => @harder.get(each) else []),
  }
}

// The solver should settle how many groups are for the strictest children, then how many for the
// next strictest too, and so on. Periods with the same levels can trade families, so it first does
// that for them together. It would otherwise try every way of dealing the groups out to them.
fn Seating.add_group_counts(
  edit self,
  periods: [Period],
  groups: [List<Groups>],
) -> List<Variable> {
  var alike = Map<List<Name>, List<Groups>>()
  for at, period in periods {
    levels = Set.of(period.classes.map(class => @term.classes[class].level)).keys().sorted()
    alike.get_or_insert(levels, []).extend(groups[at])
  }

  // A period that's like no other has only its own groups here, and would be listed twice.
  of_several_periods = alike.values().filter(each => not groups.has(each))
  var counts = List<Variable>()
  for together in of_several_periods + groups {
    for limit in Set.of(together.map(each => each.limit)).keys().sorted() {
      strict = together.filter(each => each.limit <= limit)
      counts.push(@system.total(strict.map(each => Part { variable: each.count })))
    }
  }

  counts
}

// Many choices of parents need the same childcare, so the solver should settle how many there are
// before it asks who they are.
fn Seating.add_parent_counts(edit self, offer: [ClassId], periods: [Period]) -> List<Variable> {
  term = @term
  kept = periods.map(period => @count(share => {
    period.classes.has(share.class)
      and term.is_parent(share.learner)
      and term.is_promised(share.learner, share.class)
  }))

  sets = periods.map(period => period.classes) + offer.map(class => List<ClassId>.filled(1, class))
  kept + sets.map(
    classes => @count(share => classes.has(share.class) and term.is_parent(share.learner))
  )
}
