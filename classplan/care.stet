// Keeps track of whether the childcare has room, all through the week.
import ./center { Center, Count }
import ./hours { Hours, Span }
import ./term { ClassId }

// All the hours in which just these classes meet and just these caregivers are on duty.
pub data Period { hours: Hours, classes: List<ClassId>, caregivers: List<Size> }

pub data Timetable { places: Count, periods: List<Period>, periods_of_class: List<List<Size>> }

pub fn Timetable.new(center: Center) -> Timetable {
  caregivers = center.childcare.caregivers
  spans = center.classes.flat_map(class => class.hours.spans)
    + caregivers.flat_map(caregiver => caregiver.hours.spans)
  var changes = (spans.map(span => span.start) + spans.map(span => span.end)).sorted()
  changes.dedup()

  var spans_by_presence = Map<(List<ClassId>, List<Size>), List<Span>>()
  for at in 1..changes.size {
    span = Span { start: changes[at - 1], end: changes[at] }
    meeting = positions_where(center.classes, class => class.hours.has(span.start))
    on_duty = positions_where(caregivers, caregiver => caregiver.hours.has(span.start))
    spans_by_presence.get_or_insert((meeting, on_duty), []).push(span)
  }

  periods = spans_by_presence.map((presence, its_spans) => {
    Period { hours: Hours.of(its_spans), classes: presence.0, caregivers: presence.1 }
  })

  periods_of_class = List.filled_by(center.classes.size, class => {
    positions_where(periods, period => period.classes.has(ClassId(class)))
  })

  Timetable { places: center.childcare.places, periods, periods_of_class }
}

pub fn Timetable.meet_together(self, class: ClassId, other: ClassId) -> Bool {
  @periods_of_class[class].any(period => @periods[period].classes.has(other))
}

fn positions_where<T>(items: [T], is_wanted: fn(T) -> Bool) -> List<Size> {
  var positions = List<Size>()
  for at, item in items {
    if is_wanted(item) { positions.push(at) }
  }

  positions
}

// Shares children among as few caregivers as possible, and returns the size of each group. It takes
// each child's group limit, in rising order. The strictest child who's left has to be in some
// group, so filling that one with the next strictest can't be beaten.
pub fn group_sizes(limits: [Count]) -> List<Size> {
  require limits.first() != 0

  var sizes = List<Size>(), grouped = 0
  while grouped < limits.size {
    size = min(limits[grouped], limits.size - grouped)
    sizes.push(size)
    grouped += size
  }

  sizes
}

// What a learner needs of the childcare: each child's group limit, in rising order.
pub type Family = List<Count>

// The group limits of the children who are in care in each period, in rising order.
pub type Load { timetable: read Timetable, limits_by_period: List<List<Count>> }

pub fn Load.new(timetable: Timetable) -> Load {
  Load { timetable, limits_by_period: List.filled(timetable.periods.size, List<Count>()) }
}

// Takes in a whole family for the whole of a class, or returns false and changes nothing.
pub fn Load.try_add(edit self, family: [Count], class: ClassId) -> Bool {
  if family.is_empty() { return true }

  periods = @timetable.periods_of_class[class]
  if family.has(0) or not periods.all(period => @has_room(family, period)) { return false }
  for period in periods {
    @limits_by_period[period].extend(family)
    @limits_by_period[period].sort()
  }

  true
}

fn Load.has_room(self, family: [Count], period: Size) -> Bool {
  present = @limits_by_period[period]
  present.size + family.size <= @timetable.places
    and group_sizes((present + family).sorted()).size <= @timetable.periods[period].caregivers.size
}

pub fn Load.remove(edit self, family: [Count], class: ClassId) {
  timetable = @timetable
  for limit in family {
    for period in timetable.periods_of_class[class] {
      edit present = @limits_by_period[period]
      _ = present.remove(present.find(limit) else panic("only a family in care is removed"))
    }
  }
}
