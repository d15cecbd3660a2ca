// Keeps track of whether the childcare has room, all through the week.
import ./center { Center, Count }
import ./hours { Hours, Span }
import ./term { ClassId }

// All the hours in which just these classes meet and just these caregivers are on duty.
pub data Period { hours: Hours, classes: List<ClassId>, caregivers: List<Size> }

pub data Timetable { places: Count, periods: List<Period>, periods_of_class: List<List<Size>> }

pub fn Timetable.new(center: Center) -> Timetable {
  caregivers = center.childcare.caregivers
  spans = center.classes.flat_map(class => class.hours.spans)
    + caregivers.flat_map(caregiver => caregiver.hours.spans)
  var changes = (spans.map(span => span.start) + spans.map(span => span.end)).sorted()
  changes.dedup()

  var spans_by_presence = Map<(List<ClassId>, List<Size>), List<Span>>()
  for at in 1..changes.size {
    span = Span { start: changes[at - 1], end: changes[at] }
    meeting = positions_where(center.classes, class => class.hours.has(span.start))
    on_duty = positions_where(caregivers, caregiver => caregiver.hours.has(span.start))
    spans_by_presence.get_or_insert((meeting, on_duty), []).push(span)
  }

  periods = spans_by_presence.map((presence, its_spans) => {
    Period { hours: Hours.of(its_spans), classes: presence.0, caregivers: presence.1 }
  })

  periods_of_class = List.filled_by(center.classes.size, class => {
    positions_where(periods, period => period.classes.has(ClassId(class)))
  })

  Timetable { places: center.childcare.places, periods, periods_of_class }
}

pub fn Timetable.meet_together(self, class: ClassId, other: ClassId) -> Bool {
  @periods_of_class[class].any(period => @periods[period].classes.has(other))
}

fn positions_where<T>(items: [T], is_wanted: fn(T) -> Bool) -> List<Size> {
  var positions = List<Size>()
  for at, item in items {
    if is_wanted(item) { positions.push(at) }
  }

  positions
}

// Shares children among as few caregivers as possible, and returns the size of each group. It takes
// each child's group limit, in rising order. The strictest child who's left has to be in some
// group, so filling that one with the next strictest can't be beaten.
pub fn group_sizes(limits: [Count]) -> List<Size> {
  require limits.first() != 0

  var sizes = List<Size>(), grouped = 0
  while grouped < limits.size {
    size = min(limits[grouped], limits.size - grouped)
    sizes.push(size)
    grouped += size
  }

  sizes
}

// What a learner needs of the childcare: each child's group limit, in rising order.
pub type Family = List<Count>

// Returns a key that sorts the smallest families first. Between families of one size, the one whose
// children may be in larger groups is easier to fit.
pub fn burden(family: [Count]) -> (Int, List<Int>) { (family.size, family.map(limit => -limit)) }

// The group limits of the children who are in care in each period, in rising order.
pub type Load { timetable: read Timetable, limits_by_period: List<List<Count>> }

pub fn Load.new(timetable: Timetable) -> Load {
  Load { timetable, limits_by_period: List.filled(timetable.periods.size, List<Count>()) }
}

// Takes in a whole family for the whole of a class, or returns false and changes nothing.
pub fn Load.try_add(edit self, family: [Count], class: ClassId) -> Bool {
  if family.is_empty() { return true }
  if not @fits(family, class) { return false }

  timetable = @timetable
  for period in timetable.periods_of_class[class] {
    @limits_by_period[period].extend(family)
    @limits_by_period[period].sort()
  }

  true
}

pub fn Load.fits(self, family: [Count], class: ClassId) -> Bool {
  not family.has(0) and @timetable.periods_of_class[class].all(period => @has_room(family, period))
}

fn Load.has_room(self, family: [Count], period: Size) -> Bool {
  present = @limits_by_period[period]
  present.size + family.size <= @timetable.places
    and group_sizes((present + family).sorted()).size <= @timetable.periods[period].caregivers.size
}

pub fn Load.remove(edit self, family: [Count], class: ClassId) {
  timetable = @timetable
  for limit in family {
    for period in timetable.periods_of_class[class] {
      edit present = @limits_by_period[period]
      _ = present.remove(present.find(limit) else panic("only a family in care is removed"))
    }
  }
}

// Some families, by their positions, and what they need together.
data Party { members: List<Size>, needs: Family }

// Returns the positions of the largest number of these families that fit together. No one order of
// trying them always finds it, so this keeps every party that no other of its size is easier than.
pub fn Load.most_that_fit(self, families: [Family], class: ClassId) -> List<Size> {
  var parties_by_size: List<List<Party>> = [[Party { members: [], needs: [] }]]
  var unhelpful = List<Family>()  // If a family improved no party, a harder one won't either.
  for at, family in families {
    if unhelpful.any(easier => is_as_easy(easier, family)) { continue }

    var has_helped = false
    for size in reverse 0..parties_by_size.size {
      for smaller in copy parties_by_size[size] {
        needs = (smaller.needs + family).sorted()
        if not @fits(needs, class) { continue }

        parties_by_size.grow_to(size + 2, [])
        edit parties = parties_by_size[size + 1]
        if parties.any(party => is_as_easy(party.needs, needs)) { continue }
        parties.retain(party => not is_as_easy(needs, party.needs))
        parties.push(Party { members: smaller.members + [at], needs })
        has_helped = true
      }
    }

    if not has_helped { unhelpful.push(family) }
  }

  parties_by_size[parties_by_size.size - 1][0].members
}

// Says whether each of these children could take the place of a different one of the others.
pub fn is_as_easy(limits: [Count], others: [Count]) -> Bool {
  limits.size <= others.size and every at, limit in limits { limit >= others[at] }
}
