// Lets one search stand in for many sets of classes. Sets that only differ in which time is which
// have the same shape, and would be seated equally well if everyone could come at any time and each
// level's classes had the same sizes. That's never worse than the real seating. So if it can't beat
// the best roster, no set of that shape can.
import ../roster { Roster }
import ../term { ClassId, Term }
import ./exact_seating

// Classes have the same kind if the loose term only tells them apart by their hours.
type ClassKind = Size

// A period's number of caregivers, and the classes that meet in it.
type Meeting = (Int, List<Int>)

// All that the equations for a set of classes depend on. A meeting has positions in `classes`.
data Shape { classes: List<ClassKind>, meetings: List<Meeting> }

pub type Shapes {
  loose: Term,
  kinds: List<ClassKind>,
  winning_goals: Map<Shape, Size?> = Map(),  // The answers of `winning_goal` so far.
}

pub fn Shapes.new(term: Term) -> Shapes {
  loose = term.with_loose_classes()
  details = List.filled_by(loose.classes.size, id => {
    (
      loose.classes[id].min_size,
      loose.classes[id].max_size,
      loose.candidates[id],
      loose.holders[id],
    )
  })

  kinds: List<ClassKind> = details.map(each => details.find(each) else panic("it's in the list"))
  Shapes { loose, kinds }
}

// Returns the position of the first goal on which these classes might beat the best roster, or none
// if they can't.
pub fn Shapes.winning_goal(edit self, best: Roster, offer: [ClassId]) -> Size? {
  shape = @shape_of(offer)
  if @winning_goals.get(shape) is some(known) { return known }

  goal = exact_seating.winning_goal(@loose, best, offer)
  @winning_goals[shape] = goal
  goal
}

// When there's a better roster to beat, a shape that was ahead may no longer be.
pub fn Shapes.forget_wins(edit self) { @winning_goals.retain((_, goal) => goal is none) }

// The classes are put in an order that seldom depends on which time is which. Where it does, two
// sets that are alike get different shapes, which only costs time.
fn Shapes.shape_of(self, offer: [ClassId]) -> Shape {
  periods = exact_seating.tightest_periods(@loose, offer)
  ordered = offer.sorted_by(class => {
    company = periods.filter(period => period.classes.has(class)).map(period => {
      (period.caregivers.size, period.classes.map(other => @kinds[other]).sorted())
    })

    (@kinds[class], company.sorted())
  })

  meetings: List<Meeting> = periods.map(period => {
    positions = period.classes.map(class => ordered.find(class) else panic("it's on offer"))
    (period.caregivers.size, positions.sorted())
  })

  Shape { classes: ordered.map(class => @kinds[class]), meetings: meetings.sorted() }
}
