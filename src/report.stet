// Writes a plan as text for staff.
import classplan {
  CareList, Change, Class, ClassList, ClosedClass, Learner, Move, Obstacle, Plan, Waiting,
}
import printf
import unicode

// Only the `nearest` closed classes are described.
pub fn text(plan: Plan, nearest: Int, shows_changes: Bool = false) -> Text {
  placed = plan.open.sum(list => list.learners.size)
  summary = "Classes open: {plan.open.size} of {plan.open.size + plan.closed.size}. "
    + "Learners placed: {placed} of {placed + plan.waiting.size}.\n"

  var closed = plan.closed.first_items(nearest).map(each => closed_class(each))
  if plan.closed.size > nearest {
    closed.push("Not shown: {plan.closed.size - nearest}. Raise --nearest to see them.\n")
  }

  var sections: List<Text> = [
    summary,
    section("CLASS LISTS", plan.open.map(list => class_list(list))),
    section("CHILDCARE LISTS", plan.care.map(list => care_list(list))),
    section("CLOSED CLASSES, NEAREST TO OPENING FIRST", closed),
    section(
      "STILL WAITING",
      if plan.waiting.is_empty() { [] } else { [waiting_list(plan.waiting)] },
    ),
  ]

  if shows_changes {
    sections.insert(1, section("CHANGES", change_list(plan.changes)))
  }

  sections.join("\n")
}

fn section(title: Str, entries: [Text]) -> Text {
  if entries.is_empty() { "{title}\nNone.\n" } else { "{title}\n{entries.join("\n")}" }
}

// A name can't break a line or control the terminal. Tables see to that themselves.
fn line(content: Str) -> Text {
  "{printf.replace_control_chars(without_direction_marks(content))}\n"
}

fn indented_table(rows: [List<Text>]) -> Text {
  cells = rows.map(row => row.map(cell => without_direction_marks(cell)))
  unicode.format_table(cells, []).lines().map(row => "  {row}\n").join("")
}

// Of the characters that are unsafe to print, just the direction marks are meant to be invisible.
fn without_direction_marks(content: Str) -> Text {
  var kept = ""
  for char in content.chars {
    if not (char.is_unsafe_to_print() and unicode.is_default_ignorable(char)) {
      kept.push_char(char)
    }
  }

  kept
}

fn change_list(changes: [Change]) -> List<Text> {
  if changes.is_empty() { [] } else { [changes.map(each => change(each)).join("")] }
}

fn change(each: Change) -> Text {
  news = match each.difference {
    :joins(class) => "joins {class}"
    :moves(promised, class) => "moves from {promised} to {class}"
    :loses_seat(promised) => "loses the seat in {promised}"
    :has_left(promised) => "has left {promised}"
  }

  line("  {each.learner}: {news}")
}

fn heading(class: Class) -> Text { line("{class.name} ({class.level}, {class.hours})") }

fn since(learner: Learner) -> Text {
  mark = if learner.urgent { " (urgent)" } else { "" }
  "since {learner.waiting_since}{mark}"
}

fn class_list(list: ClassList) -> Text {
  rows = list.learners.map(learner => {
    var row: List<Text> = [learner.name, since(learner)]
    if not learner.children.is_empty() {
      row.push("with {learner.children.size.with_noun("child", "children")}")
    }

    row
  })

  heading(list.class)
    + line(
      "  Taught by {list.teacher.name}. Seats taken: {list.learners.size} of {list.class.max_size}."
    )
    + indented_table(rows)
}

fn care_list(list: CareList) -> Text {
  var rows = List<List<Text>>()
  for group in list.groups {
    for place in group.places {
      rows.push([
        place.child.name,
        "age {place.child.age}",
        "child of {place.parent}",
        "with {group.caregiver.name}",
      ])
    }
  }

  line("{list.hours}") + indented_table(rows)
}

fn closed_class(closed: ClosedClass) -> Text {
  heading(closed.class)
    + line("  {verdict(closed)}")
    + named("Ready to join", closed.ready)
    + named("Could move from another class", closed.movable)
    + other_moves(closed.other_moves)
    + named("Could join with more childcare", closed.without_care)
}

fn verdict(closed: ClosedClass) -> Text {
  shortage = "{closed.short_by.with_noun("learner", "learners")} short of its minimum of {closed.class.min_size}"
  if closed.short_by > 0 {
    return if closed.has_teacher { "{shortage}." } else { "{shortage}, and no teacher is free." }
  }

  if closed.needs_agreement {
    "It could open if learners with promised seats agree to move."
  } else if closed.has_teacher {
    "It could open, but would place nobody new."
  } else {
    "It has enough learners, but no teacher is free."
  }
}

fn named(label: Str, learners: [Learner]) -> Text {
  listed(label, learners.map(learner => learner.name))
}

fn other_moves(moves: [Move]) -> Text {
  listed("Other moves needed", moves.map(move => "{move.learner.name} to {move.class.name}"))
}

fn listed(label: Str, entries: [Text]) -> Text {
  if entries.is_empty() { "" } else { line("  {label}: {entries.join(", ")}") }
}

fn waiting_list(waiting: [Waiting]) -> Text {
  indented_table(waiting.map(each => {
    learner = each.learner
    row: List<Text> = [learner.name, learner.level, since(learner), explanation(each.obstacle)]
    row
  }))
}

table explanation(obstacle: Obstacle) -> Str {
  :no_suitable_class             => "no class at their level fits their hours"
  :no_care_for_age               => "the childcare doesn't take a child of that age"
  :no_childcare                  => "there's a seat, but not enough childcare"
  :classes_full                  => "the open classes that suit them are full"
  :classes_full_and_no_childcare => "the open classes that suit them are full, and there isn't enough childcare"
  :classes_closed                => "the classes that suit them are closed"
}
