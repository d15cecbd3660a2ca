# classplan

classplan decides which German classes can open and who gets a place, when classes need a minimum enrollment, teachers are few, and parents need scarce childcare. It's a library with a small command.

It places urgent learners first and then the others, each by how long they've waited. For up to 16 possible classes and 200 learners, it gives the best plan: the one that does most for those who are first in line, even if another would place more people. [NOTES.md](NOTES.md) has the exact rules, and [AGENTS.md](AGENTS.md) is a guide to the code.

## Making a plan

Save this as center.json:

```json
{
  "levels": ["A1"],
  "classes": [
    {"name": "Morning", "level": "A1", "hours": "Mon 09:00-12:00", "min_size": 2, "max_size": 3},
    {"name": "Evening", "level": "A1", "hours": "Mon 18:00-21:00", "min_size": 2, "max_size": 3}
  ],
  "teachers": [{"name": "Frau Weber", "shifts": ["Mon 08:00-13:00", "Mon 17:00-21:00"]}],
  "childcare": {
    "places": 1,
    "ratios": [{"min_age": 0, "max_age": 6, "children_per_caregiver": 4}],
    "caregivers": [{"name": "Herr Kaya", "hours": "Mon 09:00-12:00"}]
  },
  "learners": [
    {"name": "Ali", "level": "A1", "hours": "Mon 08:00-13:00", "waiting_since": "2026-03-01",
     "children": [{"name": "Lina", "age": 3}]},
    {"name": "Bea", "level": "A1", "hours": "Mon 08:00-13:00", "waiting_since": "2026-03-02",
     "children": [{"name": "Sami", "age": 4}]},
    {"name": "Cem", "level": "A1", "hours": "Mon 08:00-13:00", "waiting_since": "2026-03-03",
     "urgent": true},
    {"name": "Dua", "level": "A1", "hours": "Mon 17:00-21:00", "waiting_since": "2026-03-04"}
  ]
}
```

Run `stet build`, and then `tmp/main center.json`. It prints this plan:

```text
Classes open: 1 of 2. Learners placed: 2 of 4.

CLASS LISTS
Morning (A1, Mon 09:00-12:00)
  Taught by Frau Weber. Seats taken: 2 of 3.
  Cem  since 2026-03-03 (urgent)
  Ali  since 2026-03-01           with 1 child

CHILDCARE LISTS
Mon 09:00-12:00
  Lina  age 3  child of Ali  with Herr Kaya

CLOSED CLASSES, NEAREST TO OPENING FIRST
Evening (A1, Mon 18:00-21:00)
  1 learner short of its minimum of 2.
  Ready to join: Dua

STILL WAITING
  Bea  A1  since 2026-03-02  there's a seat, but not enough childcare
  Dua  A1  since 2026-03-04  the classes that suit them are closed
```

Hours repeat each week, and can look like `Mon-Wed,Fri 09:00-12:15; Sat 10:00-13:00`. A teacher takes one class in each shift, at any level unless you give them a list of `levels`. List only the children who need care, and leave out `childcare` if there's none. A name stands for one person, whatever its case or spacing, so namesakes need a number. Accents count, so Müller and Mueller are two people. [examples/](examples/) has a larger center.

The plan describes five closed classes, unless `--nearest` gives another number. A closed class's moves are for opening just that one, so plan again before you open a second. The file name `-` reads standard input.

## Planning again

    tmp/main center.json --save january.json
    tmp/main center.json --keep january.json --save february.json

`--save` writes the seats to a new file, as in `[{"learner": "Ali", "class": "Morning"}]`. `--keep` reads such a file as promises. The new plan keeps as many of those seats as it can, then places the other promised learners, and only then everyone else, even if they're urgent. It also lists whom to phone: who joins, moves, loses a seat or has left. If someone agrees to move, or an urgent learner should have another's seat, edit the file and plan again.

## Limits that staff should know

- If a promised class changes its hours, those who keep their seats aren't in the changes, but still need a call.
- Past 16 classes or 200 learners, the plan may not be the best, even for urgent learners, and doesn't say so. Just past that size, a better one exists for about three in ten centers.
- A mistyped name in a promise reads as "has left". A mistyped year can decide a seat, with no warning.
- A class on several days needs one shift that covers them all, such as `Mon 08:00-12:00; Wed 09:00-13:00`.
- A child of two learners takes two places while both are in class.
- "Would place nobody new" is very rarely false, and a name with a comma reads as two in a closed class's lines.

## Which centers are slow

A center of 160 learners and 16 classes at four levels usually takes under a second. The slowest have many classes at one level, with most but not all learners free all day. One of those, with 16 classes and 200 learners, was stopped after seven minutes, and the program has no cut-off. Many teachers, many ratios and many promises that don't fit also add time. Larger centers can take minutes if they have thousands of learners, 100 classes at one level, or 100 childcare places.

## Using the library

Copy the folder classplan/ into your project, and add `folder classplan restricted` to its package.stet. This program also needs `may read center.json` in its limits.

```stet
import classplan { Center }
import io
import json

fn main() {
  center = json.decode_strict<Center>(io.read("center.json"))
  plan = classplan.make_plan(center)
  for list in plan.open { Console.print("{list.class.name}: {list.learners.size} learners") }
}
```

`make_plan` fails with a `Mistake` if the center contradicts itself. To keep promises, also pass an earlier plan's `seats()`. [classplan/plan.stet](classplan/plan.stet) describes the answer.

## What is proved, and what is only tested

The search isn't proved. Instead, its plan is **checked on every call**, and the program stops if the check fails. It's proved that a plan which passes keeps these rules:
- Every open class is within its sizes, and has a teacher who is free for it.
- Each learner either waits or has one seat, at their level and within their hours.
- Every child of a placed parent has care for exactly the hours of the class, within the places and ratios.
- Nobody waits who could have an empty seat in an open class, or the place of one learner behind them in line, with no class closing and no promised seat lost.
- Nobody is told only that the classes are full, if they'd lack childcare too.
- A closed class's moves suit everyone's level and hours, and keep the open classes within their sizes.
- The changes name exactly those whose seat differs from their promise.

It's also **proved** that `make_plan` refuses just the centers and promises that contradict themselves, as with a repeated name or an unknown level, and that no plan has one name in two roles at once.

The rest is **only tested**. Above all, that includes that the plan is the best one, which is compared with every possible plan for thousands of small centers. It also includes that the search ends and passes the check, that children are grouped with the fewest caregivers, the other details of closed classes and reasons for waiting, which spellings match, the speed, and reading, saving and printing.
