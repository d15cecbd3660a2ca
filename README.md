# classplan

Decides which German classes can open and who gets a place, when classes need a minimum enrollment, teachers are few, and parents need scarce childcare. It's a library, in classplan/, and a small command, in src/.

It places urgent learners first and then the others, each in order of their waiting dates. It withdraws classes that can't reach their minimum, and places those learners in other classes that suit them. The plan has class lists, childcare lists, the closed classes with the nearest to opening first, and who is still waiting and why. A closed class names who could join it, and any other moves that it would take to keep the open classes at their minimum. Those moves are for opening that one class, so plan again before opening a second.

For up to 16 possible classes and 200 learners, it gives the best of all plans: the one that does most for those who are first in that order, even if another would place more people. So nobody waits who could be added by rearranging the others. A larger center gets a good plan, which often isn't the best.

## The command

    stet build
    tmp/main examples/center.json
    tmp/main --nearest 2 - < examples/center.json

The first run prints [examples/plan.txt](examples/plan.txt). `--nearest` says how many closed classes to describe, and is 5 by default. `--keep` and `--save` can each be given only once. The exit code is 1 for a mistake in the center or the promised seats, 2 for a wrong option or a file that can't be read, and 3 if the output or the seats couldn't be written.

Start your own file from [examples/center.json](examples/center.json). An unknown field is refused, with its name and where it is.

| Field | What it holds |
|-|-|
| `levels` | The levels' names. |
| `classes` | Each possible class's `name`, `level`, `hours`, `min_size` and `max_size`. |
| `teachers` | Each one's `name` and `shifts`, and their `levels` if they don't teach all. A teacher takes at most one class in each shift, and their shifts can't overlap. |
| `childcare` | `places`, the most children at one time. `ratios`, each with `min_age`, `max_age` and `children_per_caregiver`. `caregivers`, each with a `name` and `hours`. Leave it out if there's none. |
| `learners` | Each one's `name`, `level`, `hours` and `waiting_since`, and any `children` who need care, with a `name` and an `age` in whole years. `urgent` is `true` or `false`, and false if it's left out. |

Hours repeat each week, and look like `Mon-Wed,Fri 09:00-12:15; Sat 10:00-13:00`. Names have to be unique within a list. The same name among teachers, caregivers and learners is the same person, whose hours in two of those lists can't overlap.

## Names

Wherever names are matched, these differences don't count:
- Case, so ß also matches ss. I, i, İ and ı are all one letter.
- White space at either end. Any run of it inside a name is one space.
- Whether an apostrophe is ' or ’.
- Invisible formatting characters, such as direction marks. A name of nothing else is refused as blank.

Everything else counts. Müller, Muller and Mueller are three people, and so are Sa'id, Sa‘id and Said. The same goes for letters of different scripts that look alike, and for the Arabic and Persian forms of a letter. So someone who's entered under two such spellings could get two seats or two roles at once, or lose a promised seat and be listed as having left. Two people whose names match, such as Weiß and Weiss, need a number or a first name to tell them apart. A level has to be spelled exactly as in `levels`.

The printed plan leaves out direction marks. Saved seats have the names just as they're entered in the center.

## Urgent learners

If a learner has a deadline, keep their real waiting date, and add `"urgent": true`. They then get a seat and childcare ahead of everyone who isn't urgent, however long those have waited, and that also decides which classes open. Among themselves, urgent learners go by waiting date, and then by who was entered first. Urgency never bends a rule on sizes, levels, hours, teachers or childcare, and with `--keep`, promises still come first.

The lists that go by waiting date have the urgent learners first. The class lists and the waiting list mark them:

    Cem  since 2026-03-03 (urgent)
    Ali  since 2026-03-01

## Planning again

    tmp/main center.json --save january.json
    tmp/main center.json --keep january.json --save february.json

`--save FILE` also writes the plan's seats, in the order of the class lists. It never replaces a file, and if it can't save, no plan is printed.

    [{"learner": "Ali", "class": "A1 morning"}]

`--keep FILE` reads such a file, which staff may edit, as the seats that they've promised. Learners and classes are matched by name, and no learner may be in it twice. The plan keeps as many of those seats as it can. Next it finds places for the other promised learners, and only then for everyone else. Urgent learners are first within each of those groups, so one without a promise comes after all who have one. A promise never bends a rule on sizes, levels, hours, teachers or childcare. So a class that falls below its minimum is topped up with people who have no seat, or else by moving a promised learner, or else it closes.

For up to 16 possible classes and 200 learners, that's the best of all plans. None keeps more promised seats, or keeps as many and places promised learners better, even with newcomers topping up its classes. So taking newcomers off the list can't improve either. A newcomer may still decide who has to move, and a promised seat may go in order to save more of them.

In a larger center, promised learners do at least as well as they would with no newcomers at all. But another plan may keep more of their seats, and taking some newcomers off the list may lead to it.

With `--keep`, the plan says whom to phone:

    CHANGES
      Bea: joins A1 morning
      Cem: moves from A1 morning to A1 evening
      Dua: loses the seat in A1 morning
      Ali: has left A1 morning

A closed class may suggest moving promised learners, and says so if it could open once they agree. If they do, change their seats in the file and plan again.

## The library

Copy the folder classplan/ into your project, and add the line `folder classplan restricted` to its package.stet. Build a `Center` in code or read one from JSON, and pass it to `make_plan`, which fails with a `Mistake` if the center contradicts itself. [classplan/plan.stet](classplan/plan.stet) describes the answer. To keep promises, pass a list of `Promise` too, such as an earlier plan's `seats()`, and read the new plan's `changes`. This program also needs `may read center.json` in its limits.

```stet
import classplan { Center }
import io
import json

fn main() {
  center = json.decode_strict<Center>(io.read("center.json"))
  plan = classplan.make_plan(center)
  for list in plan.open { Console.print("{list.class.name}: {list.learners.size} learners") }
  for closed in plan.closed { Console.print("{closed.class.name}: {closed.short_by} short") }
}
```

## How sure it is

**Checked on every call.** The search itself isn't proved. `make_plan` checks the finished plan, and panics if it breaks a rule. It's proved that any plan that gets past this check keeps these rules:
- Every open class is within its minimum and maximum size.
- Everyone who's placed is at the class's level, is free for all of its hours, and has just one seat.
- Each learner is either placed or waiting, and each class is either open or closed. None is listed twice or made up.
- Each child of a placed parent is on a childcare list, under that parent's name, for every minute of the parent's class. They're on it once, at no other time, and no other child is on one.
- The childcare never has more children than places. Each group has its own caregiver, who is on duty, and is within the ratio for every child in it.
- Every open class has a teacher who teaches its level, has a shift that covers it, and has no other class at that time or in that shift.
- If staff make exactly the moves that one closed class names, nobody loses a place, the classes that are already open stay within their sizes, and everyone's level and hours suit. Nobody is named for two moves. That the closed class would then have as many learners as it says, and every child would have care, is only tested.
- Nobody waits while they could take an empty seat in an open class, with care for any children. Nor do they wait if one learner who's behind them could make way, with no class closing. Those who would have their promised seat are first, then those with any other promise, and then the rest. Within each group, it goes by urgency, then waiting date, and then who was entered first.
- An urgent learner without children only waits if every open class that suits them is full, and everyone in it is urgent or has a promise. That urgency decides which classes open is only tested.
- Nobody is moved out of their promised class if they could go straight back. That means it's open and suits them, it has an empty seat or a learner without a promise, and their new class could spare them. For a parent, it's only proved where the childcare has room without the places that their children now have.
- Nobody is told only that the classes are full, unless an open class that suits them would have care for all their children, with everyone else staying put. That those who are told of childcare too really lack it is only tested.
- The changes name exactly those whose seat differs from their promise, once each, and say truly how.

Where these rules ask whether a waiting or moved parent's children would fit, they group the children with the strictest ratios first. That no other grouping needs fewer caregivers is only tested.

**Proved.** These hold for every call that returns. It isn't proved that a call ends, or that it doesn't panic.
- `make_plan` refuses a center exactly when it has a name twice in one list, an unknown level, a class without hours, shifts or ratios that overlap, a name in two roles with hours that share a minute, or a learner with two promises. The message is only tested.
- No plan has the same name in two roles at the same time, as teacher, caregiver or learner. This follows from that refusal and the checked rules above.
- The closed classes are in the order that NOTES.md gives. How many learners each one lacks, and whether it has a teacher, are only tested.
- Whether one set of hours covers or overlaps another is right to the minute.

The proofs begin at a `Center` and end at a `Plan`, so they don't cover reading the files, saving or printing.

All of these rules know people only by name, and which spellings count as the same name is only tested. The tests draw random spellings, and try every character in both cases. A spelling that isn't matched counts as another person (see [Names](#names)).

**Only tested.** A plan that opened nothing would pass the check, so the rest is tested. The tests use examples, and a separate model on random centers, both small ones and ordinary ones. An ordinary center has 160 learners, 16 classes (four levels at four times, most of 12 to 20), six teachers' shifts and 12 childcare places.
- The search's plans pass the check, so `make_plan` doesn't panic.
- Within 16 classes and 200 learners, no plan is better, with or without promises, and a tie between learners with the same date goes to whoever was entered first. The search solves each set of classes that has a chance exactly, and only trusts a solution or a dead end that it has checked in whole numbers. It skips sets that are like one that lost, and families that are harder to fit than one ahead of them who didn't. Small centers are compared with every possible plan, and centers of 20 with a search that skips no set. Ordinary ones have too many plans, so the tests check that reordering the classes makes no difference. Without promises, they check that no other set of classes does better when it's filled by trial, and nor does striking a class off the list, or promising the longest wait the seat that they have anyway. With promises, they check that every promised seat is kept where newcomers are known to be able to top up its class, and that taking a level's newcomers off the list doesn't help promised learners.
- With urgent learners, small centers are also compared with every possible plan, with and without promises. Ordinary centers, and ones just past the limit, get the plan that they would if their urgent learners had come years before the others.
- Within that size, nobody waits who could be added by rearranging the others, with nobody losing a place or a promised seat. Every arrangement is tried only for centers of up to 8.
- At any size, promised seats that fit the rules by themselves are all kept.
- At any size, promised learners keep as many seats, and are placed as well, as if everyone else were taken off the list.
- No parent waits while several families with later dates could make way for them, with no class closing and nobody giving up a promised seat. Here too, those who aren't urgent count as later than those who are.
- Nobody waits while one learner who isn't in a promised seat could make room by changing to another open class.
- No class stays closed if it could open with those who are waiting and the teachers and childcare that are left. Every choice of learners is tried only for centers of 10 without promises.
- Those who are named for a closed class could all join it at once, nobody who waits is left out for one learner behind them, and childcare is what keeps out those who are said to lack it.
- After a closed class's moves, every child has care. Each of its other moves fills a seat that a class needs, nobody changes class who could stay if another mover went instead, and nobody who waits is left out of them for one learner behind them.
- A closed class says that it could open if promised learners agree exactly when it has enough learners and a teacher, and its moves would seat somebody new or leave a place for them.
- The other reasons for waiting, and the order of the class lists, the waiting list and the changes.
- An ordinary center takes 10 seconds at most, and one of 100 learners and 8 classes a minute. A script times 54 of them, in which most learners are free all day.
- Reading the input, saving the seats and printing the plan. Saving is tried with crashes, a failing disk and two runs at once. A script also checks the printed class lists, childcare lists, moves and changes for 1,000 learners.

**Not guaranteed.** With more than 16 possible classes or 200 learners, the plan may not be the best one possible, as NOTES.md defines that. The search for classes stops when no small change improves them, and where families compete for childcare, a seating that it doesn't try may be better.

| Random centers | Compared with | A better plan exists for |
|-|-|-|
| 8 learners and 5 classes | Every possible plan | None of 1,000 |
| The same, with two shifts for a teacher and more varied childcare | Every possible plan | None of 1,000 |
| 5 to 8 learners, most of them parents, with tight childcare | Every possible plan | None of 5,000 |
| The first two kinds, with promises and no children | Every possible plan | None of 4,000 |
| The first two kinds, with children, and promises from an earlier plan or made at random | Every possible plan | None of 4,000 |
| 7 to 9 learners, with short promised classes and tight childcare | Every possible plan | None of 5,000 |
| The third kind, with urgent learners, and with or without promises | Every possible plan | None of 6,000 |
| Ordinary | Every other set of classes, filled by trial | None of 200 |
| The same, but past the limit, with a 17th class that suits nobody | The same | 53 of 200 |
| The same | The best plan | 62 of 200 |
| Ordinary, changed after their seats were promised, and with that 17th class | The best plan, for promised learners only | 14 of 200 |

Just past the limit, there's about a three in ten chance that another plan would be better, and one in fourteen that promised learners could do better. Centers far past it haven't been measured. A closed class may also be nearer to opening than its report says, since not every way of moving placed learners is tried. For the same reason, one that "would place nobody new" very rarely could. Its other moves are enough, but another choice of learners might need fewer.

## How long it takes

Within 16 classes and 200 learners there's no cut-off. The time depends on how many sets of classes the teachers could take, and on how many of them nearly tie. So it's longest where learners are free at most times.

| Ordinary centers | Tried | Usual seconds | Most seconds |
|-|-|-|-|
| Learners are free at one to three of the times | 1,000 | 0.01 | 1.6 |
| The same, all with one waiting date | 1,000 | 0.3 | 2.2 |
| Everyone is free all day, and half are parents | 400 | 0.3 | 0.5 |
| The same, planned again with `--keep` after some changes | 200 | 0.01 | 0.3 |
| Most are free all day, with other timetables, sizes, ratios and dates | 600 | 0.4 | 4 |

| 100 learners and 8 classes, mostly parents and free all day | Tried | Usual seconds | Most seconds |
|-|-|-|-|
| One level, with 25 childcare places and 3 caregivers | 400 | 0.05 | 0.8 |
| One or two levels, with other timetables, sizes, ratios and dates | 600 | 0.06 | 1.5 |
| The first kind, planned again with `--keep` after some changes | 200 | 0.3 | 8 |
| The first kind, with seven ratios | 20 | 1 | 9 |
| The first kind, with 70 promises made at random | 60 | 3 | 28 |

**Some centers are still slow:** above all those with many classes at one level, where most learners are free all day but not everyone is. Many teachers, many ratios or many promises that don't fit add to that. These have 16 classes and 200 learners, of whom a third are parents and 70% are free all day. Four of each were tried.

| Levels | Teachers' shifts | Time |
|-|-|-|
| Four | Six | Under a second |
| Four | Ten, or one for every class | Up to 13 seconds |
| One | Six | Up to 5 seconds for three, and 71 for the fourth |
| One | Ten, or one for every class | Up to 9 seconds for three, and the fourth was stopped after seven minutes |

A center with 1,000 learners and 100 possible classes in five levels takes about a second with 20 teachers, and half a minute with 60. One with 3,000 learners and 200 classes, or with 100 classes all at one level, takes two to four minutes. One with 500 learners, most of them parents, and 100 childcare places takes from several seconds to over a minute. A class that needs some 60 parents to open, with 100 childcare places and seven ratios, can add minutes too. With promises, the centers of 1,000 took from two to ten times as long, and the one of 3,000 took less.
