# Reviews

## 2027-01-07, at dd20137

One bug, in matching names. None was found in the planning itself.

The examples use this center unless they say otherwise. Every learner is at A1 and free at the class's hours, and they've waited since 2026-03-01, 03-02 and so on, in the order given.

    {"levels": ["A1"],
     "classes": [{"name": "M", "level": "A1", "hours": "Mon 09:00-12:00", "min_size": 1, "max_size": 2}],
     "teachers": [{"name": "T", "shifts": ["Mon 09:00-12:00"]}],
     "childcare": {"places": 2,
       "ratios": [{"min_age": 0, "max_age": 6, "children_per_caregiver": 4}],
       "caregivers": [{"name": "C", "hours": "Mon 09:00-12:00"}]},
     "learners": [...]}

### Bug: a Turkish name in capitals counts as another person

README.md says that names are matched "whatever their case", and NOTES.md that names that differ only in case are the same. That fails for `Yılmaz` and `YILMAZ`, `Demir` and `DEMİR`, and `İpek` and `ipek`. Such names are common among a center's learners and staff, and official papers print them in capitals. Each run below exits with 0 and no warning.

| Input | The right answer | What the program did |
|-|-|-|
| The teacher is `Frau Yılmaz`, and the caregiver `FRAU YILMAZ`. Ali (with Lina, 3), Bea, Cem. | Refuse the center, as it does for `frau yılmaz` (rule 8). | She teaches M and minds Lina at the same time, so Lina has no care. |
| Ali, Bea, `Ayşe Yılmaz`. `--keep` has `[{"learner": "AYŞE YILMAZ", "class": "M"}]`. | She keeps her seat (rule 11), and Bea waits. | Ali and Bea join, and she waits. The changes say `AYŞE YILMAZ: has left M`, not that she loses her seat. |
| `Ayşe Yılmaz`, `AYŞE YILMAZ`, Cem. | Refuse the name as listed twice. | She has both seats, and Cem waits. |

### For the owner to decide

These are allowed by README.md or NOTES.md, or left open there, but could hurt somebody.

- **Past 16 classes or 200 learners, an urgent learner can wait needlessly, and the plan doesn't say that it may not be the best.** In 1,000 centers of 160 learners, a tenth of them urgent, a 17th class that suits nobody was added. In 84, an urgent learner lost their place and no other urgent learner gained one.
- **A mistyped promise is taken for someone who has left.** With Ali, Bea, Cem and a promise for `Cme`, Cem waits, and the only sign is `Cme: has left M`. The same happens if Cem's name in the center ends in an invisible direction mark (U+200F), as names pasted from Arabic or Persian text can. Then the plan prints `Cem: has left M`, and has `Cem` in the waiting list. Someone who's entered both with and without the mark gets two seats.
- **A child of two learners counts twice.** Ali and Bea both list Lina, Cem has no children, and there's one childcare place. Cem gets Bea's seat, though Lina is already in care, and Bea's reason is that the classes are full. With two places, a second caregiver and a ratio of 1, Lina is listed with both caregivers at once.
- **"Would place nobody new" can be false when there are promises.** It was in 8 of 20,000 small centers. For example, M1 (Mon 09:00-12:00) takes 2 to 3, Aft (Mon 13:00-16:00) takes 1, and M2 (Mon 08:00-12:00) takes 1 to 2. One teacher has M1's hours, and another has shifts for the other two. Ali, Bea and Cem are free 08:00-12:00, Dua for Aft, and Eli, who's promised Aft, for M1 and Aft. Dua waits, and M2 "would place nobody new". But change Eli's promise to M1, and M2 opens and all five are placed.
- **A promise for a class that's gone outranks urgency.** If Ali and Bea were promised a class that's no longer listed, they get M, and an urgent Cem waits. This is the open question in NOTES.md.
- **A small center can take over a minute, with nothing printed meanwhile.** One had 100 learners at one level, 62 of them parents, 16 classes of 8 to 14 at four times, and 12 shifts. It took 73 seconds, and 0.04 with a 17th class, which opened one more class for as many learners.

### What was tried

- 20,000 random centers of 4 to 8 learners, with urgency, promises, tied dates and tight childcare, against every possible plan in a separate model. The plan was always the best, ties included.
- The same centers pushed past the limit, and 21,000 of 10 to 36 learners on either side of it. The model checked sizes, levels, hours, teachers, childcare, rule 11, making room by one move, and each closed class's verdict and moves. Rule 12 held in 1,000 centers just past the limit.
- Some 36,000 runs at the ordinary size, with three timetables, up to 70% parents, few dates, and various groups urgent. The slowest took 7.6 seconds. Some 15,000 centers of 205 to 640 learners were planned, and then planned again with promises. Nothing panicked.
- Input that's empty, cut short, doubled or in another encoding; repeated fields; `null`; odd dates, hours and names; and the largest numbers.
- Saving onto a file, a dangling link, the `--keep` file and a missing folder, and reading promises from a pipe.

## 2027-01-07, a second review, at 2e19db0

Two bugs, both in how long a plan takes. No wrong plan was found. The first review's bug is still open.

Both inputs come from this script, saved as center.py. Its arguments are the seed, the numbers of levels, classes per level, learners, childcare places and caregivers, and the percentage of parents. Everyone is free all day, a tenth are urgent, and there are six shifts and four ratios.

    import json, random, sys
    seed, levels, per_level, learners, places, carers, parents = map(int, sys.argv[1:])
    r, day = random.Random(seed), "Mon-Thu 08:00-17:00"
    levels = ["A1", "A2", "B1", "B2"][:levels]
    times = [f"{d} {t}" for t in ("09:00-12:00", "13:00-16:00") for d in ("Mon,Wed", "Tue,Thu")]
    print(json.dumps(dict(levels=levels,
      classes=[dict(name=f"{l} {i}", level=l, hours=times[i % 4], min_size=12, max_size=20)
        for l in levels for i in range(per_level)],
      teachers=[dict(name=f"T{i}", shifts=[day]) for i in range(6)],
      childcare=dict(places=places, caregivers=[dict(name=f"C{i}", hours=day) for i in range(carers)],
        ratios=[dict(min_age=a, max_age=b, children_per_caregiver=n)
          for a, b, n in [(0, 0, 3), (1, 1, 4), (2, 2, 5), (3, 6, 10)]]),
      learners=[dict(name=f"L{i}", level=r.choice(levels), hours=day, urgent=r.random() < 0.1,
        waiting_since=f"2026-{r.randint(1, 12):02}-{r.randint(1, 28):02}",
        children=[dict(name=f"K{k}", age=r.randint(0, 6))
          for k in range(r.choice([1, 1, 2, 2, 3]) * (r.randrange(100) < parents))])
        for i in range(learners)])))

### Bug: 100 learners and 8 classes get no plan in 15 minutes

- **Input:** `python3 center.py 1 1 8 100 25 3 70 | tmp/main -`. That's 100 beginners, about 70 of them parents, with 8 possible classes, 25 childcare places and 3 caregivers.
- **The right answer:** a plan in seconds. The center is half the size that's promised the best plan. Rule 10 has no cut-off, but within that size README.md gives times in minutes only for 16 classes and 200 learners, and staff have no option for a quicker plan.
- **What the program did:** it printed nothing, and was stopped after 15 minutes. So was seed 3. Seed 2 took 287 seconds, and no other seed was tried. With nine more classes that suit nobody, each gets a plan, though not always the best, in 0.03 seconds or less.

The first review left a run of 73 seconds, with 16 classes, to the owner. These are far longer, with half the classes.

### Bug: an ordinary center takes 26 seconds

- **Input:** `python3 center.py 7 4 4 160 12 2 50 | tmp/main -`. It's ordinary as README.md defines that: 160 learners, four levels at four times, classes of 12 to 20, six shifts and 12 childcare places.
- **The right answer:** a plan within 10 seconds, as TICKET.md and NOTES.md both require.
- **What the program did:** it took 26 seconds with nothing else running, and 17 with nobody urgent. With three other runs on the four cores, 24 of the seeds 1 to 25 took over 10 seconds, and with a third of the learners parents, 5 of 10 did. Seed 7 takes 11 seconds if three teachers each have a morning and an afternoon shift, and 4 with only two ratios.

### For the owner to decide

These use the first review's center.

- **A class that changes its hours has nobody to phone.** Ali and Bea are promised M, which then moves to Tue 13:00-16:00, when they're also free. The changes say `None.`, so they'd come on Monday.
- **A second `--keep` silently replaces the first.** With Ali, Bea and Cem, one file that promises Cem a seat and then one that promises Ali, Bea gets Cem's seat. Cem isn't in the changes.
- **"No teacher is free" can depend on how shifts are typed.** A teacher with the shifts `Mon 08:00-12:00` and `Wed 09:00-13:00` can't take a class on `Mon,Wed 09:00-12:00`, so nothing opens. One with the single shift `Mon-Fri 08:00-13:00` can take it, but then not another on `Tue,Thu`.
- **A mistyped year decides a seat, with no warning.** If Cem has waited since `0226-03-03` and Ali since `2062-03-01`, Cem is first in M, and Ali waits.
- **An urgent parent can be told that the classes are full, when childcare kept them out.** With no caregiver, Ali (urgent, with Lina) waits because "the open classes that suit them are full", of Bea and Cem, who aren't urgent. Another seat wouldn't help him.
- **More spellings that match or don't.** `Anna Weiss` takes the seat that was promised to `Anna Weiß`, who has left, and neither is in the changes. A promise for `Sa'id` doesn't match `Sa’id`, who waits and "has left".
- **Some names print badly.** Direction marks around a pasted Arabic name (U+202B, U+202C) print as `�`. Two learners entered as `Haddad, Amina` and `Bondar, Olena` read as four in `Ready to join`.

### What was tried

- 13,000 random centers of 7 to 120 learners, with overlapping hours on several days and part-time caregivers. Each was followed through three terms with `--keep`, on both sides of the limit, while learners came and went and childcare and teachers were cut. In some 360,000 runs, nothing panicked or took 20 seconds.
  - Planning again with a plan's own seats never changed a seat.
  - Entering a closed class's moves in the saved seats always opened it: 2,283 times where learners had to agree, and 67,184 with a teacher added. Editing only the earlier promises left it closed in 3 of the 2,283.
  - Within the limit, reordering classes and teachers never changed who was placed, and taking away a class or a childcare place never gave a better plan.
  - With nobody urgent, 26,000 plans were exactly those of the program before the ticket (721c0ce).
- For time, some 2,500 ordinary centers with up to four ratios and freer hours, and 9,000 centers of 2 to 8 classes, mostly of parents, with 15 to 60 childcare places. Of the latter, 13 took over 10 seconds, and the slowest took 200.
- Files through links and pipes, the center and the promises swapped, the plan piped back in, six runs saving to one name at once, and caregivers who hand over during a class.
