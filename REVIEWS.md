# Reviews

## 2027-01-07, at dd20137

One bug, in matching names. None was found in the planning itself.

The examples use this center unless they say otherwise. Every learner is at A1 and free at the class's hours, and they've waited since 2026-03-01, 03-02 and so on, in the order given.

    {"levels": ["A1"],
     "classes": [{"name": "M", "level": "A1", "hours": "Mon 09:00-12:00", "min_size": 1, "max_size": 2}],
     "teachers": [{"name": "T", "shifts": ["Mon 09:00-12:00"]}],
     "childcare": {"places": 2,
       "ratios": [{"min_age": 0, "max_age": 6, "children_per_caregiver": 4}],
       "caregivers": [{"name": "C", "hours": "Mon 09:00-12:00"}]},
     "learners": [...]}

### Bug: a Turkish name in capitals counts as another person

README.md says that names are matched "whatever their case", and NOTES.md that names that differ only in case are the same. That fails for `Yılmaz` and `YILMAZ`, `Demir` and `DEMİR`, and `İpek` and `ipek`. Such names are common among a center's learners and staff, and official papers print them in capitals. Each run below exits with 0 and no warning.

| Input | The right answer | What the program did |
|-|-|-|
| The teacher is `Frau Yılmaz`, and the caregiver `FRAU YILMAZ`. Ali (with Lina, 3), Bea, Cem. | Refuse the center, as it does for `frau yılmaz` (rule 8). | She teaches M and minds Lina at the same time, so Lina has no care. |
| Ali, Bea, `Ayşe Yılmaz`. `--keep` has `[{"learner": "AYŞE YILMAZ", "class": "M"}]`. | She keeps her seat (rule 11), and Bea waits. | Ali and Bea join, and she waits. The changes say `AYŞE YILMAZ: has left M`, not that she loses her seat. |
| `Ayşe Yılmaz`, `AYŞE YILMAZ`, Cem. | Refuse the name as listed twice. | She has both seats, and Cem waits. |

### For the owner to decide

These are allowed by README.md or NOTES.md, or left open there, but could hurt somebody.

- **Past 16 classes or 200 learners, an urgent learner can wait needlessly, and the plan doesn't say that it may not be the best.** In 1,000 centers of 160 learners, a tenth of them urgent, a 17th class that suits nobody was added. In 84, an urgent learner lost their place and no other urgent learner gained one.
- **A mistyped promise is taken for someone who has left.** With Ali, Bea, Cem and a promise for `Cme`, Cem waits, and the only sign is `Cme: has left M`. The same happens if Cem's name in the center ends in an invisible direction mark (U+200F), as names pasted from Arabic or Persian text can. Then the plan prints `Cem: has left M`, and has `Cem` in the waiting list. Someone who's entered both with and without the mark gets two seats.
- **A child of two learners counts twice.** Ali and Bea both list Lina, Cem has no children, and there's one childcare place. Cem gets Bea's seat, though Lina is already in care, and Bea's reason is that the classes are full. With two places, a second caregiver and a ratio of 1, Lina is listed with both caregivers at once.
- **"Would place nobody new" can be false when there are promises.** It was in 8 of 20,000 small centers. For example, M1 (Mon 09:00-12:00) takes 2 to 3, Aft (Mon 13:00-16:00) takes 1, and M2 (Mon 08:00-12:00) takes 1 to 2. One teacher has M1's hours, and another has shifts for the other two. Ali, Bea and Cem are free 08:00-12:00, Dua for Aft, and Eli, who's promised Aft, for M1 and Aft. Dua waits, and M2 "would place nobody new". But change Eli's promise to M1, and M2 opens and all five are placed.
- **A promise for a class that's gone outranks urgency.** If Ali and Bea were promised a class that's no longer listed, they get M, and an urgent Cem waits. This is the open question in NOTES.md.
- **A small center can take over a minute, with nothing printed meanwhile.** One had 100 learners at one level, 62 of them parents, 16 classes of 8 to 14 at four times, and 12 shifts. It took 73 seconds, and 0.04 with a 17th class, which opened one more class for as many learners.

### What was tried

- 20,000 random centers of 4 to 8 learners, with urgency, promises, tied dates and tight childcare, against every possible plan in a separate model. The plan was always the best, ties included.
- The same centers pushed past the limit, and 21,000 of 10 to 36 learners on either side of it. The model checked sizes, levels, hours, teachers, childcare, rule 11, making room by one move, and each closed class's verdict and moves. Rule 12 held in 1,000 centers just past the limit.
- Some 36,000 runs at the ordinary size, with three timetables, up to 70% parents, few dates, and various groups urgent. The slowest took 7.6 seconds. Some 15,000 centers of 205 to 640 learners were planned, and then planned again with promises. Nothing panicked.
- Input that's empty, cut short, doubled or in another encoding; repeated fields; `null`; odd dates, hours and names; and the largest numbers.
- Saving onto a file, a dangling link, the `--keep` file and a missing folder, and reading promises from a pipe.
