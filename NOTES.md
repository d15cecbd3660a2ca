# Notes

## Open questions about the spec
None.

## Rules that always hold
1. Every open class is within its minimum and maximum size.
2. Nobody is put in the wrong level, in hours that they can't attend, or in two classes.
3. A parent is placed only when all their children have care for every minute of the class. No child has a place at any other time.
4. Childcare never has more children than it has places, or than a caregiver may look after.
5. Every open class has a teacher, who is never in two classes at once, or in two in one shift.
6. Each learner is either placed or waiting, and each class is either open or closed.
7. Names that match are one person, who never has two seats or two roles at once, and whose promise counts.
8. **Priority** goes to the urgent learners and then to the others, each by waiting date and then by who was entered first. **The queue** has everyone with a promise, even for a class that's gone or no longer suits them, and then the newcomers, who have none. Each of those two groups is in order of priority, so urgency never outranks a promise. Neither ever bends rules 1 to 5.
9. **The order of plans** goes by the first of these points on which two plans differ. Any other tie may fall either way.
   1. More learners keep their promised seats.
   2. More learners of the first rank have a place, then more of the next rank, and so on. A rank is those in the queue who differ only in who was entered first. So one learner counts for more than any number of a later rank.
   3. Fewer classes are open, even if a teacher is then idle.
   4. The first in the queue keeps their promised seat, then the next, and so on.
   5. The first in the queue has a place, then the next, and so on.
10. With up to 16 possible classes and 200 learners, no plan that keeps the rules is ahead of the one given in that order, however long it takes to find. So nobody waits who could be added by rearranging the others, with nobody losing a place or a promised seat.
11. At any size, nobody loses or changes a promised seat for a newcomer's sake: on the order's first two points, promised learners do at least as well as they would with no newcomers. If the promised seats of those who haven't left fit rules 1 to 5 by themselves, every one is kept. Otherwise a newcomer may decide who has to move, and one promised seat may go in order to save more. But nobody is moved who could go straight back to an empty seat or a newcomer's.
12. At any size, nobody waits while a place that they could take is empty, or one learner could make room by changing to another open class. Nor do they wait while one learner behind them in the queue, or any number of a later rank, could make way without a class closing. Nobody gives up a promised seat for this rule, except to someone ahead of them who then gets their own.
13. If staff make exactly the moves that one closed class names, nobody loses a place, every open class stays within its sizes, everyone's level and hours suit, and every child has care.
14. Nobody is told only that the classes are full, if another seat wouldn't get them in.
15. The changes name exactly those whose seat differs from the promises, once each.
16. Saving never replaces a file, and a refused run saves nothing.

## Other rules

### Placing
- Every class at a learner's level and within their hours is an equally good alternative, since staff enter no preferences.
- If nobody in the center has a promise, it's planned from scratch, so a small change to the input can change many places.
- Lists of learners go by priority and ignore promises. That includes the changes, which end with those who have left (they have a promise, but aren't in the center), and the saved seats, which follow the class lists. Only the class lists and the waiting list mark who is urgent.
- An ordinary center is planned within 10 seconds, with or without promises, and however many are urgent or free all day. It has 160 learners, 16 classes (four levels at four times, most of 12 to 20), six teachers' shifts and 12 childcare places.
- A center of about 100 learners and 8 classes is planned within a minute, even if they're at one level, mostly parents and free all day.

### Childcare
- Children of different ages may share a caregiver, and the strictest ratio in the group applies to all of it.
- A child whose age no ratio covers has no childcare, so their parent waits.
- Childcare is planned for exactly the hours of the class, with no time for drop-off. A child's caregiver may change during a class.
- A childcare list has the strictest ratios first, and then goes by the parents' priority.
- Where every open class that suits a parent is full, their reason also names childcare if none of those classes would have care for all their children, given one more seat and with everyone else staying put.

### Closed classes
- No class stays closed if it could open with those who are waiting, and the teachers and childcare that are left.
- Closed classes are ordered by how many learners they lack, then with a free teacher first, then by how many are waiting for them. Those that nobody is waiting for come last. Every waiting learner whom a class suits counts the same, urgent or not, even if it would have no seat or childcare for them.
- Those who are named for a closed class could join it all at once. Those who are ready are chosen in the order of the queue, unless smaller families would bring it nearer to its minimum.
- "Other moves needed" names everyone else who would have to take a seat in an open class or change class, to keep the classes that learners leave at their minimum. Each is named once, with the class where they end up. Waiting learners are chosen for it as those who are ready are, but nobody else has to change class just to let a longer wait in.
- Not every way of moving learners is tried, so a shortfall may now and then be overstated, or fewer moves might do.
- A closed class may suggest moving a promised learner. If it has enough learners and a teacher, and would place somebody new by such a move, it says that it could open if they agree. That includes a waiting learner who could take the seat or childcare that's left, who isn't named unless an open class needs them.
- It lists who could join with more childcare only if it would have a seat left. That includes a parent whose child's age no ratio covers.

### Names
- As names are matched, ß is ss, the four letters I, i, İ and ı are one, and ’ is '. White space at either end doesn't count, and any run of it inside is one space. Nor do invisible characters count, which are those that Unicode calls default-ignorable, and a name of nothing else is refused as blank.
- Apart from case, any other difference counts. That includes ‘ for ', letters of different scripts that look alike, and the Arabic and Persian forms of a letter.
- Two names that match are refused within any one list, even `levels`. But elsewhere a level has to be spelled exactly as it is there.
- A center is refused if a name is in two of the lists of teachers, caregivers and learners with hours that share a minute, even if no class meets then. A teacher's hours are all their shifts. Children's names are only compared within a family.
- The printed plan leaves out direction marks, but no other invisible characters, since Persian names, for one, are written with joiners. Saved seats have the names just as they're entered in the center.
- A file of seats with a blank name, or with one learner twice under any spellings, is refused until staff correct that entry, even if an older version saved it.

### The command
- The exit code is 1 for a mistake in the center or the promised seats, 2 for a wrong option or a file that can't be read, and 3 if the output or the seats couldn't be written.
- An unknown field is refused, with its name and where it is.
- A second `--keep` or `--save` is refused. If `--nearest` is given twice, the last one counts.
- The seats are saved before the plan is printed. So no plan is printed if they can't be saved, and the file stays if the printing fails.
