# Notes

## Open questions about the spec
None.

## Rules that always hold
1. Every open class is within its minimum and maximum size.
2. Nobody is put in the wrong level, in hours that they can't attend, or in two classes.
3. A parent is placed only when all their children have care for every minute of the class. No child has a place at any other time.
4. Childcare never has more children than it has places, or than a caregiver may look after.
5. Every open class has a teacher, who is never in two classes at once, or in two in one shift.
6. Nobody waits while a place that they could take is empty, or while one learner who came later, or any number with later dates, could make way for them without a class closing. Here everyone who isn't urgent counts as later than everyone who is. Nor does anybody wait while one learner could make room by changing to another open class. With promises, those who have one come before those who don't, and nobody has to give up a promised seat for this rule, except to someone ahead of them who then gets their own.
7. Each learner is either placed or waiting, and each class is either open or closed.
8. No plan has one person in two roles at the same time.
9. If staff make exactly the moves that one closed class names, nobody loses a place, every open class stays within its sizes, everyone's level and hours suit, and every child has care.
10. In a center of up to 16 possible classes and 200 learners, no plan that keeps the rules is better than the one given, with or without promises. So nobody waits who could be added by rearranging the others, with nobody losing a place or a promised seat. That takes as long as it needs, with no cut-off.
11. If the promised seats of those who haven't left fit the rules on sizes, levels, hours, teachers and childcare by themselves, every one is kept. Neither a promise nor urgency ever bends one of those rules.
12. Nobody loses or changes a promised seat for the sake of someone who has no promise, even if they're urgent. That means that in a center of up to 16 possible classes and 200 learners, no plan that keeps the rules has more promised seats, or has as many and places promised learners better. That includes plans that need newcomers to reach a minimum, so taking newcomers off the list never does better on those two points. In a larger center, promised learners do at least as well on them as with no newcomers at all.
13. The changes name exactly those whose seat differs from the promises, once each.
14. Saving never replaces a file, and a refused run saves nothing.
15. Urgency never outranks a promise, even one whose class is gone. An urgent learner without a promise comes after all who have one. To seat them anyway, staff can give them another learner's seat in the file of promises.
16. Nobody is told only that the classes are full, if another seat wouldn't get them in.
17. Spellings that match, as README.md describes, are one person, who never has two seats or two roles at once, and whose promise counts.

## Other rules
- Priority goes to the urgent learners, and then to the others. Each are in order of waiting date, and then of who was entered first. Below, an urgent learner's date counts as earlier than that of anyone who isn't urgent, and never as the same.
- The better plan is the one that places more of the urgent learners with the earliest waiting date, then more of those with the next date, and so on, and then the others in the same way. So the last teacher or childcare place goes to whoever is first in priority, even if another use of it would place more people, or more urgent ones.
- With promises, the better plan is the one in which more learners keep their promised seat. Next it's the one that places promised learners better, in any class and by urgency and waiting dates as above, then the one that places the others better, and then the one with fewer open classes. If it's still a tie who has to move, it's whoever is last in priority. Where several have to, the first in priority who could keep their seat does, then the next, and so on.
- If nobody in the center has a promise, it's planned just as it would be without any.
- A newcomer may decide which promised learner has to move, so long as just as many promised seats are kept and promised learners are placed just as well.
- A promised seat may go in order to save more of them, as when its childcare lets a newcomer bring another class to its minimum.
- A promised learner who's no longer in the center has left. A promise for a class that's no longer listed, or that no longer suits the learner, can't be kept, but they still come before those without a promise.
- Promises don't change the order of any list, which is by priority. That includes the changes and the saved seats. A childcare list has the strictest ratios first, and then goes by the parents' priority.
- Between learners with the same waiting date, a seat goes to the one who was entered first. Within 16 classes and 200 learners, that holds even if it takes other classes or rearranging the others. It only decides between plans that are equally good, so it never costs a later date a place, or opens one more class. Any other tie may fall either way.
- Any class that suits a learner is an alternative. Staff enter hours and no preferences, so every class at a learner's level and within their hours counts as equally good.
- A family that doesn't fit is passed over, and those behind it go ahead. A family may also be passed over for smaller ones if an open class couldn't otherwise reach its minimum, for several that have the same waiting date, or for one that has the same date and leaves room for a later one.
- If two plans place learners equally well, the one with fewer open classes wins, even if a teacher is then idle.
- Children of different ages may share a caregiver, and the strictest ratio in the group applies to all of it.
- A child of two learners is listed under each, and takes two places while both are in class.
- A child whose age no ratio covers has no childcare, so their parent waits.
- Childcare is planned for exactly the hours of the class, with no time for drop-off. A child's caregiver may change during a class.
- Where every open class that suits a parent is full, their reason also names childcare if none of those classes would have care for all their children, given one more seat and with everyone else staying put.
- Closed classes are ordered by how many learners they lack, then with a free teacher first, then by how many are waiting for them. Those that nobody is waiting for come last. Every waiting learner whom a class suits counts the same, urgent or not, even if it would have no seat or childcare for them.
- A closed class may suggest moving a promised learner. If it has enough learners and a teacher, and would place somebody new by such a move, it says that it could open if they agree. That includes a waiting learner who could take the seat or childcare that's left, who isn't named unless an open class needs them. Promised learners who are waiting are chosen for it ahead of the others, even urgent ones, since they'd get its seats first.
- A closed class's shortfall may now and then be overstated.
- Those who are named for a closed class could join it all at once. Those who are ready are chosen by priority, unless smaller families would bring it nearer to its minimum.
- "Other moves needed" names everyone else who would have to take a seat in an open class or change class, to keep the classes that learners leave at their minimum. Each is named once, with the class where they end up, in order of priority. Waiting learners are chosen for it as those who are ready are, but nobody else has to change class just to let a longer wait in.
- A closed class lists who could join with more childcare only if it would have a seat left. That includes a parent whose child's age no ratio covers.
- Invisible characters are those that Unicode calls default-ignorable. The plan leaves out only the direction marks among them, since Persian names, for one, are written with joiners.
- Saved seats are read by today's rule on names. An older file with a name that's now blank, or with two spellings of one learner, is refused until staff correct that entry.
- Two entries in `levels` that would match as names are refused as listed twice.
- The same name among teachers, caregivers and learners is the same person. A center is refused if a name is in two of those lists with hours that share a minute, even if no class meets then. A teacher's hours are all their shifts. Children's names aren't compared with those lists.
- If `--nearest` is given twice, the last one counts.
- The seats are saved before the plan is printed, so the file stays if the printing then fails.
- An ordinary center, as README.md describes it, is planned within 10 seconds, with or without promises, and however many are urgent or free all day.
- A center of about 100 learners and 8 classes is planned within a minute, even if they're at one level, mostly parents and free all day.
- Without promises, each run plans from scratch, so a small change to the input can change many places.
