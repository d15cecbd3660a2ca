# Notes

## Open questions about the spec
- **Does waiting longest outweigh a larger class?** Here it does. The better plan is the one that places more of the learners with the earliest waiting date, then more of those with the next date, and so on. So the last teacher or childcare place goes to whoever has waited longest, even if another use of it would place more people.
- **May children of different ages share a caregiver?** Here they may, and the strictest ratio in the group applies to all of it.
- **What if both parents of a child are learners?** Nothing links two learners, so the child is listed under each and takes two places while both are in class. That's safe, but can waste a place.

## Rules that always hold
1. Every open class is within its minimum and maximum size.
2. Nobody is put in the wrong level, in hours that they can't attend, or in two classes.
3. A parent is placed only when all their children have care for every minute of the class.
4. Childcare never has more children than it has places, or than a caregiver may look after.
5. Every open class has a teacher, who is never in two classes at once.
6. Nobody waits while a place that they could take is empty, or is held by someone who came later.
