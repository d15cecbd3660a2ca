Classes open: 3 of 8. Learners placed: 5 of 12.

CLASS LISTS
A1 early (A1, Mon-Tue 09:00-12:00)
  Taught by Frau Weber. Seats taken: 2 of 2.
  Amal   since 2026-01-01  with 2 children
  Bilal  since 2026-01-02

A2 midday (A2, Mon 11:00-13:00)
  Taught by Herr Kaya. Seats taken: 1 of 3.
  Chaya  since 2026-01-03  with 1 child

B2 early (B2, Wed 09:00-12:00)
  Taught by Frau Novak. Seats taken: 2 of 2.
  Hana   since 2026-01-08
  Idris  since 2026-01-09

CHILDCARE LISTS
Mon 09:00-11:00; Tue 09:00-12:00
  Lina  age 1  child of Amal  with Frau Lorenz
  Sami  age 5  child of Amal  with Frau Lorenz

Mon 11:00-12:00
  Lina  age 1  child of Amal   with Frau Lorenz
  Sami  age 5  child of Amal   with Frau Lorenz
  Sami  age 5  child of Chaya  with Herr Brandt

Mon 12:00-13:00
  Sami  age 5  child of Chaya  with Herr Brandt

CLOSED CLASSES, NEAREST TO OPENING FIRST
B2 weekend (B2, Sat 09:00-12:00)
  It has enough learners, but no teacher is free.
  Ready to join: Lev

B1 late (B1, Fri 17:00-20:00)
  2 learners short of its minimum of 3, and no teacher is free.
  Ready to join: Farid

A2 late (A2, Fri 17:00-20:00)
  3 learners short of its minimum of 3.
  Could join with more childcare: Dara

A1 late (A1, Fri 17:00-20:00)
  It could open, but would place nobody new.
  Could move from another class: Bilal

B2 late (B2, Wed 17:00-20:00)
  It could open if learners with promised seats agree to move.
  Could move from another class: Hana

STILL WAITING
  Dara   A2  since 2026-01-04  there's a seat, but not enough childcare
  Emre   A2  since 2026-01-05  the childcare doesn't take a child of that age
  Farid  B1  since 2026-01-06  the classes that suit them are closed
  Gul    B1  since 2026-01-07  no class at their level fits their hours
  Jamal  B2  since 2026-01-10  the open classes that suit them are full
  Kira   B2  since 2026-01-11  the open classes that suit them are full, and there isn't enough childcare
  Lev    B2  since 2026-01-12  the classes that suit them are closed
