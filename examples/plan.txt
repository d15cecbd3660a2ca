Classes open: 2 of 6. Learners placed: 7 of 12.

CLASS LISTS
A1 morning (A1, Mon-Thu 09:00-12:00)
  Taught by Frau Weber. Seats taken: 4 of 4.
  Amina Haddad   since 2026-03-02  with 2 children
  Dawit Tesfaye  since 2026-03-20
  Farid Rahimi   since 2026-05-05
  Zahra Karimi   since 2026-06-01  with 1 child

A2 evening (A2, Mon,Wed 17:30-20:00)
  Taught by Herr Kaya. Seats taken: 3 of 5.
  Olena Bondar   since 2026-04-11
  Yusuf Demir    since 2026-05-18
  Hodan Warsame  since 2026-08-12

CHILDCARE LISTS
Mon-Thu 09:00-12:00
  Lina  age 1  child of Amina Haddad  with Frau Lorenz
  Sami  age 4  child of Amina Haddad  with Frau Lorenz
  Nilo  age 3  child of Zahra Karimi  with Frau Lorenz

CLOSED CLASSES, NEAREST TO OPENING FIRST
A1 afternoon (A1, Mon-Thu 13:00-16:00)
  It has enough learners, but no teacher is free.
  Ready to join: Selam Berhe, Rojin Aslan
  Could move from another class: Dawit Tesfaye

B1 evening (B1, Mon,Wed 17:30-20:00)
  It has enough learners, but no teacher is free.
  Ready to join: Omar Saleh, Karim Nasser

B1 morning (B1, Mon-Thu 09:00-12:00)
  1 learner short of its minimum of 3.
  Ready to join: Omar Saleh, Karim Nasser
  Could join with more childcare: Iryna Melnyk

A2 morning (A2, Mon-Thu 09:00-12:00)
  3 learners short of its minimum of 3.

STILL WAITING
  Iryna Melnyk  B1  since 2026-06-15  the classes that suit them are closed
  Omar Saleh    B1  since 2026-07-07  the classes that suit them are closed
  Karim Nasser  B1  since 2026-09-01  the classes that suit them are closed
  Selam Berhe   A1  since 2026-09-23  the open classes that suit them are full
  Rojin Aslan   A1  since 2026-10-30  the classes that suit them are closed
