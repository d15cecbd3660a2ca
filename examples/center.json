{
  "levels": ["A1", "A2", "B1"],
  "classes": [
    {"name": "A1 morning", "level": "A1", "hours": "Mon-Thu 09:00-12:00", "min_size": 3, "max_size": 4},
    {"name": "A1 afternoon", "level": "A1", "hours": "Mon-Thu 13:00-16:00", "min_size": 3, "max_size": 4},
    {"name": "A2 morning", "level": "A2", "hours": "Mon-Thu 09:00-12:00", "min_size": 3, "max_size": 5},
    {"name": "A2 evening", "level": "A2", "hours": "Mon,Wed 17:30-20:00", "min_size": 3, "max_size": 5},
    {"name": "B1 morning", "level": "B1", "hours": "Mon-Thu 09:00-12:00", "min_size": 3, "max_size": 5},
    {"name": "B1 evening", "level": "B1", "hours": "Mon,Wed 17:30-20:00", "min_size": 2, "max_size": 5}
  ],
  "teachers": [
    {"name": "Frau Weber", "shifts": ["Mon-Fri 08:00-12:30"]},
    {"name": "Herr Kaya", "shifts": ["Mon-Thu 09:00-13:00", "Mon,Wed 17:00-21:00"], "levels": ["A1", "A2"]}
  ],
  "childcare": {
    "places": 3,
    "ratios": [
      {"min_age": 0, "max_age": 2, "children_per_caregiver": 3},
      {"min_age": 3, "max_age": 6, "children_per_caregiver": 8}
    ],
    "caregivers": [
      {"name": "Frau Lorenz", "hours": "Mon-Thu 08:30-12:30"}
    ]
  },
  "learners": [
    {"name": "Amina Haddad", "level": "A1", "hours": "Mon-Fri 08:30-12:30", "waiting_since": "2026-03-02", "children": [{"name": "Lina", "age": 1}, {"name": "Sami", "age": 4}]},
    {"name": "Dawit Tesfaye", "level": "A1", "hours": "Mon-Fri 08:00-16:30", "waiting_since": "2026-03-20"},
    {"name": "Olena Bondar", "level": "A2", "hours": "Mon-Fri 08:30-12:30; Mon-Fri 17:00-21:00", "waiting_since": "2026-04-11"},
    {"name": "Farid Rahimi", "level": "A1", "hours": "Mon-Fri 08:00-16:30", "waiting_since": "2026-05-05"},
    {"name": "Yusuf Demir", "level": "A2", "hours": "Mon-Fri 17:00-21:00", "waiting_since": "2026-05-18"},
    {"name": "Zahra Karimi", "level": "A1", "hours": "Mon-Fri 08:30-12:30", "waiting_since": "2026-06-01", "children": [{"name": "Nilo", "age": 3}]},
    {"name": "Iryna Melnyk", "level": "B1", "hours": "Mon-Fri 08:30-12:30", "waiting_since": "2026-06-15", "children": [{"name": "Taras", "age": 2}]},
    {"name": "Omar Saleh", "level": "B1", "hours": "Mon-Fri 08:30-12:30; Mon-Fri 17:00-21:00", "waiting_since": "2026-07-07"},
    {"name": "Hodan Warsame", "level": "A2", "hours": "Mon-Fri 08:30-12:30; Mon-Fri 17:00-21:00", "waiting_since": "2026-08-12"},
    {"name": "Karim Nasser", "level": "B1", "hours": "Mon-Fri 08:30-12:30; Mon-Fri 17:00-21:00", "waiting_since": "2026-09-01"},
    {"name": "Selam Berhe", "level": "A1", "hours": "Mon-Fri 08:00-16:30", "waiting_since": "2026-09-23"},
    {"name": "Rojin Aslan", "level": "A1", "hours": "Mon-Fri 12:30-17:00", "waiting_since": "2026-10-30"}
  ]
}
