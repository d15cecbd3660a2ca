{
  "levels": ["A1", "A2", "B1", "B2"],
  "classes": [
    {"name": "A1 early", "level": "A1", "hours": "Mon-Tue 09:00-12:00", "min_size": 1, "max_size": 2},
    {"name": "A1 late", "level": "A1", "hours": "Fri 17:00-20:00", "min_size": 1, "max_size": 2},
    {"name": "A2 midday", "level": "A2", "hours": "Mon 11:00-13:00", "min_size": 1, "max_size": 3},
    {"name": "A2 late", "level": "A2", "hours": "Fri 17:00-20:00", "min_size": 3, "max_size": 4},
    {"name": "B1 late", "level": "B1", "hours": "Fri 17:00-20:00", "min_size": 3, "max_size": 4},
    {"name": "B2 early", "level": "B2", "hours": "Wed 09:00-12:00", "min_size": 1, "max_size": 2},
    {"name": "B2 late", "level": "B2", "hours": "Wed 17:00-20:00", "min_size": 1, "max_size": 2},
    {"name": "B2 weekend", "level": "B2", "hours": "Sat 09:00-12:00", "min_size": 1, "max_size": 2}
  ],
  "teachers": [
    {"name": "Frau Weber", "shifts": ["Mon-Tue 09:00-12:00", "Fri 17:00-20:00"], "levels": ["A1", "A2"]},
    {"name": "Herr Kaya", "shifts": ["Mon 11:00-13:00"]},
    {"name": "Frau Novak", "shifts": ["Wed 09:00-12:00", "Wed 17:00-20:00"]}
  ],
  "childcare": {
    "places": 3,
    "ratios": [
      {"min_age": 0, "max_age": 2, "children_per_caregiver": 2},
      {"min_age": 3, "max_age": 6, "children_per_caregiver": 4}
    ],
    "caregivers": [
      {"name": "Frau Lorenz", "hours": "Mon-Tue 09:00-12:00"},
      {"name": "Herr Brandt", "hours": "Mon 11:00-13:00"}
    ]
  },
  "learners": [
    {"name": "Amal", "level": "A1", "hours": "Mon-Tue 09:00-12:00", "waiting_since": "2026-01-01", "children": [{"name": "Sami", "age": 5}, {"name": "Lina", "age": 1}]},
    {"name": "Bilal", "level": "A1", "hours": "Mon-Fri 09:00-20:00", "waiting_since": "2026-01-02"},
    {"name": "Chaya", "level": "A2", "hours": "Mon 11:00-13:00", "waiting_since": "2026-01-03", "children": [{"name": "Sami", "age": 5}]},
    {"name": "Dara", "level": "A2", "hours": "Mon-Fri 09:00-20:00", "waiting_since": "2026-01-04", "children": [{"name": "Nilo", "age": 3}]},
    {"name": "Emre", "level": "A2", "hours": "Mon 11:00-13:00", "waiting_since": "2026-01-05", "children": [{"name": "Taras", "age": 9}]},
    {"name": "Farid", "level": "B1", "hours": "Fri 17:00-20:00", "waiting_since": "2026-01-06"},
    {"name": "Gul", "level": "B1", "hours": "Sat 09:00-12:00", "waiting_since": "2026-01-07"},
    {"name": "Hana", "level": "B2", "hours": "Wed 09:00-20:00", "waiting_since": "2026-01-08"},
    {"name": "Idris", "level": "B2", "hours": "Wed 09:00-12:00", "waiting_since": "2026-01-09"},
    {"name": "Jamal", "level": "B2", "hours": "Wed 09:00-12:00", "waiting_since": "2026-01-10"},
    {"name": "Kira", "level": "B2", "hours": "Wed 09:00-12:00", "waiting_since": "2026-01-11", "children": [{"name": "Oles", "age": 4}]},
    {"name": "Lev", "level": "B2", "hours": "Sat 09:00-12:00", "waiting_since": "2026-01-12"}
  ]
}
