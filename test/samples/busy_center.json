{
  "levels": ["A1", "A2", "B1"],
  "classes": [
    {"name": "A1 early", "level": "A1", "hours": "Mon-Tue 09:00-12:00", "min_size": 1, "max_size": 2},
    {"name": "A1 late", "level": "A1", "hours": "Fri 17:00-20:00", "min_size": 1, "max_size": 2},
    {"name": "A2 midday", "level": "A2", "hours": "Mon 11:00-13:00", "min_size": 1, "max_size": 3},
    {"name": "A2 late", "level": "A2", "hours": "Fri 17:00-20:00", "min_size": 3, "max_size": 4},
    {"name": "B1 late", "level": "B1", "hours": "Fri 17:00-20:00", "min_size": 3, "max_size": 4}
  ],
  "teachers": [
    {"name": "Frau Weber", "shifts": ["Mon-Tue 09:00-12:00", "Fri 17:00-20:00"], "levels": ["A1", "A2"]},
    {"name": "Herr Kaya", "shifts": ["Mon 11:00-13:00"]}
  ],
  "childcare": {
    "places": 3,
    "ratios": [
      {"min_age": 0, "max_age": 2, "children_per_caregiver": 2},
      {"min_age": 3, "max_age": 6, "children_per_caregiver": 4}
    ],
    "caregivers": [
      {"name": "Frau Lorenz", "hours": "Mon-Tue 09:00-12:00"},
      {"name": "Herr Brandt", "hours": "Mon 11:00-13:00"}
    ]
  },
  "learners": [
    {"name": "Amal", "level": "A1", "hours": "Mon-Tue 09:00-12:00", "waiting_since": "2026-01-01", "children": [{"name": "Sami", "age": 5}, {"name": "Lina", "age": 1}]},
    {"name": "Bilal", "level": "A1", "hours": "Mon-Fri 09:00-20:00", "waiting_since": "2026-01-02"},
    {"name": "Chaya", "level": "A2", "hours": "Mon 11:00-13:00", "waiting_since": "2026-01-03", "children": [{"name": "Sami", "age": 5}]},
    {"name": "Dara", "level": "A2", "hours": "Mon-Fri 09:00-20:00", "waiting_since": "2026-01-04", "children": [{"name": "Nilo", "age": 3}]},
    {"name": "Emre", "level": "A2", "hours": "Mon 11:00-13:00", "waiting_since": "2026-01-05", "children": [{"name": "Taras", "age": 9}]},
    {"name": "Farid", "level": "B1", "hours": "Fri 17:00-20:00", "waiting_since": "2026-01-06"},
    {"name": "Gul", "level": "B1", "hours": "Sat 09:00-12:00", "waiting_since": "2026-01-07"}
  ]
}
