#!/usr/bin/env python3
"""Times the built program on centers whose learners are free all day, and compete for childcare.
Those take the longest, since very many plans nearly tie."""
import json
import os
import random
import subprocess
import time

ALL_DAY = "Mon-Thu 08:00-17:00"
APART = [f"{days} {hours}" for hours in ("09:00-12:00", "13:00-16:00") for days in ("Mon,Wed", "Tue,Thu")]
FOUR_RATIOS = [(0, 0, 3), (1, 1, 4), (2, 2, 5), (3, 6, 10)]


def make_ratios(ratios):
    return [dict(min_age=low, max_age=high, children_per_caregiver=limit) for low, high, limit in ratios]


def make_center(seed, levels, per_level, learners, places, caregivers, percent_parents):
    """Returns the same center as the script in REVIEWS.md."""
    rng = random.Random(seed)
    levels = ["A1", "A2", "B1", "B2"][:levels]

    def make_learner(number):
        return {
            "name": f"L{number}",
            "level": rng.choice(levels),
            "hours": ALL_DAY,
            "urgent": rng.random() < 0.1,
            "waiting_since": f"2026-{rng.randint(1, 12):02}-{rng.randint(1, 28):02}",
            "children": [
                {"name": f"K{n}", "age": rng.randint(0, 6)}
                for n in range(rng.choice([1, 1, 2, 2, 3]) * (rng.randrange(100) < percent_parents))
            ],
        }

    return {
        "levels": levels,
        "classes": [
            dict(name=f"{level} {n}", level=level, hours=APART[n % 4], min_size=12, max_size=20)
            for level in levels
            for n in range(per_level)
        ],
        "teachers": [{"name": f"T{n}", "shifts": [ALL_DAY]} for n in range(6)],
        "childcare": {
            "places": places,
            "caregivers": [{"name": f"C{n}", "hours": ALL_DAY} for n in range(caregivers)],
            "ratios": make_ratios(FOUR_RATIOS),
        },
        "learners": [make_learner(n) for n in range(learners)],
    }


def summary(center, seconds):
    """Returns the plan's first line, or fails if it takes longer than this."""
    began = time.monotonic()
    output = subprocess.run(
        [os.environ["PROGRAM"], "-"],
        input=json.dumps(center), stdout=subprocess.PIPE, text=True, check=True, timeout=seconds,
    ).stdout
    first_line = output.splitlines()[0]
    print(f"{first_line} It took {time.monotonic() - began:.1f} s.")
    return first_line


def check_known_centers():
    ordinary = make_center(7, 4, 4, 160, 12, 2, 50)
    assert summary(ordinary, seconds=10) == "Classes open: 6 of 16. Learners placed: 90 of 160."
    for seed, placed in [(1, 78), (2, 80), (3, 63)]:
        one_level = make_center(seed, 1, 8, 100, 25, 3, 70)
        assert summary(one_level, seconds=60) == f"Classes open: 4 of 8. Learners placed: {placed} of 100."


check_known_centers()
