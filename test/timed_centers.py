#!/usr/bin/env python3
"""Times the built program on centers whose learners are free all day, and compete for childcare.
Those take the longest, since very many plans nearly tie.

To try more random centers, pass how many of each kind.
"""
import json
import os
import random
import subprocess
import sys
import time

ALL_DAY = "Mon-Thu 08:00-17:00"
APART = [f"{days} {hours}" for hours in ("09:00-12:00", "13:00-16:00") for days in ("Mon,Wed", "Tue,Thu")]
OVERLAPPING = ["Mon-Thu 08:00-11:00", "Mon-Thu 10:00-13:00", "Mon,Wed 12:00-15:00", "Mon-Thu 14:00-17:00"]
THREE_RATIOS = [(0, 0, 3), (1, 2, 4), (3, 6, 8)]
FOUR_RATIOS = [(0, 0, 3), (1, 1, 4), (2, 2, 5), (3, 6, 10)]


def make_ratios(ratios):
    return [dict(min_age=low, max_age=high, children_per_caregiver=limit) for low, high, limit in ratios]


def make_center(seed, levels, per_level, learners, places, caregivers, percent_parents):
    """Returns a center with six shifts, in which everyone is free all day and a tenth are urgent."""
    rng = random.Random(seed)
    levels = ["A1", "A2", "B1", "B2"][:levels]

    def make_learner(number):
        return {
            "name": f"L{number}",
            "level": rng.choice(levels),
            "hours": ALL_DAY,
            "urgent": rng.random() < 0.1,
            "waiting_since": f"2026-{rng.randint(1, 12):02}-{rng.randint(1, 28):02}",
            "children": [
                {"name": f"K{n}", "age": rng.randint(0, 6)}
                for n in range(rng.choice([1, 1, 2, 2, 3]) * (rng.randrange(100) < percent_parents))
            ],
        }

    return {
        "levels": levels,
        "classes": [
            dict(name=f"{level} {n}", level=level, hours=APART[n % 4], min_size=12, max_size=20)
            for level in levels
            for n in range(per_level)
        ],
        "teachers": [{"name": f"T{n}", "shifts": [ALL_DAY]} for n in range(6)],
        "childcare": {
            "places": places,
            "caregivers": [{"name": f"C{n}", "hours": ALL_DAY} for n in range(caregivers)],
            "ratios": make_ratios(FOUR_RATIOS),
        },
        "learners": [make_learner(n) for n in range(learners)],
    }


def varied(center, seed):
    """Changes a center in some of the ways that a quick plan mustn't depend on."""
    rng = random.Random(-seed)
    times = rng.choice([APART, APART, OVERLAPPING])
    share_of_odd_sizes, share_busy = rng.choice([0, 0.2]), rng.choice([0, 0.02, 0.1])
    date_count = rng.choice([None, None, 3, 12])
    for number, each in enumerate(center["classes"]):
        each["hours"] = times[number % 4]
        if rng.random() < share_of_odd_sizes:
            each["min_size"], each["max_size"] = rng.choice([(8, 14), (10, 18), (12, 22)])

    for learner in center["learners"]:
        if rng.random() < share_busy:
            learner["hours"] = "; ".join(rng.sample(times, rng.randint(1, 3)))
        if date_count:
            learner["waiting_since"] = f"2026-01-{rng.randint(1, date_count):02}"

    center["childcare"]["ratios"] = make_ratios(rng.choice([THREE_RATIOS, FOUR_RATIOS, FOUR_RATIOS]))
    if rng.random() < 0.25:
        center["childcare"]["caregivers"][-1]["hours"] = "Mon-Thu 08:00-13:00"
    return center


def summary(center, seconds):
    """Returns the plan's first line, or fails if it takes longer than this."""
    began = time.monotonic()
    output = subprocess.run(
        [os.environ["PROGRAM"], "-"],
        input=json.dumps(center), stdout=subprocess.PIPE, text=True, check=True, timeout=seconds,
    ).stdout
    first_line = output.splitlines()[0]
    print(f"{first_line} It took {time.monotonic() - began:.1f} s.")
    return first_line


def check_known_centers():
    ordinary = make_center(7, 4, 4, 160, 12, 2, 50)
    assert summary(ordinary, seconds=10) == "Classes open: 6 of 16. Learners placed: 90 of 160."
    for seed, placed in [(1, 78), (2, 80), (3, 63)]:
        one_level = make_center(seed, 1, 8, 100, 25, 3, 70)
        assert summary(one_level, seconds=60) == f"Classes open: 4 of 8. Learners placed: {placed} of 100."


def check_random_centers(count):
    for seed in range(1, count + 1):
        rng = random.Random(seed)
        ordinary = make_center(seed, 4, 4, 160, 12, rng.randint(2, 3), rng.choice([33, 50, 70]))
        summary(varied(ordinary, seed), seconds=10)

        levels = rng.randint(1, 2)
        places, caregivers = rng.randint(20, 30), rng.randint(3, 4)
        small = make_center(seed, levels, 8 // levels, 100, places, caregivers, rng.choice([60, 70, 80]))
        summary(varied(small, seed), seconds=60)


check_known_centers()
check_random_centers(int(sys.argv[1]) if sys.argv[1:] else 25)
