#!/usr/bin/env python3
"""Runs the built program on a large made-up center, and checks what it prints against the input.

To try another size, pass the numbers of learners, classes, teachers and childcare places.
"""
import json
import os
import random
import re
import subprocess
import sys
import time

LEVELS = ["Alpha", "A1", "A2", "B1", "B2"]
DAYS = {"Mon-Fri": range(5), "Mon-Thu": range(4), "Mon,Wed": [0, 2], "Tue,Thu": [1, 3]}
PARTS_OF_DAY = [(8, 13), (13, 17), (17, 22)]
RATIOS = [(0, 0, 3), (1, 2, 4), (3, 6, 8)]


def hours_text(days, start, end):
    return f"{days} {start:02}:00-{end:02}:00"


def hour_set(text):
    """Returns the (day, hour) pairs in a text that's made of `hours_text`s."""
    return {
        (day, hour)
        for days, start, end in re.findall(r"(\S+) (\d\d):00-(\d\d):00", text)
        for day in DAYS[days]
        for hour in range(int(start), int(end))
    }


def make_center(learners, classes, teachers, places):
    rng = random.Random(1)

    def some_parts(days):
        return [hours_text(days, *part) for part in rng.sample(PARTS_OF_DAY, rng.choice([1, 1, 2]))]

    def make_class(number):
        start = rng.choice(PARTS_OF_DAY)[0] + rng.randrange(2)
        return {
            "name": f"class{number}",
            "level": rng.choice(LEVELS),
            "hours": hours_text(rng.choice(list(DAYS)), start, start + 3),
            "min_size": rng.randint(8, 14),
            "max_size": rng.randint(16, 25),
        }

    def make_learner(number):
        child_count = rng.choice([0, 0, 0, 0, 0, 0, 1, 1, 2, 3])
        return {
            "name": f"learner{number}",
            "level": rng.choice(LEVELS),
            "hours": "; ".join(some_parts(rng.choice(["Mon-Fri", *DAYS]))),
            "waiting_since": f"2026-{rng.randint(1, 12):02}-{rng.randint(1, 28):02}",
            "children": [{"name": f"child{n}", "age": rng.randrange(7)} for n in range(child_count)],
        }

    return {
        "levels": LEVELS,
        "classes": [make_class(n) for n in range(classes)],
        "teachers": [{"name": f"teacher{n}", "shifts": some_parts("Mon-Fri")} for n in range(teachers)],
        "childcare": {
            "places": places,
            "ratios": [
                {"min_age": low, "max_age": high, "children_per_caregiver": limit}
                for low, high, limit in RATIOS
            ],
            "caregivers": [
                {"name": f"caregiver{n}", "hours": hours_text("Mon-Fri", 8, rng.choice([13, 17]))}
                for n in range(places // 4)
            ],
        },
        "learners": [make_learner(n) for n in range(learners)],
    }


def check(center, output):
    classes = {each["name"]: each for each in center["classes"]}
    learners = {each["name"]: each for each in center["learners"]}
    class_lists, rest = output.split("CLASS LISTS\n")[1].split("CHILDCARE LISTS\n")
    waiting = re.findall(r"learner\d+", rest.split("STILL WAITING\n")[1])

    placed, children_by_hour = [], {}
    for block in class_lists.strip().split("\n\n"):
        opened = classes[block.split()[0]]
        names = re.findall(r"learner\d+", block)
        assert opened["min_size"] <= len(names) <= opened["max_size"], block
        placed += names
        for learner in map(learners.get, names):
            assert learner["level"] == opened["level"], learner
            assert hour_set(opened["hours"]) <= hour_set(learner["hours"]), learner
            for child in learner["children"]:
                assert re.search(rf"{child['name']} .* child of {learner['name']} ", rest), learner
                for hour in hour_set(opened["hours"]):
                    children_by_hour[hour] = children_by_hour.get(hour, 0) + 1

    assert sorted(placed + waiting) == sorted(learners)
    assert 0 < max(children_by_hour.values()) <= center["childcare"]["places"]


center = make_center(*([int(size) for size in sys.argv[1:]] or [1000, 100, 20, 16]))
began = time.monotonic()
output = subprocess.run(
    [os.environ["PROGRAM"], "-"], input=json.dumps(center), stdout=subprocess.PIPE, text=True, check=True
).stdout
print(f"{output.splitlines()[0]} It took {time.monotonic() - began:.1f} s.")
check(center, output)
