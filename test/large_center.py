#!/usr/bin/env python3
"""Runs the built program on large made-up centers, and checks what it prints against the input.
It saves each plan, changes the center, and plans again with those seats promised.

To try another size, pass the numbers of learners, classes, teachers and childcare places, and
then the percentage of learners who are urgent, if any are.
"""
import json
import os
import random
import re
import subprocess
import sys
import tempfile
import time
from collections import Counter, defaultdict

LEVELS = ["Alpha", "A1", "A2", "B1", "B2"]
WEEK = ["Mon", "Tue", "Wed", "Thu", "Fri"]
DAYS = ["Mon-Fri", "Mon-Thu", "Mon,Wed", "Tue,Thu"]
PARTS_OF_DAY = [(8, 13), (13, 17), (17, 22)]
RATIOS = [(0, 0, 3), (1, 2, 4), (3, 6, 8)]


def hours_text(days, start, end):
    return f"{days} {start:02}:00-{end:02}:00"


def hour_set(text):
    """Returns the (day, hour) pairs in a text of whole hours, as it's entered or printed."""
    return {
        (day, hour)
        for days, start, end in re.findall(r"([A-Za-z,-]+) (\d\d):00-(\d\d):00", text)
        for run in days.split(",")
        for day in range(WEEK.index(run[:3]), WEEK.index(run[-3:]) + 1)
        for hour in range(int(start), int(end))
    }


def make_center(learners, classes, teachers, places):
    rng = random.Random(1)

    def some_parts(days):
        return [hours_text(days, *part) for part in rng.sample(PARTS_OF_DAY, rng.choice([1, 1, 2]))]

    def make_class(number):
        start = rng.choice(PARTS_OF_DAY)[0] + rng.randrange(2)
        return {
            "name": f"class{number}",
            "level": rng.choice(LEVELS),
            "hours": hours_text(rng.choice(DAYS), start, start + 3),
            "min_size": rng.randint(8, 14),
            "max_size": rng.randint(16, 25),
        }

    def make_learner(number):
        child_count = rng.choice([0, 0, 0, 0, 0, 0, 1, 1, 2, 3])
        return {
            "name": f"learner{number}",
            "level": rng.choice(LEVELS),
            "hours": "; ".join(some_parts(rng.choice(["Mon-Fri", *DAYS]))),
            "waiting_since": f"2026-{rng.randint(1, 12):02}-{rng.randint(1, 28):02}",
            "children": [{"name": f"child{n}", "age": rng.randrange(7)} for n in range(child_count)],
        }

    return {
        "levels": LEVELS,
        "classes": [make_class(n) for n in range(classes)],
        "teachers": [{"name": f"teacher{n}", "shifts": some_parts("Mon-Fri")} for n in range(teachers)],
        "childcare": {
            "places": places,
            "ratios": [
                {"min_age": low, "max_age": high, "children_per_caregiver": limit}
                for low, high, limit in RATIOS
            ],
            "caregivers": [
                {"name": f"caregiver{n}", "hours": hours_text("Mon-Fri", 8, rng.choice([13, 17]))}
                for n in range(places // 4)
            ],
        },
        "learners": [make_learner(n) for n in range(learners)],
    }


def by_name(items):
    return {each["name"]: each for each in items}


def group_limit(age):
    [limit] = [limit for low, high, limit in RATIOS if low <= age <= high]
    return limit


def check_classes(center, class_lists):
    """Returns who is placed, and the (hour, parent, child, age) that each child needs care for."""
    classes, learners, teachers = (by_name(center[key]) for key in ["classes", "learners", "teachers"])
    placed, needed, used_shifts = [], [], set()
    for block in class_lists.strip().split("\n\n"):
        opened = classes[block.split()[0]]
        hours = hour_set(opened["hours"])
        assert hour_set(block.splitlines()[0]) == hours, block

        teacher = re.search(r"teacher\d+", block)[0]
        [shift] = [each for each in teachers[teacher]["shifts"] if hours <= hour_set(each)]
        assert (teacher, shift) not in used_shifts, block
        used_shifts.add((teacher, shift))

        names = re.findall(r"learner\d+", block)
        assert opened["min_size"] <= len(names) <= opened["max_size"], block
        placed += names
        for learner in map(learners.get, names):
            assert learner["level"] == opened["level"], learner
            assert hours <= hour_set(learner["hours"]), learner
            for child in learner["children"]:
                needed += [(hour, learner["name"], child["name"], child["age"]) for hour in hours]

    return placed, needed


def check_childcare(childcare, care_lists):
    """Returns the (hour, parent, child, age) that each child has care for."""
    caregivers = by_name(childcare["caregivers"])
    given, listed_hours = [], set()
    for block in care_lists.strip().split("\n\n"):
        hours = hour_set(block.splitlines()[0])
        assert not hours & listed_hours, block
        listed_hours |= hours

        rows = re.findall(r"(child\d+) +age (\d+) +child of (\w+) +with (\w+)", block)
        assert 0 < len(rows) <= childcare["places"], block
        for child, age, parent, caregiver in rows:
            assert sum(row[3] == caregiver for row in rows) <= group_limit(int(age)), block
            assert hours <= hour_set(caregivers[caregiver]["hours"]), block
            given += [(hour, parent, child, int(age)) for hour in hours]

    return given


def seats_in(class_lists):
    return {
        name: block.split()[0]
        for block in class_lists.strip().split("\n\n")
        for name in re.findall(r"learner\d+", block)
    }


def check_moves(center, class_lists, closed_class):
    """Makes exactly the moves that a closed class names, and checks where everyone then is."""
    classes, learners = by_name(center["classes"]), by_name(center["learners"])
    seats = seats_in(class_lists)
    open_classes = set(seats.values())
    for names in re.findall(r"(?:Ready to join|Could move from another class): (.*)", closed_class):
        seats.update((name, closed_class.split()[0]) for name in names.split(", "))
    seats.update(re.findall(r"(learner\d+) to (class\d+)", closed_class))

    sizes = Counter(seats.values())
    for name in open_classes:
        assert classes[name]["min_size"] <= sizes[name] <= classes[name]["max_size"], closed_class

    limits_by_hour = defaultdict(list)
    for name, class_name in seats.items():
        learner, attended = learners[name], classes[class_name]
        hours = hour_set(attended["hours"])
        assert learner["level"] == attended["level"], closed_class
        assert hours <= hour_set(learner["hours"]), closed_class
        for hour in hours:
            limits_by_hour[hour] += [group_limit(child["age"]) for child in learner["children"]]

    for hour, limits in limits_by_hour.items():
        assert len(limits) <= center["childcare"]["places"], closed_class
        left = sorted(limits)
        for caregiver in center["childcare"]["caregivers"]:
            if left and hour in hour_set(caregiver["hours"]):
                left = left[left[0] :]
        assert not left, closed_class


def sections(output):
    return re.split(r"^[A-Z]{5}[A-Z ,]+\n", output, flags=re.M)[1:]


def check(center, output):
    class_lists, care_lists, closed, waiting = sections(output)[-4:]
    placed, needed = check_classes(center, class_lists)
    assert sorted(placed + re.findall(r"learner\d+", waiting)) == sorted(by_name(center["learners"]))
    assert sorted(check_childcare(center["childcare"], care_lists)) == sorted(needed)
    for closed_class in closed.strip().split("\n\n"):
        check_moves(center, class_lists, closed_class)

    marked = re.findall(r"(learner\d+) .*since \S+ \(urgent\)", class_lists + waiting)
    assert sorted(marked) == sorted(each["name"] for each in center["learners"] if each.get("urgent"))
    assert output.count("urgent") == len(marked)


def priority(learner):
    return not learner.get("urgent"), learner["waiting_since"]


def check_changes(center, promised, seats, output):
    expected = []
    for learner in sorted(center["learners"], key=priority):
        name = learner["name"]
        before, after = promised.get(name), seats.get(name)
        if before and after and before != after:
            expected.append(f"  {name}: moves from {before} to {after}")
        elif before and not after:
            expected.append(f"  {name}: loses the seat in {before}")
        elif after and not before:
            expected.append(f"  {name}: joins {after}")

    present = by_name(center["learners"])
    expected += [f"  {name}: has left {left}" for name, left in promised.items() if name not in present]
    assert sections(output)[0].rstrip().splitlines() == expected


def plan(center, save, *options):
    """Checks and returns the printed plan, and the seats that were saved."""
    nearest = str(len(center["classes"]))
    command = [os.environ["PROGRAM"], "--nearest", nearest, "--save", save, *options, "-"]
    began = time.monotonic()
    output = subprocess.run(
        command, input=json.dumps(center), stdout=subprocess.PIPE, text=True, check=True
    ).stdout
    print(f"{output.splitlines()[0]} It took {time.monotonic() - began:.1f} s.")
    check(center, output)

    with open(save) as file:
        seats = {seat["learner"]: seat["class"] for seat in json.load(file)}
    assert list(seats.items()) == list(seats_in(sections(output)[-4]).items())
    return output, seats


def run(learners, classes, teachers, places, percent_urgent=0):
    center = make_center(learners, classes, teachers, places)
    for learner in random.Random(2).sample(center["learners"], learners * percent_urgent // 100):
        learner["urgent"] = True

    with tempfile.TemporaryDirectory() as folder:
        first, second = os.path.join(folder, "first.json"), os.path.join(folder, "second.json")
        output, promised = plan(center, first)

        # Every tenth learner makes way for a new one, and a class and some childcare are lost.
        for learner in center["learners"][::10]:
            learner["name"] += "0000"
        center["classes"].remove(by_name(center["classes"])[min(promised.values())])
        center["childcare"]["places"] = places * 3 // 4
        later_output, seats = plan(center, second, "--keep", first)
        check_changes(center, promised, seats, later_output)

    return output


if sys.argv[1:]:
    run(*map(int, sys.argv[1:]))
else:
    for percent_urgent in [0, 5, 50, 100]:
        began = time.monotonic()
        run(200, 16, 6, 12, percent_urgent)  # The largest size that gets the best of all plans.
        assert time.monotonic() - began < 10
    assert "Other moves needed" in run(1000, 100, 20, 16)
    run(1000, 100, 20, 16, percent_urgent=20)
