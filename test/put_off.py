#!/usr/bin/env python3
# Puts off a crop that's sold every week until the calendar's last but one, which is about as many
# orders as can be put off. Another crop has to stay as it is.
import datetime
import json

from driver import opened, press

WEEK = datetime.timedelta(weeks=1)
LAST = datetime.date(2099, 12, 28)


def crop(name, first, last):
    mondays = [str(first + WEEK * week) for week in range((last - first) // WEEK + 1)]
    stage = {"name": "Pot", "weeks": 4, "cells_per_tray": 18, "tray_area": 1.6, "loss_percent": 5,
             "bench": "heated"}
    return {"name": name, "hardiness": "tender", "can_hold_weeks": 8, "stages": [stage],
            "orders": {monday: 1_000_000 - index for index, monday in enumerate(mondays)},
            "weeks_early": {monday: 1 + index % 8 for index, monday in enumerate(mondays)}}


def saved_crops():
    with open("plan.json") as file:
        return json.load(file)["crops"]


# It starts far enough ahead that nothing is sown, whenever this is run.
first = datetime.date.today() + WEEK * 20
first -= datetime.timedelta(days=first.weekday())
crops = [crop("Dill", first, LAST - WEEK), crop("Sage", first, LAST)]
with open("plan.json", "w") as file:
    json.dump({"crops": crops}, file)

expected = [crop("Dill", first + WEEK, LAST), crops[1]]
count = len(crops[0]["orders"])
with opened("plan.json") as terminal:
    seconds = press(terminal, b"ow", b"already")
    print(f"{count} orders: {seconds:.2f} s")
    assert saved_crops() == expected
    press(terminal, b"w", b"calendar's")
    assert saved_crops() == expected
