#!/usr/bin/env python3
# Changes a stage in mid-season, among 500 crops that are each sold every week for a year and have
# all been sown. It then puts that crop off, and undoes that on Sowing.
import datetime
import json

from driver import opened, press

WEEK = datetime.timedelta(weeks=1)

# No sale passes, even if the week ends while this runs.
first = datetime.date.today() + WEEK * 2
first -= datetime.timedelta(days=first.weekday())
orders = {str(first + WEEK * week): 1_000_000 - week for week in range(52)}
stage = {"name": "Pot", "weeks": 104, "cells_per_tray": 18, "tray_area": 1.6, "loss_percent": 5,
         "bench": "heated"}
crops = [{"name": f"Crop {number}", "hardiness": "tender", "can_hold_weeks": 1, "stages": [stage],
          "orders": orders} for number in range(500)]
with open("plan.json", "w") as file:
    json.dump({"crops": crops}, file)

with opened("plan.json") as terminal:
    down, clear = b"\x1b[B", b"\x15"
    seconds = press(terminal, b"c" + down + b"\r\t" + clear + b"103\r", b"52 past sowings")
    print(f"the warning: {seconds:.2f} s")
    press(terminal, b"ow", b"already")
    seconds = press(terminal, b"su", b"Undid")
    print(f"the undo: {seconds:.2f} s")

with open("plan.json") as file:
    saved = json.load(file)["crops"][0]
assert (saved["stages"][0]["weeks"], saved["orders"]) == (103, orders)
