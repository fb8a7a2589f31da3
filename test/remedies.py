#!/usr/bin/env python3
# Times the list of remedies for 400 batches that are all on the benches in the week that's short.
# Each can hold 8 weeks, so there are 3,600 tries.
import datetime
import json

from driver import opened, press

FIRST_SALE = datetime.date(2090, 1, 2)


def write_plan(stage_count, stage_weeks):
    stages = [{"name": f"Stage {number}", "weeks": stage_weeks, "cells_per_tray": 128 - number,
               "tray_area": 1.6, "loss_percent": 5,
               "bench": "heated" if number < stage_count // 2 else "unheated"}
              for number in range(stage_count)]
    crops = [{"name": f"Crop {number}", "hardiness": "tender", "can_hold_weeks": 8, "stages": stages,
              "orders": {str(FIRST_SALE + datetime.timedelta(weeks=week)): 1_000_000 - number
                         for week in range(4)}}
             for number in range(100)]
    with open("plan.json", "w") as file:
        json.dump({"greenhouse": {"heated_area": 5_000_000, "unheated_area": 1000}, "crops": crops}, file)


# The second plan's crops take eight years.
for stage_count, stage_weeks in ((2, 6), (8, 52)):
    write_plan(stage_count, stage_weeks)
    with opened("plan.json") as terminal:
        end, up = b"\x1b[F", b"\x1b[A"
        seconds = press(terminal, end + up * 4 + b"m", b"leaves")
        print(f"{stage_count} stages of {stage_weeks} weeks: {seconds:.2f} s")
        assert seconds < 2, seconds
        press(terminal, b"\r", b"Outside")

    with open("plan.json") as file:
        assert sum(len(crop["orders"]) for crop in json.load(file)["crops"]) == 399
