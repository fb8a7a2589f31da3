#!/usr/bin/env python3
# Times the list of remedies for 400 batches that are all on the benches in the week that's short.
# Each can hold 8 weeks, so there are 3,600 tries.
import datetime

import plans
from driver import opened, press

FIRST_SALE = datetime.date(2090, 1, 2)


def write_plan(stage_count, stage_weeks):
    stages = [plans.stage(f"Stage {number}", stage_weeks, cells=128 - number,
                          bench="heated" if number < stage_count // 2 else "unheated")
              for number in range(stage_count)]
    crops = [plans.crop(f"Crop {number}", stages, plans.weekly(FIRST_SALE, [1_000_000 - number] * 4),
                        can_hold_weeks=8)
             for number in range(100)]
    plans.write(crops, heated_area=5_000_000, unheated_area=1000)


# The second plan's crops take eight years.
for stage_count, stage_weeks in ((2, 6), (8, 52)):
    write_plan(stage_count, stage_weeks)
    with opened(plans.PATH) as terminal:
        end, up = b"\x1b[F", b"\x1b[A"
        seconds = press(terminal, end + up * 4 + b"m", b"leaves")
        print(f"{stage_count} stages of {stage_weeks} weeks: {seconds:.2f} s")
        assert seconds < 2, seconds
        press(terminal, b"\r", b"Outside")

    assert sum(len(crop["orders"]) for crop in plans.saved_crops()) == 399
