#!/usr/bin/env python3
# Changes a stage in mid-season, among 500 crops that are each sold every week for a year and have
# all been sown. It then puts that crop off, and undoes that on Sowing.
import plans
from driver import opened, press

# No sale passes, even if the week ends while this runs.
orders = plans.weekly(plans.monday_in(2), [1_000_000 - week for week in range(52)])
stages = [plans.stage("Pot", 104)]
plans.write([plans.crop(f"Crop {number}", stages, orders, can_hold_weeks=1) for number in range(500)])

with opened(plans.PATH) as terminal:
    down, clear = b"\x1b[B", b"\x15"
    seconds = press(terminal, b"c" + down + b"\r\t" + clear + b"103\r", b"52 past sowings")
    print(f"the warning: {seconds:.2f} s")
    press(terminal, b"ow", b"already")
    seconds = press(terminal, b"su", b"Undid")
    print(f"the undo: {seconds:.2f} s")

saved = plans.saved_crops()[0]
assert (saved["stages"][0]["weeks"], saved["orders"]) == (103, orders)
