#!/usr/bin/env python3
# Puts off a crop that's sold every week until the calendar's last but one, which is about as many
# orders as can be put off. Another crop has to stay as it is.
import datetime

import plans
from driver import opened, press
from plans import WEEK, saved_crops

LAST = datetime.date(2099, 12, 28)


def sold_weekly(name, first, last):
    weeks = range((last - first) // WEEK + 1)
    orders = plans.weekly(first, [1_000_000 - week for week in weeks])
    early = plans.weekly(first, [1 + week % 8 for week in weeks])
    return plans.crop(name, [plans.stage("Pot", 4)], orders, can_hold_weeks=8, weeks_early=early)


# It starts far enough ahead that nothing is sown, whenever this is run.
first = plans.monday_in(20)
crops = [sold_weekly("Dill", first, LAST - WEEK), sold_weekly("Sage", first, LAST)]
plans.write(crops)

expected = [sold_weekly("Dill", first + WEEK, LAST), crops[1]]
count = len(crops[0]["orders"])
with opened(plans.PATH) as terminal:
    seconds = press(terminal, b"ow", b"already")
    print(f"{count} orders: {seconds:.2f} s")
    assert saved_crops() == expected
    press(terminal, b"w", b"calendar's")
    assert saved_crops() == expected
