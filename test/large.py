#!/usr/bin/env python3
# Prints the jobs for 500 crops that are each sold every week for a year, with orders at both ends
# of the calendar too.
import datetime
import os
import subprocess

import plans

orders = plans.weekly(datetime.date(2027, 3, 1), range(100, 152))
orders.update({"2001-01-01": 1, "2099-12-28": 1_000_000})
stages = [plans.stage("Plug", 4, cells=128, loss=15), plans.stage("Pot", 4, bench="unheated")]
crops = [plans.crop(f"{hardiness} {number}", stages, orders, hardiness)
         for hardiness in ("hardy", "tender") for number in range(250)]
plans.write(crops, heated_area=1000, unheated_area=1000, frost_date="2027-05-08")

printed = subprocess.run([os.environ["PROGRAM"], plans.PATH, "--jobs"],
                         check=True, capture_output=True, text=True, timeout=60).stdout
for job in ("Sow", "Repot", "Ready"):
    assert printed.count(f"[ ] {job} ") == len(crops) * len(orders), job

# Tender crops go out from the Monday after the frost. The last are those for 30 August, the last sale
# within 120 days of it, which make room for the next batch on 9 August.
pages = [page for page in printed.split("\n\n") if "[ ] Outside tender" in page]
mondays = [datetime.datetime.strptime(page.splitlines()[0], "Week of Monday %d %b %Y").date()
           for page in pages]
assert (mondays[0], mondays[-1]) == (datetime.date(2027, 5, 10), datetime.date(2027, 8, 9)), mondays
