#!/usr/bin/env python3
# Prints the jobs for 500 crops that are each sold every week for a year, with orders at both ends
# of the calendar too.
import datetime
import json
import os
import subprocess


def stage(name, weeks, cells, loss, bench):
    return {"name": name, "weeks": weeks, "cells_per_tray": cells, "tray_area": 1.6,
            "loss_percent": loss, "bench": bench}


first = datetime.date(2027, 3, 1)
orders = {str(first + datetime.timedelta(weeks=week)): 100 + week for week in range(52)}
orders.update({"2001-01-01": 1, "2099-12-28": 1_000_000})
stages = [stage("Plug", 4, 128, 15, "heated"), stage("Pot", 4, 18, 5, "unheated")]
crops = [{"name": f"{hardiness} {number}", "hardiness": hardiness, "stages": stages, "orders": orders}
         for hardiness in ("hardy", "tender") for number in range(250)]
greenhouse = {"heated_area": 1000, "unheated_area": 1000, "frost_date": "2027-05-08"}
with open("large.json", "w") as file:
    json.dump({"greenhouse": greenhouse, "crops": crops}, file)

printed = subprocess.run([os.environ["PROGRAM"], "large.json", "--jobs"],
                         check=True, capture_output=True, text=True, timeout=60).stdout
for job in ("Sow", "Repot", "Ready"):
    assert printed.count(f"[ ] {job} ") == len(crops) * len(orders), job

# Tender crops go out from the Monday after the frost. The last are those for 30 August, the last sale
# within 120 days of it, which make room for the next batch on 9 August.
pages = [page for page in printed.split("\n\n") if "[ ] Outside tender" in page]
mondays = [datetime.datetime.strptime(page.splitlines()[0], "Week of Monday %d %b %Y").date()
           for page in pages]
assert (mondays[0], mondays[-1]) == (datetime.date(2027, 5, 10), datetime.date(2027, 8, 9)), mondays
