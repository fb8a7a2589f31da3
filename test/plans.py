# Builds the plans that the scripts open, in the form that the program saves.
import datetime
import json

PATH = "plan.json"
WEEK = datetime.timedelta(weeks=1)


def monday_in(weeks):
    day = datetime.date.today() + WEEK * weeks
    return day - datetime.timedelta(days=day.weekday())


# Gives each value to a week, from that Monday on.
def weekly(first, values):
    return {str(first + WEEK * week): value for week, value in enumerate(values)}


def stage(name, weeks, cells=18, loss=5, bench="heated"):
    return {"name": name, "weeks": weeks, "cells_per_tray": cells, "tray_area": 1.6,
            "loss_percent": loss, "bench": bench}


def crop(name, stages, orders, hardiness="tender", **fields):
    return {"name": name, "hardiness": hardiness, "stages": stages, "orders": orders, **fields}


def write(crops, **greenhouse):
    with open(PATH, "w") as file:
        json.dump({"greenhouse": greenhouse, "crops": crops}, file)


def saved_crops():
    with open(PATH) as file:
        return json.load(file)["crops"]
