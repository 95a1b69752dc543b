#!/usr/bin/env python3
"""Works through a copy of example/ in the built program."""
import json
import pathlib
import shutil

from driver import Planner

shutil.copytree(pathlib.Path(__file__).resolve().parent.parent / "example", "trip")

with Planner("trip") as planner:
    planner.press("", "Classic Italy")
    planner.press("jjJ", "(-2)")
    planner.press("s", "Saved")
    planner.quit()

stops = json.loads(pathlib.Path("trip/tour.json").read_text())["stops"]
assert [stop["town"] for stop in stops[:4]] == ["Rome", "Assisi", "Siena", "Florence"], stops

# Only the last departure is still short: the one before it has 18 of the 22 rooms that night.
request = pathlib.Path("trip/request.csv").read_text(encoding="utf-8").splitlines()
assert request[1:] == ["Rome,Hotel Aurora,2027-07-05,1,10"], request

give_back = pathlib.Path("trip/give-back.csv").read_text(encoding="utf-8").splitlines()
assert give_back[1] == "Rome,Hotel Aurora,2027-05-01,3,4", give_back[1]
