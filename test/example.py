#!/usr/bin/env python3
"""Works through a copy of example/ in the built program."""
import datetime
import json
import pathlib
import shutil

from driver import Planner

shutil.copytree(pathlib.Path(__file__).resolve().parent.parent / "example", "trip")

with Planner("trip") as planner:
    planner.press("", "Classic Italy")
    planner.press("jjJ", "(-2)")
    planner.press("s", "Saved")
    planner.quit()

stops = json.loads(pathlib.Path("trip/tour.json").read_text())["stops"]
assert [stop["town"] for stop in stops[:4]] == ["Rome", "Assisi", "Siena", "Florence"], stops

# Only the last departure is still short: the one before it has 18 of the 22 rooms that night.
request = pathlib.Path("trip/request.csv").read_text(encoding="utf-8").splitlines()
assert request[1:] == ["Rome,Hotel Aurora,2027-07-05,1,10"], request

give_back = pathlib.Path("trip/give-back.csv").read_text(encoding="utf-8").splitlines()
assert give_back[1] == "Rome,Hotel Aurora,2027-05-01,3,4", give_back[1]

towns = json.loads(pathlib.Path("trip/tour.json").read_text())["towns"]
terms = [f"{town['name']},{hotel},2027-05-01,100,30" for town in towns for hotel in town["hotels"]]
pathlib.Path("trip/terms.csv").write_text("\n".join(["town,hotel,from,price,release_days"] + terms))

with Planner("trip", "--today", "2027-05-01") as planner:
    planner.press("", "today Sat 1 May 2027")
    planner.press("5", "wasted")
    planner.press("s", "Saved")
    planner.quit()

deadlines = pathlib.Path("trip/deadlines.csv").read_text(encoding="utf-8").splitlines()
assert deadlines[1] == "2027-05-01,Rome,Termini Inn,2027-05-31,6,18,10800.00,give back", deadlines[1]

# Without --today, it's the computer's local date. This zone has another date than UTC, and won't
# reach its midnight for an hour.
now = datetime.datetime.now(datetime.timezone.utc)
hours = 14 if now.hour >= 11 else -12
local = now + datetime.timedelta(hours=hours)
with Planner("trip", zone=f"ZZZ{-hours:+}") as planner:
    planner.press("", f"today {local:%a} {local.day} {local:%b %Y}")
