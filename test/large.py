#!/usr/bin/env python3
"""Rearranges and saves a season far larger than the spec's twenty departures: one every day for a
year, with 40 stops and 8 hotels in each town. Then it acts on the lists, and reads the blocks again.
Then it starts again with terms that change every week. Last, the hotels turn each request down.
"""
import datetime
import json
import pathlib
import random
import time

from driver import Planner

STOPS, HOTELS, DEPARTURES = 40, 8, 365

rng = random.Random(1)
folder = pathlib.Path("large")
folder.mkdir()


def date(day):
    return datetime.date(2027, 1, 1) + datetime.timedelta(day)


def lines_of(name):
    return (folder / name).read_text(encoding="utf-8").splitlines()[1:]


towns = [f"Town {n}" for n in range(STOPS)]
hotels = [f"Hotel {n}" for n in range(HOTELS)]
tour = {
    "name": "Marathon",
    "stops": [{"town": town, "nights": rng.randint(2, 4)} for town in towns],
    "towns": [{"name": town, "hotels": hotels} for town in towns],
}
departures = [f"{date(day)},{rng.randint(10, 25)}" for day in range(DEPARTURES)]
blocks = ["town,hotel,first_night,nights,rooms"] + [
    f"{town},{hotel},{date(day)},7,{rng.randint(0, 22)}"
    for town in towns
    for hotel in hotels
    for day in range(0, DEPARTURES + 4 * STOPS, 7)
]
(folder / "tour.json").write_text(json.dumps(tour))
(folder / "departures.csv").write_text("\n".join(["date,rooms"] + departures))
(folder / "blocks.csv").write_text("\n".join(blocks))
contracted = list(blocks)


def timed(planner, keys, expected):
    start = time.monotonic()
    planner.press(keys, expected)
    print(f"{keys!r} took {time.monotonic() - start:.2f} s")


with Planner("large") as planner:
    timed(planner, "", "Marathon")
    timed(planner, "J", "*")
    timed(planner, "4", "Rooms to give back")
    timed(planner, "s", "Saved")
    assert lines_of("request.csv")

    blocks += lines_of("request.csv")
    blocks += [",-".join(line.rsplit(",", 1)) for line in lines_of("give-back.csv")]
    (folder / "blocks.csv").write_text("\n".join(blocks))
    timed(planner, "r", "Read the departures")
    timed(planner, "2", "Every group has a hotel")
    timed(planner, "s", "Saved")
    assert not lines_of("request.csv")

    # Nothing is held now, so this is the longest list that a save has to look through for notes.
    timed(planner, "4", "Rooms to give back")
    timed(planner, "s", "Saved")
    with (folder / "give-back.csv").open("a") as give_back:
        give_back.write("phone first")
    timed(planner, "s", "Overwrite")
    timed(planner, "y", "Saved")
    planner.quit()

terms = ["town,hotel,from,price,release_days"] + [
    f"{town},{hotel},{date(day)},{rng.randint(5000, 20000) / 100:.2f},{rng.randint(0, 60)}"
    for town in towns
    for hotel in hotels
    for day in range(3, DEPARTURES + 4 * STOPS, 7)
]
(folder / "terms.csv").write_text("\n".join(terms))
(folder / "blocks.csv").write_text("\n".join(contracted))

with Planner("large", "--today", "2027-01-01") as planner:
    timed(planner, "", "cost")
    timed(planner, "J", "(")
    timed(planner, "5", "wasted")
    timed(planner, "\x1b[F", "2028-")
    timed(planner, "s", "Saved")
    timed(planner, "r", "and the terms")
    timed(planner, "s", "Saved")
    planner.quit()

deadlines = [line.split(",") for line in lines_of("deadlines.csv")]
print(len(deadlines), "deadlines")
assert "2027-01-01" <= deadlines[0][0] and deadlines == sorted(deadlines, key=lambda line: line[0])
give_back = [line.split(",") for line in lines_of("give-back.csv")]
assert sum(int(line[4]) * int(line[5]) for line in deadlines if line[7] == "give back") == sum(
    int(line[3]) * int(line[4]) for line in give_back
)

# Three requests in a row are added to sold-out.csv. Then every hotel gets a line for each night,
# which leaves the groups to choose as they did at first.
first_request = lines_of("request.csv")
sold_out = ["town,hotel,first_night,nights,rooms"]
every_night = [
    f"{town},{hotel},{date(day)},1,0"
    for town in towns
    for hotel in hotels
    for day in range(DEPARTURES + 4 * STOPS)
]
with Planner("large", "--today", "2027-01-01") as planner:
    planner.press("", "cost")
    for is_last in [False, False, False, True]:
        sold_out += every_night if is_last else lines_of("request.csv")
        (folder / "sold-out.csv").write_text("\n".join(sold_out))
        print(len(sold_out) - 1, "lines are sold out")
        timed(planner, "r", "sold-out.csv")
        timed(planner, "s", "Saved")
        assert (lines_of("request.csv") == first_request) == is_last
        assert [line.split(",") for line in lines_of("give-back.csv")] == give_back
        assert [line.split(",") for line in lines_of("deadlines.csv")] == deadlines

    timed(planner, "J", "*")
    timed(planner, "3", "Rooms to request")

# A year later, much of that request is past too. Only a new screen is sure to be drawn whole.
for warning in ["sold out, with nowhere else to ask", "of the request are past"]:
    with Planner("large", "--today", "2028-01-01") as planner:
        timed(planner, "", warning)
