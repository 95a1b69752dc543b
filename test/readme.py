#!/usr/bin/env python3
"""Follows README.md's five steps in the built program, with the samples that it shows."""
import pathlib
import re
import shutil
import textwrap

from driver import Planner

project = pathlib.Path(__file__).resolve().parent.parent
readme = (project / "README.md").read_text(encoding="utf-8")
samples = [textwrap.dedent(lines) for lines in re.findall(r"(?m)(?:^    \S.*\n)+", readme)]
_, request, next_request, given_back, terms, command = samples
trip = pathlib.Path("trip")
shutil.copytree(project / "example", trip)


def saved(name):
    return (trip / name).read_text(encoding="utf-8-sig")


def read_and_save(planner):
    planner.press("r", "Read the departures")
    planner.press("s", "Saved")


with Planner("trip") as planner:
    planner.press("", "X 3 short")
    planner.press("jjJ", "(-2)")
    planner.press("s", "Saved")
    assert saved("request.csv") == request, saved("request.csv")
    header = request.splitlines(keepends=True)[0]

    (trip / "sold-out.csv").write_text(request)
    read_and_save(planner)
    assert saved("request.csv") == header + next_request, saved("request.csv")
    assert given_back.replace(",-", ",") in saved("give-back.csv")

    (trip / "blocks.csv").write_text(saved("blocks.csv") + next_request + given_back)
    read_and_save(planner)
    assert saved("request.csv") == header, saved("request.csv")
    planner.quit()

(trip / "terms.csv").write_text(terms)
cost = re.search(r"the cost, which is ([\d,]+\.\d\d)", readme)[1]
with Planner(*command.split()[1:]) as planner:
    planner.press("", f"cost {cost}")
    planner.press("5", "wasted")
    planner.press("s", "deadlines.csv")
    planner.quit()
