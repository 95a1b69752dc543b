#!/usr/bin/env python3
"""Works through a copy of example/ in the built program."""
import pathlib
import shutil

from driver import Planner

shutil.copytree(pathlib.Path(__file__).resolve().parent.parent / "example", "trip")

with Planner("trip") as planner:
    planner.press("", "Classic Italy")
    planner.quit()
