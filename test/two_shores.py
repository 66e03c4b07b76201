#!/usr/bin/env python3
"""Runs the built program on two years at two shores, each of which only half of the swells reach."""
import csv
import os
import subprocess
import sys
from datetime import datetime, timedelta

sys.dont_write_bytecode = True
import atoll


def floods(*options):
    command = [os.environ["PROGRAM"], "shores", "--utc-offset", "+12:00", "--csv", "floods", *options]
    ran = subprocess.run(command, check=True, capture_output=True, text=True, timeout=120)
    return list(csv.DictReader(ran.stdout.splitlines()))


def is_sheltered(flood):
    local = datetime.fromisoformat(flood["high_tide"]).replace(tzinfo=None)
    return not atoll.faces(flood["place"], (local - atoll.START) // timedelta(minutes=1) - 720)


def seen(found):
    return [(flood["place"], flood["high_tide"]) for flood in found if flood["flood"] == "seen"]


atoll.write("shores", days=730, step=10, visits=0.2, places=atoll.SHORES)
with open("places.csv", "w") as file:
    file.write("place,open_from_deg,open_to_deg,high_waves_m,floods_at_mm\n")
    file.writelines(f"{place},{first},{last},,\n" for place, (first, last) in atoll.ARCS.items())

plain, with_arcs = floods(), floods("--places", "places.csv")
for found in (plain, with_arcs):
    print(sum(map(is_sheltered, found)), "of", len(found), "floods are on a sheltered shore")

assert any(map(is_sheltered, plain))
assert not any(map(is_sheltered, with_arcs))
assert seen(with_arcs) == seen(plain)
for place in atoll.SHORES:
    kinds = {flood["flood"] for flood in with_arcs if flood["place"] == place}
    assert kinds == {"seen", "likely"}, place
