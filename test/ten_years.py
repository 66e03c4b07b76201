#!/usr/bin/env python3
"""Runs the built program on ten years of readings, and compares what it finds with the truth."""
import csv
import os
import re
import subprocess
import sys
from datetime import datetime, timedelta

sys.dont_write_bytecode = True
import atoll


def run(*options):
    command = [os.environ["PROGRAM"], "records", "--utc-offset", "+12:00", *options]
    return subprocess.run(command, check=True, capture_output=True, text=True, timeout=120).stdout


atoll.write("records", days=3653, step=10, visits=1)

report = run()
for place, (level, delay, is_exposed) in atoll.PLACES.items():
    row = re.search(rf"^  {place} +(\S+) +(\S+) +(\d+)h(\d+)", report, re.MULTILINE)
    print(row[0])
    assert abs(int(row[3]) * 60 + int(row[4]) - delay) <= 15, place
    assert row[1] == "-" if is_exposed else level <= int(row[1]) <= level + 25, place

floods = list(csv.DictReader(run("--csv", "floods").splitlines()))
for flood in floods:
    if flood["gauge"] != "complete":
        continue

    local = datetime.fromisoformat(flood["peak_time"]).replace(tzinfo=None)
    minute = (local - atoll.START) // timedelta(minutes=1) - 720
    _, delay, is_exposed = atoll.PLACES[flood["place"]]
    assert int(flood["predicted_mm"]) + int(flood["rise_mm"]) == int(flood["measured_mm"]), flood
    assert int(flood["measured_mm"]) == atoll.sea(minute), flood
    assert flood["cause"].startswith("waves") == is_exposed, flood
    if not is_exposed:
        assert atoll.is_wet(flood["place"], minute + delay), flood

for place in atoll.PLACES:
    kinds = {flood["flood"] for flood in floods if flood["place"] == place}
    assert kinds == {"seen", "likely"}, place
