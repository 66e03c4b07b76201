#!/usr/bin/env python3
"""Runs the built program on ten years of readings, some of them wild, with and without --spike."""
import os
import subprocess
import sys

sys.dont_write_bytecode = True
import atoll

STEP = 10
LIMIT = 50  # Each change of the zero is larger than this.


def floods(*options):
    command = [os.environ["PROGRAM"], "wild", "--utc-offset", "+12:00", "--csv", "floods", *options]
    ran = subprocess.run(command, check=True, capture_output=True, text=True, timeout=120)
    return ran.stdout.splitlines(), ran.stderr.splitlines()


def write_gauge(levels):
    with open("wild/gauge.csv", "w") as file:
        file.write("time,level_mm\n")
        file.writelines(f"{time},{level}\n" for time, level in zip(times, levels))


def is_spike(i):
    before, level, after = (atoll.sea(k * STEP) + errors.get(k, 0) for k in (i - 1, i, i + 1))
    return not min(before, after) - LIMIT <= level <= max(before, after) + LIMIT


atoll.write("wild", days=3653, step=STEP, visits=1)
with open("wild/gauge.csv") as file:
    times, levels = zip(*(line.strip().split(",") for line in file.readlines()[1:]))

true = floods()
assert floods("--spike", str(LIMIT)) == true

rows = range(30 * 1440 // STEP, len(levels), 180 * 1440 // STEP + 7)
errors = {i: -1500 if number % 4 == 3 else 2500 for number, i in enumerate(rows)}
levels = [int(level) + errors[i] if i in errors else level for i, level in enumerate(levels)]
write_gauge(levels)
believed, _ = floods()
screened, remarks = floods("--spike", str(LIMIT))
print(len(errors), "wild readings add", len(believed) - len(true[0]), "floods, and with --spike",
      len(screened) - len(true[0]))
assert len(believed) > len(true[0]) == len(screened)

# Where the tide moves by more than the limit in one step, a wild reading takes a neighbor with it.
spikes = [k for i in errors for k in (i - 1, i, i + 1) if is_spike(k)]
assert set(errors) < set(spikes)
named = [f"water-rise: The gauge's reading of {levels[i]} at {atoll.stamp(i * STEP + 720)} "
         "was left out as a spike." for i in spikes]
assert [remark for remark in remarks if "spike" in remark] == named

write_gauge("" if i in spikes else level for i, level in enumerate(levels))
assert floods() == (screened, [remark for remark in remarks if remark not in named])
