"""Makes up an atoll's records, from flooding levels and delays that are known."""
import math
import os
import random
from datetime import datetime, timedelta

START = datetime(2026, 2, 13)  # in UTC. The notes are in local time, 12 hours ahead.

# Each place's flooding level in millimeters, its delay in minutes, and whether waves reach it.
PLACES = {
    "Airstrip": (3020, 80, False),
    "Lagoon road": (3130, 0, False),
    "Ocean road": (3600, 0, True),
    "Taro pit": (2950, 150, False),
}

# Waves only reach these from within an arc, in degrees.
SHORES = {"East shore": (3600, 0, True), "West shore": (3600, 0, True)}
ARCS = {"East shore": (45, 135), "West shore": (225, 315)}


def wave(minute, hours, phase=0.0):
    return math.cos(2 * math.pi * minute / 60 / hours + phase)


def predicted(minute):
    return round(2000 + 690 * wave(minute, 12.4206, 0.1) + 290 * wave(minute, 12, -2.4)
                 + 25 * wave(minute, 23.9345))


def sea(minute):
    return predicted(minute) + round(70 * wave(minute, 173, 0.6) + 90 * wave(minute, 1931, -0.4))


def waves(minute):
    return round(1.4 + 0.2 * wave(minute, 53) + 2.4 * max(wave(minute, 431, -0.7), 0) ** 30, 1)


def direction(minute):
    """The swells come from the east and from the west in turn."""
    swell = round(minute / 60 / 431)
    return round((270 if swell % 2 else 90) + 20 * wave(minute, 97))


def faces(place, minute):
    first, last = ARCS.get(place, (0, 360))
    return first <= direction(minute) <= last


def is_wet(place, minute):
    level, delay, is_exposed = PLACES.get(place) or SHORES[place]
    is_reached = is_exposed and faces(place, minute)
    runup = 300 * waves(minute) if is_reached and waves(minute) >= 2.8 else 0
    return sea(minute - delay) + runup >= level


def stamp(minute):
    return f"{START + timedelta(minutes=minute):%Y-%m-%d %H:%M}"


def write(folder, days, step, visits, places=PLACES):
    """Writes a reading every `step` minutes, and about `visits` notes a day for each place."""
    rng = random.Random(1)
    end = days * 1440
    changes = [(at, rng.choice([-80, 120])) for at in range(4 * 1440 + 600, end, 180 * 1440)]

    def save(name, header, rows):
        with open(os.path.join(folder, name), "w") as file:
            file.write(header + "\n")
            file.writelines(row + "\n" for row in rows)

    def reading(minute):
        if 8 * 1440 + 900 <= minute % (90 * 1440) < 8 * 1440 + 1260:
            return ""
        return sea(minute) - sum(mm for at, mm in changes if at <= minute)

    def notes():
        for minute in range(0, end, 10):
            is_daylight = 6 * 60 <= (minute + 720) % 1440 < 20 * 60
            for place in places:
                wet = is_wet(place, minute)
                # People are likelier to look at high tide, and to write a flood down.
                interest = 3 if wet else 2 if predicted(minute - places[place][1]) > 2650 else 0.2
                if is_daylight and rng.random() < interest * visits / 84:
                    yield f"{stamp(minute + 720)},{place},{'wet' if wet else 'dry'}"

    os.makedirs(folder, exist_ok=True)
    minutes = range(0, end, step)
    save("gauge.csv", "time,level_mm", (f"{stamp(m)}Z,{reading(m)}" for m in minutes))
    save("predictions.csv", "time,level_mm", (f"{stamp(m)}Z,{predicted(m)}" for m in minutes))
    save("zero.csv", "time,raised_mm", (f"{stamp(at)}Z,{mm}" for at, mm in changes))
    save("waves.csv", "time,height_m,from_deg",
         (f"{stamp(m)}Z,{waves(m)},{direction(m)}" for m in range(0, end, 180)))
    save("notes.csv", "time,place,state", notes())
