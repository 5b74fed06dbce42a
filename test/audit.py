#!/usr/bin/env python3
"""Runs the built program, $PROGRAM, on a very busy week, and audits what it writes.

The audit knows only the words in the playout list. It reads them as a viewer would hear them, and
checks each sentence against the schedule. Then it plans the week again, with a large library,
and once more with a pin in every gap.
"""
import csv
import hashlib
import os
import random
import re
import subprocess
import sys
from datetime import datetime, timedelta
from fractions import Fraction
from pathlib import Path

# The longest programme, in minutes. Pass 1 for a week with a gap in every minute on air.
LONGEST = int(sys.argv[1]) if len(sys.argv) > 1 else 12
MONDAY = datetime(2027, 12, 27)  # The week crosses into a new year.
DAY, HOUR = timedelta(days=1), timedelta(hours=1)
TITLES = [f"{a} {b}" for a in ("Tiny", "Moon", "Mud", "Zoë's") for b in ("Bear", "Farm", "Crabs")]
PACES = {"Maya": 165, "Tom": 137, "Ade": 150}
NUMBERS = """one two three four five six seven eight nine ten eleven twelve thirteen fourteen
    fifteen sixteen seventeen eighteen nineteen twenty""".split()


def is_time(words, moment):
    *amount, hour = words.replace("-", " ").replace(" o'clock", "").split()
    values = {"quarter": 15, "half": 30} | {word: n + 1 for n, word in enumerate(NUMBERS)}
    minutes = sum(values.get(word, 0) for word in amount) * (-1 if "to" in amount else 1)
    return (values[hour] * 60 + minutes - moment.hour * 60 - moment.minute) % 720 == 0


def is_first(feed, at):
    if at < MONDAY + 4 * HOUR:
        return False  # The feed may still be on from Sunday.
    midnight = at.replace(hour=0, minute=0)
    return at not in ends[feed] and not any(midnight < end < at for end in ends[feed])


class Viewer:
    """What someone who is watching one feed sees at a gap."""

    def __init__(self, feed, at):
        self.at = at
        self.previous = ends[feed].get(at)
        self.next, self.next_ends = starts[feed].get(at, (None, None))
        self.then = starts[feed].get(self.next_ends, (None,))[0]
        self.is_first = is_first(feed, at)
        self.today = by_date[feed].get(at.date(), [])
        self.tomorrow = by_date[feed].get(at.date() + DAY, [])
        self.opens, self.opener = min(self.tomorrow, default=(None, None))
        self.feed = feed
        self.is_listed = at < MONDAY + 7 * DAY  # After that, anything may be on.

    def is_last_before_bed(self):
        bedtime = self.at.replace(hour=19, minute=0)
        is_last = self.is_listed and not any(self.at < t < bedtime for t, _ in self.today)
        return self.next_ends <= bedtime and is_last


# Each has a part, words, conditions, a priority, and what makes those words true.
PHRASES = [
    ("hello", "Good morning.", "morning", "", lambda v: v.at.hour < 12),
    ("hello", "It's {day}.", "", "", lambda v, day: day == v.at.strftime("%A")),
    ("hello", "The time is {time}.", "", "", lambda v, time: is_time(time, v.at)),
    ("hello", "Happy weekend.", "weekend", "", lambda v: v.at.weekday() >= 5),
    ("hello", "Welcome to a new day.", "opening", "1", lambda v: v.next and v.is_first),
    ("hello", "Good afternoon.", "afternoon", "", lambda v: 12 <= v.at.hour < 18),
    ("hello", "Good evening.", "evening", "", lambda v: v.at.hour >= 18),
    ("hello", "Tea is ready.", "from 16:30; before 17:15", "",
     lambda v: "16:30" <= f"{v.at:%H:%M}" < "17:15"),
    ("recap", "That was {previous}.", "", "", lambda v, title: title == v.previous),
    ("recap", "More of that tomorrow.", "previous back tomorrow", "",
     lambda v: any(title == v.previous for _, title in v.tomorrow)),
    ("recap", "See {previous} tomorrow at {repeat time}.", "", "",
     lambda v, said, time: any(title == said and is_time(time, t) for t, title in v.tomorrow)),
    ("main", "Up next is {next}.", "", "", lambda v, title: title == v.next),
    ("main", "First {next} and then {then}.", "", "", lambda v, a, b: (a, b) == (v.next, v.then)),
    ("main", "Stay for {then} at {then time}.", "", "",
     lambda v, title, time: title == v.then and is_time(time, v.next_ends)),
    ("main", "Last one before bedtime.", "last before 19:00", "1", Viewer.is_last_before_bed),
    ("main", "That's all for today.", "closing", "",
     lambda v: v.is_listed and all(t < v.at for t, _ in v.today)),
    ("main", "We're back later.", "back later", "",
     lambda v: not v.next and any(t > v.at for t, _ in v.today)),
    ("goodbye", "This one is on tomorrow too.", "next back tomorrow", "",
     lambda v: any(title == v.next for _, title in v.tomorrow)),
    ("goodbye", "Tomorrow starts with {first tomorrow}.", "", "",
     lambda v, title: title == v.opener and is_first(v.feed, v.opens)),
    ("goodbye", "We open at {opening time}.", "", "",
     lambda v, time: is_time(time, v.opens) and is_first(v.feed, v.opens)),
    ("goodbye", "Enjoy yourselves.", "", "", lambda v: True),
]


def write(name, header, rows):
    with open(f"week/{name}.csv", "w", newline="", encoding="utf-8") as file:
        csv.writer(file).writerows([header.split(), *rows])


# The main feed is on air until 23:30, so the later one runs past midnight.
random.seed(1)
starts, ends, by_date = ({"main": {}, "plus1": {}} for _ in range(3))
show_rows, gap_rows, gaps = [], [], {}


def add_show(at, minutes):
    title, other = random.sample(TITLES, 2)
    if random.random() < 0.1:
        show_rows.append((at.date(), f"{at:%H:%M}", minutes, title, "main"))
        show_rows.append(((at + HOUR).date(), f"{at + HOUR:%H:%M}", minutes, other, "plus1"))
    else:
        show_rows.append((at.date(), f"{at:%H:%M}", minutes, title, ""))
        other = title
    for feed, start, name in ("main", at, title), ("plus1", at + HOUR, other):
        end = start + timedelta(minutes=minutes)
        starts[feed][start], ends[feed][end] = (name, end), name
        by_date[feed].setdefault(start.date(), []).append((start, name))


def add_gap(at):
    seconds, voice = f"{random.uniform(0, 12):.2f}", list(PACES)[at.hour // 8]
    gap_rows.append((at.date(), f"{at:%H:%M}", seconds, voice, ""))
    gaps["main", at] = gaps["plus1", at + HOUR] = (seconds, voice)


for day in range(7):
    for opens, closes in (1, 12), (12.5, 19), (19, 23.5):
        at, end = (MONDAY + day * DAY + hours * HOUR for hours in (opens, closes))
        while at < end:
            minutes = min(random.randint(1, LONGEST), (end - at).seconds // 60)
            add_show(at, minutes)
            add_gap(at)
            at += timedelta(minutes=minutes)
        if closes != 19:
            add_gap(at)

os.mkdir("week")
random.shuffle(show_rows)
random.shuffle(gap_rows)
write("schedule", "date time minutes programme feed", show_rows)
write("gaps", "date time seconds voice feed", gap_rows)
write("voices", "voice pace", PACES.items())
write("phrases", "part words when priority", [phrase[:4] for phrase in PHRASES])
run = subprocess.run([os.environ["PROGRAM"], "week", "out"], capture_output=True, text=True)
assert (run.returncode, run.stderr) == (1, ""), run

scripted = {}
for voice in PACES:
    script = Path(f"out/script-{voice.lower()}.txt").read_text(encoding="utf-8")
    for name, words in re.findall(r"^\d+\. (\S+)\n.*\n\n +(.*)$", script, re.M):
        assert name not in scripted, name
        scripted[name] = (voice, words)
assert len(set(scripted.values())) == len(scripted), "the same words are recorded twice"

patterns = [re.sub(r"\{.*?\}", "(.+)", phrase[1][:-1]) for phrase in PHRASES]
played, heard, unfilled = set(), set(), 0
with open("out/playout.csv", encoding="utf-8") as file:
    rows = list(csv.DictReader(file))
for row in rows:
    at = datetime.fromisoformat(f"{row['date']} {row['time']}")
    seconds, voice = gaps.pop((row["feed"], at))
    assert (row["gap"], row["voice"]) == (seconds, voice), row
    room = Fraction(seconds) * PACES[voice] / 60
    if row["recording"] == "UNFILLED":
        assert room < 2, row  # "Enjoy yourselves" is always true.
        unfilled += 1
        continue

    played.add(row["recording"])
    assert scripted[row["recording"]] == (voice, row["words"]), row
    assert len(re.split("[ -]", row["words"])) <= room, row
    assert Fraction(row["length"]) <= Fraction(seconds), row
    viewer = Viewer(row["feed"], at)
    for sentence in row["words"][:-1].split(". "):
        [(index, match)] = [(i, m) for i, p in enumerate(patterns) if (m := re.fullmatch(p, sentence))]
        assert PHRASES[index][4](viewer, *match.groups()), (sentence, row)
        heard.add(index)
    if viewer.next and room >= 4:
        assert ("bedtime" in row["words"]) == viewer.is_last_before_bed(), row
    if viewer.next and room >= 5:
        assert ("a new day" in row["words"]) == viewer.is_first, row

assert not gaps, "a gap isn't in the playout list"
assert played == set(scripted), "a recording is never played"
assert len(heard) == len(PHRASES), "a phrase is never used"
assert len(played) < len(rows) / 2, "few recordings are reused"
assert run.stdout.count("Unfilled:") == unfilled
print(run.stdout.splitlines()[0])

# Everything is recorded, and a tenth of the takes run very long. Years of others start as they do.
takes = {name: 60 if random.random() < 0.1 else 0.01 for name in scripted}
library = [(name, *scripted[name], takes[name]) for name in scripted]
for number, (voice, start) in enumerate(random.choices(list(scripted.values()), k=50_000)):
    words = f"{start} Episode {number}."
    digest = hashlib.sha256(f"{voice}\n{words}".encode()).hexdigest()
    library.append((f"{voice.lower()}-{digest[:12]}", voice, words, 5))
write("recorded", "recording voice words seconds", library)

command = [os.environ["PROGRAM"], "week", "again", "--keep", "out/playout.csv"]
run = subprocess.run(command, capture_output=True, text=True)
assert (run.returncode, run.stderr) == (1, ""), run
with open("again/playout.csv", encoding="utf-8") as file:
    for old, new in zip(rows, csv.DictReader(file), strict=True):
        assert takes.get(new["recording"]) != 60, new
        assert (new["recording"] != old["recording"]) == (takes.get(old["recording"]) == 60), new
with open("again/recorded.csv", encoding="utf-8-sig") as file:
    made = [row["recording"] for row in csv.DictReader(file) if row["seconds"]]
assert made == [row[0] for row in library], "a made recording is lost"
print(run.stdout.splitlines()[1])

# Every gap is pinned to any phrase. It says just that, truly and in time, or the producer is told.
pins, pinned_rows = {}, []
for row in gap_rows:
    at = datetime.fromisoformat(f"{row[0]} {row[1]}")
    pins["main", at] = pins["plus1", at + HOUR] = random.randrange(len(PHRASES))
    pinned_rows.append((*row, PHRASES[pins["main", at]][1]))
write("gaps", "date time seconds voice feed say", pinned_rows)

command = [os.environ["PROGRAM"], "week", "pinned", "--keep", "again/playout.csv"]
run = subprocess.run(command, capture_output=True, text=True)
assert (run.returncode, run.stderr) == (1, ""), run
dropped = set(re.findall(r"^Not pinned: \w+ (\S+) (\S+) on (\w+): ", run.stdout, re.M))
assert 0 < len(dropped) < len(pins), "no pin is dropped, or none holds"
with open("again/playout.csv", encoding="utf-8") as before:
    with open("pinned/playout.csv", encoding="utf-8") as after:
        pairs = list(zip(csv.DictReader(before), csv.DictReader(after), strict=True))
for old, new in pairs:
    if (new["date"], new["time"], new["feed"]) in dropped:
        assert new == old, (old, new)
        continue

    at = datetime.fromisoformat(f"{new['date']} {new['time']}")
    index = pins[new["feed"], at]
    match = re.fullmatch(patterns[index], new["words"][:-1])
    assert match and PHRASES[index][4](Viewer(new["feed"], at), *match.groups()), new
    assert Fraction(new["length"]) <= Fraction(new["gap"]), new
print(f"Pinned {len(pins) - len(dropped):,} of {len(pins):,} gaps.")
