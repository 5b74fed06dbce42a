#!/usr/bin/env python3
"""Runs the built program, $PROGRAM, on a very busy week, and audits what it writes.

The audit knows only the words in the playout list. It reads them as a viewer would hear them, and
checks each sentence against the schedule. It makes three checks, each on a plan of its own: see
`main`, at the end.
"""
import csv
import hashlib
import os
import random
import re
import subprocess
import sys
from collections import namedtuple
from datetime import datetime, timedelta
from fractions import Fraction
from pathlib import Path

# The longest programme, in minutes. Pass 1 for a week with a gap in every minute on air.
LONGEST = int(sys.argv[1]) if len(sys.argv) > 1 else 12
MONDAY = datetime(2027, 12, 27)  # The week crosses into a new year.
DAY, HOUR = timedelta(days=1), timedelta(hours=1)
TITLES = [f"{a} {b}" for a in ("Tiny", "Moon", "Mud", "Zoë's") for b in ("Bear", "Farm", "Crabs")]
PACES = {"Maya": 165, "Tom": 137, "Ade": 150}
NUMBERS = """one two three four five six seven eight nine ten eleven twelve thirteen fourteen
    fifteen sixteen seventeen eighteen nineteen twenty""".split()


def is_time(words, moment):
    *amount, hour = words.replace("-", " ").replace(" o'clock", "").split()
    values = {"quarter": 15, "half": 30} | {word: n + 1 for n, word in enumerate(NUMBERS)}
    minutes = sum(values.get(word, 0) for word in amount) * (-1 if "to" in amount else 1)
    return (values[hour] * 60 + minutes - moment.hour * 60 - moment.minute) % 720 == 0


class Channel:
    """A very busy week. The main feed closes at 23:30, so the later one runs past midnight."""

    def __init__(self):
        self.starts, self.ends, self.by_date = ({"main": {}, "plus1": {}} for _ in range(3))
        self.gaps = {}  # the seconds and voice, by feed and time
        self.show_rows, self.gap_rows = [], []
        for day in range(7):
            for opens, closes in (1, 12), (12.5, 19), (19, 23.5):
                at, end = (MONDAY + day * DAY + hours * HOUR for hours in (opens, closes))
                while at < end:
                    minutes = min(random.randint(1, LONGEST), (end - at).seconds // 60)
                    self.add_show(at, minutes)
                    self.add_gap(at)
                    at += timedelta(minutes=minutes)
                if closes != 19:
                    self.add_gap(at)
        random.shuffle(self.show_rows)
        random.shuffle(self.gap_rows)

    def add_show(self, at, minutes):
        title, other = random.sample(TITLES, 2)
        later = at + HOUR
        if random.random() < 0.1:
            self.show_rows.append((at.date(), f"{at:%H:%M}", minutes, title, "main"))
            self.show_rows.append((later.date(), f"{later:%H:%M}", minutes, other, "plus1"))
        else:
            self.show_rows.append((at.date(), f"{at:%H:%M}", minutes, title, ""))
            other = title
        for feed, start, name in ("main", at, title), ("plus1", later, other):
            end = start + timedelta(minutes=minutes)
            self.starts[feed][start], self.ends[feed][end] = (name, end), name
            self.by_date[feed].setdefault(start.date(), []).append((start, name))

    def add_gap(self, at):
        seconds, voice = f"{random.uniform(0, 12):.2f}", list(PACES)[at.hour // 8]
        self.gap_rows.append((at.date(), f"{at:%H:%M}", seconds, voice, ""))
        self.gaps["main", at] = self.gaps["plus1", at + HOUR] = (seconds, voice)


class Viewer:
    """What someone who is watching one feed sees at a gap."""

    def __init__(self, channel, feed, at):
        starts, by_date = channel.starts[feed], channel.by_date[feed]
        self.at, self.ends = at, channel.ends[feed]
        self.previous = self.ends.get(at)
        self.next, self.next_ends = starts.get(at, (None, None))
        self.then = starts.get(self.next_ends, (None,))[0]
        self.is_first = self.is_opening(at)
        self.today = by_date.get(at.date(), [])
        self.tomorrow = by_date.get(at.date() + DAY, [])
        self.opens, self.opener = min(self.tomorrow, default=(None, None))
        self.is_listed = at < MONDAY + 7 * DAY  # After that, anything may be on.

    def is_opening(self, at):
        if at < MONDAY + 4 * HOUR:
            return False  # The feed may still be on from Sunday.
        midnight = at.replace(hour=0, minute=0)
        return at not in self.ends and not any(midnight < end < at for end in self.ends)

    def is_last_before_bed(self):
        bedtime = self.at.replace(hour=19, minute=0)
        is_last = self.is_listed and not any(self.at < t < bedtime for t, _ in self.today)
        return self.next_ends <= bedtime and is_last


# Each has a part, words, conditions, a priority, and what makes those words true.
PHRASES = [
    ("hello", "Good morning.", "morning", "", lambda v: v.at.hour < 12),
    ("hello", "It's {day}.", "", "", lambda v, day: day == v.at.strftime("%A")),
    ("hello", "The time is {time}.", "", "", lambda v, time: is_time(time, v.at)),
    ("hello", "Happy weekend.", "weekend", "", lambda v: v.at.weekday() >= 5),
    ("hello", "Welcome to a new day.", "opening", "1", lambda v: v.next and v.is_first),
    ("hello", "Good afternoon.", "afternoon", "", lambda v: 12 <= v.at.hour < 18),
    ("hello", "Good evening.", "evening", "", lambda v: v.at.hour >= 18),
    ("hello", "Tea is ready.", "from 16:30; before 17:15", "",
     lambda v: "16:30" <= f"{v.at:%H:%M}" < "17:15"),
    ("recap", "That was {previous}.", "", "", lambda v, title: title == v.previous),
    ("recap", "More of that tomorrow.", "previous back tomorrow", "",
     lambda v: any(title == v.previous for _, title in v.tomorrow)),
    ("recap", "See {previous} tomorrow at {repeat time}.", "", "",
     lambda v, said, time: any(title == said and is_time(time, t) for t, title in v.tomorrow)),
    ("main", "Up next is {next}.", "", "", lambda v, title: title == v.next),
    ("main", "First {next} and then {then}.", "", "", lambda v, a, b: (a, b) == (v.next, v.then)),
    ("main", "Stay for {then} at {then time}.", "", "",
     lambda v, title, time: title == v.then and is_time(time, v.next_ends)),
    ("main", "Last one before bedtime.", "last before 19:00", "1", Viewer.is_last_before_bed),
    ("main", "That's all for today.", "closing", "",
     lambda v: v.is_listed and all(t < v.at for t, _ in v.today)),
    ("main", "We're back later.", "back later", "",
     lambda v: not v.next and any(t > v.at for t, _ in v.today)),
    ("goodbye", "This one is on tomorrow too.", "next back tomorrow", "",
     lambda v: any(title == v.next for _, title in v.tomorrow)),
    ("goodbye", "Tomorrow starts with {first tomorrow}.", "", "",
     lambda v, title: title == v.opener and v.is_opening(v.opens)),
    ("goodbye", "We open at {opening time}.", "", "",
     lambda v, time: is_time(time, v.opens) and v.is_opening(v.opens)),
    ("goodbye", "Enjoy yourselves.", "", "", lambda v: True),
]
PATTERNS = [re.sub(r"\{.*?\}", "(.+)", phrase[1][:-1]) for phrase in PHRASES]

# The folder that a run wrote, what it printed, and the rows of its playout list.
Plan = namedtuple("Plan", "folder summary rows")


def write(name, header, rows):
    with open(f"week/{name}.csv", "w", newline="", encoding="utf-8") as file:
        csv.writer(file).writerows([header.split(), *rows])


def read(path, encoding="utf-8"):
    with open(path, encoding=encoding) as file:
        return list(csv.DictReader(file))


def plan_week(folder, keep=None):
    """Runs the program. Some gaps are too short for anything, so it always exits with 1."""
    options = ["--keep", f"{keep.folder}/playout.csv"] if keep else []
    command = [os.environ["PROGRAM"], "week", folder, *options]
    run = subprocess.run(command, capture_output=True, text=True)
    assert (run.returncode, run.stderr) == (1, ""), run
    return Plan(folder, run.stdout, read(f"{folder}/playout.csv"))


def place_of(row):
    return row["feed"], datetime.fromisoformat(f"{row['date']} {row['time']}")


def read_scripts(plan):
    """Returns the voice and words of each scripted recording, by its name."""
    scripted = {}
    for voice in PACES:
        script = Path(f"{plan.folder}/script-{voice.lower()}.txt").read_text(encoding="utf-8")
        for name, words in re.findall(r"^\d+\. (\S+)\n.*\n\n +(.*)$", script, re.M):
            assert name not in scripted, name
            scripted[name] = (voice, words)
    assert len(set(scripted.values())) == len(scripted), "the same words are recorded twice"
    return scripted


def listen(row, viewer):
    """Checks that each of a link's sentences is true, and returns their places in PHRASES."""
    heard = set()
    for sentence in row["words"][:-1].split(". "):
        matches = [(i, re.fullmatch(pattern, sentence)) for i, pattern in enumerate(PATTERNS)]
        [(index, match)] = [(i, match) for i, match in matches if match]
        assert PHRASES[index][4](viewer, *match.groups()), (sentence, row)
        heard.add(index)
    return heard


def check_every_sentence(channel):
    """Every gap is listed once, and each link is true, fits and is scripted."""
    os.mkdir("week")
    write("schedule", "date time minutes programme feed", channel.show_rows)
    write("gaps", "date time seconds voice feed", channel.gap_rows)
    write("voices", "voice pace", PACES.items())
    write("phrases", "part words when priority", [phrase[:4] for phrase in PHRASES])
    plan = plan_week("out")

    scripted, unlisted = read_scripts(plan), dict(channel.gaps)
    played, heard, unfilled = set(), set(), 0
    for row in plan.rows:
        seconds, voice = unlisted.pop(place_of(row))
        assert (row["gap"], row["voice"]) == (seconds, voice), row
        room = Fraction(seconds) * PACES[voice] / 60
        if row["recording"] == "UNFILLED":
            assert room < 2, row  # "Enjoy yourselves" is always true.
            unfilled += 1
            continue

        played.add(row["recording"])
        assert scripted[row["recording"]] == (voice, row["words"]), row
        assert len(re.split("[ -]", row["words"])) <= room, row
        assert Fraction(row["length"]) <= Fraction(seconds), row
        viewer = Viewer(channel, *place_of(row))
        heard |= listen(row, viewer)
        if viewer.next and room >= 4:
            assert ("bedtime" in row["words"]) == viewer.is_last_before_bed(), row
        if viewer.next and room >= 5:
            assert ("a new day" in row["words"]) == viewer.is_first, row

    assert not unlisted, "a gap isn't in the playout list"
    assert played == set(scripted), "a recording is never played"
    assert len(heard) == len(PHRASES), "a phrase is never used"
    assert len(played) < len(plan.rows) / 2, "few recordings are reused"
    assert plan.summary.count("Unfilled:") == unfilled
    print(plan.summary.splitlines()[0])
    return plan


def check_a_large_library(earlier):
    """Just the takes that ran long are replaced, and no made recording is lost."""
    # Everything is recorded, and a tenth of the takes run very long. Years of others start alike.
    scripted = read_scripts(earlier)
    takes = {name: 60 if random.random() < 0.1 else 0.01 for name in scripted}
    library = [(name, *scripted[name], takes[name]) for name in scripted]
    for number, (voice, start) in enumerate(random.choices(list(scripted.values()), k=50_000)):
        words = f"{start} Episode {number}."
        digest = hashlib.sha256(f"{voice}\n{words}".encode()).hexdigest()
        library.append((f"{voice.lower()}-{digest[:12]}", voice, words, 5))
    write("recorded", "recording voice words seconds", library)
    plan = plan_week("again", keep=earlier)

    for old, new in zip(earlier.rows, plan.rows, strict=True):
        assert takes.get(new["recording"]) != 60, new
        assert (new["recording"] != old["recording"]) == (takes.get(old["recording"]) == 60), new
    written = read(f"{plan.folder}/recorded.csv", encoding="utf-8-sig")
    made = [row["recording"] for row in written if row["seconds"]]
    assert made == [name for name, *_ in library], "a made recording is lost"
    print(plan.summary.splitlines()[1])
    return plan


def check_a_pin_in_every_gap(channel, earlier):
    """Each gap says just its pin, truly and in time, or is unchanged and the producer is told."""
    pins, pinned_rows = {}, []
    for row in channel.gap_rows:
        at = datetime.fromisoformat(f"{row[0]} {row[1]}")
        pins["main", at] = pins["plus1", at + HOUR] = random.randrange(len(PHRASES))
        pinned_rows.append((*row, PHRASES[pins["main", at]][1]))
    write("gaps", "date time seconds voice feed say", pinned_rows)
    plan = plan_week("pinned", keep=earlier)

    dropped = set(re.findall(r"^Not pinned: \w+ (\S+) (\S+) on (\w+): ", plan.summary, re.M))
    assert 0 < len(dropped) < len(pins), "no pin is dropped, or none holds"
    for old, new in zip(earlier.rows, plan.rows, strict=True):
        if (new["date"], new["time"], new["feed"]) in dropped:
            assert new == old, (old, new)
            continue

        index, viewer = pins[place_of(new)], Viewer(channel, *place_of(new))
        match = re.fullmatch(PATTERNS[index], new["words"][:-1])
        assert match and PHRASES[index][4](viewer, *match.groups()), new
        assert Fraction(new["length"]) <= Fraction(new["gap"]), new
    print(f"Pinned {len(pins) - len(dropped):,} of {len(pins):,} gaps.")


def main():
    """Each check adds to the files in week/, and carries on from the plan before it."""
    random.seed(1)
    channel = Channel()
    first = check_every_sentence(channel)
    second = check_a_large_library(first)
    check_a_pin_in_every_gap(channel, second)


main()
