#!/usr/bin/env python3
"""Runs the built program, $PROGRAM, on many made-up weeks, and checks all that it writes.

The rules here come from README.md and NOTES.md. Which line a gap gets is the program's choice, but
it has to be one that they allow, and everything else has to match exactly. Pass a number of weeks
to try more of them.
"""
import csv
import hashlib
import os
import random
import re
import shutil
import subprocess
import sys
from collections import Counter, namedtuple
from datetime import datetime, timedelta
from pathlib import Path

WEEKS = int(sys.argv[1]) if len(sys.argv) > 1 else 300
MINUTE, HOUR, DAY = timedelta(minutes=1), timedelta(hours=1), timedelta(days=1)
FIRST_DAYS = ["2027-01-11", "2027-12-29", "2028-02-26", "2100-02-26", "1969-12-29", "9999-12-20"]
TITLES = ["Pip", "pip", "Zoë's Farm", 'Ready, Steady, "Go"', "3 & a Bit", "{day} Off"]
VOICES = {"Maya": "maya", "Mary Jo": "mary-jo", "Zoë": "zoë"}  # with their names in files
PARTS = ["hello", "recap", "main", "goodbye"]
DAYS = "Monday Tuesday Wednesday Thursday Friday Saturday Sunday".split()
NUMBERS = """twelve one two three four five six seven eight nine ten eleven twelve thirteen fourteen
    fifteen sixteen seventeen eighteen nineteen twenty""".split()
NUMBERS += [f"twenty-{number}" for number in NUMBERS[1:10]]

Show = namedtuple("Show", "start end title")
Gap = namedtuple("Gap", "feed at hundredths voice")
Phrase = namedtuple("Phrase", "part words when priority")
Week = namedtuple("Week", "shows gaps paces phrases")


def say_time(at):
    if at.minute == 0:
        return f"{NUMBERS[at.hour % 12]} o'clock"
    minutes = min(at.minute, 60 - at.minute)
    amount = NUMBERS[minutes] + (" minutes" if minutes % 5 else "") if minutes < 30 else "half"
    amount = {1: "one minute", 15: "quarter"}.get(minutes, amount)
    if at.minute <= 30:
        return f"{amount} past {NUMBERS[at.hour % 12]}"
    return f"{amount} to {NUMBERS[(at.hour + 1) % 12]}"


def truth_at(at, shows, feed):
    """Returns what goes in each blank, or None, and whether each condition holds."""
    midnight = at.replace(hour=0, minute=0)
    is_listed = any(show.start >= midnight + HOUR * (feed == "plus1") for show in shows)

    def first(is_wanted):
        return min(filter(is_wanted, shows), default=None)

    def is_tomorrow(show):
        return show.start.date() == at.date() + DAY

    def first_tomorrow(like):
        return like and first(lambda s: is_tomorrow(s) and s.title == like.title)

    def is_on_air(start, end):
        return any(show.start < end and start < show.end for show in shows)

    def is_last_before(bedtime):
        is_last = is_listed and not first(lambda s: at < s.start < bedtime)
        return next_ and next_.end <= bedtime and is_last

    previous, next_ = first(lambda s: s.end == at), first(lambda s: s.start == at)
    then = next_ and first(lambda s: s.start == next_.end)
    opener = first(is_tomorrow)
    if opener and is_on_air(min(midnight + DAY, opener.start - MINUTE), opener.start):
        opener = None  # The feed is still on from the evening before.
    repeat = first_tomorrow(previous)
    blanks = {
        "previous": previous and previous.title,
        "next": next_ and next_.title,
        "then": then and then.title,
        "then time": then and say_time(then.start),
        "repeat time": repeat and say_time(repeat.start),
        "first tomorrow": opener and opener.title,
        "opening time": opener and say_time(opener.start),
        "time": say_time(at),
        "day": DAYS[at.weekday()],
    }
    conditions = {
        "previous": previous,
        "next": next_,
        "previous is Pip": blanks["previous"] == "Pip",
        "next is Zoë's Farm": blanks["next"] == "Zoë's Farm",
        "previous back tomorrow": repeat,
        "next back tomorrow": first_tomorrow(next_),
        "last before 19:00": is_last_before(midnight + 19 * HOUR),
        "last before 24:00": is_last_before(midnight + DAY),
        "opening": not previous and not is_on_air(midnight, at),
        "closing": is_listed and not is_on_air(at, midnight + DAY),
        "back later": not next_ and is_on_air(at, midnight + DAY),
        "open tomorrow": first(is_tomorrow),
        "morning": at.hour < 12,
        "afternoon": 12 <= at.hour < 18,
        "evening": at.hour >= 18,
        "from 17:30": f"{at:%H:%M}" >= "17:30",
        "before 17:30": f"{at:%H:%M}" < "17:30",
        "weekday": at.weekday() < 5,
        "weekend": at.weekday() >= 5,
    } | {day.lower(): day == blanks["day"] for day in DAYS}
    return blanks, conditions


BLANKS, CONDITIONS = map(list, truth_at(datetime(2027, 1, 11), [], "main"))


def write(name, header, rows):
    with open(f"week/{name}.csv", "w", newline="", encoding="utf-8") as file:
        csv.writer(file).writerows([header.split(), *random.sample(rows, len(rows))])


def date_and_time(at):
    if at.hour == at.minute == 0 and random.random() < 0.5:
        return (at - DAY).date(), "24:00"
    return at.date(), f"{at:%H:%M}"


def some_time_after(at):
    """Often returns a time at which a rule changes on one of the feeds, or a minute either side."""
    if random.random() < 0.4:
        return at + random.choice([1, 7, 15, 30, 60, random.randint(1, 600)]) * MINUTE
    midnight = at.replace(hour=0, minute=0)
    hours = [0, 11, 12, 16.5, 17, 17.5, 18, 19, 23]
    edges = [midnight + day * DAY + hour * HOUR for day in (0, 1) for hour in hours]
    edge = random.choice([edge for edge in edges if edge > at + MINUTE][:3])
    return edge + random.choice([-1, 0, 0, 0, 0, 1]) * MINUTE


def make_shows():
    shows, rows = {"main": [], "plus1": []}, []
    at = datetime.fromisoformat(random.choice(FIRST_DAYS))
    last = at + random.randint(1, 7) * DAY
    while at < last:
        if random.random() < 0.3:  # The feeds are off air, sometimes for a whole day.
            at = some_time_after(at) + (DAY if random.random() < 0.1 else 0 * DAY)
        end = some_time_after(at)
        for cell in random.choice([[""], [""], ["both"], ["main"], ["plus1"], ["main", "+1"]]):
            title = random.choice(TITLES)
            if cell not in ("plus1", "+1"):
                shows["main"].append(Show(at, end, title))
            if cell != "main":
                shows["plus1"].append(Show(at + HOUR, end + HOUR, title))
            listed = at + HOUR if cell in ("plus1", "+1") else at
            rows.append((*date_and_time(listed), (end - at) // MINUTE, title, cell))
        at = end
    write("schedule", "date time minutes programme feed", rows)
    return shows


def make_gaps(shows):
    gaps, rows = [], []
    main, plus1 = ({at for show in shows[feed] for at in show[:2]} for feed in ("main", "plus1"))
    for at in sorted(main | {at - HOUR for at in plus1}):
        places = [("main", at)] * (at in main) + [("plus1", at + HOUR)] * (at + HOUR in plus1)
        is_one_row = len(places) == 2 and random.random() < 0.7
        for group in [places] if is_one_row else [[place] for place in places]:
            # Whole seconds, or a hundredth less, are often on the edge of fitting.
            hundredths = max(random.randint(0, 12) * 100 - random.choice([0, 0, 1, 37]), 0)
            voice = random.choice(list(VOICES))
            gaps += [Gap(feed, time, hundredths, voice) for feed, time in group]
            feed, listed = group[0]
            typed = random.choice([voice, voice.upper()])
            cell = "" if is_one_row else feed
            rows.append((*date_and_time(listed), hundredths / 100, typed, cell))
    write("gaps", "date time seconds voice feed", rows)
    return sorted(gaps)


def make_phrase():
    # There are few words to choose from, so phrases of different parts often share them.
    blanks = [f" {{{blank}}}" for blank in random.sample(BLANKS, random.choice([0, 0, 1, 1, 2]))]
    words = random.choice(["Hooray", "Well, well", "It's"]) + "".join(blanks) + "!"
    when = random.sample(CONDITIONS, random.choice([0, 1, 1, 1, 2]))
    return Phrase(random.choice(PARTS), words, tuple(when), random.choice([0, 0, 0, 1, 2]))


def make_week():
    shows = make_shows()
    paces = {voice: random.choice([60, 120, 137, 165]) for voice in VOICES}
    phrases = [make_phrase() for _ in range(random.randint(0, 14))]
    write("voices", "voice pace", list(paces.items()))
    rows = [(p.part, p.words, "; ".join(p.when), p.priority or "") for p in phrases]
    write("phrases", "part words when priority", rows)
    return Week(shows, make_gaps(shows), paces, phrases)


def true_sayings(week, gap):
    blanks, conditions = truth_at(gap.at, week.shows[gap.feed], gap.feed)
    for phrase in week.phrases:
        names = re.findall(r"\{(.*?)\}", phrase.words)
        if all(conditions[name] for name in phrase.when) and all(blanks[name] for name in names):
            yield phrase, re.sub(r"\{(.*?)\}", lambda found: blanks[found[1]], phrase.words)


def readings(words, sayings, parts=PARTS):
    """Yields each way to make the words from sayings, with at most one of each part, in order."""
    if not words:
        yield []
    for phrase, text in sayings:
        if phrase.part in parts and f"{words} ".startswith(f"{text} "):
            others = [saying for saying in sayings if saying[1] != text]
            later_parts = parts[parts.index(phrase.part) + 1:]
            for rest in readings(words[len(text) + 1:], others, later_parts):
                yield [phrase, *rest]


def length(words, pace):
    return -(-len(re.findall(r"[^\W\d]+(?:'[^\W\d]+)?|\d|&", words)) * 6000 // pace)


def seconds(hundredths):
    return f"{hundredths // 100}.{hundredths % 100:02}"


def counted(count, noun):
    return f"{count:,} {noun}" + "s" * (count != 1)


def place(gap):
    return f"{DAYS[gap.at.weekday()]} {gap.at:%Y-%m-%d %H:%M} on {gap.feed}"


def name_of(voice, words):
    digest = hashlib.sha256(f"{voice}\n{words}".encode()).hexdigest()
    return f"{VOICES[voice]}-{digest[:12]}"


def top_rank(phrases):
    return max(((phrase.priority, phrase.part == "main") for phrase in phrases), default=None)


def check_row(week, gap, row):
    """Returns the words that are played, or else why there are none."""
    pace, words = week.paces[gap.voice], row[7]
    sayings = list(true_sayings(week, gap))
    fitting = [phrase for phrase, text in sayings if length(text, pace) <= gap.hundredths]
    cells = [gap.feed, f"{gap.at:%Y-%m-%d}", f"{gap.at:%H:%M}", seconds(gap.hundredths), gap.voice]
    if not fitting:
        problem = "no phrase is true here"
        if sayings:
            shortest = min(length(text, pace) for _, text in sayings)
            problem = f"the shortest true phrase needs {seconds(shortest)} s"
        assert row == cells + ["UNFILLED", "", "", problem], (row, problem)
        seen["too short" if sayings else "nothing true"] += 1
        return None, problem

    needs = length(words, pace)
    assert row == cells + [name_of(gap.voice, words), seconds(needs), words, ""], row
    assert needs <= gap.hundredths, row
    allowed = [line for line in readings(words, sayings) if top_rank(line) == top_rank(fitting)]
    assert allowed, (row, sayings)
    if len(allowed) == 1:  # Otherwise there's no telling which phrases were used.
        for phrase in allowed[0]:
            seen.update([*phrase.when, *re.findall(r"\{.*?\}", phrase.words)])
    seen["an exact fit"] += needs == gap.hundredths
    seen["four parts"] += len(allowed[0]) == 4
    return words, None


def check_script(voice, pace, plays):
    """`plays` has the gaps for each of this voice's lines, main feed first and then by time."""
    lines = [f"Recording script for {voice}"]
    lines += [f"{counted(len(plays), 'recording')}, at {pace} words a minute"]
    in_order = sorted(plays, key=lambda words: min(gap.at for gap in plays[words]))
    for number, words in enumerate(in_order, 1):
        gaps = plays[words]
        lines += ["", f"{number}. {name_of(voice, words)}"]
        lines += [
            f"   About {seconds(length(words, pace))} s,"
            f" and no more than {seconds(min(gap.hundredths for gap in gaps))} s."
            f" {counted(len(gaps), 'play')}, from {place(min(gaps, key=lambda gap: gap.at))}."
        ]
        lines += ["", f"       {words}"]
    script = Path(f"out/script-{VOICES[voice]}.txt").read_text(encoding="utf-8")
    assert script == "\n".join(lines) + "\n", (script, lines)


def check_week(week):
    command = [os.environ["PROGRAM"], "week", "out", "--rest", random.choice(["0", "3", "168"])]
    run = subprocess.run(command, capture_output=True, encoding="utf-8")
    assert all(": warning: " in line for line in run.stderr.splitlines()), run
    with open("out/playout.csv", newline="", encoding="utf-8") as file:
        header, *rows = csv.reader(file)
    assert header == "feed date time gap voice recording length words problem".split()
    assert len(rows) == len(week.gaps)

    plays, unfilled = {}, []
    for gap, row in zip(week.gaps, rows):
        words, problem = check_row(week, gap, row)
        if words:
            plays.setdefault(gap.voice, {}).setdefault(words, []).append(gap)
        else:
            unfilled.append(f"Unfilled: {place(gap)}, {seconds(gap.hundredths)} s: {problem}")

    for voice in plays:
        check_script(voice, week.paces[voice], plays[voice])
    assert len(os.listdir("out")) == 2 + len(plays), "a voice that isn't played has a script"

    recordings = counted(sum(map(len, plays.values())), "recording")
    filled = len(rows) - len(unfilled)
    totals = f"Filled {filled:,} of {counted(len(rows), 'gap')} with {recordings}."
    assert run.stdout.splitlines() == [totals, *unfilled], run
    assert run.returncode == (1 if unfilled else 0), run
    seen["a full week"] += not unfilled


seen = Counter()
os.mkdir("week")
for seed in range(WEEKS):
    random.seed(seed)
    try:
        check_week(make_week())
    except AssertionError:
        print(f"Week {seed} is wrong.", file=sys.stderr)
        raise
    shutil.rmtree("out")

cases = CONDITIONS + [f"{{{blank}}}" for blank in BLANKS]
cases += ["nothing true", "too short", "an exact fit", "four parts", "a full week"]
assert all(seen[case] for case in cases), f"never met: {[case for case in cases if not seen[case]]}"
print(f"Checked {WEEKS} weeks. The rarest case came up {min(seen[case] for case in cases)} times.")
