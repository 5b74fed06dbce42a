#!/usr/bin/env python3
"""Runs the built program, $PROGRAM, on many made-up weeks, and checks all that it writes.

The rules here come from README.md and NOTES.md. Which line a gap gets is the program's choice, but
it has to be one that they allow, and everything else has to match exactly. Each week is then edited
and planned again, with a library, its first playout list or both, and then once more with pins.
Pass a number of weeks to try more of them.
"""
import csv
import hashlib
import os
import random
import re
import shutil
import subprocess
import sys
from collections import Counter, namedtuple
from datetime import datetime, timedelta
from pathlib import Path

WEEKS = int(sys.argv[1]) if len(sys.argv) > 1 else 300
MINUTE, HOUR, DAY = timedelta(minutes=1), timedelta(hours=1), timedelta(days=1)
FIRST_DAYS = ["2027-01-11", "2027-12-29", "2028-02-26", "2100-02-26", "1969-12-29", "9999-12-20"]
TITLES = ["Pip", "pip", "Zoë's Farm", 'Ready, Steady, "Go"', "3 & a Bit", "{day} Off"]
VOICES = {"Maya": "maya", "Mary Jo": "mary-jo", "Zoë": "zoë"}  # with their names in files
PARTS = ["hello", "recap", "main", "goodbye"]
DAYS = "Monday Tuesday Wednesday Thursday Friday Saturday Sunday".split()
NUMBERS = """twelve one two three four five six seven eight nine ten eleven twelve thirteen fourteen
    fifteen sixteen seventeen eighteen nineteen twenty""".split()
NUMBERS += [f"twenty-{number}" for number in NUMBERS[1:10]]

Show = namedtuple("Show", "start end title")
Gap = namedtuple("Gap", "feed at hundredths voice")
Phrase = namedtuple("Phrase", "part words when priority")
Recording = namedtuple("Recording", "voice words")
# `library` has each made recording's hundredths, and `earlier` a recording or None by feed and
# time. `listed` has the earlier list's longest hundredths by recording, and `pins` a phrase's words
# by gap. Each is None if it isn't given.
Week = namedtuple(
    "Week", "shows gaps paces phrases library earlier listed pins", defaults=[None] * 4
)


def say_time(at):
    if at.minute == 0:
        return f"{NUMBERS[at.hour % 12]} o'clock"
    minutes = min(at.minute, 60 - at.minute)
    amount = NUMBERS[minutes] + (" minutes" if minutes % 5 else "") if minutes < 30 else "half"
    amount = {1: "one minute", 15: "quarter"}.get(minutes, amount)
    if at.minute <= 30:
        return f"{amount} past {NUMBERS[at.hour % 12]}"
    return f"{amount} to {NUMBERS[(at.hour + 1) % 12]}"


def truth_at(at, schedule, feed):
    """Returns what goes in each blank, or None, and whether each condition holds."""
    shows, midnight = schedule[feed], at.replace(hour=0, minute=0)
    first_start = min((show.start for show in schedule["main"] + schedule["plus1"]), default=at)
    is_too_early = at.date() == first_start.date() and at.hour < 4
    is_listed = any(show.start >= midnight + HOUR * (feed == "plus1") for show in shows)

    def first(is_wanted):
        return min(filter(is_wanted, shows), default=None)

    def is_tomorrow(show):
        return show.start.date() == at.date() + DAY

    def first_tomorrow(like):
        return like and first(lambda s: is_tomorrow(s) and s.title == like.title)

    def is_on_air(start, end):
        return any(show.start < end and start < show.end for show in shows)

    def is_last_before(bedtime):
        is_last = is_listed and not first(lambda s: at < s.start < bedtime)
        return next_ and next_.end <= bedtime and is_last

    previous, next_ = first(lambda s: s.end == at), first(lambda s: s.start == at)
    then = next_ and first(lambda s: s.start == next_.end)
    opener = first(is_tomorrow)
    if opener and is_on_air(min(midnight + DAY, opener.start - MINUTE), opener.start):
        opener = None  # The feed is still on from the evening before.
    repeat = first_tomorrow(previous)
    blanks = {
        "previous": previous and previous.title,
        "next": next_ and next_.title,
        "then": then and then.title,
        "then time": then and say_time(then.start),
        "repeat time": repeat and say_time(repeat.start),
        "first tomorrow": opener and opener.title,
        "opening time": opener and say_time(opener.start),
        "time": say_time(at),
        "day": DAYS[at.weekday()],
    }
    conditions = {
        "previous": previous,
        "next": next_,
        "previous is Pip": blanks["previous"] == "Pip",
        "next is Zoë's Farm": blanks["next"] == "Zoë's Farm",
        "previous back tomorrow": repeat,
        "next back tomorrow": first_tomorrow(next_),
        "last before 19:00": is_last_before(midnight + 19 * HOUR),
        "last before 24:00": is_last_before(midnight + DAY),
        "opening": not previous and not is_on_air(midnight, at) and not is_too_early,
        "closing": is_listed and not is_on_air(at, midnight + DAY),
        "back later": not next_ and is_on_air(at, midnight + DAY),
        "open tomorrow": first(is_tomorrow),
        "morning": at.hour < 12,
        "afternoon": 12 <= at.hour < 18,
        "evening": at.hour >= 18,
        "from 17:30": f"{at:%H:%M}" >= "17:30",
        "before 17:30": f"{at:%H:%M}" < "17:30",
        "weekday": at.weekday() < 5,
        "weekend": at.weekday() >= 5,
    } | {day.lower(): day == blanks["day"] for day in DAYS}
    return blanks, conditions


BLANKS, CONDITIONS = map(list, truth_at(datetime(2027, 1, 11), {"main": [], "plus1": []}, "main"))


def write(name, header, rows):
    with open(f"week/{name}.csv", "w", newline="", encoding="utf-8") as file:
        csv.writer(file).writerows([header.split(" "), *random.sample(rows, len(rows))])


def date_and_time(at):
    if at.hour == at.minute == 0 and random.random() < 0.5:
        return (at - DAY).date(), "24:00"
    return at.date(), f"{at:%H:%M}"


def some_time_after(at):
    """Often returns a time at which a rule changes on one of the feeds, or a minute either side."""
    if random.random() < 0.4:
        return at + random.choice([1, 7, 15, 30, 60, random.randint(1, 600)]) * MINUTE
    midnight = at.replace(hour=0, minute=0)
    hours = [0, 3, 4, 11, 12, 16.5, 17, 17.5, 18, 19, 23]
    edges = [midnight + day * DAY + hour * HOUR for day in (0, 1) for hour in hours]
    edge = random.choice([edge for edge in edges if edge > at + MINUTE][:3])
    return edge + random.choice([-1, 0, 0, 0, 0, 1]) * MINUTE


def make_shows():
    shows, rows = {"main": [], "plus1": []}, []
    at = datetime.fromisoformat(random.choice(FIRST_DAYS))
    last = at + random.randint(1, 7) * DAY
    while at < last:
        if random.random() < 0.3:  # The feeds are off air, sometimes for a whole day.
            at = some_time_after(at) + (DAY if random.random() < 0.1 else 0 * DAY)
        end = some_time_after(at)
        for cell in random.choice([[""], [""], ["both"], ["main"], ["plus1"], ["main", "+1"]]):
            title = random.choice(TITLES)
            if cell not in ("plus1", "+1"):
                shows["main"].append(Show(at, end, title))
            if cell != "main":
                shows["plus1"].append(Show(at + HOUR, end + HOUR, title))
            listed = at + HOUR if cell in ("plus1", "+1") else at
            rows.append((*date_and_time(listed), (end - at) // MINUTE, title, cell))
        at = end
    write("schedule", "date time minutes programme feed", rows)
    return shows


def make_gaps(shows):
    gaps, rows = [], []
    main, plus1 = ({at for show in shows[feed] for at in show[:2]} for feed in ("main", "plus1"))
    for at in sorted(main | {at - HOUR for at in plus1}):
        places = [("main", at)] * (at in main) + [("plus1", at + HOUR)] * (at + HOUR in plus1)
        is_one_row = len(places) == 2 and random.random() < 0.7
        for group in [places] if is_one_row else [[place] for place in places]:
            # Whole seconds, or a hundredth less, are often on the edge of fitting.
            hundredths = max(random.randint(0, 12) * 100 - random.choice([0, 0, 1, 37]), 0)
            voice = random.choice(list(VOICES))
            gaps += [Gap(feed, time, hundredths, voice) for feed, time in group]
            feed, listed = group[0]
            typed = random.choice([voice, voice.upper()])
            cell = "" if is_one_row else feed
            rows.append((*date_and_time(listed), hundredths / 100, typed, cell))
    write("gaps", "date time seconds voice feed", rows)
    return sorted(gaps)


def make_phrase():
    # There are few words to choose from, so phrases of different parts often share them.
    blanks = [f" {{{blank}}}" for blank in random.sample(BLANKS, random.choice([0, 0, 1, 1, 2]))]
    words = random.choice(["Hooray", "Well, well", "It's"]) + "".join(blanks) + "!"
    when = random.sample(CONDITIONS, random.choice([0, 1, 1, 1, 2]))
    return Phrase(random.choice(PARTS), words, tuple(when), random.choice([0, 0, 0, 1, 2]))


def make_week():
    shows = make_shows()
    paces = {voice: random.choice([60, 120, 137, 165]) for voice in VOICES}
    phrases = [make_phrase() for _ in range(random.randint(0, 14))]
    write("voices", "voice pace", list(paces.items()))
    write_phrases(phrases)
    return Week(shows, make_gaps(shows), paces, phrases)


def write_phrases(phrases):
    rows = [(p.part, p.words, "; ".join(p.when), p.priority or "") for p in phrases]
    write("phrases", "part words when priority", rows)


def sometimes(change, items):
    return [change(item) if random.random() < 0.1 else item for item in items]


def edit_week(week):
    """Changes some titles, gaps and phrases, and writes the files again."""
    shows = {
        feed: sometimes(lambda show: show._replace(title=random.choice(TITLES)), listed)
        for feed, listed in week.shows.items()
    }
    rows = [
        (*date_and_time(show.start), (show.end - show.start) // MINUTE, show.title, feed)
        for feed in shows
        for show in shows[feed]
    ]
    write("schedule", "date time minutes programme feed", rows)

    gaps = [gap for gap in week.gaps if random.random() < 0.95]
    gaps = sometimes(lambda gap: gap._replace(hundredths=random.randint(0, 12) * 100), gaps)
    gaps = sometimes(lambda gap: gap._replace(voice=random.choice(list(VOICES))), gaps)
    rows = [(*date_and_time(gap.at), gap.hundredths / 100, gap.voice, gap.feed) for gap in gaps]
    write("gaps", "date time seconds voice feed", rows)

    phrases = sometimes(lambda _: make_phrase(), week.phrases)
    if len(phrases) >= 2 and random.random() < 0.5:  # Two phrases become one.
        first, second = sorted(phrases[:2], key=lambda phrase: PARTS.index(phrase.part))
        words, when = f"{first.words} {second.words}", first.when + second.when
        phrases[:2] = [Phrase(first.part, words, when, max(first.priority, second.priority))]
    write_phrases(phrases)
    return Week(shows, gaps, week.paces, phrases)


def pin_some_gaps(week):
    """Pins a third of the gaps, most to a phrase that's true there, and writes them again.

    Other columns have notes, some of which are a phrase's words, or nearly. Now and then the pins
    are under a wrong heading too.
    """
    pins, rows = {}, []
    others = random.sample(["notes", "pin", "words", "", ""], random.randint(0, 3))

    def notes():
        words = random.choice(week.phrases).words if week.phrases else ""
        alike = [words, f" {words} ".replace(" ", " \n"), words.upper(), words[:-1], "\a"]
        return [random.choice(alike) if random.random() < 0.2 else "" for _ in others]

    for gap in week.gaps:
        true = [phrase for phrase, _ in true_sayings(week, gap)]
        if week.phrases and random.random() < 1 / 3:
            choices = true if true and random.random() < 0.7 else week.phrases
            pins[gap] = random.choice(choices).words
        cells = gap.hundredths / 100, gap.voice, gap.feed, pins.get(gap, "")
        rows.append((*date_and_time(gap.at), *cells, *notes()))
    rows.append([""] * 6 + notes())
    heading = random.choice(["says", ""]) if random.random() < 0.1 else "say"
    write("gaps", " ".join(["date time seconds voice feed", heading, *others]), rows)
    return week._replace(pins=pins if heading == "say" else {})


def make_library(week, played):
    """Measures most of what was played, and some other lines, often on the edge of a rule."""
    takes = [(recording, gap) for gap, recording in played.items() if recording]
    for gap in random.sample(week.gaps, len(week.gaps) // 3):
        lines = sorted({words for words, _ in all_lines(list(true_sayings(week, gap)))})
        lines = random.sample(lines, min(len(lines), 4))
        takes += [(Recording(gap.voice, words), gap) for words in lines]
    for gap in week.pins or {}:
        if (words := pinned_words(week, gap)) and random.random() < 0.5:
            takes.append((Recording(gap.voice, words), gap))
    takes += [(Recording("Ade", "Hooray!"), gap) for gap in week.gaps[:1]]  # Ade is away.
    random.shuffle(takes)

    library, rows = {}, []
    for recording, gap in dict(takes).items():
        edge = random.choice([gap.hundredths, gap.hundredths // 2, random.randint(0, 600)])
        lasts = max(edge + random.choice([-1, 0, 1]), 1)
        is_made = random.random() < 0.8
        rows.append((name_of(*recording), *recording, lasts / 100 if is_made else ""))
        if is_made:
            library[recording] = lasts
    with open("week/recorded.csv", "w", newline="", encoding="utf-8-sig") as file:
        csv.writer(file).writerows(["recording voice words seconds".split(), *rows])
    return library


def edit_earlier_list(week, played):
    """Changes some lengths in old.csv, often to the edge of a gap. Returns those that count."""
    with open("old.csv", newline="", encoding="utf-8") as file:
        header, *rows = csv.reader(file)
    room = {(gap.feed, gap.at): gap.hundredths for gap in week.gaps}
    listed = {}
    for (gap, recording), row in zip(played.items(), rows, strict=True):
        if random.random() < 0.2:
            other = random.choice([0, *room.values()])
            edge = random.choice([room.get((gap.feed, gap.at), 0), other])
            row[6] = random.choice(["", seconds(edge), seconds(edge + 1)])
        if recording and row[6] and (gap.feed, gap.at) in room:
            listed[recording] = max(listed.get(recording, 0), int(row[6].replace(".", "")))
    if random.random() < 0.1:
        header[6], listed = "was", {}
    with open("old.csv", "w", newline="", encoding="utf-8") as file:
        csv.writer(file).writerows([header, *rows])
    return listed


def true_sayings(week, gap):
    blanks, conditions = truth_at(gap.at, week.shows, gap.feed)
    for phrase in week.phrases:
        names = re.findall(r"\{(.*?)\}", phrase.words)
        if all(conditions[name] for name in phrase.when) and all(blanks[name] for name in names):
            yield phrase, re.sub(r"\{(.*?)\}", lambda found: blanks[found[1]], phrase.words)


def all_lines(sayings):
    """Returns the words and phrases of each line: at most one saying of each part, in order."""
    lines = [[]]
    for part in PARTS:
        lines += [
            [*line, (phrase, text)]
            for line in lines
            for phrase, text in sayings
            if phrase.part == part and all(text != said for _, said in line)
        ]
    return [(" ".join(text for _, text in line), [p for p, _ in line]) for line in lines[1:]]


def length(words, pace):
    return -(-len(re.findall(r"[^\W\d]+(?:'[^\W\d]+)?|\d|&", words)) * 6000 // pace)


def seconds(hundredths):
    return f"{hundredths // 100}.{hundredths % 100:02}"


def counted(count, noun):
    return f"{count:,} {noun}" + "s" * (count != 1)


def place(gap):
    return f"{DAYS[gap.at.weekday()]} {gap.at:%Y-%m-%d %H:%M} on {gap.feed}"


def name_of(voice, words):
    digest = hashlib.sha256(f"{voice}\n{words}".encode()).hexdigest()
    return f"{VOICES.get(voice, voice.lower())}-{digest[:12]}"


def label(recording):
    return name_of(*recording) if recording else "UNFILLED"


def top_rank(phrases):
    return max(((phrase.priority, phrase.part == "main") for phrase in phrases), default=None)


def measured(week, gap, words):
    return (week.library or {}).get((gap.voice, words))


def needs(week, gap, words):
    heeded = measured(week, gap, words) or (week.listed or {}).get((gap.voice, words), 0)
    return max(length(words, week.paces[gap.voice]), heeded)


def pinned_words(week, gap):
    """Returns the gap's pin with its blanks filled in, or None if it has none that's true."""
    if gap in (week.pins or {}):
        return {phrase.words: text for phrase, text in true_sayings(week, gap)}.get(week.pins[gap])


def is_pinned(week, gap):
    words = pinned_words(week, gap)
    return words is not None and needs(week, gap, words) <= gap.hundredths


def dropped_pins(week):
    for gap in week.gaps:
        if gap in (week.pins or {}) and not is_pinned(week, gap):
            words = pinned_words(week, gap)
            why = f"needs {seconds(needs(week, gap, words))} s" if words else "isn't true there"
            seen["a pin that's too long" if words else "a pin that's untrue"] += 1
            yield f"Not pinned: {place(gap)}: it {why}"


def suitable(week, gap):
    """Returns the words that suit the gap, each with the ways to make them from phrases."""
    if is_pinned(week, gap):
        ways = [[phrase] for phrase, _ in true_sayings(week, gap) if phrase.words == week.pins[gap]]
        return {pinned_words(week, gap): ways}

    lines = all_lines(list(true_sayings(week, gap)))
    fitting = [line for line in lines if needs(week, gap, line[0]) <= gap.hundredths]
    rank, found = top_rank(phrase for _, phrases in fitting for phrase in phrases), {}
    for words, phrases in fitting:
        if top_rank(phrases) == rank:
            found.setdefault(words, []).append(phrases)

    alone = top_rank(phrases[0] for _, phrases in fitting if len(phrases) == 1)
    seen["a lead that can't be said alone"] += alone != rank
    return found


def check_row(week, gap, row, suits):
    """Returns the recording that's played, or else why there's none."""
    words = row[7]
    cells = [gap.feed, f"{gap.at:%Y-%m-%d}", f"{gap.at:%H:%M}", seconds(gap.hundredths), gap.voice]
    if not suits:
        problem, sayings = "no phrase is true here", list(true_sayings(week, gap))
        if sayings:
            shortest = min(needs(week, gap, text) for _, text in sayings)
            problem = f"the shortest true phrase needs {seconds(shortest)} s"
        assert row == cells + ["UNFILLED", "", "", problem], (row, problem)
        seen["too short" if sayings else "nothing true"] += 1
        return None, problem

    lasts = measured(week, gap, words) or needs(week, gap, words)
    assert row == cells + [name_of(gap.voice, words), seconds(lasts), words, ""], row
    assert lasts <= gap.hundredths, row
    assert words in suits, (row, suits)
    allowed = suits[words]
    if len(allowed) == 1:  # Otherwise there's no telling which phrases were used.
        for phrase in allowed[0]:
            seen.update([*phrase.when, *re.findall(r"\{.*?\}", phrase.words)])
    seen["an exact fit"] += lasts == gap.hundredths
    listed = (week.listed or {}).get((gap.voice, words), 0)
    seen["an earlier length"] += lasts == listed > length(words, week.paces[gap.voice])
    seen["an earlier length that the library overrules"] += listed > gap.hundredths
    seen["four parts"] += len(allowed[0]) == 4
    return Recording(gap.voice, words), None


def check_choices(week, played, suits, rest):
    """Checks the pinned and kept gaps, and then each other gap, from the longest down."""
    settled, airings = set(), {}
    for gap in week.gaps:
        old = (week.earlier or {}).get((gap.feed, gap.at))
        if is_pinned(week, gap):
            assert played[gap] == (gap.voice, pinned_words(week, gap)), gap
            seen["pinned"] += 1
        elif old and old.voice == gap.voice and old.words in suits[gap]:
            assert played[gap] == old, gap
            seen["kept without its pin" if gap in (week.pins or {}) else "kept"] += 1
        else:
            continue
        settled.add(gap)
        airings.setdefault(played[gap], []).append(gap)

    # Reuse of what isn't made goes phrase by phrase, so it can miss two phrases that became one.
    finds_all_reuse = all(phrase.words.count("!") == 1 for phrase in week.phrases)
    for gap in sorted(week.gaps, key=lambda gap: (-gap.hundredths, gap.at, gap.feed)):
        if gap in settled or not played[gap]:
            continue

        def is_rested(words):
            others = airings.get((gap.voice, words), [])
            return all(other.feed != gap.feed or abs(other.at - gap.at) >= rest for other in others)

        rested = [words for words in suits[gap] if is_rested(words)]
        made = {words: lasts for words in rested if (lasts := measured(week, gap, words))}
        preferences = {
            "fills half": [words for words in made if 2 * made[words] >= gap.hundredths],
            "the longest": [words for words in made if made[words] == max(made.values())],
            "reused": [w for w in rested if finds_all_reuse and (gap.voice, w) in airings],
            "rested": rested,
            "an early repeat": suits[gap],
        }
        reason = next(reason for reason in preferences if preferences[reason])
        assert played[gap].words in preferences[reason], (gap, reason)
        airings.setdefault(played[gap], []).append(gap)
        seen[reason] += 1


def check_script(voice, pace, plays):
    """`plays` has the gaps for each of this voice's lines, main feed first and then by time."""
    lines = [f"Recording script for {voice}"]
    lines += [f"{counted(len(plays), 'recording')}, at {pace} words a minute"]
    in_order = sorted(plays, key=lambda words: min(gap.at for gap in plays[words]))
    for number, words in enumerate(in_order, 1):
        gaps = plays[words]
        lines += ["", f"{number}. {name_of(voice, words)}"]
        lines += [
            f"   About {seconds(length(words, pace))} s,"
            f" and no more than {seconds(min(gap.hundredths for gap in gaps))} s."
            f" {counted(len(gaps), 'play')}, from {place(min(gaps, key=lambda gap: gap.at))}."
        ]
        lines += ["", f"       {words}"]
    script = Path(f"out/script-{VOICES[voice]}.txt").read_text(encoding="utf-8")
    assert script == "\n".join(lines) + "\n", (script, lines)
    return [Recording(voice, words) for words in in_order]


def check_library(made, scripted):
    text = Path("out/recorded.csv").read_text(encoding="utf-8")
    assert text.startswith("\ufeff"), text
    rows = [[name_of(*recording), *recording, seconds(made[recording])] for recording in made]
    rows += [[name_of(*recording), *recording, ""] for recording in scripted]
    header = "recording voice words seconds".split()
    assert list(csv.reader(text[1:].splitlines())) == [header, *rows], (text, rows)


def gap_warnings(week):
    """Every column that has a phrase's words is either the pins, or is pointed out once."""
    with open("week/gaps.csv", newline="", encoding="utf-8") as file:
        reader = csv.reader(file)
        header = next(reader)
        ignored = [column for column in range(5, len(header)) if header[column] != "say"]
        line = 2
        for row in reader:
            for column in list(ignored):
                words = " ".join(row[column].split())
                if any(phrase.words == words for phrase in week.phrases):
                    ignored.remove(column)
                    seen["a phrase beside say" if "say" in header else "a wrong heading"] += 1
                    problem = "is a phrase, but its column isn't called say"
                    yield f'gaps.csv, line {line}: "{words}" {problem}'
            line = reader.line_num + 1


def phrase_warnings(week):
    titles = {show.title for shows in week.shows.values() for show in shows}
    true = {(p.words, "; ".join(p.when)) for gap in week.gaps for p, _ in true_sayings(week, gap)}
    with open("week/phrases.csv", newline="", encoding="utf-8") as file:
        for row in csv.DictReader(file):
            for title in re.findall(r" is ([^;]+)", row["when"]):
                if title not in titles:
                    yield f'the phrase "{row["words"]}" needs {title}, which isn\'t in the schedule'
            if (row["words"], row["when"]) not in true:
                seen["true at no gap"] += 1
                yield f'the phrase "{row["words"]}" is true at no gap'


def check_week(week):
    """Returns the recording in each gap, or None."""
    hours = random.choice([0, 3, 168])
    command = [os.environ["PROGRAM"], "week", "out", "--rest", str(hours)]
    command += [] if week.earlier is None else ["--keep", "old.csv"]
    run = subprocess.run(command, capture_output=True, encoding="utf-8")
    warnings = [*gap_warnings(week), *phrase_warnings(week)]
    assert run.stderr.splitlines() == [f"between-shows: warning: {w}" for w in warnings], warnings
    with open("out/playout.csv", newline="", encoding="utf-8") as file:
        header, *rows = csv.reader(file)
    assert header == "feed date time gap voice recording length words problem".split()
    assert len(rows) == len(week.gaps)

    made, suits = week.library or {}, {gap: suitable(week, gap) for gap in week.gaps}
    played, plays, changed, unfilled = {}, {}, [], []
    for gap, row in zip(week.gaps, rows):
        recording, problem = check_row(week, gap, row, suits[gap])
        played[gap] = recording
        if not recording:
            unfilled.append(f"Unfilled: {place(gap)}, {seconds(gap.hundredths)} s: {problem}")
        elif recording not in made:
            plays.setdefault(gap.voice, {}).setdefault(recording.words, []).append(gap)
        old = (week.earlier or {}).get((gap.feed, gap.at), recording)
        if old != recording:
            changed.append(f"Changed: {place(gap)}, from {label(old)} to {label(recording)}")
    check_choices(week, played, suits, hours * HOUR)

    scripted = []
    for voice in plays:
        scripted += check_script(voice, week.paces[voice], plays[voice])
    assert len(os.listdir("out")) == 2 + len(plays), "a voice with nothing to record has a script"
    check_library(made, scripted)

    recordings = set(played.values()) - {None}
    filled = f"Filled {len(rows) - len(unfilled):,} of {counted(len(rows), 'gap')}"
    totals = [f"{filled} with {counted(len(recordings), 'recording')}."]
    if week.library is not None:
        totals += [f"Already made: {len(recordings & set(made)):,}. To record: {len(scripted):,}."]
    assert run.stdout.splitlines() == [*totals, *changed, *dropped_pins(week), *unfilled], run
    assert run.returncode == (1 if unfilled else 0), run
    seen["a full week"] += not unfilled
    seen["changed"] += len(changed)
    return played


def check_planning_again(week, played, has_pins=False):
    """Returns the edited week, and the recording in each of its gaps."""
    os.replace("out/playout.csv", "old.csv")
    shutil.rmtree("out")
    Path("week/recorded.csv").unlink(missing_ok=True)
    week = edit_week(week)
    if has_pins:
        week = pin_some_gaps(week)
    has_library, has_earlier = random.choice([(True, True), (True, False), (False, True)])
    if has_library:
        week = week._replace(library=make_library(week, played))
    if has_earlier:
        earlier = {(gap.feed, gap.at): played[gap] for gap in played}
        week = week._replace(earlier=earlier, listed=edit_earlier_list(week, played))
    return week, check_week(week)


seen = Counter()
for seed in range(WEEKS):
    random.seed(seed)
    os.mkdir("week")
    try:
        first = make_week()
        second, played = check_planning_again(first, check_week(first))
        check_planning_again(second, played, has_pins=True)
    except AssertionError:
        print(f"Week {seed} is wrong.", file=sys.stderr)
        raise
    shutil.rmtree("week")
    shutil.rmtree("out")

cases = CONDITIONS + [f"{{{blank}}}" for blank in BLANKS]
cases += ["nothing true", "too short", "an exact fit", "four parts", "a full week"]
cases += ["kept", "changed", "fills half", "the longest", "reused", "rested", "an early repeat"]
cases += ["a lead that can't be said alone"]
cases += ["an earlier length", "an earlier length that the library overrules"]
cases += ["pinned", "kept without its pin", "a pin that's too long", "a pin that's untrue"]
cases += ["a wrong heading", "a phrase beside say", "true at no gap"]
assert all(seen[case] for case in cases), f"never met: {[case for case in cases if not seen[case]]}"
print(f"Checked {WEEKS} weeks. The rarest case came up {min(seen[case] for case in cases)} times.")
