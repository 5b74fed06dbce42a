# Between the Shows Scripts

This command writes a week of *links* for a children's channel. A link is the short announcement in
a gap between programmes, such as "Up next, it's Puddle Farm!" The channel has a main feed and one
that runs an hour later, and its announcers record their links days ahead.

You supply the schedule, the gaps, the voices and some phrases. The program works out which phrases
are true at each gap, and puts them together into varied lines that fit. It reuses a recording
wherever its words are still true. You get a script for each announcer, and a playout list.

## Planning a week
1. Put [four CSV files](#what-you-supply) in a folder. The week in [example/](example) is a good one
   to copy.
2. Run the program on that folder, and name a new folder for what it writes. If you leave that out,
   it tries the week without writing anything.
3. Read the summary, and mend any gap that's unfilled. Then give each announcer their script.

The commands on this page run from the top of this project, once each and in order. These build the
program and plan the example, which has one impossible gap:

```
$ stet build
$ tmp/main example tmp/links
Filled 225 of 226 gaps with 63 recordings.
Unfilled: Wednesday 2027-01-13 08:35 on plus1, 0.30 s: the shortest true phrase needs 0.37 s
```

The folder tmp/links now has these files:
- `playout.csv` has a row for every gap, with its recording, or else `UNFILLED` and the reason.
- `script-maya.txt` and `script-tom.txt` give what each voice has to record, in the order that it's
  needed. A voice with nothing to record has no script.
- `recorded.csv` is the [library](#carrying-on-from-whats-recorded) for next time. It lists the
  recordings that are already made, and then each scripted one with blank seconds.

A recording's name, such as `tom-2bb1b6694a91`, comes from its voice and words. So a name that
you've already recorded is still good in any later plan.

The folder has to be new or empty. An empty one is replaced, so it can't be `.` or a symbolic link,
and it loses any group that it was shared with.

The whole command is `tmp/main WEEK [OUT] [--rest HOURS] [--keep FILE]`. Its exit code is 0 if every
gap is filled, 1 if some aren't, 2 for a mistake in the input, and 3 if the folder can't be written.

## What you supply
The week's folder holds four CSV files, in UTF-8. They need all of these columns, and gaps.csv may
also have [`say`](#pinning-a-phrase-to-a-gap). Other columns are ignored, but no two may have the
same name.

| File | Columns | A row |
|-|-|-|
| schedule.csv | date, time, minutes, programme, feed | `2027-01-11,07:00,10,Pip and Pickle,` |
| gaps.csv | date, time, seconds, voice, feed | `2027-01-11,07:10,6.5,Maya,` |
| voices.csv | voice, pace (in words a minute) | `Maya,165` |
| phrases.csv | part, words, when, priority | `recap,{previous} is back tomorrow.,previous back tomorrow,` |

- Leave `feed` blank for a row that's on the main feed at that time, and on the other an hour later.
  Write `main` or `plus1` for a row that's on just one, at the time that its viewers see it.
- Times are as in a listing: a programme's minutes include its gaps, and a gap is at a time when a
  programme starts or ends. Between programmes that don't touch, the feed is off air.
- Give whole days, from midnight to midnight on the main feed. Add the day after the week, so that
  its last day can talk about tomorrow. If either feed is on air at midnight as the week starts, add
  the day before too ([why](#limits)).

### Phrases
A phrase's `words` can have blanks, and its `when` can have conditions. The phrase is *true* at a
gap if its blanks can be filled and its conditions hold.

| Blank | Is filled with |
|-|-|
| `{previous}`, `{next}` | the programme that has just ended, and the one that's starting |
| `{then}`, `{then time}` | the programme straight after the next, and when it starts |
| `{repeat time}` | when the previous programme is first on tomorrow |
| `{first tomorrow}`, `{opening time}` | the programme that opens tomorrow, and when it starts |
| `{time}`, `{day}` | the time and day now, as in "ten past six" and "Monday" |

Put conditions in `when`, with `;` between them.

| Condition | Holds if |
|-|-|
| `previous`, `next` | a programme has just ended, or is starting |
| `previous is TITLE`, `next is TITLE` | it's that programme |
| `previous back tomorrow`, `next back tomorrow` | that programme is on this feed tomorrow |
| `last before 19:00` | the next programme ends by then, and no other starts before then |
| `opening`, `closing` | the day's first programme is starting, or its last has ended |
| `back later`, `open tomorrow` | the feed is going off air until later today, or is on tomorrow |
| `morning`, `afternoon`, `evening` | it's before 12:00, from then until 18:00, or later |
| `from 17:00`, `before 17:00` | it's that time or later, or it's earlier |
| `monday` to `sunday`, `weekday`, `weekend` | it's such a day |

### How a line is chosen
A *line* is what's said in one gap. It has at most one phrase of each `part`, in the order `hello`,
`recap`, `main`, `goodbye`. Of the phrases that are true and fit, it includes one with the highest
`priority` (blank is 0), and a `main` one if there's a tie.

A line's *estimate* is the time that its words take at its voice's pace. The line *fits* a gap if
the gap is long enough for its estimate, and for any length that the
[library](#carrying-on-from-whats-recorded) or an [earlier playout list](#planning-again) gives it.

A recording *suits* a gap if it's in the gap's voice, it fits, and its words make a line of this
week's phrases that are true there, by those rules of parts and priority.

A recording *rests* between plays. Unless a gap is pinned or kept, a feed doesn't play a recording
again within 3 hours if the gap could take another line of the same priority. `--rest 48` makes that
48 hours.

### Warnings
**The program knows what a phrase claims only from its blanks and conditions.** It warns if plain
words such as "tomorrow", "bedtime" or a title have no condition. It also warns about each row of
phrases.csv that's true at none of the gaps, on either feed, whatever its length and priority.
Warnings go to standard error, and change no file, summary or exit code.

No day is both a Saturday and a Sunday, so this phrase gets one:

```
$ cp -R example tmp/odd
$ echo 'hello,Hooray!,saturday; sunday,' >> tmp/odd/phrases.csv
$ tmp/main tmp/odd
between-shows: warning: the phrase "Hooray!" is true at no gap
Filled 225 of 226 gaps with 63 recordings.
Unfilled: Wednesday 2027-01-13 08:35 on plus1, 0.30 s: the shortest true phrase needs 0.37 s
```

## Carrying on from what's recorded
Once a recording is *made*, measure its take, and fill in the seconds in the `recorded.csv` that was
written. Put that library in the next week's folder. It's read like the other files, and it starts
with a byte-order mark for your spreadsheet. Columns that you add aren't carried over.

| File | Columns | A row |
|-|-|-|
| recorded.csv | recording, voice, words, seconds | `maya-e8bc9187edfe,Maya,Here's Pip!,1.6` |

A row with blank seconds isn't made yet, and is ignored. Seconds that aren't above 0, a recording
that's listed twice, and a name that isn't the one for its voice and words are mistakes. A voice
that's away this week is fine.

A gap prefers a made recording that suits it and has had its rest. It takes one that fills at least
half the gap, or else the longest. A made recording fits only if both its estimate and its measured
length do. Where it's too long, the gap takes another line, of lower priority only if it must.

Made recordings aren't scripted, the playout list gives their measured lengths, and the summary
counts them. Here the example's first three takes are measured at 4.5 seconds each:

```
$ cp -R example tmp/measured
$ sed '2,4s/$/4.5/' tmp/links/recorded.csv > tmp/measured/recorded.csv
$ tmp/main tmp/measured
Filled 225 of 226 gaps with 63 recordings.
Already made: 3. To record: 60.
Unfilled: Wednesday 2027-01-13 08:35 on plus1, 0.30 s: the shortest true phrase needs 0.37 s
```

## Planning again
If the week changes after you've planned it, give the earlier playout list to `--keep`, with or
without a library. A gap with the same feed, date and time keeps its recording if that still suits
it, whether or not it's made or has had its rest. The other gaps are planned around those.

Here Monday's programme at 17:10 becomes Moon Bear, and four links change:

```
$ cp -R example tmp/changed
$ sed '/^2027-01-11,17:10/s/Professor Newt/Moon Bear/' example/schedule.csv > tmp/changed/schedule.csv
$ tmp/main tmp/changed tmp/again --keep tmp/links/playout.csv
Filled 225 of 226 gaps with 66 recordings.
Changed: Monday 2027-01-11 17:10 on main, from tom-2bb1b6694a91 to tom-0785d4e074dc
Changed: Monday 2027-01-11 17:30 on main, from tom-b0406f818b33 to tom-d5c57b239ea1
Changed: Monday 2027-01-11 18:10 on plus1, from tom-38c3271a9afb to tom-0236d36350e4
Changed: Monday 2027-01-11 18:30 on plus1, from tom-105ce3d736ef to tom-d5c57b239ea1
Unfilled: Wednesday 2027-01-13 08:35 on plus1, 0.30 s: the shortest true phrase needs 0.37 s
```

Either name in a `Changed:` line can be `UNFILLED`. A new gap gets no such line, and rows for gaps
that have gone are ignored. A list that can't be read, two rows for one gap, a wrong name and a
`length` that isn't seconds are mistakes.

Unless the library has a recording as made, its `length` in the earlier list is heeded, or the
longest if its rows differ. It then fits any gap only if both that length and its estimate do, and
the new list, `Not pinned:` and `Unfilled:` give the longer of the two. It's still unmade, so it's
scripted if it's played. A blank cell or a missing column gives no length.

## Pinning a phrase to a gap
To choose what a link says, add a `say` column to gaps.csv. A cell has the words of one of your
phrases, just as in phrases.csv, blanks and all. A blank cell pins nothing, and words that no phrase
has are a mistake.

That gap's link is the phrase alone, with its blanks filled in, whatever its part or priority and
however recently it was heard. A row for both feeds pins both. The link is named, and scripted or
taken from the library, like any other. Pinned gaps are settled first, and the others count them for
reuse and rest. A pin comes before `--keep`, so where it holds, an old recording of other words no
longer suits.

**A pinned phrase still has to be true, and to fit.** Otherwise the gap is planned as if it had no
pin. The summary then says "it isn't true there" or gives the seconds that it needs, after any
`Changed:` lines and before any `Unfilled:` lines. The exit code isn't affected.

Here the column is added, and Monday's gap at 18:45 is pinned. The pin holds on the main feed, but
on the later one that gap is after bedtime:

```
$ cp -R example tmp/pinned
$ sed -e 's/$/,/' -e '1s/$/say/' example/gaps.csv > tmp/unpinned.csv
$ sed '/^2027-01-11,18:45/s/$/Last one before bedtime: {next}./' tmp/unpinned.csv > tmp/pinned/gaps.csv
$ grep -e say -e bedtime tmp/pinned/gaps.csv
date,time,seconds,voice,feed,say
2027-01-11,18:45,10,Tom,,Last one before bedtime: {next}.
$ tmp/main tmp/pinned
Filled 225 of 226 gaps with 62 recordings.
Not pinned: Monday 2027-01-11 19:45 on plus1: it isn't true there
Unfilled: Wednesday 2027-01-13 08:35 on plus1, 0.30 s: the shortest true phrase needs 0.37 s
```

In case the heading is wrong, each ignored column of gaps.csv that has a phrase's words gets a
warning, at its first such row:

```
$ cp -R example tmp/misspelled
$ sed '1s/say/says/' tmp/pinned/gaps.csv > tmp/misspelled/gaps.csv
$ tmp/main tmp/misspelled
between-shows: warning: gaps.csv, line 17: "Last one before bedtime: {next}." is a phrase, but its column isn't called say
Filled 225 of 226 gaps with 63 recordings.
Unfilled: Wednesday 2027-01-13 08:35 on plus1, 0.30 s: the shortest true phrase needs 0.37 s
```

## Limits
### The schedule
- **The schedule can't show what was on before it.** So on the first date on which any programme
  starts, `opening` doesn't hold before 04:00 on either feed, even if the feed does open then. From
  04:00 it's still said at a feed's first listed programme, though that feed may have been on since
  midnight with programmes that you didn't list. Listing the day before avoids both.
- **The day changes at midnight,** even on a feed that's still on air. If it closes at 00:30 and
  opens at 07:00, that's `back later` and `morning`, and not `closing`. This sign-off reads well
  then, and its priority puts it ahead of a goodbye such as "Have a lovely day!":

  ```
  goodbye,"Night night, sleep tight.",back later; before 04:00,1
  ```
- **A clock change while a feed is on air isn't allowed for.** Times are taken as they're written.
  An hour's programme from 00:30 that spring night seems to end at 01:30, with an hour off air
  before the next at 02:30, so `back later` would be said.
- **Titles match exactly,** capitals included. So a straight and a curly apostrophe, as in
  "Owl's Song" and "Owl’s Song", make two programmes.

### Phrases and their lengths
- **The program can't understand English.** It doesn't notice the wrong condition of the right kind,
  as in "Good morning!" with `evening`, and its warnings know only a few words.
- **A phrase can't be kept for pins alone.** It may be said at any gap where it's true.
- **Initials such as "CBBC" count as one word,** so their estimate is too short. Only a measured
  length shows that such a link overruns.

### Reuse and rest
- **The plan may not have the fewest recordings possible,** since it settles one gap at a time.
- **A longer gap doesn't give up a line so that a shorter one can rest it.** If the shorter gap has
  nothing else to say, it repeats that line early.
- **Rest starts afresh with each plan,** so Monday can repeat what last week's plan had on Sunday.
- **Planning again without `--keep` can ask for more recordings,** even if the week is unchanged and
  every take is made.

### The library and the earlier list
- **The library has to be called exactly `recorded.csv`.** Under any other name, it's missed without
  a warning. The summary's `Already made:` line shows that it was read.
- **A library slows the plan if there are very many phrases.** With 200 phrases that are always
  true, a week of 2,900 gaps takes about 6 seconds with one, and under a second without.
- **The earlier list can't tell a measurement from an estimate at an older pace,** so both count. If
  you raise a voice's pace, its listed lines need as long as before, unless you blank their lengths.
- **The earlier list forgets a take that it no longer plays.** If you plan again from the new list,
  that take is judged by its estimate alone, and may be put where it overruns. Only recorded.csv
  keeps a length for good.

### Reading the files
- **A missing closing quote is reported at the next quote,** which may be lines later, since a
  quoted cell can have line breaks.

## What's proved, and what's tested
A rule that's *proved* has been shown by the compiler to hold for every possible week. One that's
*only tested* has held for all the weeks that were tried.

The proofs start once your files have been read, and stop at the text that's ready to be saved or
printed. They don't say that a run can't crash. "True" means that a phrase's blanks and conditions
agree with the schedule that you list. No proof checks its plain words.

### Are my files read correctly?
This is only tested. That covers the later feed's hour, which blank or condition each name stands
for, the pins, the library and the earlier list. It also covers the mistakes, such as two gaps at
one time or two voices with one name, and that a column is called missing only if the header lacks
it.

### Is every link true?
It's proved that:
- Every line is your phrases word for word, with a space between them. Their conditions are true on
  that feed and date, and each blank has the title, time or day that the schedule gives it.
- `last before` a given time holds at no more than one gap a day on a feed.
- After `closing`, nothing is on that feed for the rest of the day.
- `opening` holds just where a feed comes on air with nothing listed for it since midnight, except
  before 04:00 on the first date. `{opening time}` and `{first tomorrow}` give that time and
  programme tomorrow, if there's one.
- Where `opening` holds, the feed really is coming on air, as long as whatever you left out was over
  before 04:00 on the first date. It may still have been on earlier that night.
- What's said stays true whatever the channel shows after the last day that you list, as long as
  you list whole days.

Putting a time or a day into English is only tested, for all 720 times and all seven days.

### Does every gap get a link that fits?
It's proved that:
- Each gap is in the plan exactly once, and is unfilled only if no true phrase would fit alone.
- A line's words, at its voice's pace, take no longer than its gap.
- A made recording is never put in a gap that's shorter than its measured length.
- Any other recording is never put in a gap that's shorter than its length from the earlier list.

Counting the words, and finding the longest length in the earlier list, are only tested.

### Is the right line chosen?
It's proved that:
- A line has at most one phrase of each part, in order, whether it's new, reused, made or kept.
- Unless it's pinned, a line includes a phrase whose priority is as high as any that's true and
  would fit alone, and a `main` one if there's a tie.

Reuse, rest and the choice of a made recording are only tested, against models that try every line.
The other rules for variety are tested by examples. It's also only tested that a phrase whose take
ran long is still said as part of another line, if one fits.

### Are my pins and kept links respected?
It's proved that:
- A pinned phrase that's true and fits is said alone.
- Every other pin gets a `Not pinned:` line in the summary.
- With `--keep`, once a gap's earlier recording is found to suit it, only that gap's own pin can
  replace it.

It's only tested that the program finds every earlier recording that suits, that the other gaps
count a pinned one for reuse and rest, and that a gap whose pin is dropped gets the line that it
would have without one. So are the day, time, feed and reason in a `Not pinned:` line.

### Do the files match the plan?
It's proved that:
- The playout list has one row for each gap, with its feed, date, time, seconds and voice, and
  either its recording's name, length and words or `UNFILLED`. The length is the measured one if
  it's made, or else the longer of its estimate and any earlier length.
- A voice's script has one entry for each recording that's played in that voice and isn't made, and
  none for any other. Just the voices with such a recording have a script.
- An entry has the recording's name, its words, and the seconds of the shortest gap that it's in.
- The library that's written has every made recording that was read, in order and with its seconds.
  Its other rows have blank seconds, and are for all the scripted recordings and no others.

The rest of the files is only tested. That's their headers, the order of the playout list and the
scripts, a script's other wording, the reason that a gap is unfilled, writing a time as 07:05,
making a name, and that the library lists a scripted recording just once.

Before it writes, each run checks that no two recordings, made or scripted, have the same name. It
can't check recordings that aren't in the library or this week's scripts, but a name has a 48-bit
hash, so a clash is very unlikely.

### Are my earlier files safe?
It's proved that:
- What's passed to the step that saves is those files, for the whole week that was read.
- No other step changes the disk, and that one never asks to replace a folder that has files in it.

It's only tested that the folder is written whole or not at all, and never over earlier scripts,
even if the power fails or two runs race for it.

### Will I be warned?
It's proved that every phrase that's true at no gap gets a warning. It's only tested that no other
phrase gets that warning. So are the other warnings, their order, the rest of the summary, printing
all of those, and the exit code.

### Has the whole program been tried?
These scripts test the built program:
- test/weeks.py checks the files, summary and warnings of 300 made-up weeks against the rules on
  this page, and fails unless it hears every kind of blank and condition. It then edits each week,
  and the earlier list's lengths, and plans it again with a library, `--keep` or both, and once more
  with pins.
- test/audit.py listens to every sentence in a week of 2,900 gaps. It plans that week again with
  50,000 made recordings, and then with a pin in every gap. Each plan takes about a second or less.
- test/readme.py runs the examples on this page, and test/example.sh looks at the example's files.
