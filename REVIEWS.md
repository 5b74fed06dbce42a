# Reviews

## 2027-01-09, after pins (5b9c957)
**No bug found.** There are some risks below for the owner to decide.

### What was tried
- 5,000 small weeks, each planned four times with changing pins, library and `--keep`, against a
  new brute-force model. The phrases overlapped, and some takes ran long. It agreed on truth, fit,
  priority, pins, kept gaps, preferring what's made, the library, and the `Changed:` and
  `Not pinned:` lines. The example's files are the same as before pins.
- Odd text (formulas, quotes, separators, emoji) written and then read back as a library and an
  earlier list. Extreme seconds, paces and dates. Rows that are short, long or repeated.
- Files that are cut short, empty, linked or piped, an output folder inside the week's, and four
  runs racing for one folder.
- Up to 12 weeks in a row with a growing library, with up to 4,032 gaps or 1,000 phrases.

### For the owner to decide
1. **`opening` can be untrue on the first day that's listed.** A feed is taken to be off air before
   it. With programmes round the clock from Monday 00:00, `main,We're just starting for today!,opening,1`
   is said on Monday at 00:00 on main and 01:00 on plus1, but not on Tuesday. There's no warning.
   Listing Sunday too prevents it, and README.md now says so. Should the program warn?
2. **A misspelled `say` header loses every pin in silence.** With `says`, or a blank header, the
   column is ignored, and the summary is that of a week with no pins. Other columns are ignored by
   design, but the ticket says "A pin is never dropped without my being told". Should it warn?
3. **A phrase that's added just to be pinned is also said in other gaps.** Add
   `main,Look out for Robot Rex!,,` to the example, and pin it at Monday 17:10. It's heard in 18
   gaps, of which 2 are pinned. With `--keep` it's just those 2. Should a phrase be able to be for
   pins only?
4. **A library can be missed without a warning.** If recorded.csv is a link to a missing file in the
   week's folder, or is called Recorded.csv where case matters, all 63 of the example's takes count
   as unmade. The only sign is that the summary has no `Already made:` line.
5. **The warnings miss some untrue phrases,** as README.md says they may. `{previous} is back
   tomorrow.` with `open tomorrow` is said of a programme that isn't back. `That's all for today!`
   with no condition is said just before a programme. Neither gets a warning.
6. **Initials and numbers are underestimated.** "Here's CBBC 777!" counts as five words, and so fills
   a 2.5 s gap at 120 words a minute. Only its measured length would catch an overrun.
7. **A line can be scripted that's bound to run long,** as was settled. If "Here's Moon Bear!" was
   measured at 5 s and is pinned to a 3 s gap, the pin is dropped, and "Hello! Here's Moon Bear!" is
   scripted for that gap. The summary doesn't say that the new line is at risk.
8. **A library is slow with very many phrases.** A week of 1,092 gaps and 1,000 phrases without
   conditions takes 0.5 s, and the next takes 24 s with its takes as the library. With 200 phrases
   that's 3 s, and with the example's it's 0.1 s. The worst seen was stopped at 100 s: 2,016 gaps,
   1,000 phrases, `--rest 168`, `--keep`, and every take too long.

## 2027-01-09, a second look (471280a)
**One minor bug, in an error message.** No plan or file that was written broke a rule, beyond the
exceptions in NOTES.md.

### The bug
**A misplaced quote near the top of phrases.csv is reported as a missing column.**
- Input: the example, with a space before the opening quote on line 2 of phrases.csv:

  ```
  hello, "Good morning, everyone! Happy {day}!",opening; morning,1
  ```
- The right answer: exit 2, with a message about the quote on line 2. The same slip on line 8 gets
  `phrases.csv, line 8: an unquoted cell contains a quote`.
- What it did: exit 2, with `phrases.csv, line 1: there's no column called part`. That's untrue:
  line 1 is `part,words,when,priority`, so the producer is sent to mend a header that's right.
  Leaving out the closing quote does the same, as does either slip on line 3. Nothing is written.

### What was tried
- 2,000 three-day schedules, each also written another way: rows shuffled, columns reordered, feeds
  listed separately, 24:00 for midnight, blank rows, a notes column, CRLF and four separators. The
  files and summary were always the same. So was the playout list after `--keep`, with or without a
  library of every take at its estimate, and with the library nothing was scripted again.
- Spreadsheets' ways of writing files, dates, times and seconds. A stray quote or comma on each of
  the first 30 or so rows of every file. Voices whose names look alike, and odd command lines.
- The example moved across a leap day, a new year, 1970 and 2100. Its words didn't change.
- A write that fails part way, a full standard output, and 400 runs signalled at random moments. The
  folder was always whole or absent. A stopped run can leave a hidden `.partial-tree-of-OUT`, which
  the next run to that folder clears.
- Longer schedules: a quarter takes 3 s, a week's gaps in a year's schedule 3 s, and a whole year of
  56,940 gaps 62 s.

### For the owner to decide
These are as well as the eight above.

9. **`--keep` without the library forgets a measured length.** A take of "Here's Moon Bear!" is
   measured at 5 s, and the earlier list says so. Cut its 6 s gap to 3 s, and plan with `--keep`
   but no recorded.csv. It's kept, listed at its estimate of 1.50 s, and scripted again under the
   same name. If the old take is played, it overruns. Should a longer length in the list be heeded?
10. **A condition that can never hold gets no warning.** `saturday; sunday`, `from 22:00; before
    02:00` and `last before 00:00` are accepted, and the phrase is never said. Writing the example's
    bedtime as `7:00` loses every bedtime line in silence, and `7:25` says it at 07:10 in the
    morning. Should the program name the phrases that are true at no gap?
11. **Titles that look the same can be recorded twice.** Titles match exactly, as NOTES.md says. So
    "Owl's Song" with a straight apostrophe on Monday and a curly one on Tuesday is two programmes,
    and so is "Zoë" with its accent encoded in two ways. "Here's Zoë!" is scripted twice, and "back
    tomorrow" isn't said of it. There's no warning.
12. **A repeat within the rest can be avoidable.** Take `Here's {next}!` and `Now it's time for
    {next}.`, and a 1 s gap at 07:00 and a 6 s gap at 07:10, both before Pip, at 120 words a minute.
    Both say "Here's Pip!", though the second could take the other line. NOTES.md allows that, but
    README.md's sentence on rest doesn't give the exception.
13. **Rest starts afresh with each plan.** With `--rest 48`, Sunday's line is played again on Monday
    if that's in the next week's plan, even with Sunday's list as `--keep`. A list that has none of
    this week's gaps is accepted in silence, so giving the wrong one looks as if nothing changed.
14. **Planning again without `--keep` can ask for more recordings,** even if the week is unchanged
    and every take is made and fits. With `--rest 48`, the example asks for 6 more after its 109.
    With `--keep`, or the usual rest, it asks for none.
