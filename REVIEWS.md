# Reviews

## 2027-01-09, after pins (5b9c957)
**No bug found.** There are some risks below for the owner to decide.

### What was tried
- 5,000 small weeks, each planned four times with changing pins, library and `--keep`, against a
  new brute-force model. The phrases overlapped, and some takes ran long. It agreed on truth, fit,
  priority, pins, kept gaps, preferring what's made, the library, and the `Changed:` and
  `Not pinned:` lines. The example's files are the same as before pins.
- Odd text (formulas, quotes, separators, emoji) written and then read back as a library and an
  earlier list. Extreme seconds, paces and dates. Rows that are short, long or repeated.
- Files that are cut short, empty, linked or piped, an output folder inside the week's, and four
  runs racing for one folder.
- Up to 12 weeks in a row with a growing library, with up to 4,032 gaps or 1,000 phrases.

### For the owner to decide
1. **`opening` can be untrue on the first day that's listed.** A feed is taken to be off air before
   it. With programmes round the clock from Monday 00:00, `main,We're just starting for today!,opening,1`
   is said on Monday at 00:00 on main and 01:00 on plus1, but not on Tuesday. There's no warning.
   Listing Sunday too prevents it, and README.md now says so. Should the program warn?
2. **A misspelled `say` header loses every pin in silence.** With `says`, or a blank header, the
   column is ignored, and the summary is that of a week with no pins. Other columns are ignored by
   design, but the ticket says "A pin is never dropped without my being told". Should it warn?
3. **A phrase that's added just to be pinned is also said in other gaps.** Add
   `main,Look out for Robot Rex!,,` to the example, and pin it at Monday 17:10. It's heard in 18
   gaps, of which 2 are pinned. With `--keep` it's just those 2. Should a phrase be able to be for
   pins only?
4. **A library can be missed without a warning.** If recorded.csv is a link to a missing file in the
   week's folder, or is called Recorded.csv where case matters, all 63 of the example's takes count
   as unmade. The only sign is that the summary has no `Already made:` line.
5. **The warnings miss some untrue phrases,** as README.md says they may. `{previous} is back
   tomorrow.` with `open tomorrow` is said of a programme that isn't back. `That's all for today!`
   with no condition is said just before a programme. Neither gets a warning.
6. **Initials and numbers are underestimated.** "Here's CBBC 777!" counts as five words, and so fills
   a 2.5 s gap at 120 words a minute. Only its measured length would catch an overrun.
7. **A line can be scripted that's bound to run long,** as was settled. If "Here's Moon Bear!" was
   measured at 5 s and is pinned to a 3 s gap, the pin is dropped, and "Hello! Here's Moon Bear!" is
   scripted for that gap. The summary doesn't say that the new line is at risk.
8. **A library is slow with very many phrases.** A week of 1,092 gaps and 1,000 phrases without
   conditions takes 0.5 s, and the next takes 24 s with its takes as the library. With 200 phrases
   that's 3 s, and with the example's it's 0.1 s. The worst seen was stopped at 100 s: 2,016 gaps,
   1,000 phrases, `--rest 168`, `--keep`, and every take too long.
