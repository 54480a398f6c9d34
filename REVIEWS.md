# Reviews

## 2027-01-09, at 2ef0ca1
One bug was found. Recaps do what the ticket and NOTES.md say. Every command here has
`--start 2027-01-04`.

### Bug: the least-access margin is too narrow to be the 95% margin that it's called
**Input.** Ten days' revision of one topic, with `--exam 2027-01-14 --allowance 20 --target 68` and
this sheet:

    topic,prerequisites,half_life_days,taught_on
    Fractions,,10,

**The right answer.** The table says "A ± is a 95% margin for the luck of the draw", and the
least-access group is the lowest quarter of the pupils, with ties. So about 19 seeds in 20 should
come within their margin of the figure for a million pupils, and the rest should be near misses.
`--target` relies on that margin.

**What it did,** in the row for adaptive:

| Options | Least access | Phone on at most | Advice |
|-|-|-|-|
| `--pupils 1000000 --seed 0` | 70.2% ± 0.1 | 3 evenings | Recommended: fixed … |
| `--pupils 10000 --seed 5` | 69.6% ± 0.8 | 3 evenings | Recommended: fixed … |
| `--pupils 10000 --seed 6` | 65.4% ± 1.0 | 2 evenings | No plan reaches the target. |

Seed 6 is out by nearly five margins, with no warning. With the default 1,000 pupils, 70 of seeds 1
to 200 miss 70.2% by more than their margin. The margin for everyone holds, with 9 misses.

A whole term shows it too, though less. Take examples/maths.csv with
`--exam 2027-03-26 --allowance 120 --price 1`, where a million pupils give 60.3% ± 0.1. With
`--pupils 10000`, the default seed gives 61.3% ± 0.7 and seed 7 gives 59.5% ± 0.7, and 24 of 200
seeds miss. With 1,000 pupils, 27 of 400 do.

The owner's cases in examples.jsonl print today's margins, so a fix that changes those figures needs
the owner's word.

### For the owner to decide
These are known gaps, which README.md or NOTES.md names. Each was tried, with `--exam 2027-03-26`.
1. **Late lessons lose their recaps, though the allowance could pay for them.** Take Fractions on
   the first day (half-life 10), and Area, Ratio and Money on 2027-03-24 (18, 8 and 25). With
   `--recaps` under fixed, a pupil gets 1.7 of the 4 recaps at `--allowance 20`, and 3.5 at 60. Only
   the Recaps column shows it, and the table of plans has no such column. Should texts be set aside?
2. **A recap takes the text that was left for feedback.** On that sheet at `--allowance 20`, 38 of
   the first 500 pupils have a marked reply with no feedback under fixed, as in `--diary 10`.
   Without `--recaps`, 1 does.
3. **A recommendation leaves out `--recaps`,** as the ticket asked. On examples/maths.csv,
   `--allowance 90,120,480 --target 62 --recaps` recommends adaptive with 120 texts, at 63.9% for
   the least-access pupils. Its options, copied as printed, give 59.3%, which misses the target.
4. **A prerequisite with `;` in its name can be misread silently.** With the topics `Area`, `Volume`
   and `Area; Volume`, a topic that needs the third is taken to need the first two. It's accepted
   even if the third is taught after it.

### What else was tried, with nothing wrong
- 500 random courses and settings, most with recaps. A separate model replayed 3,809 pupils' diaries
  under all three schedules, and checked every text: the allowance and its daily share, recaps,
  waits, holds, matching, feedback, and the topics that fixed and boxes pick.
- For those courses, both groups' recalls and counts of texts, and the plans' costs, against the
  diaries. Shuffling the rows changed no report.
- About 40 odd sheets: wrong or repeated columns, a BOM, CRLF, blank rows, stray quotes, a file cut
  short or pasted twice, look-alike names, control characters, and lessons from the year 1 to the
  day of the exam. Also a sheet through a pipe, and output to a full disk.
- The options at their limits, and malformed lists and prices. Nothing panicked.
- Size: 500 topics over 326 days took 2 s, and a term of 45 years took under 1 s.

## 2027-01-09, second review, at c5fb0d1
No new bug was found. The code hasn't changed since the review above, so its bug and its four
questions still stand. This one looked where that one didn't: at the pupils' memory, adaptive's
choices, the verdicts and the budget.

### For the owner to decide
Both follow the ticket's rules for `--budget`. Each was tried on examples/maths.csv, with
`--start 2027-01-04 --exam 2027-03-26`.
1. **A budget alone can recommend a much dearer plan for next to no gain in least-access recall.**
   README.md says that margins don't count there, but the output doesn't.
   `--allowance 120,180,240,480 --move-on-after 1 --budget 300` recommends adaptive with 480 texts,
   at 234.77 a pupil for 75.6% ± 2.2. With 180 texts, it costs 166.81 for 75.1% ± 2.2. So it advises
   spending 41% more, for a gain that's 0.2 points with 300,000 pupils (1.2 for everyone). Should
   it prefer, or mention, a cheaper plan that's that close?
2. **A cost has no margin, so a recommended plan can really be a little over the budget.**
   `--allowance 120,480 --budget 132` recommends adaptive with 480 texts, at 131.88. With a million
   pupils that plan costs 133.08, and isn't recommended. Over 200 seeds, its cost runs from 129.67
   to 136.44. Should the cost have a margin, as the recalls do?

### What else was tried, with nothing wrong
- **Memory.** A separate simulation of the whole term, with its own random numbers, ran 200 random
  courses and settings. Its 2,400 recalls and costs agree with the program's, within the luck of the
  draw. It took its formulas from NOTES.md and the code, so it says nothing about real pupils.
- **Adaptive.** In those courses' diaries, each of 16,298 questions was on a topic with the highest
  expected gain, worked out again from the marks that had arrived.
- **Verdicts.** On 100 settings, with groups on both sides of 30 pupils, the leads, the margins and
  "Best" agree with the pupils' diaries. On nine settings with 200 seeds each, at most 7% of the
  leads missed the figure for 400,000 pupils by more than their margin plus 0.1 for rounding. The
  exception was 10%, for the least-access group of 120 pupils with `--least-access 0` and
  `--most-access 10`.
- **Without `--recaps`,** 400 random commands print just what the build from before recaps prints.
- **Luck.** The table is the same on 1, 2 and 4 cores. Of 840 pupils from 21 neighbouring seeds, no
  two have the same phone evenings.
- **Input.** Numbers and dates in other spellings (`1_000`, `0x10`, `1,50`, `60%`, `04/01/2027`, a
  spreadsheet's day number), short rows, CR line ends and Windows-1252 are refused. An option that's
  given twice takes its last value. Also a link, a loop of links, a folder, a sheet replaced during
  a run, the report piped back in, and a closed output.
- **Size.** A million pupils took 33 s and 13 MB. 100 topics that each need all the earlier ones took
  2 s. A chain of 100,000 topics with 4 pupils, or a circle of them, took under 1 s.
