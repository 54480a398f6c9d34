# Notes

## Rules that must always hold
1. No pupil is sent more texts than the allowance, counting feedback, reminders and recaps.
2. A schedule chooses from the replies that have already arrived, and never sees a pupil's memory.
3. Each reply is matched to at most one question, and no question is marked twice.
4. The comparison is fair. Every schedule and plan gets the same pupils on the same phone evenings,
   within its own allowance. A plan's recall is just what the report gives for its settings,
   whichever other plans are listed, and the same command always prints the same output.
5. The pupils with the least phone access are shown on their own, and they're exactly those within
   the limit. Neither the seed nor the number of pupils moves that limit, unless nobody is within
   it.
6. Nobody is asked about a topic before its lesson, or learns from a text without the phone.
7. No pupil is asked about a topic while a question on it, sent less than 14 days before, is
   unanswered.
8. Renaming topics moves the figures no more than another seed would, and the order of the sheet's
   rows makes no difference at all.
9. A recommended plan never costs more than the budget or leaves either group short of the target,
   and no listed plan is a better choice by the rules for recommending one.
10. No pupil is sent a topic's recap twice, or on any day but that of its lesson. With `--recaps`,
    every pupil is sent every lesson's recap if the allowance has a text for each lesson in the
    term.

## Other rules
These are the ones that neither SPEC.md nor README.md gives.

### The service
- The exam is in the morning, so nothing is sent on its day, and a reply that's due then is lost.
- A pupil's own replies don't count against the allowance.
- A question or a reminder goes only if today's share of the allowance covers it and one feedback,
  and both fit without the texts that are set aside for recaps. Those don't reduce the share.
- Feedback may overdraw today's share. Only one text is left for it, however many questions are
  open, so a reply gets none if every text is spent or set aside.
- No reminder goes if `--remind-after` is `never`, or isn't less than `--move-on-after`. The table
  of plans shows both as `never`, in one row.
- A topic is asked at most once a day. Between equals, the one that has waited longest goes first.
- Prerequisites hold no question back, since that would lock pupils who seldom have the phone out
  of the later topics.
- A question sent on 4 January and not answered holds its topic until the 18th. Its reminder doesn't
  restart the count, and it can still be answered after that. A reply that's matched to it, right or
  wrong, ends the hold early, and no other reply does. A held topic keeps its turn, box and due day.
- In a day's starting order, each next place goes, with equal chance, to any topic whose
  prerequisites have theirs. The seed and the pupil's number fix that order, in the diary as in the
  report, and it's unrelated to the pupil's memory and phone evenings.
- A reply with no number is matched to the newest question, if that's open and the one before isn't.
  Otherwise it's unmatched. So one that's a repeat, or a first reply to an older question, can be
  marked against the wrong question. The real reply to that question is then unmatched.
- A schedule dates a reply from its arrival. It doesn't hear of an unmatched one, which gets no text
  back.

### The pupils
- Every pupil attends every lesson, and every topic counts equally in the exam.
- A pupil answers at most 6 questions an evening, oldest first, and any text behind a seventh waits
  with it. One reply in 10 has no number. A reminder that's read on a later evening is answered
  again.
- Each pupil's share of phone evenings is drawn evenly between `--least-access` and `--most-access`.
  Three evenings in ten just repeat the one before, so the phone comes and goes in stretches.
- For the least-access limit, a share of the pupils from 24% to 26% may count as a quarter or not.
- A pupil learns 55% to 90% of a lesson, or of what's missing when feedback is read. That's scaled
  down, to 0.4 of it at worst, by the recall of the weakest prerequisite.
- Forgetting speeds are log-normal around the staff's, with a spread of 0.35 between pupils and 0.35
  between a pupil's topics.
- A recall multiplies the half-life by 1 + 2 × (1 − the chance of that recall), and feedback by
  1 + 0.5 × the recall gained. A guess changes nothing, even a lucky one.

### The input
- Topics' names are compared without regard to case. A half-life is 0.01 to 100,000 days.
- Pupils are numbered from 1. `--diary` takes any number, whatever `--pupils` is. When it's refused
  because another option asks for the table of plans, the message names both.
- A comma makes a list, even of one value twice. A list is refused if a value is empty or has a
  needless leading zero, with or without a sign. A value on its own, such as `060`, may have one.
- `--price` is 0.01 to 1000000 and `--budget` is 0 to 1000000, each with at most two decimals.
  So `1.000` is refused, and so is an exponent. `--target` is a whole number from 0 to 100.

### The output
- A schedule is called best only if its lead over each other one, pupil by pupil, is beyond the 95%
  margin and at least 0.05 points.
- A group of fewer than 30 pupils has no margins. It then gets no verdict, and no plan is
  recommended, even for a budget.
- Plans go by cost, cheapest first. Among equals, no texts is first, and the rest go by allowance,
  move-on wait, reminder wait (`never` last), and then fixed, boxes, adaptive.
- Plans are compared by their figures as printed: costs to the cent, and recalls and margins to a
  tenth of a point.
- A tie for the recommendation goes to the higher least-access recall, then the higher recall for
  everyone, then the earlier row.
- Prices, costs, allowances and waits are printed with the plans as they'd be typed, with no commas.
