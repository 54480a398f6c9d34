# Notes

## Open questions about the spec
- **Should a recommendation repeat `--choices`?** Like `--recaps`, it's the service's own setting
  and moves the figures. The ticket names only `--recaps`, so the line leaves it out, as it does the
  assumptions about the pupils.

The owner has settled these:
- **A reply with no number is marked,** by the rule below, though a few marks then go to the wrong
  question.
- **Feedback is set aside for one question,** and not for every open one, so a pupil who answers a
  backlog can run out.
- **One text is set aside for each recap still to come.** No question, reminder or feedback takes
  one. With more lessons than texts, the earliest get their recaps, and nothing else is sent.
- **The allowance is for the whole term.** It counts the texts that the service sends, and not a
  pupil's own replies.
- **The model of learning and forgetting is invented,** and isn't fitted to real pupils. The ranking
  of the schedules is only as good as that model.
- **Prerequisites hold no question back,** since that would lock pupils who seldom have the phone
  out of the later topics. A weak prerequisite makes a topic harder to learn.
- **"The least phone access" is every pupil whose phone evenings are within a limit.** That's the
  fewest evenings that take in a quarter of all the pupils who could be invented with the term's
  length, `--least-access` and `--most-access`. A share from 24% to 26% may count either way.
- **A budget alone buys the highest least-access recall,** however small the gain.
- **A cost has no margin,** so a plan that's close to the budget may really be slightly over it.
- **`;` always separates prerequisites,** even if a topic has one in its name.

## Rules that must always hold
1. No pupil is sent more texts than the allowance, counting feedback, reminders and recaps.
2. A schedule chooses from the replies that have already arrived, and never sees a pupil's memory.
3. Each reply is matched to at most one question, and no question is marked twice.
4. The comparison is fair: every schedule gets the same pupils on the same phone evenings, and the
   same command always prints the same report.
5. The pupils with the least phone access are shown on their own, and none of them is left out.
6. Nobody is asked about a topic before its lesson, or learns from a text without the phone.
7. No pupil is asked about a topic while a question on it, sent less than 14 days before, is
   unanswered.
8. Renaming topics moves the figures no more than another seed would, and the order of the sheet's
   rows makes no difference at all.
9. A recommended plan never costs more than the budget or leaves either group short of the target,
   and no listed plan is a better choice by the rules for recommending one.
10. Every plan is tried on the same pupils and phone evenings, within its own allowance. Its recall
    is just what the ordinary report gives for its settings, whichever other plans are listed.
11. No pupil is sent a topic's recap twice, or on any day but that of its lesson.
12. Neither the seed nor the number of pupils moves the least-access limit, unless nobody is within
    it. The group is exactly the pupils within it.
13. With `--recaps`, every pupil is sent every lesson's recap if the allowance is at least the
    number of lessons in the term.

## Other rules
- The exam is in the morning, so nothing is sent on its day, and a reply that's due then is lost.
- Every topic counts equally in the exam, and every pupil attends every lesson.
- A topic is asked at most once a day. Between equals, the one that has waited longest goes first.
- A question sent on 4 January and not answered lets its topic be asked again on the 18th. Its
  reminder doesn't restart the count, and it can still be answered after that.
- Only a reply that's matched to the question ends a hold early, whether it's right or wrong. One
  that's on its way, unmatched or matched to another question doesn't.
- A held topic keeps its place in turn, its box and its due day.
- A question or a reminder goes only if today's share of the allowance covers it and one feedback,
  and both fit without the texts that are set aside. The share comes from the whole allowance.
- Feedback may overdraw today's share. A reply gets none if every text is spent or set aside.
- A recap may overdraw today's share too. If the allowance runs out among a day's recaps, the first
  in the starting order go.
- A recap that's waiting behind the evening's seventh question waits with it, as feedback does.
- No reminder goes if `--remind-after` is `never`, or isn't less than `--move-on-after`. The table
  of plans shows both as `never`, in one row.
- A reply with no number is matched to the newest question, if that's open and the one before isn't.
  Otherwise it's unmatched. So one that's a repeat, or a first reply to an older question, can be
  marked against the wrong question. The real reply to that question is then unmatched.
- An unmatched reply gets no text back, and the schedule doesn't hear of it.
- A schedule dates a reply from its arrival.
- A pupil answers at most 6 questions an evening, oldest first, and leaves the number off 1 in 10.
  A reminder that's read on a later evening is answered again.
- Each pupil's share of phone evenings is drawn evenly between `--least-access` and `--most-access`.
  Three evenings in ten just repeat the one before, so the phone comes and goes in stretches.
- A pupil learns 55% to 90% of a lesson, or of what's missing when feedback is read. That's scaled
  down, to 0.4 of it at worst, by the recall of the weakest prerequisite.
- Forgetting speeds are log-normal around the staff's, with a spread of 0.35 between pupils and 0.35
  between a pupil's topics.
- A recall multiplies the half-life by 1 + 2 × (1 − the chance of that recall), and feedback by
  1 + 0.5 × the recall gained. A guess changes nothing, even a lucky one.
- A schedule is called best only if its lead over each other one, pupil by pupil, is beyond the 95%
  margin and at least 0.05 points. A group of fewer than 30 pupils gets no verdict.
- Pupils are numbered from 1. `--diary` takes any number, whatever `--pupils` is.
- In a day's starting order, each next place goes, with equal chance, to any topic whose
  prerequisites have theirs. The seed and the pupil's number fix that order, in the diary as in the
  report, and it's unrelated to the pupil's memory and phone evenings.
- Topics' names are compared without regard to case. A half-life is 0.01 to 100,000 days.
- A comma makes a list, even of one value twice. A list is refused if a value is empty or has a
  needless leading zero, with or without a sign. A value on its own, such as `060`, may have one.
- `--price` is 0.01 to 1000000 and `--budget` is 0 to 1000000, each with at most two decimals.
  So `1.000` is refused, and so is an exponent. `--target` is a whole number from 0 to 100.
- A list, `--price`, `--budget` or `--target` is refused with `--diary`, and the message names both.
- Plans go by cost, cheapest first. Among equals, no texts is first, and the rest go by allowance,
  move-on wait, reminder wait (`never` last), and then fixed, boxes, adaptive.
- Plans are compared by their figures as printed: costs rounded up to the cent, and recalls and
  margins to a tenth of a point. Plans with the same cost and recalls don't beat each other.
- A tie for the recommendation goes to the higher least-access recall, then the higher recall for
  everyone, then the earlier row.
- A group of fewer than 30 pupils has no margins, and then no plan is recommended, even for a
  budget.
- Prices, costs, allowances and waits are printed with the plans as they'd be typed, with no commas.
