# practice

This command is for the staff of a tutoring service that sends practice questions by text message.
The service pays for every text, and many of its pupils can borrow a phone only on some evenings. So
the staff need to know how to spend each pupil's allowance of texts.

You give it a term's topics, the date of the exam and the allowance. It invents pupils who learn and
forget, and tries three review schedules on the same pupils. It then reports how much they can be
expected to recall in the exam, and shows those with the least phone access separately. It can also
compare allowances and waits by their cost, and recommend a plan.

**The pupils are invented, and the model isn't fitted to real ones,** so a verdict is only as good
as the model. The model also flatters the adaptive schedule, which knows the formulas that these
pupils follow, though not any pupil's numbers.

## Comparing the schedules

First write a sheet of topics. It's a CSV file, with the rows in any order. These are the first rows
of examples/maths.csv:

    topic,prerequisites,half_life_days,taught_on
    Place value,,30,
    Multiplication,Place value,24,
    Division,Multiplication,16,
    Factors,Multiplication; Division,12,2027-01-08

- `prerequisites` are other topics, separated by `;`. None can be taught later than this one. A
  topic with `;` in its name can't be a prerequisite, since its name would be read as two.
- `half_life_days` is how many days it takes to forget half of the topic, with no practice.
- `taught_on` is the day of the lesson, which may be before the term. Leave it blank for the first
  day of term.

Then build the command, and give it the sheet, the term's dates and `--allowance`, which is the most
texts that one pupil may be sent in the whole term. Running

    stet build -o tmp/practice
    tmp/practice examples/maths.csv --start 2027-01-04 --exam 2027-03-26 --allowance 120

prints

    12 topics, 81 days from 2027-01-04 to the exam on 2027-03-26, at most 120 texts a pupil

    Everyone: 1,000 pupils (40.0 phone evenings on average)
    Schedule  Recall  Questions  Feedback  Reminders  Most  Unmatched
    no texts    6.2%
    fixed      73.2%       46.3      44.5       11.3   120       6.2%
    boxes      74.0%       46.0      44.3       11.2   120       6.2%
    adaptive   76.3%       46.2      44.5       11.2   120       6.1%
    Best: adaptive leads fixed by 3.1 ± 0.6 and boxes by 2.3 ± 0.6 points.

    Least phone access: 255 pupils, with the phone on at most 24 evenings (15.7 phone evenings on average)
    Schedule  Recall  Questions  Feedback  Reminders  Most  Unmatched
    no texts    6.1%
    fixed      58.7%       33.6      31.2       12.2   119       6.4%
    boxes      57.0%       32.8      30.3       12.2   119       6.5%
    adaptive   59.3%       32.7      30.2       12.1   115       6.6%
    Too close to call: adaptive leads fixed by 0.6 ± 1.6 and boxes by 2.3 ± 1.6 points.

and a few lines that explain the columns.

Recall is the share of the topics that a pupil can be expected to recall in the exam. The next three
columns are the mean texts of each kind for a pupil, and a ± is a 95% margin for the luck of the
draw. Here adaptive is best overall, but it isn't clearly best for the pupils with the least access.

`--help` lists the assumptions that you can change, such as phone access, late replies and when
reminders go. Try `--forgetting 200`, to see what happens if pupils forget twice as fast as you
think. More `--pupils` narrow the margins, and a million take about a minute. `--diary 2` shows
pupil 2's term, text by text.

The command exits with 1 for a mistake in the topics, with 2 for a wrong option or a file that can't
be read, and with 3 if the output was lost.

## Comparing plans

The allowance and the waits often matter more than the schedule. `--allowance`, `--remind-after` and
`--move-on-after` each take a list, and `--remind-after` also takes `never`. A plan is one schedule,
one allowance and one pair of waits, and every combination gets a row. Running

    tmp/practice examples/maths.csv --start 2027-01-04 --exam 2027-03-26 --allowance 90,480 --move-on-after 2,7 --price 0.80 --target 60

prints

    12 topics, 81 days from 2027-01-04 to the exam on 2027-03-26, at 0.80 a text

    Everyone: 1,000 pupils (40.0 phone evenings on average)
    Least phone access: 255 pupils, with the phone on at most 24 evenings (15.7 phone evenings on average)
    Schedule  Allowance  Remind  Move on    Cost     Everyone  Least access  Unbeaten
    no texts          -       -        -    0.00   6.2% ± 0.2    6.1% ± 0.5       yes
    adaptive         90       3        7   65.87  69.0% ± 0.9   56.9% ± 2.2       yes
    boxes            90       3        7   65.90  66.0% ± 0.9   55.4% ± 2.2        no
    fixed            90       3        7   66.06  65.4% ± 0.9   55.5% ± 2.2        no
    boxes            90   never        2   69.37  70.3% ± 0.7   64.8% ± 1.9       yes
    fixed            90   never        2   69.38  68.8% ± 0.8   64.0% ± 1.8        no
    adaptive         90   never        2   69.41  72.3% ± 0.8   66.3% ± 2.0       yes
    boxes           480       3        7   90.04  76.4% ± 1.0   57.9% ± 2.3       yes
    boxes           480   never        2   94.55  80.8% ± 0.7   70.1% ± 2.0       yes
    adaptive        480       3        7  105.50  79.7% ± 1.0   60.3% ± 2.2        no
    fixed           480       3        7  105.58  77.1% ± 1.0   59.8% ± 2.2        no
    fixed           480   never        2  130.64  82.6% ± 0.8   70.1% ± 2.1       yes
    adaptive        480   never        2  130.70  84.7% ± 0.7   73.0% ± 2.1       yes
    Recommended: boxes with --allowance 90 --remind-after never --move-on-after 2

and a few lines that explain the columns.

- **Cost** is `--price`, in shillings, times the mean texts that a pupil is really sent, rounded up
  to the cent. It has no margin, so a plan that's close to the budget may really be slightly over
  it.
- A plan is **unbeaten** unless another is better in cost or in either recall, and worse in none.
- **`--target 60`** recommends the cheapest plan whose recall, less its margin, is at least 60% in
  both groups. With `--budget` too, the plan can't cost more than that.
- **`--budget 70`** by itself recommends the plan with the highest least-access recall, of those
  that cost at most 70 shillings a pupil on average. It does so however small the gain, and margins
  don't count there, so a cheaper plan that comes a close second may be just as good.

A recommendation gives the plan's allowance, waits and recaps. It doesn't repeat `--choices` or any
other option that you gave, so keep those when you copy it.

Any list, `--price`, `--budget` or `--target` prints this table in place of the report, and can't be
used with `--diary`. Write numbers without commas: `1,200` is a list of 1 and 200. Each allowance
and pair of waits takes about as long as one report.

## Recaps

A pupil who seldom answers gets little feedback. Add `--recaps` to text every pupil a recap of each
lesson in the term as well, under every schedule and plan. The report then has a column for them.

- A recap goes on the morning of its lesson, before any other text. Several on one day go in the
  pupil's starting order, which is described below. A topic taught before the term has none.
- It asks for no reply, moves no wait or hold, and the schedule doesn't hear of it. A pupil reads it
  just like feedback on that topic.
- **Recaps come out of the allowance,** so they can leave room for fewer questions. They don't wait
  for the day's share of it. One text is set aside for each recap still to come, and no question,
  reminder or feedback takes it. If the term has more lessons than the allowance has texts, the
  earliest get their recaps, and nothing else is sent.

The Most column, the diary's total and a plan's cost all include recaps, and the "no texts" rows
have none. A recommended plan's options end in `--recaps`.

## What's simulated

**A pupil's chance of recalling** a topic halves every half-life. Each pupil's half-lives scatter
around the staff's. A lesson, feedback or a recap teaches part of what's missing, and less if a
prerequisite is weak. Recalling an answer restores the topic and lengthens its half-life, the more
so the harder it was. A pupil who can't recall guesses. Texts wait until the pupil has the phone,
some are overlooked, and some replies arrive days late. NOTES.md has the numbers.

**The least-access group** is every pupil whose phone evenings are within a limit, which its heading
gives. The limit is the fewest evenings that take in a quarter of all the pupils who could be
invented. It depends only on the term's length, `--least-access` and `--most-access`, so every seed
describes the same kind of pupil, and a run's own group may be under a quarter. If none of a run's
pupils is within the limit, it rises to the fewest evenings that any has.

**The service** sends one multiple-choice question at a time. A reply brings feedback, and then the
next question. Silence brings one reminder, and later a new question. The allowance is released
evenly over the term, and what's unspent carries over. An unanswered question holds its topic back
for 14 days, or until a reply is matched to it. A schedule only chooses the topic, among those that
aren't held, and if there are none, no question goes:

| Schedule | It asks about |
|-|-|
| fixed | Each topic in turn, whatever the replies say. |
| boxes | The topic that has been due longest, or nothing if none is due. A right answer moves a topic up through boxes that rest it for 1, 3, 7, 14 and 28 days, and a wrong one sends it back to the first. |
| adaptive | The topic where a question should add most to recall in two weeks, or at the exam if that's sooner. It estimates that from the staff's half-lives and the replies, allowing for lucky guesses. |

**A pupil's starting order** has the topics in the order of their lessons. Fixed begins with that
order, and the others use it to settle ties. Within a day, it's drawn for each pupil, with
prerequisites first. So the margins cover it, and renaming topics moves the figures no more than
another `--seed` would.

## What's proved

These rules are proved for every run that finishes. The proofs start once the topics and options
have been read, and stop before anything is printed. They don't say that a question is ever asked or
answered.

These hold for each pupil:
- No more texts are sent than the allowance, counting feedback, reminders and recaps.
- No text about a topic is sent before its lesson, and the pupil reads and answers nothing on an
  evening without the phone.
- The service knows nothing of the pupil but the starting order and the replies that have arrived.
  It gets each reply once, on the day that it arrives, and then tells the schedule its mark, if any.
- Every schedule, and sending nothing, is tried on the same pupil, with the same phone evenings,
  aptitude, starting half-lives and starting order. The luck of each guess or delay can differ. Each
  schedule is credited with the exam recall that it led to.
- Each reply is matched to at most one question, and no question is marked twice. A reply with a
  number is matched to that question if it's still unanswered, and never to another. A reply with no
  number can be matched to the wrong question.
- A matched reply gets one feedback text, unless every text is spent or set aside for a recap. A
  question or a reminder leaves a text for feedback, and no recap takes it.
- A topic isn't asked again within 14 days of a question on it, unless a reply has been matched to
  that question.
- A recap goes only with `--recaps`, only on the day of its lesson, and never twice. Sending one
  changes no wait, hold or schedule, but it does use a text, so a question may go later or not at
  all.
- With `--recaps`, each of the term's lessons in the pupil's starting order gets its recap, if the
  allowance has a text for each.

These hold for the least-access group, once its limit has been worked out and the pupils have been
pooled by their phone evenings:
- A run's pupils move the limit only if none is within it, and then to the fewest evenings that any
  has.
- Nobody over the limit is in the group, and it counts everyone who's within it.

These hold for the table of plans, once your lists have been combined into settings:
- It has one row for no texts, and one for each schedule under each setting. A schedule's row comes
  from the same simulation as the report for its setting, whichever other plans are listed.
- A cost is the price times the mean texts for a pupil, rounded up to the cent, and no kind of text
  is left out.
- Going by the table's figures, a plan is called unbeaten if, and only if, no other row beats it.
- Going by those figures, a recommended plan is within the budget, and reaches the target in both
  groups. No listed plan is a better choice, and a full tie goes to the earlier row. If any plan
  would do, one is recommended, unless a group is too small to have margins.

The compiler also checks that a pupil's memory is private, that the code for the service and its
schedules can't call the pupil's code, and that nothing reads the clock or the machine's random
numbers.

## What's only tested

**The figures themselves are only tested,** and "unbeaten" and the recommendation are only as good
as they are. That covers adding up the pupils, crediting each schedule with its own texts, putting
the right figures in each row, and every margin. In two short terms, both recalls' margins are
tested against a million pupils, over 200 seeds.

Tests are also the only check on these:
- **The input.** They cover reading the topics and the options, combining the lists, the exit codes,
  and that the rows' order makes no difference.
- **The pupils.** They cover the memory model, and how pupils are invented, guess, read recaps,
  overlook texts and reply late.
- **The service.** They cover when questions and reminders go, that a hold ends when it should, the
  order of recaps, and what's sent when there are more lessons than texts. They also cover which
  topic each schedule picks, and compare the adaptive one with a plain model.
- **The starting order.** They check that it has every topic once, that each order has the chance
  that it should and says nothing about the pupil, and that renaming topics doesn't move the
  verdict.
- **The least-access group.** They check by a plain model of the phone that the limit takes in a
  quarter of all pupils. They also check the pooling, that the group is the same for every plan, and
  that its section shows those pupils' own figures.
- **The output.** They cover the verdicts, the diary, the order and layout of the table of plans,
  and the wording of its recommendation. They check that a recommendation's options give the figures
  in its row, that a command repeats its output, and that the examples above print what they show.

Most indexes and arithmetic are checked as the program runs. A slip there stops it with exit code
101, and no report is printed.
