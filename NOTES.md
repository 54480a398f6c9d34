# Notes

## Open questions about the spec
- **Is the allowance for the term, or for each week?** It's taken to be for the whole term, and to
  count the texts that the service sends. A pupil's own replies aren't counted.
- **How do pupils learn and forget?** The spec gives no model, so the program's is invented, and
  isn't fitted to real pupils. The ranking of the schedules is only as good as that model.
- **Do prerequisites hold questions back?** They're taken not to, since that would lock pupils who
  seldom have the phone out of the later topics. A weak prerequisite makes a topic harder to learn.
- **Who has "the least phone access"?** The quarter of the pupils with the fewest phone evenings,
  and anyone who ties with them.

## Rules that must always hold
1. No pupil is sent more texts than the allowance, counting feedback and reminders.
2. A schedule chooses from the replies that have already arrived, and never sees a pupil's memory.
3. Each reply is matched to at most one question, and no question is marked twice.
4. The comparison is fair: every schedule gets the same pupils on the same phone evenings, and the
   same command always prints the same report.
5. The pupils with the least phone access are shown on their own, and none of them is left out.
6. Nobody is asked about a topic before its lesson, or learns from a text without the phone.
