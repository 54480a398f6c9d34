// A slow, plain model of the least-access limit, which follows the phone evening by evening. It's
// written from NOTES.md, and shares nothing with the program.

// The chance of each number of phone evenings, for a pupil with this share of access.
fn chances_of_evenings(days: Int, access: F64) -> List<F64> {
  // These are the chances of each count so far, by whether the latest evening had the phone.
  var away = List.filled(days + 1, 0.0), here = List.filled(days + 1, 0.0)
  away[0] = 1.0 - access
  here[1] = access
  for day in 1..days {
    for count in reverse 0..=day {
      afresh = 0.7 * (away[count] + here[count])
      here[count + 1] = 0.3 * here[count] + afresh * access
      away[count] = 0.3 * away[count] + afresh * (1.0 - access)
    }
  }

  List.filled_by(days + 1, count => away[count] + here[count])
}

// The limits that take in a quarter of all pupils, when 24% to 26% may count either way.
pub fn allowed_limits(days: Int, least_access: Int, most_access: Int) -> List<Int> {
  steps = if least_access == most_access { 1 } else { 250 }
  chances = List.filled_by(steps, step => {
    percent = F64(least_access) + F64(most_access - least_access) * (F64(step) + 0.5) / F64(steps)
    chances_of_evenings(days, percent / 100.0)
  })

  var allowed = List<Int>(), share = 0.0
  for limit in 0..=days {
    if share > 0.26 { break }
    share += chances.sum(of_count => of_count[limit]) / F64(steps)
    if share >= 0.24 { allowed.push(limit) }
  }

  allowed
}
