// Reads the options whose values are more than a plain number.
import cli
import ./tutor { Wait }

// A number is handed back to std/cli as a command line of its own, so that it's checked, and its
// refusal is worded, like any other option's.
data OneReminder { remind_after: Wait }

OneReminder is cli.Cli

// Returns none for `never`.
pub fn reminder_wait(text: Str) -> Wait? {
  if text == "never" { return none }
  cli.parse<OneReminder>("practice", ["--remind-after={text}"]).remind_after
}
