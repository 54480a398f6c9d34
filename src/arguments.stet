// Reads the options whose values are more than a plain number.
import cli
import ./advice { Budget }
import ./outbox { Allowance }
import ./plans { Price, Shillings }
import ./tutor { Wait }

// Each number is handed back to std/cli as a command line of its own, so that it's checked, and its
// refusal is worded, like any other option's.
data OneAllowance { allowance: Allowance }
data OneReminder { remind_after: Wait }
data OneMoveOn { move_on_after: Wait }

OneAllowance is cli.Cli
OneReminder is cli.Cli
OneMoveOn is cli.Cli

pub fn allowances(text: Str) -> List<Allowance> {
  values("--allowance", text).map(value => {
    cli.parse<OneAllowance>("practice", ["--allowance={value}"]).allowance
  })
}

// `never` is read as none.
pub fn reminder_waits(text: Str) -> List<Wait?> {
  values("--remind-after", text).map(value => reminder_wait(value))
}

fn reminder_wait(value: Str) -> Wait? {
  if value == "never" { return none }
  cli.parse<OneReminder>("practice", ["--remind-after={value}"]).remind_after
}

pub fn move_on_waits(text: Str) -> List<Wait> {
  values("--move-on-after", text).map(value => {
    cli.parse<OneMoveOn>("practice", ["--move-on-after={value}"]).move_on_after
  })
}

pub fn is_list(text: Str) -> Bool { text.has(',') }

fn values(option: Literal, text: Str) -> List<Str> {
  if not is_list(text) { return [text] }

  listed = text.split(',').list()
  if listed.has("") {
    fail cli.invalid("practice", "{option} has an empty value in its list")
  }

  if listed.any(value => has_leading_zero(value)) {
    fail cli.invalid("practice", "{option} has a leading zero in its list (write 1000, not 1,000)")
  }

  listed
}

fn has_leading_zero(value: Str) -> Bool {
  digits = value.trim_prefix("+").trim_prefix("-")
  digits.size > 1 and digits.starts_with("0")
}

pub fn price(text: Str) -> Price {
  Price.of(shillings("--price", text))
    else fail cli.invalid("practice", "--price must be 0.01 to 1000000")
}

pub fn budget(text: Str) -> Budget {
  Budget.of(shillings("--budget", text))
    else fail cli.invalid("practice", "--budget must be 0 to 1000000")
}

// `Shillings.read` would also take 1e3, and 1.000, which may have been meant as a thousand.
fn shillings(option: Literal, text: Str) -> Shillings {
  is_plain = (text.cut('.').1 else "").size <= 2 and not text.lower_ascii().has('e')
  if is_plain and Shillings.read(text) is some(amount) { return amount }
  fail cli.invalid("practice", "{option} has to be a number with at most two decimals")
}
