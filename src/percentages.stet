// Percentages, as the staff give them and as they're printed.

pub type Percent = Int where 0 <= it <= 100

// A percentage as it's printed. Plans are only ever compared by their printed figures.
pub type Points = Decimal(1)

// Every printed percentage is rounded here, so a plan's recall can't differ from the report's.
pub fn points(share: F64) -> Points {
  Points.read((100.0 * share).round_to(1).to_fixed(1)) else panic("a share is a small number")
}
