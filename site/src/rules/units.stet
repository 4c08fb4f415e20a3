// The units that a run is measured in, and how its whole numbers are written and read.
import json { Json }

// A "fine" number has one more place than the rod is read to.
pub const fine_per_thousandth = 10

// How finely a run is adjusted. Its corrections and adjusted heights count "steps" of that size.
// Fine ones let an error of a few millimeters be shared among many setups, and coarse ones are the
// rod's own. adjust_to.stet proves that nothing else depends on the choice.
pub table Precision | per_thousandth: Int {
  fine              | fine_per_thousandth
  coarse            | 1
}

pub Precision is Json

// The claims have their own word for a step's size, so that a slip in the table would show.
pub spec fn in_steps(thousandths: Int, precision: Precision) -> Int {
  if precision == :fine { thousandths * 10 } else { thousandths }
}

// A tolerance grows by the kilometer or the mile, and `long_tenths` is that as a distance.
pub table Units | symbol: Literal | long_symbol: Literal | long_tenths: Int {
  meters        | "m"             | "km"                 | 10_000
  feet          | "ft"            | "mi"                 | 52_800
}

pub Units is Json

// How to write a whole number whose last `places` digits come after the point.
pub data Scale { places: Size, symbol: Literal }

pub fn Units.height(self) -> Scale { Scale { places: 3, symbol: @symbol } }
pub fn Units.distance(self) -> Scale { Scale { places: 1, symbol: @symbol } }

// Errors count thousandths as heights do, but a metric crew speaks of them in millimeters.
pub fn Units.error(self) -> Scale {
  match self {
    :meters => Scale { places: 0, symbol: "mm" }
    :feet => @height()
  }
}

pub fn Scale.fine(self) -> Scale { Scale { ..self, places: @places + 1 } }

// How to write a number that counts steps of this precision.
pub fn Scale.at(self, precision: Precision) -> Scale {
  match precision {
    :fine => @fine()
    :coarse => self
  }
}

pub fn Scale.number(self, amount: Int) -> Text {
  sign = if amount < 0 { "−" } else { "" }
  if @places == 0 { return "{sign}{amount.abs()}" }
  one = 10.pow(@places)
  "{sign}{amount.abs() / one}.{(amount.abs() % one).zero_pad(@places)}"
}

pub fn Scale.signed_number(self, amount: Int) -> Text {
  if amount > 0 { "+{@number(amount)}" } else { @number(amount) }
}

pub fn Scale.text(self, amount: Int) -> Text { "{@number(amount)} {@symbol}" }
pub fn Scale.signed_text(self, amount: Int) -> Text { "{@signed_number(amount)} {@symbol}" }

// Reads a number that someone typed. One with too many places is refused, and never rounded. So is
// one with a comma, since 1,250 could be either of two heights.
pub fn Scale.read(self, typed: Str) -> Int? {
  text = typed.trim().replace("−", "-")
  (whole, after_point) = (text.strip_prefix("-") else text).cut('.')
  fraction = after_point else ""
  if fraction.size > @places or whole.size + fraction.size == 0 { return none }

  amount = try "{whole}{fraction}{"0".repeat(@places - fraction.size)}".parse_digits(10)
  if text.starts_with("-") { -amount } else { amount }
}
