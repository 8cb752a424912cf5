// Reads what she types in the boxes for her rates and her year. Nothing is rounded to make it fit.
import ./choices { Hundredths, Percent, Rate }
import ./year { Days, Years }

pub const allowed_rate = "Give 0 to 9999 pence, with up to two decimal places."
pub const allowed_percent = "Give a whole number from 0 to 200."
pub const allowed_years = "Give a whole number from 1 to 20."

pub fn read_rate(typed: Str) -> Rate? {
  number = without_thousands_comma(typed.trim())
  places = number.cut('.').1?.size else 0
  if places > 2 or not number.bytes.all(byte => byte is '0'..='9' | '.' | '+') { return none }
  Rate.of(try Hundredths.read(number))
}

pub fn read_percent(typed: Str) -> Percent? { Percent.of(try typed.trim().to_int()) }

pub fn read_days(typed: Str) -> Days? { Days.of(try typed.trim().to_int()) }

pub fn read_years(typed: Str) -> Years? { Years.of(try typed.trim().to_int()) }

// No rate is long enough to have more than one.
fn without_thousands_comma(number: Str) -> Text {
  is_grouped = number.cut('.').0.bytes is ['1'..='9', ',', _, _, _]
  if is_grouped { number[..1] + number[2..] } else { number }
}
