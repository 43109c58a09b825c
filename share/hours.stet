// Hours are exact, to two decimal places, so that a quarter of an hour fits.

pub type Hours = Decimal(2)

pub const whole_week: Hours = 168

// The hours that someone spends at one spot in a week.
pub type SpotHours = Hours where 0 <= it <= whole_week

// A field would show a Decimal as "40.00". This is rounded to a hundredth when it's saved.
pub type TypedHours = F64 where 0.0 <= it <= 168.0, "Enter from 0 to 168 hours."

pub fn as_typed(hours: SpotHours) -> TypedHours { F64(hours.units) / 100.0 }

// What was typed, in hundredths of an hour.
pub spec fn hundredths(typed: TypedHours?) -> Int {
  Hours.from_float(typed else 0.0, :half_up)?.units else 0
}

pub fn from_typed(typed: TypedHours?) -> SpotHours {
  claim result.units == hundredths(typed)

  Hours.from_float(typed else 0.0, :half_up) else panic("168 hours fit in a Decimal")
}

// Leaves out trailing zeros.
pub fn hours_text(hours: Hours) -> Text {
  text = hours.text()
  Text(text.strip_suffix(".00") else (text.strip_suffix("0") else text))
}

pub fn with_unit(hours: Hours) -> Text {
  if hours == 1 { "1 hour" } else { "{hours_text(hours)} hours" }
}

expect hours_text(0) == "0" and hours_text(100) == "100"
expect hours_text(2.5) == "2.5" and hours_text(0.25) == "0.25"
expect with_unit(1) == "1 hour" and with_unit(1.5) == "1.5 hours"
expect from_typed(2.333) == 2.33 and from_typed(none) == 0

test "saving a form as it was shown changes no hours" {
  for units in 0..=whole_week.units {
    expect from_typed(as_typed(Hours.units(units))).units == units
  }
}

test "each thousandth of an hour is rounded to the nearest hundredth, and a half goes up" {
  for thousandths in 0..=168_000 {
    expect from_typed(F64(thousandths) / 1000.0).units == (thousandths + 5) / 10
  }
}
