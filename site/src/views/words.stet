// How numbers and lists are put into words.
import ../rules/units { Hundredths, Outdoor }

pub fn signed(number: Int) -> Text {
  if number < 0 { "−{-number}" } else { "{number}" }
}

pub fn celsius(degrees: Int) -> Text { "{signed(degrees)} °C" }

// This rounds down, so that a room that's short of 20 °C never reads as 20.0.
pub fn to_a_tenth(temperature: Hundredths) -> Text {
  tenths = temperature.floor_div(10)
  sign = if tenths < 0 { "−" } else { "" }
  "{sign}{tenths.abs() / 10}.{tenths.abs() % 10} °C"
}

pub fn cubic_meters(liters: Int) -> Text {
  hundredths = (liters + 5) / 10
  "{hundredths / 100}.{(hundredths % 100).zero_pad(2)}"
}

pub fn energy(megawatt_hours: F64) -> Text { "{megawatt_hours.to_fixed(1)} MWh" }

pub fn against_today(lost: F64, before: F64) -> Text {
  if lost == before { return "The same as today." }

  difference = (lost - before).abs()
  direction = if lost < before { "less" } else { "more" }
  percent = (difference / before.abs() * 100.0).to_fixed(1)
  "{energy(difference)} {direction} than today, or {percent}%."
}

// A decimal without the zeros at its end.
pub fn plain<D: Decimal>(number: D) -> Text { "{F64(number.units) / 10.0.powi(D.places)}" }

pub fn span(from: Outdoor, to: Outdoor) -> Text {
  if from == to { celsius(from) } else { "{signed(from)} to {celsius(to)}" }
}

// Ascending degrees, with each unbroken run as a span. A long list is cut short.
pub fn spans(degrees: [Outdoor]) -> Text { listed(runs(degrees)) }

pub fn all_spans(degrees: [Outdoor]) -> Text { joined(runs(degrees)) }

fn runs(degrees: [Outdoor]) -> List<Text> {
  starts = degrees.filter(it => not degrees.any(other => other == it - 1))
  ends = degrees.filter(it => not degrees.any(other => other == it + 1))
  List.filled_by(starts.size, i => span(starts[i], ends[i]))
}

// "A, B and C". A long list is cut short.
pub fn listed(items: [Text]) -> Text {
  if items.size > 4 { return "{items[..3].join(", ")} and {items.size - 3} more" }
  joined(items)
}

fn joined(items: [Text]) -> Text {
  if items.size < 2 { return items.join("") }
  "{items[..items.size - 1].join(", ")} and {items[items.size - 1]}"
}

expect to_a_tenth(1999) == "19.9 °C"
expect to_a_tenth(-41) == "−0.5 °C"
expect spans([-20, -19, -18, 0, 4, 5]) == "−20 to −18 °C, 0 °C and 4 to 5 °C"
expect all_spans([1, 3, 5, 7, 9, 10]) == "1 °C, 3 °C, 5 °C, 7 °C and 9 to 10 °C"
expect listed(["A", "B", "C", "D", "E"]) == "A, B, C and 2 more"
expect cubic_meters(12_045) == "12.05"
