// How sizes and money are written, on the page and in the server's messages.
import ./plan { Load, Measurements, Millimetres, Slopes }
import ./slates { Colour, Name, Pounds, Slate }

pub fn pounds(amount: Pounds) -> Text {
  "£{(amount.units / 100).with_commas()}.{(amount.units % 100).zero_pad(2)}"
}

pub fn slate_size(slate: Slate) -> Text { "{slate.length} × {slate.width} mm" }

pub fn slate_count(count: Int) -> Text { count.with_noun("slate", "slates") }

pub fn lot_with_name(load: Load) -> Text { "Lot {load.lot} ({load.name})" }
pub fn lot_with_size(load: Load) -> Text { "Lot {load.lot} · {slate_size(load.slate)}" }

pub fn colour_change(load: Load, was: Colour, now: Colour) -> Text {
  "{lot_with_name(load)} was {was.label}, and is now {now.label}."
}

pub fn too_few_spares(given: Int, wanted: Int) -> Text {
  "{given.with_commas()} of {wanted.with_noun("spare", "spares")}"
}

pub fn distance(length: Millimetres) -> Text {
  (whole, tenths) = ((length.units / 10).with_commas(), length.units % 10)
  if tenths == 0 { "{whole} mm" } else { "{whole}.{tenths} mm" }
}

pub fn slope_size(measurements: Measurements) -> Text {
  "{measurements.width.with_commas()} mm wide, {measurements.height.with_commas()} mm high, {measurements.lap} mm lap"
}

pub fn roof_size(slopes: Slopes) -> Text {
  count = slopes.size.with_noun("slope", "slopes")
  if slopes.size == 1 { "{count}, {slope_size(slopes[0].measurements)}" } else { count }
}

// `at` is the slope's place, from 0.
pub fn slope_name(name: Name?, at: Int) -> Text { name else "Slope {at + 1}" }

pub fn slope_coverage(uncovered: Millimetres) -> Text {
  if uncovered == 0.0 { "Fully covered" } else { "{distance(uncovered)} uncovered" }
}

expect distance(1612.5) == "1,612.5 mm" and distance(900.0) == "900 mm"
expect pounds(0.05) == "£0.05" and pounds(1234.50) == "£1,234.50"
expect slate_count(1) == "1 slate" and slate_count(1200) == "1,200 slates"
