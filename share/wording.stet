// How sizes and money are written, on the page and in the server's messages.
import ./slates { Pounds, Slate }

pub fn pounds(amount: Pounds) -> Text {
  "£{(amount.units / 100).with_commas()}.{(amount.units % 100).zero_pad(2)}"
}

pub fn slate_size(slate: Slate) -> Text { "{slate.length} × {slate.width} mm" }

pub fn slate_count(count: Int) -> Text { count.with_noun("slate", "slates") }

expect pounds(0.05) == "£0.05" and pounds(1234.50) == "£1,234.50"
expect slate_count(1) == "1 slate" and slate_count(1200) == "1,200 slates"
