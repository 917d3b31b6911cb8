// The slates that a roofer buys on top of those that are laid, in case some break.

pub type SparesPercent = Int where 0 <= it <= 25, "Enter a whole number from 0 to 25."

pub const no_spares: SparesPercent = 0

// The percentage of `laid`, rounded up to a whole slate.
pub fn spares_wanted(laid: Int, percent: SparesPercent) -> Int {
  require 0 <= laid <= 1_000_000_000
  claim (result - 1) * 100 < laid * percent <= result * 100
  claim 0 <= result <= laid

  (laid * percent + 99) / 100
}

expect spares_wanted(91, 5) == 5 and spares_wanted(91, 1) == 1 and spares_wanted(91, 0) == 0
expect spares_wanted(704, 25) == 176 and spares_wanted(0, 25) == 0
