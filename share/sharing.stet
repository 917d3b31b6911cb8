// Shares one lot's slates out among a roof's slopes, so that they match as nearly as they can.
import ./slates { SlateCount }

pub type SlatesPerRow = Int where 1 <= it <= 1_000

// The rows that a slope wants or gets from one lot, which may be none. No lot has the slates for
// more than this.
pub type RowCountOrZero = Int where 0 <= it <= 100_000

// What a slope would take from a lot that had no end of slates, and the rows that it has been
// given.
pub data Share { per_row: SlatesPerRow, wanted: RowCountOrZero, rows: RowCountOrZero = 0 }

pub spec fn Share.slates(self) -> Int { @rows * @per_row }

fn Share.can_take_row(self, left: Int) -> Bool { @rows < @wanted and @per_row <= left }

spec fn slates_per_round(shares: [Share], left: Int) -> Int {
  claim result >= 0

  shares.sum(share => if share.can_take_row(left) { Int(share.per_row) } else { 0 })
}

// How many rounds can be given at once, because no slope would drop out during them. Otherwise a
// tall slope of short slates could take 40,000 rounds.
fn whole_rounds(shares: [Share], left: SlateCount) -> Int {
  claim result >= 0 and result * slates_per_round(shares, left) <= left
  claim every share in shares {
    if share.can_take_row(left) { share.rows + result <= share.wanted }
  }

  var per_round = 0, rounds: Int = left
  for done, share in shares {
    invariant per_round == slates_per_round(shares[..done], left)
    invariant rounds >= 0 and rounds * per_round <= left
    invariant every earlier in shares[..done] {
      if earlier.can_take_row(left) { earlier.rows + rounds <= earlier.wanted }
    }

    if not share.can_take_row(left) { continue }
    per_round += share.per_row
    rounds = min(rounds, min(share.wanted - share.rows, left / per_round))
  }

  rounds
}

// Whether only the rows have changed, and no slope has been given more than it wants.
pub spec fn are_kept(before: [Share], after: [Share]) -> Bool {
  after.size == before.size and every at, share in after {
    share.per_row == before[at].per_row
      and share.wanted == before[at].wanted
      and share.rows <= max(share.wanted, before[at].rows)
  }
}

// Whether no slope that wants more is behind one whose rows take as many slates, except by the one
// row that an earlier slope gets first.
pub spec fn are_fair(shares: [Share]) -> Bool {
  every i, one in shares {
    every j, other in shares {
      if one.rows < one.wanted and one.per_row <= other.per_row {
        other.rows <= one.rows + if j < i { 1 } else { 0 }
      }
    }
  }
}

// Whether the slopes that can take a row have as many as any other.
spec fn are_level(shares: [Share], left: Int) -> Bool {
  every one in shares {
    every other in shares {
      if one.can_take_row(left) { other.rows <= one.rows }
    }
  }
}

// Starting at the first slope, gives one row to each that can take one, and goes round again until
// none can.
pub fn share_out(count: SlateCount, edit shares: List<Share>) {
  require every share in shares { share.rows == 0 }
  claim are_kept(old shares, shares)
  claim shares.sum(share => share.slates()) <= count
  claim every share in shares {
    share.rows == share.wanted or count - shares.sum(it => it.slates()) < share.per_row
  }

  claim are_fair(shares)
  claim never panics

  var left: SlateCount = count
  while shares.any(share => share.can_take_row(left)) {
    invariant are_kept(old shares, shares)
    invariant left == count - shares.sum(share => share.slates())
    invariant are_fair(shares) and are_level(shares, left)

    go_round(edit shares, edit left)
  }
}

// Goes round once, or as many times as would all be alike.
fn go_round(edit shares: List<Share>, edit left: SlateCount) {
  claim are_kept(old shares, shares)
  claim left + shares.sum(it => it.slates()) == old left + (old shares).sum(it => it.slates())
  claim if are_fair(old shares) and are_level(old shares, old left) {
    are_fair(shares) and are_level(shares, left)
  }

  rounds = max(1, whole_rounds(shares, left))
  for at in 0..shares.size {
    invariant shares.size == old shares.size and left <= old left
    invariant left + shares.sum(it => it.slates()) == old left + (old shares).sum(it => it.slates())
    invariant every i in at..shares.size { shares[i] == (old shares)[i] }

    // Only a single round can run out partway.
    invariant rounds == 1
      or left == old left - rounds * slates_per_round((old shares)[..at], old left)

    // Each slope so far has had its rows, or else was passed over, as was each later one whose
    // rows take as many slates.
    invariant every i in 0..at {
      was = (old shares)[i]
      (was.can_take_row(old left)
          and shares[i] == Share { ..was, rows: shares[i].rows }
          and shares[i].rows == was.rows + rounds)
        or (shares[i] == was
          and not was.can_take_row(left)
          and (rounds == 1 or not was.can_take_row(old left))
          and every j in i..at {
            if was.rows < was.wanted and was.per_row <= shares[j].per_row {
              shares[j].rows == (old shares)[j].rows
            }
          })
    }

    prove slates_per_round((old shares)[..at + 1], old left)
      <= slates_per_round(old shares, old left)
    prove rounds * slates_per_round((old shares)[..at + 1], old left)
      <= rounds * slates_per_round(old shares, old left)
    edit share = shares[at]
    if not share.can_take_row(left) { continue }
    share.rows += rounds
    left -= rounds * share.per_row
  }
}
