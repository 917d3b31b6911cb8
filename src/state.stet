// What the server saves, and the rules that it follows. Rows are held in memory, and each change is
// synced to a log on disk before the reply is sent.
import system
import server/members
import server/private_rows { Private }
import server/saved_state
import server/store
import ../share/picks { Pick }
import ../share/plan { Plan, Slopes, one_slope }
import ../share/slates { Amount, Lot, Name, Note }
import ../share/spares { SparesPercent }
import ../share/status { Status }
import ./old_rows { RoofV1, TermsV1 }
import ./roles { Role }
import ./rules

// A form shows the message that follows each `where`.
pub type UserName = Text
  where not it.is_blank() and it.char_count() <= 100, "Enter a name of up to 100 characters."

pub data Roof {
  name: Name,
  slopes: Slopes,
  picks: List<Pick> = [],
  spares_percent: SparesPercent = 0,
}

pub Roof is store.Row {
  version = 2

  fn upgrade(take old: RoofV1) -> Roof {
    Roof { name: old.name, slopes: one_slope(old.measurements), picks: old.picks }
  }
}

// What a roofer offered. It has its own plan, so it reads the same however the board changes.
pub data Terms {
  roof_id: Text,
  roof_name: Name,
  plan: Plan,
  amount: Amount,
  message: Note,
  email: Text,
  made_at: Moment,
}

pub Terms is store.Row {
  version = 2

  fn upgrade(take old: TermsV1) -> Terms {
    TermsV1 { roof_id, roof_name, plan, amount, message, email, made_at } = take old
    Terms { roof_id, roof_name, plan: plan.upgraded(), amount, message, email, made_at }
  }
}

// `reply` is what the quarry wrote with its answer.
pub data Offer {
  terms: Terms,
  status: Status = :waiting,
  reply: Note = "",
  closed_at: Moment? = none,
}

// `standing` is unique, so no roof can have two offers that stand.
pub data OfferIndexes {
  roofer: store.Index<Text>,
  made: store.Index<(Text, Moment)>,  // by roofer and time
  buyer: store.Index<Text>,
  roof: store.Index<Text>,
  standing: store.Index<Text>,
  waiting: store.Index<Moment>,
  waiting_roofer: store.Index<Text>,
}

pub OfferIndexes is store.Indexes<Text, Private<Offer>> {
  fn add_keys(edit self, _id: Text, stored: Private<Offer>) {
    offer = stored.read_for_index(@roof)
    @roofer.add(stored.owner)
    @made.add((stored.owner, offer.terms.made_at))
    @roof.add(offer.terms.roof_id)
    if offer.status is :accepted { @buyer.add(stored.owner) }
    if offer.status is :waiting { @waiting.add(offer.terms.made_at) }
    if offer.status is :waiting { @waiting_roofer.add(stored.owner) }
    if offer.status.stands() { @standing.add_unique(offer.terms.roof_id) }
  }
}

// Everyone who is signed in may see the names and the lots.
pub type State {
  // By user id. These are shown in place of email addresses.
  pub names: store.Table<Text, UserName> = store.Table(),
  pub readonly lots: store.Table<Int, Lot> = store.Table(),             // by number
  pub roofs: store.Table<(Text, Text), Private<Roof>> = store.Table(),  // by roofer and id
  pub offers: store.Table<Text, Private<Offer>, store.InMemory, OfferIndexes> = store.Table(),
}

pub State is store.Tables

pub proof fn new_state_is_valid() {
  claim rules.are_under_their_numbers(State {}.lots) and rules.has_one_offer_per_roof(State {})
}

pub fn State.slates_left(self, lot: Int) -> Int {
  // The claims about a sale call this too, so only this one would notice a mistake in it.
  claim result == (@lots.row(lot)?.count else 0)

  @lots.get(lot)?.count else 0
}

// These are the only ways to change the board, and a claim in main.stet says who may call them.
pub fn State.add_lot(edit self, take lot: Lot) { @lots.insert(lot.number, lot) }
pub fn State.put_lot(edit self, number: Int, take lot: Lot) { @lots.put(number, lot) }

pub const database = saved_state.Database<State>.new()

// Users sign in with an email address that they've shown is theirs. Their session is in a cookie.
pub const store_options: saved_state.Options = saved_state.Options {
  members: members.Options {
    token_transport: :cookie,
    names: :confirmed_emails,
    // So that an admin who leaves can be removed by another. Any admin can then demote or disable
    // the rest.
    top_role: Role.admin.rank(),
  },
  // Disabling a roofer rewrites all their waiting offers in one change, however many they have.
  max_change_bytes: system.no_limit,
}

pub State is saved_state.Stored {
  keeps_members = true
  keeps_jobs = true
  staff_role = Role.staff.rank()  // The lowest rank for an export that takes `Staff`.

  // This runs after every change, whichever mutation, job or sign-up made it. If a rule is broken,
  // nothing is saved.
  fn rules(before: State, after: State, edit tx: saved_state.Tx) {
    State { names, lots, roofs: _, offers: _ } = after
    is_staff = tx.role >= Role.staff.rank()

    only_own_name = names.all_changes(before.names, (member_id, _, _) => member_id == tx.user_id)
    tx.guard_rule("only staff can set someone else's name", only_own_name or is_staff)

    kept_staff = tx.keeps_rule(
      "only staff list a lot or change one",
      lots.all_changes(before.lots, (_, _, _) => is_staff),
    )
    proved require kept_staff

    kept_sizes = tx.keeps_rule(
      "a lot is never removed, and keeps its slate size",
      rules.lots_keep_their_size(before, after),
    )
    proved require kept_sizes

    kept_own_roofs = tx.keeps_rule(
      "only its roofer changes a roof",
      rules.only_own_roofs(before, after, tx.user_id),
    )
    proved require kept_own_roofs

    kept_picks = tx.keeps_rule(
      "a roof's ticked lots exist, and none is ticked twice",
      rules.picks_can_be_laid(before, after),
    )
    proved require kept_picks

    kept_offered_roofs = tx.keeps_rule(
      "a roof stays as it is while its offer stands",
      rules.offered_roofs_stay(before, after),
    )
    proved require kept_offered_roofs

    kept_final = tx.keeps_rule(
      "an offer keeps its terms, and is closed only once",
      rules.offers_are_final(before, after),
    )
    proved require kept_final

    is_laid = rules.new_offers_are_laid(before, after)
    tx.guard_rule("a new offer is for its roofer's roof, laid from the lots on the board", is_laid)
    if not tx.skips_proof {
      proved require if rules.are_under_their_numbers(before.lots) {
        is_laid and rules.are_under_their_numbers(after.lots)
      }
    }

    kept_sides = tx.keeps_rule(
      "a roofer makes and withdraws an offer, and other staff answer it",
      rules.each_side_acts_for_itself(before, after, tx.user_id, is_staff),
    )
    proved require kept_sides

    kept_whole_sales = tx.keeps_rule(
      "accepting an offer takes all its slates together",
      rules.sales_take_their_slates(before, after),
    )
    proved require kept_whole_sales

    kept_colours = tx.keeps_rule(
      "a roofer is only sold the colour that they offered for",
      rules.sales_are_the_colour_offered(before, after),
    )
    proved require kept_colours

    kept_buyers = tx.keeps_rule(
      "no slates are sold to a disabled account",
      rules.sales_are_to_enabled_accounts(before, after, tx.members),
    )
    proved require kept_buyers

    kept_single_sales = tx.keeps_rule(
      "a sale changes no other offer or lot",
      rules.sales_touch_nothing_else(before, after),
    )
    proved require kept_single_sales

    kept_unsold = tx.keeps_rule(
      "an offer that isn't accepted changes no lot",
      rules.only_sales_move_slates(before, after),
    )
    proved require kept_unsold

    kept_roof_quota = tx.keeps_rule(
      "a new roof is within its roofer's quota",
      rules.new_roofs_have_room(before, after),
    )
    proved require kept_roof_quota

    kept_offer_quota = tx.keeps_rule(
      "a new offer is within its roofer's quota",
      rules.new_offers_have_room(before, after, tx.now),
    )
    proved require kept_offer_quota

    // These come last, since the proofs above are lost if they have to carry them.
    if not tx.skips_proof {
      proved require rules.roofs_stay_while_offered(before, after)
      proved require rules.offers_stand_alone(before, after)
    }
  }

  // This also runs on all the rows when a new release starts, so the proofs may rest on it.
  fn invariants(before: State, after: State, edit checks: saved_state.Checks) {
    is_numbered = after.lots.all_changes(before.lots, (number, _, lot) => {
      lot is none or lot?.number == number
    })

    checks.guard_rule("a lot is saved under its own number", is_numbered)
    proved require if rules.are_under_their_numbers(before.lots) and checks.have_passed() {
      rules.are_under_their_numbers(after.lots)
    }
  }
}
