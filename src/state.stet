// What the server saves, and the rules that it follows. Rows are held in memory, and each change is
// synced to a log on disk before the reply is sent.
import server/members
import server/private_rows { Private }
import server/saved_state
import server/store
import ../share/picks { Pick }
import ../share/plan { Measurements, Plan }
import ../share/slates { Amount, Lot, Name, Note }
import ./roles { Role }

// A form shows the message that follows each `where`.
pub type UserName = Text
  where not it.is_blank() and it.char_count() <= 100, "Enter a name of up to 100 characters."

pub data Roof { name: Name, measurements: Measurements, picks: List<Pick> = [] }

// What a roofer offered. It has its own plan, so it reads the same however the board changes.
pub data Terms {
  roof_id: Text,
  roof_name: Name,
  plan: Plan,
  amount: Amount,
  message: Note,
  email: Text,
  made_at: Moment,
}

pub type Status = waiting | accepted | declined | withdrawn

// `reply` is what the quarry wrote with its answer.
pub data Offer {
  terms: Terms,
  status: Status = :waiting,
  reply: Note = "",
  closed_at: Moment? = none,
}

fn Offer.slates_sold(self) -> Int {
  if @status is :accepted { @terms.plan.slates() } else { 0 }
}

// An offer stands while it's waiting, and once it's accepted. No roof can have two that do.
pub data OfferIndexes {
  roofer: store.Index<Text>,
  roof: store.Index<Text>,
  standing: store.Index<Text>,
}

pub OfferIndexes is store.Indexes<Text, Private<Offer>> {
  fn add_keys(edit self, _id: Text, stored: Private<Offer>) {
    offer = stored.read_for_index(@roof)
    @roofer.add(stored.owner)
    @roof.add(offer.terms.roof_id)
    if offer.status is :waiting | :accepted { @standing.add_unique(offer.terms.roof_id) }
  }
}

// Everyone who is signed in may see the names and the lots.
pub type State {
  // By user id. These are shown in place of email addresses.
  pub names: store.Table<Text, UserName> = store.Table(),
  pub lots: store.Table<Int, Lot> = store.Table(),                      // by number
  pub roofs: store.Table<(Text, Text), Private<Roof>> = store.Table(),  // by roofer and id
  pub offers: store.Table<Text, Private<Offer>, store.InMemory, OfferIndexes> = store.Table(),
}

pub State is store.Tables

pub fn State.slates_left(self, lot: Int) -> Int {
  // The rules and the code both call this, so only this claim would notice a mistake in it.
  claim result == (@lots.row(lot)?.count else 0)

  @lots.get(lot)?.count else 0
}

pub const database = saved_state.Database<State>.new()

// Users sign in with an email address that they've shown is theirs. Their session is in a cookie.
pub const store_options: saved_state.Options = saved_state.Options {
  members: members.Options {
    token_transport: :cookie,
    names: :confirmed_emails,
    // So that an admin who leaves can be removed by another. Any admin can then demote or disable
    // the rest, so say that in your README.
    top_role: Role.admin.rank(),
  },
}

pub State is saved_state.Stored {
  keeps_members = true
  keeps_jobs = true
  staff_role = Role.staff.rank()  // The lowest rank for an export that takes `Staff`.

  // This runs after every change, whichever mutation, job or sign-up made it. If a rule is broken,
  // nothing is saved. state.tests breaks each of them on purpose.
  fn rules(before: State, after: State, edit tx: saved_state.Tx) {
    State { names, lots, roofs, offers } = after
    is_staff = tx.role >= Role.staff.rank()

    only_own_name = names.all_changes(before.names, (member_id, _, _) => member_id == tx.user_id)
    tx.guard_rule("only staff can set someone else's name", only_own_name or is_staff)

    only_staff = lots.all_changes(before.lots, (_, _, _) => is_staff)
    kept_only_staff = tx.keeps_rule("only staff list a lot or change one", only_staff)
    proved require kept_only_staff

    same_size = lots.all_changes(before.lots, (_, old_lot, new_lot) => {
      old_lot is none or new_lot?.slate == old_lot?.slate
    })

    kept_same_size = tx.keeps_rule("a lot is never removed, and keeps its slate size", same_size)
    proved require kept_same_size

    only_own_roofs = roofs.all_changes(before.roofs, (key, _, roof) => {
      key.0 == tx.user_id and (roof is none or roof?.owner == tx.user_id)
    })

    kept_own_roofs = tx.keeps_rule("only its roofer changes a roof", only_own_roofs)
    proved require kept_own_roofs

    roof_stays = roofs.all_changes(before.roofs, (key, old_roof, _) => {
      old_roof is none or before.offers.count_by(it => it.standing, key.1) == 0
    })

    kept_roof_stays = tx.keeps_rule("a roof stays as it is while its offer stands", roof_stays)
    proved require kept_roof_stays

    is_final = offers.all_changes(before.offers, (_, old_row, new_row) => {
      after_change = new_row else return false
      previous = old_row else return opened(after_change).status is :waiting
      opened(previous).status is :waiting
        and after_change.owner == previous.owner
        and opened(after_change).terms == opened(previous).terms
    })

    kept_final = tx.keeps_rule("an offer keeps its terms, and is closed only once", is_final)
    proved require kept_final

    by_right_side = offers.all_changes(before.offers, (_, _, new_row) => {
      stored = new_row else return true
      is_own = stored.owner == tx.user_id
      match opened(stored).status {
        :waiting => is_own and not is_staff
        :withdrawn => is_own
        :accepted | :declined => is_staff and not is_own
      }
    })

    kept_sides = tx.keeps_rule(
      "a roofer makes and withdraws an offer, and other staff answer it",
      by_right_side,
    )
    proved require kept_sides

    takes_all = offers.all_changes(before.offers, (_, _, new_row) => {
      offer = opened(new_row else return true)
      plan = offer.terms.plan
      offer.status is not :accepted or plan.bands.all(band => {
        before.slates_left(band.lot) - after.slates_left(band.lot) == band.slates(plan.roof)
      })
    })

    kept_takes_all = tx.keeps_rule("accepting an offer takes all its slates together", takes_all)
    proved require kept_takes_all

    // Without this, one change could accept two offers for the same slates, and take them once.
    sold = offers.total_change(before.offers, stored => opened(stored).slates_sold())
    adds_up = sold == 0 or lots.total_change(before.lots, lot => lot.count) == -sold
    kept_adds_up = tx.keeps_rule("the yard loses just as many slates as are sold", adds_up)
    proved require kept_adds_up
  }
}

// The rules have to read everyone's offers. main.stet stops any other code from calling this.
fn opened(stored: Private<Offer>) -> Offer {
  stored.read(private_rows.read_as(stored.owner)) else panic("that's its owner")
}
