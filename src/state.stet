// What the server saves, and the rules that it follows. Rows are held in memory, and each change is
// synced to a log on disk before the reply is sent.
import server/members
import server/private_rows { Private }
import server/saved_state
import server/store
import ../share/picks { Pick }
import ../share/plan { Measurements }
import ../share/slates { Lot, Name }
import ./roles { Role }

// A form shows the message that follows each `where`.
pub type UserName = Text
  where not it.is_blank() and it.char_count() <= 100, "Enter a name of up to 100 characters."

pub data Roof { name: Name, measurements: Measurements, picks: List<Pick> = [] }

// Everyone who is signed in may see the names and the lots.
pub type State {
  // By user id. These are shown in place of email addresses.
  pub names: store.Table<Text, UserName> = store.Table(),
  pub lots: store.Table<Int, Lot> = store.Table(),                      // by number
  pub roofs: store.Table<(Text, Text), Private<Roof>> = store.Table(),  // by roofer and id
}

pub State is store.Tables

pub const database = saved_state.Database<State>.new()

// Users sign in with an email address that they've shown is theirs. Their session is in a cookie.
pub const store_options: saved_state.Options = saved_state.Options {
  members: members.Options {
    token_transport: :cookie,
    names: :confirmed_emails,
    // So that an admin who leaves can be removed by another. Any admin can then demote or disable
    // the rest, so say that in your README.
    top_role: Role.admin.rank(),
  },
}

pub State is saved_state.Stored {
  keeps_members = true
  keeps_jobs = true
  staff_role = Role.staff.rank()  // The lowest rank for an export that takes `Staff`.

  // This runs after every change, whichever mutation, job or sign-up made it. If a rule is broken,
  // nothing is saved. state.tests breaks each of them on purpose.
  fn rules(before: State, after: State, edit tx: saved_state.Tx) {
    State { names, lots, roofs } = after
    is_staff = tx.role >= Role.staff.rank()

    only_own_name = names.all_changes(before.names, (member_id, _, _) => member_id == tx.user_id)
    tx.guard_rule("only staff can set someone else's name", only_own_name or is_staff)

    only_staff = lots.all_changes(before.lots, (_, _, _) => is_staff)
    kept_only_staff = tx.keeps_rule("only staff list a lot or change one", only_staff)
    proved require kept_only_staff

    same_size = lots.all_changes(before.lots, (_, old_lot, new_lot) => {
      old_lot is none or new_lot?.slate == old_lot?.slate
    })

    kept_same_size = tx.keeps_rule("a lot is never removed, and keeps its slate size", same_size)
    proved require kept_same_size

    only_own_roofs = roofs.all_changes(before.roofs, (key, _, roof) => {
      key.0 == tx.user_id and (roof is none or roof?.owner == tx.user_id)
    })

    kept_own_roofs = tx.keeps_rule("only its roofer changes a roof", only_own_roofs)
    proved require kept_own_roofs
  }
}
