// What the server saves. Rows are held in memory, and each change is synced to a log on disk before
// the reply is sent.
import server/members
import server/private_rows { Private }
import server/saved_state
import server/store
import ./house { House }
import ./listing { Listing }
import ./poll { Poll }
import ./roles { Role }
import ./rules

pub type UserName = Text
  where not it.is_blank() and it.char_count() <= 100, "Enter a name of up to 100 characters."

pub type HouseKey = (Text, Text)  // the poll's id, and then the house's

pub type State {
  // By user id. Show these to others, and not email addresses.
  pub names: store.Table<Text, UserName> = store.Table(),
  pub polls: store.Table<Text, Poll> = store.Table(),  // by id
  pub houses: store.Table<HouseKey, House> = store.Table(),

  // Residents' names would hurt most to leak, so each row is private to its poll.
  pub listings: store.Table<HouseKey, Private<Listing>> = store.Table(),
}

pub State is store.Tables

pub const database = saved_state.Database<State>.new()

// Users sign in with an email address that they've shown is theirs. Their session is in a cookie.
pub const store_options: saved_state.Options = saved_state.Options {
  members: members.Options {
    token_transport: :cookie,
    names: :confirmed_emails,
    // This lets one admin remove another who has left.
    top_role: Role.admin.rank(),
  },
}

pub State is saved_state.Stored {
  keeps_members = true
  keeps_jobs = true
  staff_role = Role.coordinator.rank()  // The lowest rank for an export that takes `Staff`.

  // This runs after every change. If a rule is broken, nothing is saved.
  fn rules(before: State, after: State, edit tx: saved_state.Tx) {
    // A new table won't compile until it's listed here, as a reminder to give it rules.
    State { names, polls: _, houses: _, listings } = after
    is_coordinator = tx.role >= Role.coordinator.rank()

    only_own_name = names.all_changes(before.names, (member_id, _, _) => member_id == tx.user_id)
    tx.guard_rule("only a coordinator sets someone else's name", only_own_name or is_coordinator)

    same_plans = rules.plans_are_unchanged(before, after)
    tx.guard_rule("only a coordinator plans a poll", same_plans or is_coordinator)

    tx.guard_rule("fieldwork fixes the plan", rules.started_plans_are_kept(before, after))

    same_draws = listings.all_old_rows(before.listings, _ => false)
    tx.guard_rule("a resident is never redrawn", same_draws)
  }
}
