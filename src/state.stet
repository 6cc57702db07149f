// What the server saves. Rows are held in memory, and each change is synced to a log on disk before
// the reply is sent.
import server/members
import server/private_rows { Private }
import server/saved_state
import server/store
import ./house { House }
import ./listing { Listing }
import ./poll { Poll }
import ./roles { Role }
import ./rules

// A new one has to be a `NewUserName` too, since this admits old ones in which nothing can be seen.
pub type UserName = Text
  where not it.is_blank() and it.char_count() <= 100, "Enter a name of up to 100 characters."

pub type HouseKey = (Text, Text)  // the poll's id, and then the house's
pub type Houses = store.Table<HouseKey, House>

pub type State {
  // By user id. Show these to others, and not email addresses.
  pub names: store.Table<Text, UserName> = store.Table(),
  pub polls: store.Table<Text, Poll> = store.Table(),  // by id
  pub houses: Houses = store.Table(),

  // Residents' names would hurt most to leak, so each row is private to its poll.
  pub listings: store.Table<HouseKey, Private<Listing>> = store.Table(),
}

pub State is store.Tables

pub const database = saved_state.Database<State>.new()

// Users sign in with an email address that they've shown is theirs. Their session is in a cookie.
pub const store_options: saved_state.Options = saved_state.Options {
  members: members.Options {
    token_transport: :cookie,
    names: :confirmed_emails,
    // This lets one admin remove another who has left.
    top_role: Role.admin.rank(),
  },
}

pub State is saved_state.Stored {
  keeps_members = true
  keeps_jobs = true
  staff_role = Role.coordinator.rank()  // The lowest rank for an export that takes `Staff`.

  // This runs after every change. If a rule is broken, nothing is saved. Its sections are those of
  // rules.stet. They aren't functions, since a `proved require` only covers the routes from here.
  fn rules(before: State, after: State, edit tx: saved_state.Tx) {
    // A new table won't compile until it's listed here, as a reminder to give it rules.
    State { names: _, polls: _, houses: _, listings: _ } = after
    is_coordinator = rules.is_by_coordinator(tx)

    // ## Names

    may_name = is_coordinator or rules.only_own_name_changes(before, after, tx)
    tx.guard_rule("only a coordinator sets someone else's name", may_name)

    names_show = rules.new_names_can_be_seen(before, after)
    kept_names = tx.keeps_rule("a new name or address can be seen", names_show)
    proved require kept_names

    // ## The plan

    may_plan = is_coordinator or rules.plans_are_unchanged(before, after)
    kept_planners = tx.keeps_rule("only a coordinator plans a poll", may_plan)
    proved require kept_planners

    plans_are_fixed = rules.started_plans_are_kept(before, after)
    kept_plans = tx.keeps_rule("fieldwork fixes the plan", plans_are_fixed)
    proved require kept_plans

    results_are_final = rules.closed_results_are_kept(before, after)
    kept_results = tx.keeps_rule("a closed poll's results don't change", results_are_final)
    proved require kept_results

    // ## Residents

    same_draws = rules.listings_are_kept(before, after)
    kept_draws = tx.keeps_rule("a resident is never redrawn", same_draws)
    proved require kept_draws

    may_list = rules.listings_are_of_open_houses(before, after, tx)
    kept_listings = tx.keeps_rule("only its team lists an open house", may_list)
    proved require kept_listings

    // ## Visits

    may_visit = rules.visits_are_added_taken_back_or_started_over(before, after, tx)
    kept_visits = tx.keeps_rule("visits are only added, taken back or started over", may_visit)
    proved require kept_visits

    has_room = rules.full_houses_take_no_idle_visits(before, after)
    kept_limit = tx.keeps_rule("a house with 100 visits takes no idle one", has_room)
    proved require kept_limit

    // ## Attempts

    are_in_hours = rules.attempts_are_in_calling_hours(before, after)
    kept_hours = tx.keeps_rule("no attempt is used outside the calling hours", are_in_hours)
    proved require kept_hours

    attempts_wait = rules.attempts_wait_for_appointments(before, after)
    kept_waiting = tx.keeps_rule("no attempt is used before an appointment", attempts_wait)
    proved require kept_waiting

    are_due = rules.attempts_are_used_when_due(before, after)
    kept_attempts = tx.keeps_rule("an attempt is used exactly when one is due", are_due)
    proved require kept_attempts

    // ## Appointments

    appointments_fit = rules.appointments_follow_from_visits(before, after)
    kept_appointments = tx.keeps_rule("appointments follow from visits", appointments_fit)
    proved require kept_appointments

    // ## Times

    start_is_true = rules.starts_are_dated_once(before, after, tx)
    kept_start = tx.keeps_rule("fieldwork is dated when it starts", start_is_true)
    proved require kept_start

    closings_are_dated = rules.closings_are_dated_once(before, after, tx)
    kept_closings = tx.keeps_rule("a closed spell is dated as it happens", closings_are_dated)
    proved require kept_closings

    additions_are_dated = rules.additions_are_dated_once(before, after, tx)
    kept_additions = tx.keeps_rule("a late reserve is dated when it's added", additions_are_dated)
    proved require kept_additions

    draws_are_dated = rules.draws_are_dated_now(before, after, tx)
    kept_draw_times = tx.keeps_rule("a draw is dated when it's saved", draws_are_dated)
    proved require kept_draw_times

    times_fit = rules.added_visits_fit_the_record(before, after, tx)
    kept_times = tx.keeps_rule("a visit's time fits the record", times_fit)
    proved require kept_times

    // ## Reserves

    reserves_match = rules.each_loss_opens_one_reserve(before, after)
      and rules.only_losses_open_reserves(before, after)
    kept_reserves = tx.keeps_rule("one reserve opens for each house given up", reserves_match)
    proved require kept_reserves
  }
}
