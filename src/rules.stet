// The rules that `State.rules` holds every change to. Each compares the data before a change with
// the data after it.
import ./poll { Poll }
import ./state { State }

pub fn plans_are_unchanged(before: State, after: State) -> Bool {
  same_polls = after.polls.all_changes(before.polls, (_, old_poll, new_poll) => {
    (some(was), some(now)) = (old_poll, new_poll) else return false
    now == Poll { ..was, given_up: now.given_up }
  })

  same_polls
    and after.houses.all_changes(before.houses, (_, was, now) => was?.location == now?.location)
}

pub fn started_plans_are_kept(before: State, after: State) -> Bool {
  keeps_lists = after.polls.all_changes(before.polls, (_, old_poll, new_poll) => {
    was = old_poll else return true
    if was.stage is :planning { return true }
    now = new_poll else return false
    now.stage is not :planning
      and now.settings.required_attempts == was.settings.required_attempts
      and now.sample == was.sample
      and now.reserves.starts_with(was.reserves)
  })

  keeps_houses = after.houses.all_changes(before.houses, (key, _, now) => {
    now is not none or before.polls.get(key.0)?.stage == :planning
  })

  keeps_lists and keeps_houses
}
