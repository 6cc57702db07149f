// Listing a house's adults, and showing who was drawn.
import icons { Icon }
import widgets/dialog
import widgets/toasts
import ../../share/invisible { looks_empty }
import ../../src/doors { Household }
import ../../src/draws

pub view ListingForm(poll_id: Text, house_id: Text) {
  var names: List<Text> = ["", ""]
  live adults = @names.filter(name => not looks_empty(name))

  // There's always an empty line for the next adult.
  fn keep_a_spare_line() {
    if not looks_empty(@names.last() else "") { @names.push("") }
  }

  <form class="card" data-never-store="" on.submit={await draw(poll_id, house_id, @adults)}>
    <hgroup>
      <h2>"Who lives here?"</h2>
      <p>"List every adult, one to a line, including those who are out."</p>
    </hgroup>
    for i in 0..@names.size {
      <input
        id="adult-{i}"
        aria-label="Adult {i + 1}"
        placeholder="Adult {i + 1}"
        autocomplete="off"
        value={edit @names[i]}
        enterkeyhint="next"
        on.input={keep_a_spare_line()}
        on.keydown.enter={
          event.prevent_default()
          if i + 1 < @names.size { Window.focus("adult-{i + 1}") }
        }
      />
    }
    <button class="primary" disabled={@adults.is_empty()}>
      <Icon name={icons.dices}/>"Draw one at random"
    </button>
  </form>
}

fn draw(poll_id: Text, house_id: Text, adults: List<Text>) {
  count = adults.size.with_noun("adult", "adults")
  detail = "You've listed {count}: {adults.join("; ")}. The draw is made once, and the list can't be changed after it."
  if not await dialog.confirm("Is that everyone?", detail: detail, accept: "Draw") { return }
  if await Server.draws.list_adults(poll_id, house_id, adults) is :already_listed(lister) {
    notice = "{lister} listed this house first, so that draw stands and your list wasn't used."
    toasts.show(notice, kind: :warning, duration: 0s)
  }
}

pub view ChosenResident(household: Household, is_wanted: Bool) {
  <div class="card stack chosen">
    <p class="eyebrow">
      if is_wanted { "Ask for" } else { "Chosen resident" }
    </p>
    <p class="resident">{household.adults[household.chosen]}</p>
    <ul class="row adults" aria-label="Adults">
      for i, name in household.adults key i {
        <li class="badge" class.primary={i == household.chosen}>{name}</li>
      }
    </ul>
    <p class="muted">
      "Drawn from {household.adults.size.with_noun("adult", "adults")} listed by {household.listed_by}. Nobody else can stand in."
    </p>
  </div>
}
