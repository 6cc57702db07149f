// The small labels that several screens show.
import icons { Icon }
import locale
import ../../share/terms { DayPart, Stage, Standing }
import ../../src/village_time { VillageTime }

pub view StageBadge(stage: Stage) {
  <span class="badge" class.primary={stage is :fieldwork}>{stage.label}</span>
}

pub view StandingBadge(standing: Standing) {
  <span class="badge standing is-{standing.name}">{standing.label}</span>
}

pub view DayPartIcon(part: DayPart) {
  match part {
    :morning => <Icon name={icons.sunrise}/>
    :afternoon => <Icon name={icons.sun}/>
    :evening => <Icon name={icons.moon}/>
  }
}

pub fn day_and_time(at: VillageTime) -> Text {
  "{locale.date(at.date, :month_and_day)}, {locale.time(at.time)}"
}
