// The small labels that several screens show.
import icons { Icon }
import ../../share/terms { DayPart, Stage, Standing }

pub view StageBadge(stage: Stage) {
  <span class="badge" class.primary={stage is :fieldwork}>{stage.label}</span>
}

pub view StandingBadge(standing: Standing) {
  <span class="badge standing is-{standing.name}">{standing.label}</span>
}

pub view DayPartIcon(part: DayPart) {
  match part {
    :morning => <Icon name={icons.sunrise}/>
    :afternoon => <Icon name={icons.sun}/>
    :evening => <Icon name={icons.moon}/>
  }
}
