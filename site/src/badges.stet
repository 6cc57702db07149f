// The small labels that several screens show.
import ../../share/terms { Stage, Standing }

pub view StageBadge(stage: Stage) {
  <span class="badge" class.primary={stage is :fieldwork}>{stage.label}</span>
}

pub view StandingBadge(standing: Standing) {
  <span class="badge standing is-{standing.name}">{standing.label}</span>
}
