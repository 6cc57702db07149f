// The small labels that several screens show.
import ../../share/terms { Stage }

pub view StageBadge(stage: Stage) {
  <span class="badge" class.primary={stage is :fieldwork}>{stage.label}</span>
}
