import ../../share/day { Stage }

pub view StageBadge(stage: Stage) {
  <span class="badge" class.primary={stage is :in_review} class.success={stage is :closed}>
    {stage.label}
  </span>
}
