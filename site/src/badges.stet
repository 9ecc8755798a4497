import ../../share/day { Stage, Status }

pub view StageBadge(stage: Stage) {
  <span class="badge" class.primary={stage is :in_review} class.success={stage is :closed}>
    {stage.label}
  </span>
}

pub view StatusBadge(status: Status) { <span class="badge {tone(status)}">{status.label}</span> }

table tone(status: Status) -> Literal {
  :waiting or :answered => "primary"
  :questioned           => "warning"
  :accepted             => "success"
  :lapsed or :closed    => ""
}
