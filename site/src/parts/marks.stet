// The round marks that show a status. Each has its own shape, so that color isn't needed.
import icons { Icon }
import ../rules/status { Status }

pub view StatusMark(status: Status, ...span) {
  <span class="mark" role="img" aria-label={status.label} data-status={status.name} ...>
    if icon_for(status) is some(icon) { <Icon name={icon}/> }
  </span>
}

table icon_for(status: Status) -> icons.Drawing? {
  :grasped => icons.check
  :unsure  => icons.ellipsis
  :missed  => icons.x
  :ready   => icons.arrow_right
  else     => none
}

pub view Legend() {
  <ul class="legend" aria-label="Key">
    for status in Status.all {
      <li><StatusMark status={status} aria-hidden="true"/>{status.label}</li>
    }
  </ul>
}
