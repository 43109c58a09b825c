// How a status looks. Each has an icon and a word, so that nobody has to rely on its color.
import icons { Icon }
import ../../share/coverage { Status }

pub view StatusIcon(status: Status) {
  live name = match status {
    :working => icons.check
    :failing => icons.x
    :disputed => icons.split
    :untested => icons.circle_dashed
  }

  <Icon name={@name}/>
}

pub view StatusBadge(status: Status) {
  <span class="badge toned is-{status.name}"><StatusIcon status={status}/>{status.label}</span>
}

pub table meaning_of(status: Status) -> Str {
  :working  => "Every tester's latest call worked"
  :failing  => "Every tester's latest call failed"
  :disputed => "Testers disagree"
  :untested => "Nobody has reported a call"
}

// A resident is the only tester at their own places.
pub table own_meaning_of(status: Status) -> Str {
  :working  => "Your latest call worked"
  :untested => "You haven't reported a call"
  else      => "Your latest call failed"
}
