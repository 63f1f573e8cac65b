import avatar { Avatar }
import icons { Icon }
import ../address { Screen }
import ../course
import ../rules/exercise { Exercise }
import ../rules/findings { queue_of }
import ../rules/tally { papers_of }
import ../seat
import ./beetle { Beetle }

pub view TopBar() {
  // A handout has only one screen, so it gets no links.
  live open_id = if address.exercise_id is some(id)
      and course.exercises.get(id)?.is_handout() == false {
    some(id)
  } else {
    none
  }

  <header>
    <a class="brand" href={address.home}><Beetle/><span>"Find the Planted Bugs"</span></a>
    if @open_id is some(id) {
      <nav>
        for screen in Screen.all {
          <a href={address.of(id, screen)} aria-current={if screen == address.screen { "page" }}>
            <ScreenIcon screen={screen}/>
            {screen.label}
            if screen == :queue and course.exercises.get(id) is some(exercise) {
              <QueueCount exercise={exercise}/>
            }
          </a>
        }
      </nav>
    }
    <div class="row sitter">
      if seat.student_name is some(name) {
        <Avatar name={name}/>
        <span class="wide-only">{name}</span>
      } else if seat.has_instructor and @open_id is some(id) {
        <a class="button small" href={address.of(id, :review)}>
          <Icon name={icons.eye_off}/>"Hide answers"
        </a>
      }
    </div>
  </header>
}

view ScreenIcon(screen: Screen) {
  match screen {
    :review => <Icon name={icons.search}/>
    :class => <Icon name={icons.users}/>
    :scores => <Icon name={icons.trophy}/>
    :queue => <Icon name={icons.inbox}/>
    :answers => <Icon name={icons.key_round}/>
  }
}

view QueueCount(exercise: Exercise) {
  live count = queue_of(papers_of(exercise)).size

  if @count > 0 {
    <span class="queue-count" aria-hidden="true">"{@count}"</span>
  }
}
