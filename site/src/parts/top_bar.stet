import avatar { Avatar }
import icons { Icon }
import ../address { Screen }
import ../course
import ../seat
import ./beetle { Beetle }

pub view TopBar() {
  live open_id = if address.exercise_id is some(id) and course.exercises.has(id) {
    some(id)
  } else {
    none
  }

  <header>
    <a class="brand" href={address.home}><Beetle/><span>"Find the Planted Bugs"</span></a>
    if @open_id is some(id) {
      <nav>
        for screen in Screen.all {
          <a href={address.of(id, screen)} aria-current={if screen == address.screen { "page" }}>
            <ScreenIcon screen={screen}/>
            {screen.label}
          </a>
        }
      </nav>
    }
    <div class="row sitter">
      if seat.student is some(student) {
        <Avatar name={student.text}/>
        <span class="wide-only">{student.text}</span>
      } else if seat.has_instructor and @open_id is some(id) {
        <a class="button small" href={address.of(id, :review)}>
          <Icon name={icons.eye_off}/>"Hide answers"
        </a>
      }
    </div>
  </header>
}

view ScreenIcon(screen: Screen) {
  match screen {
    :review => <Icon name={icons.search}/>
    :class => <Icon name={icons.users}/>
    :scores => <Icon name={icons.trophy}/>
    :answers => <Icon name={icons.key_round}/>
  }
}
