import icons { Icon }
import ../address
import ../course
import ../seat
import ./shelf { Shelf }
import ./warm_up { WarmUp }

pub view Home() {
  // A student who comes here may be walking off, and the next mustn't land in their review. It
  // watches the seat, since Back can bring this screen out of the browser's cache, already drawn.
  task end_turn {
    run while seat.student_name is not none

    seat.leave()
  }

  <title>"Find the Planted Bugs"</title>
  <main class="home">
    <section class="hero">
      <div class="pitch">
        <p class="eyebrow">"Code review practice"</p>
        <h1>"Someone planted bugs in this code. " <em>"How many will you walk past?"</em></h1>
        <p>
          "Mark the lines, name the fault and say why. Then see your marks beside the instructor's, and beside your classmates'."
        </p>
        if course.exercises.keys().first() is some(id) {
          <a class="button primary" href={address.of(id, :review)}>
            "Start a review" <Icon name={icons.arrow_right}/>
          </a>
        }
      </div>
      <WarmUp/>
    </section>
    <Shelf/>
    <Rules/>
  </main>
}

view Rules() {
  <section class="rules" aria-label="How marks are scored">
    <div>
      <Icon name={icons.link}/>
      <h3>"One mark, one fault"</h3>
      <p>
        "A mark earns at most one fault, and each fault pays you once. It needs the right lines and a fair type."
      </p>
    </div>
    <div>
      <Icon name={icons.crosshair}/>
      <h3>"Be precise"</h3>
      <p>
        "Selecting a huge stretch earns nothing. And take care, since some lines only look wrong."
      </p>
    </div>
    <div>
      <Icon name={icons.ruler}/>
      <h3>"Spend your lines well"</h3>
      <p>
        "Your marks share an allowance: half the program's lines, or three for each fault if that's more. Each mark spends the lines that it covers."
      </p>
    </div>
    <div>
      <Icon name={icons.sparkles}/>
      <h3>"Surprise the instructor"</h3>
      <p>
        "If you find a fault that she didn't plant, she can accept it, and everyone who marked it is credited."
      </p>
    </div>
  </section>
}
