import ../rules/exercise { Exercise }

// What a student is told before they start.
pub view Briefing(exercise: Exercise) {
  <p class="eyebrow">"{exercise.fault_count().with_noun("fault", "faults")} to find"</p>
  <h1>{exercise.program.title}</h1>
  <p class="muted">{exercise.program.brief}</p>
}
