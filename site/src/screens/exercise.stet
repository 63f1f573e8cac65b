import ../parts/listing { Listing }
import ../rules/exercise { Exercise }

pub view ExerciseScreen(exercise: Exercise) {
  <main>
    <h1>{exercise.program.title}</h1>
    <Listing program={exercise.program}/>
  </main>
}
