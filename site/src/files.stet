// The files that the page gives out.
import browser
import ./rules/exercise { Exercise }
import ./rules/scores { spreadsheet }

pub fn download_scores(exercise: Exercise) {
  Files.download(File([spreadsheet(exercise)], "{exercise.program.title} scores.csv"))
}
