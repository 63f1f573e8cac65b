// The files that the page gives out and takes in.
import browser
import json
import widgets/toasts
import ./course
import ./rules/course as course_rules { Course, Unread }
import ./rules/exercise { Exercise }
import ./rules/handout { write_handout }
import ./rules/name { Name }
import ./rules/scores { spreadsheet }
import ./rules/sent_review { SentReview }
import ./wording { in_words }

pub fn download_scores(exercise: Exercise) {
  Files.download(File([spreadsheet(exercise)], "{exercise.program.title} scores.csv"))
}

// The file has the key and the reviews too, so it's a backup and not a handout.
pub fn download_exercise(exercise: Exercise) {
  Files.download(File([json.pretty(json.encode(exercise))], "{exercise.program.title}.json"))
}

pub fn download_handout(id: Int, exercise: Exercise) {
  if not exercise.is_handed_out { course.change_or_say_why(id, :hand_out) }
  Files.download(File([write_handout(exercise)], "{exercise.program.title} (handout).json"))
}

pub fn download_review(exercise: Exercise, student: Name) {
  sent = SentReview.of(exercise, student) else panic("the student has no review")
  file_name = "{student.text} - {exercise.program.title} (review).json"
  Files.download(File([json.pretty(json.encode(sent))], file_name))
  toasts.show("Now send “{file_name}” to your instructor.", kind: :success)
}

// The text can be opened as a file once it has been mended.
pub fn download_unread(unread: Unread) {
  Files.download(File([unread.text()], "{unread.title() else "Saved text"} (unread).json"))
}

// Opens an exercise, a handout or a whole save. Whatever it has is added, and replaces nothing.
pub action open(file: File) {
  queue if running

  text = await Files.read_text(file) else ""
  if SentReview.read(text) is some(sent) {
    return toasts.show(
      "That's {sent.student.text}'s review of “{sent.program.title}”. The instructor collects it on that exercise's Scores, with “Collect reviews”.",
      duration: 15s,
    )
  }

  found = Course.from_file(text) else return toasts.show(
    "That file isn't an exercise from this page, or it's damaged.",
    kind: :error,
  )

  exercises = found.exercises.values()
  var added = List<Text>(), known = List<Text>()
  for at, id in course.open(exercises) {
    if id is none {
      known.push(describe(exercises[at]))
    } else {
      added.push(describe(exercises[at]))
    }
  }

  if in_words(added) is some(what) { toasts.show("Added {what}.", kind: :success) }
  if in_words(known) is some(what) { toasts.show("You have {what} already.") }

  // This stays until it's dismissed, or she might delete the damaged text, thinking that all is
  // back.
  if not found.unread.is_empty() {
    toasts.show("{describe_unread(found.unread)} couldn't be read.", kind: :error, duration: 0s)
  }
}

fn describe(exercise: Exercise) -> Text {
  "{if exercise.is_handout() { "the handout " } else { "" }}“{exercise.program.title}”"
}

fn describe_unread(parts: [Unread]) -> Text {
  what: Text = if parts.any(part => part is :save(_)) {
    "Part of that file"
  } else if parts.size == 1 {
    "One exercise"
  } else {
    "{parts.size} exercises"
  }

  titles = parts.filter_map(part => part.title()).map(title => "“{title}”")
  named = in_words(titles) else return what
  "{what}, {if titles.size < parts.size { "including " } else { "" }}{named},"
}
