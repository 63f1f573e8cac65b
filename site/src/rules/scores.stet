// The table of scores, for the screen and for a spreadsheet.
import csv
import fields
import ./exercise { Exercise }
import ./tally { Paper, papers_of, rank }

pub data Score { rank: Int, student: Text, caught: Int, false_alarms: Int, waiting: Int }
pub Score is fields.Fields

pub fn score_of(paper: Paper, papers: [Paper]) -> Score {
  Score {
    rank: rank(paper, papers),
    student: paper.student.text,
    caught: paper.grade.score(),
    false_alarms: paper.false_alarms(),
    waiting: paper.waiting(),
  }
}

// Each fault has a column, with a 1 for those who caught it.
pub fn spreadsheet(exercise: Exercise) -> Text {
  var out = csv.Writer.for_people(',', [:words])
  out.write_row(
    ["Student", "Caught", "False alarms", "Waiting"] + exercise.faults.map(fault => "{fault.title}")
  )
  for paper in papers_of(exercise) {
    out.write_cell(paper.student.text)
    for count in [paper.grade.score(), paper.false_alarms(), paper.waiting()] {
      out.write_cell("{count}")
    }

    for finder in paper.grade.finders {
      out.write_cell(if finder is none { "0" } else { "1" })
    }

    out.end_row()
  }

  // Without this first character, Excel misreads names that have accents.
  "\u{feff}{out.take_text()}"
}
