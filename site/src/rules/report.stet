// What the instructor is told about the files that she has picked.
import fields
import ./collecting { Outcome }
import ./sent_review { SentReview }

// Those that wait for the instructor come first, and then those that have to be sent again.
pub table Status | label: Str | order: Int | tone: Literal {
  name_taken | "Name taken" | 1 | "warning"
  unreadable | "Unreadable" | 2 | "danger"
  other_code | "Other code" | 2 | "danger"
  over | "Over" | 2 | "danger"
  added | "Added" | 3 | "success"
  already_here | "Already here" | 3 | "muted"
}

// `position` is the file's place among those that were picked.
pub data Row {
  position: Size,
  file: Text,
  student: Text,
  status: Status = :unreadable,
  detail: Text = "It's damaged, or isn't a review.",
}

pub Row is fields.Fields

pub fn Row.record(edit self, outcome: Outcome) {
  told: (Status, Text) = match outcome {
    :other_code => (:other_code, "It wasn't made on this exercise's code.")
    :already_here => (:already_here, "")
    :over(lines) => (:over, "It's {lines.with_noun("line", "lines")} over the allowance.")
    :name_taken(_) => (:name_taken, "")
    :added => (:added, "")
  }

  (@status, @detail) = told
}

pub fn counts(rows: [Row]) -> List<(Status, Int)> {
  Status.all.map(status => (status, rows.count(row => row.status == status))).filter(it => it.1 > 0)
}
