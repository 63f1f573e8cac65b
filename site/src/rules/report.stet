// What the instructor is told about the files that she has picked.
import fields
import ./collecting { Outcome }
import ./sent_review { SentReview }

// Those that wait for the instructor come first, and then those that have to be sent again.
pub table Status | label: Str          | order: Int | tone: Literal {
  not_saved      | "Couldn't be saved" | 1          | "danger"
  name_taken     | "Name taken"        | 1          | "warning"
  unreadable     | "Unreadable"        | 2          | "danger"
  other_code     | "Other code"        | 2          | "danger"
  over           | "Over"              | 2          | "danger"
  added          | "Added"             | 3          | "success"
  already_here   | "Already here"      | 3          | "muted"
}

// `position` is the file's place among those that were picked.
pub data Row {
  position: Size,
  file: Text,
  student: Text,
  status: Status = :unreadable,
  detail: Text = "It's damaged, or isn't a review.",
}

pub Row is fields.Fields

// There's no outcome for a review that couldn't be saved.
pub fn Row.record(edit self, outcome: Outcome?) {
  told: (Status, Text) = match outcome {
    some(:other_code) => (:other_code, "It wasn't made on this exercise's code.")
    some(:already_here) => (:already_here, "")
    some(:over(lines)) => (:over, "It's {lines.with_noun("line", "lines")} over the allowance.")
    some(:name_taken(_)) => (:name_taken, "")
    some(:added) => (:added, "")
    none => (:not_saved, "Storage may be full. Make room from this tab.")
  }

  (@status, @detail) = told
}

pub fn counts(rows: [Row]) -> List<(Status, Int)> {
  Status.all.map(status => (status, rows.count(row => row.status == status))).filter(it => it.1 > 0)
}
