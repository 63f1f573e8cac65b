// What the instructor is told about the files that she has picked.
import fields
import ./collecting { Outcome }

// Those that wait for the instructor come first, and then those that have to be sent again.
pub table Status | label: Str          | order: Int | tone: Literal {
  not_saved      | "Couldn't be saved" | 1          | "danger"
  name_freed     | "Not added yet"     | 1          | "warning"
  name_taken     | "Name taken"        | 1          | "warning"
  unreadable     | "Unreadable"        | 2          | "danger"
  other_code     | "Other code"        | 2          | "danger"
  over           | "Over"              | 2          | "danger"
  added          | "Added"             | 3          | "success"
  replaced       | "Replaced"          | 3          | "success"
  already_here   | "Already here"      | 3          | "muted"
  left_out       | "Left out"          | 3          | "muted"
}

// `position` is the file's place among those that were picked.
pub data Row {
  position: Size,
  file: Text,
  student: Text,
  status: Status = :unreadable,
  detail: Text = "It's damaged, or isn't a review.",
}

pub Row is fields.Fields

pub fn Row.can_try_again(self) -> Bool { @status is :not_saved | :name_freed }

pub fn Row.set(edit self, status: Status, detail: Str) {
  @status = status
  @detail = detail
}

pub fn Row.record(edit self, outcome: Outcome) {
  match outcome {
    :other_code => @set(:other_code, "It wasn't made on this exercise's code.")
    :already_here => @set(:already_here, "That name has handed in the same marks.")
    :over(lines) => @set(:over, "It's {lines.with_noun("line", "lines")} over the allowance.")
    :name_taken(_) => @set(:name_taken, "")
    :added => @set(:added, "")
  }
}

pub fn Row.record_unsaved(edit self) {
  @set(:not_saved, "Storage may be full. Make room from this tab.")
}

// The name was taken, but things have changed since, and `now` is what collecting it would do.
pub fn Row.record_change(edit self, take now: Outcome) {
  match now {
    :added => @set(:name_freed, "The review that had this name has been deleted.")
    :name_taken(review) =>
      @set(:name_taken, "{review.student.text}'s review has changed in another tab.")
    else => @record(now)
  }
}

pub fn counts(rows: [Row]) -> List<(Status, Int)> {
  Status.all.map(status => (status, rows.count(row => row.status == status))).filter(it => it.1 > 0)
}
