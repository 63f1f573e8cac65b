// Dismissing marks, and taking that back.
import ../course
import ../parts/clicks { RowButton }
import ../parts/marks { Quote }
import ../rules/tally { Remark }
import ./reply_dialog { ReplyDialog }

fn set_dismissals(id: Int, remarks: [Remark], reply: Text?) -> ignorable Bool {
  course.change_or_say_why(id, :set_dismissals(remarks, reply))
}

pub view DismissDialog(id: Int, remarks: [Remark], on.close) {
  <ReplyDialog
    label="Dismiss"
    title="Not a fault"
    remarks={remarks}
    accept="Dismiss {remarks.size.with_noun("mark", "marks")}"
    on.send={if set_dismissals(id, remarks, value) { on.close() }}
    on.close={on.close()}
  />
}

pub view Dismissed(id: Int, remarks: [Remark]) {
  if remarks.is_empty() { return }

  <section class="stack dismissed">
    <h2>"Dismissed"</h2>
    <ul class="sheet quotes">
      for at, remark in remarks key at {
        <Quote remark={remark}>
          <RowButton
            class="ghost small"
            aria-label="Reopen {remark.student.text}'s mark on {remark.mark.span.label()}"
            on.press={set_dismissals(id, [remark], none)}
          >
            "Reopen"
          </RowButton>
        </Quote>
      }
    </ul>
  </section>
}
