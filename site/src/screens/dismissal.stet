// Dismissing marks, and taking that back.
import widgets/dialog
import ../course
import ../parts/leave_guard { LeaveGuard }
import ../parts/marks { Quote }
import ../rules/tally { Remark }

fn set_dismissals(id: Int, remarks: [Remark], reply: Text?) -> ignorable Bool {
  course.change(id, :set_dismissals(remarks, reply))
}

pub view DismissDialog(id: Int, remarks: [Remark], on.close) {
  var reply = ""

  // Escape or a click outside may be a slip.
  action ask_to_close() {
    skip if running

    is_sure = @reply.is_blank()
      or await dialog.confirm(
        "Throw away your reply?",
        accept: "Throw it away",
        decline: "Keep writing",
        is_destructive: true,
      )

    if is_sure { await on.close() }
  }

  <dialog.Dialog aria-label="Dismiss" on.close={ask_to_close()}>
    <form on.submit={if set_dismissals(id, remarks, @reply.trim()) { on.close() }}>
      <h2>"Not a fault"</h2>
      <ul class="quotes">
        for at, remark in remarks key at { <Quote remark={remark}/> }
      </ul>
      <label>
        "Your reply, if you have one" <textarea rows="2" autofocus value={edit @reply}></textarea>
      </label>
      <footer>
        <button type="button" on.click={on.close()}>"Cancel"</button>
        <button class="primary">"Dismiss {remarks.size.with_noun("mark", "marks")}"</button>
      </footer>
    </form>
  </dialog.Dialog>
  <LeaveGuard is_on={not @reply.is_blank()}/>
}

pub view Dismissed(id: Int, remarks: [Remark]) {
  if remarks.is_empty() { return }

  <section class="stack dismissed">
    <h2>"Dismissed"</h2>
    <ul class="sheet quotes">
      for at, remark in remarks key at {
        <Quote remark={remark}>
          <button
            class="ghost small"
            aria-label="Reopen {remark.student.text}'s mark on {remark.mark.span.label()}"
            on.click={set_dismissals(id, [remark], none)}
          >
            "Reopen"
          </button>
        </Quote>
      }
    </ul>
  </section>
}
