// The form in which the instructor answers some marks.
import widgets/dialog
import ../parts/leave_guard { LeaveGuard }
import ../parts/marks { Quote }
import ../rules/tally { Remark }

// Sending doesn't close it, so that a reply that's refused isn't lost.
pub view ReplyDialog(
  label: Str,
  title: Str,
  remarks: [Remark],
  accept: Str,
  on.send: Text,
  on.close,
) {
  var reply = ""

  // Escape or a click outside may be a slip.
  action ask_to_close() {
    skip if running

    is_sure = @reply.is_blank()
      or await dialog.confirm(
        "Throw away your reply?",
        accept: "Throw it away",
        decline: "Keep writing",
        is_destructive: true,
      )

    if is_sure { await on.close() }
  }

  <dialog.Dialog aria-label={label} on.close={ask_to_close()}>
    <form on.submit={on.send(@reply.trim())}>
      <h2>{title}</h2>
      <ul class="quotes">
        for at, remark in remarks key at { <Quote remark={remark}/> }
      </ul>
      <label>
        "Your reply, if you have one" <textarea rows="2" autofocus value={edit @reply}></textarea>
      </label>
      <footer>
        <button type="button" on.click={on.close()}>"Cancel"</button>
        <button class="primary">{accept}</button>
      </footer>
    </form>
  </dialog.Dialog>
  <LeaveGuard is_on={not @reply.is_blank()}/>
}
