import router
import widgets/dialog

// While `is_on`, asks before a link, Back or a reload throws away what's being written.
pub view LeaveGuard(is_on: Bool) {
  live leaving = router.hold_before_leaving(is_on, "Leave without saving?")

  if @leaving.is_held {
    <dialog.AlertDialog class="confirm" aria-label="Unsaved writing" on.close={@leaving.cancel()}>
      <h2>"Leave without saving?"</h2>
      <p>"What you're writing will be lost."</p>
      <div class="confirm-buttons">
        <button type="button" autofocus on.click={@leaving.cancel()}>"Stay"</button>
        <button type="button" class="danger" on.click={@leaving.go_on()}>"Leave"</button>
      </div>
    </dialog.AlertDialog>
  }
}
