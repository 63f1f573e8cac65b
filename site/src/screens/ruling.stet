// Not counting a mark, and taking that back.
import ../course
import ../parts/clicks { RowButton }
import ../rules/exercise { MarkAt }
import ../rules/tally { Paper, Remark }
import ./reply_dialog { ReplyDialog }

// A mark that's being ruled on, as it was when the instructor began.
pub data PendingRuling { target: MarkAt, remark: Remark }

pub view RulingButtons(id: Int, paper: Paper, position: Size, on.begin: PendingRuling) {
  remark = paper.remarks().get(position) else return
  target = MarkAt { student: paper.student, position, mark: remark.mark }

  if remark.verdict is :found(_) {
    <button class="small" on.click={on.begin(PendingRuling { target, remark })}>
      "Don't count this mark"
    </button>
  }
  if remark.mark.is_ruled_on() {
    <RowButton class="small" on.press={course.change_or_say_why(id, :count_again(target))}>
      "Count it again"
    </RowButton>
  }
}

pub view RulingDialog(id: Int, pending: PendingRuling, on.close) {
  <ReplyDialog
    label="Don't count a mark"
    title="Don't count this mark?"
    remarks={[pending.remark]}
    accept="Don't count it"
    on.send={if course.change_or_say_why(id, :stop_counting(pending.target, value)) { on.close() }}
    on.close={on.close()}
  />
}
