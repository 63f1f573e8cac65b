// A file beside the review that has its name, and the three things that the instructor can do.
import widgets/dialog
import ../parts/marks { describe }
import ../reports
import ../rules/collecting { Clash }
import ../rules/key { Mark }
import ../rules/name { Name }

pub view ClashDialog(id: Int, position: Size, clash: Clash, on.close) {
  var typed = ""
  var problem = ""

  fn keep() {
    reports.keep(id, position, clash)
    on.close()
  }

  fn confirm_replacing() {
    is_sure = await dialog.confirm(
      "Replace {clash.here.student.text}'s review?",
      detail: "Its {clash.here.marks.size.with_noun("mark", "marks")}, and any replies of yours, will be gone for good.",
      accept: "Replace",
      decline: "Go back",
      is_destructive: true,
    )

    if not is_sure { return }
    reports.replace_review(id, position, clash)
    await on.close()
  }

  fn add() {
    student = Name.from_typed(@typed) else {
      @problem = "Give a name first."
      return
    }

    reports.add_as(id, position, clash, student) catch refusal {
      @problem = refusal.message
      return
    }

    on.close()
  }

  <dialog.Dialog class="clash" aria-label="Name taken" on.close={on.close()}>
    <h2>"{clash.here.student.text} has a review here already"</h2>
    <div class="sides">
      <Side
        title="Here, {if clash.here.is_handed_in { "handed in" } else { "not finished" }}"
        marks={clash.here.marks}
      >
        <button on.click={keep()}>"Keep the review that's here"</button>
      </Side>
      <Side title="In the file" marks={clash.sent.review().marks}>
        <button on.click={await confirm_replacing()}>"Replace it with the file…"</button>
      </Side>
    </div>
    <form on.submit={add()}>
      <label>
        "Or add the file under another name"
        <input autocomplete="off" maxlength="60" value={edit @typed} on.input={@problem = ""}/>
      </label>
      if not @problem.is_empty() { <p class="danger" role="alert">{@problem}</p> }
      <footer>
        <button type="button" class="ghost" on.click={on.close()}>"Decide later"</button>
        <button>"Add under this name"</button>
      </footer>
    </form>
  </dialog.Dialog>
}

view Side(title: Str, marks: [Mark], children: view()) {
  <section class="sheet">
    <h3>{title}</h3>
    if marks.is_empty() { <p class="muted">"It has no marks."</p> }
    <ul class="quotes">
      for at, mark in marks.sorted_by(it => it.span.first) key at {
        <li>
          <strong>{describe(mark)}</strong>
          <p class="note">{mark.note}</p>
          if mark.rulings.last() is some(ruling) {
            <small class="muted">"Not counted. {ruling.reply}"</small>
          } else if mark.dismissal is some(reply) {
            <small class="muted">"You dismissed it. {reply}"</small>
          }
        </li>
      }
    </ul>
    children()
  </section>
}
