// Tells of saved text that couldn't be read, and offers it to keep or to delete.
import widgets/dialog
import ../course
import ../files
import ../rules/course as course_rules { Unread }

fn confirm_discard(unread: Unread) {
  is_sure = await dialog.confirm(
    "Delete what couldn't be read?",
    detail: "Any answer key and reviews in it will be gone for good, unless you've downloaded it.",
    accept: "Delete",
    is_destructive: true,
  )

  if is_sure { course.discard(unread) }
}

pub view UnreadNotice(unread: Unread) {
  <div class="alert warning unread" role="alert">
    <p>
      <strong>
        if unread is :save(_) {
          "Something that this browser had saved couldn't be read."
        } else if unread.title() is some(title) {
          "One exercise, “{title}”, couldn't be read."
        } else {
          "One exercise couldn't be read."
        }
      </strong>
      " Its text is kept until you delete it."
    </p>
    <button class="small" on.click={files.download_unread(unread)}>"Download its text"</button>
    <button class="small" on.click={await confirm_discard(unread)}>"Delete it…"</button>
  </div>
}
