// Where the instructor gives the program that's to be reviewed.
import router
import extra/code_view
import widgets/dialog
import ../address
import ../course
import ../parts/leave_guard { LeaveGuard }
import ../rules/exercise { Exercise }
import ../rules/key { Entry, Words }
import ../rules/program { Program, tidy_source }
import ../seat

data Fields { title: Text = "", brief: Text = "", file_name: Text = "", source: Text = "" }

// Code that wasn't touched isn't tidied, since that would count as a change to it.
fn Fields.program(self, saved: Fields) -> Program? {
  Program {
    title: try Words.of(@title.trim()),
    brief: @brief.trim(),
    file_name: @file_name.trim(),
    source: try Words.of(if @source == saved.source { @source } else { tidy_source(@source) }),
  }
}

fn create(program: Program) {
  id = course.add(Exercise(program))
  seat.give_to_instructor()
  router.replace(address.of(id, :answers))
}

const handout_warning = "This edit means that reviews of the old code can't be collected."

fn stranding_warning(exercise: Exercise, stranded: [Entry]) -> Text {
  names = stranded.map(entry => {
    "the {if exercise.faults.has(entry) { "fault" } else { "decoy" }} “{entry.title}”"
  })

  "It leaves nothing of a place that you marked for {names.join(", and for ")}. Each such place will move to a nearby line, which may be sound."
}

// An edit that needs both warnings gets them in one question.
fn confirm_edit(exercise: Exercise, stranded: [Entry], outdates: Bool) -> Bool {
  var reasons = List<Text>(), details = List<Text>()
  if outdates {
    reasons.push("you've handed out this code")
    details.push(handout_warning)
  }

  if not stranded.is_empty() {
    reasons.push("the key can't follow this edit")
    details.push(stranding_warning(exercise, stranded))
  }

  await dialog.confirm(
    "Save, though {reasons.join(", and ")}?",
    detail: details.join(" "),
    accept: "Save anyway",
    decline: "Keep editing",
  )
}

fn update(id: Int, exercise: Exercise, from: Program, program: Program) {
  // There's no point in asking about an edit that will be refused.
  is_open = exercise.program == from and exercise.reviews.is_empty()
  stranded = if is_open { exercise.stranded_by(program) } else { [] }
  outdates = is_open and exercise.is_handed_out and program.source != from.source
  needs_yes = outdates or not stranded.is_empty()
  if needs_yes and not await confirm_edit(exercise, stranded, outdates) { return }
  if course.change_or_say_why(id, :set_program(from, program, stranded, outdates)) {
    router.push(address.of(id, :answers))
  }
}

pub view NewExercise() {
  <title>"Plant your own"</title>
  <ProgramForm
    saved={Fields {}}
    heading="Plant your own"
    action="Next: mark the faults"
    back={address.home}
    on.save={create(value)}
  >
    "Paste a short program that has some mistakes in it. You'll mark them in the next step."
  </ProgramForm>
}

pub view EditProgram(id: Int, exercise: Exercise) {
  // This is the program as it was when the form opened, whatever another tab does to it.
  var opened = exercise.program
  is_locked = not exercise.reviews.is_empty()

  <ProgramForm
    saved={Fields {
      title: @opened.title,
      brief: @opened.brief,
      file_name: @opened.file_name,
      source: @opened.source,
    }}
    heading="Edit the program"
    action="Save"
    back={address.of(id, :answers)}
    is_locked={is_locked}
    on.save={await update(id, exercise, @opened, value)}
  >
    if is_locked {
      "Students have started on this code, so it can't change. To change it, copy the exercise for a new class."
    } else {
      "Your faults and decoys will move with their lines. Look them over afterward."
    }
  </ProgramForm>
}

view ProgramForm(
  saved: Fields,
  heading: Str,
  action: Str,
  back: Href,
  is_locked: Bool = false,
  on.save: Program,
  children: view(),
) {
  var fields = saved
  var was_tried = false

  fn submit() {
    @was_tried = true
    if @fields.program(saved) is some(program) { on.save(program) }
  }

  <main class="setup">
    <h1>{heading}</h1>
    <p class="muted">children()</p>
    <form class="sheet" on.submit={submit()}>
      <div class="names">
        <label>"Title" <input autocomplete="off" autofocus value={edit @fields.title}/></label>
        <label>
          "File name"
          <input
            placeholder="Its ending sets the colors, as in queue.java"
            autocomplete="off"
            value={edit @fields.file_name}
          />
        </label>
      </div>
      <label>
        "What the program is meant to do" <textarea rows="2" value={edit @fields.brief}></textarea>
      </label>
      if is_locked and @fields.source == saved.source {
        <code_view.Code text={saved.source} title={@fields.file_name}/>
      } else {
        <strong>"Code"</strong>
        <code_view.CodeField
          aria-label="Code"
          language={@fields.file_name.cut_last('.').1 else ""}
          value={edit @fields.source}
        />
      }
      if @was_tried and @fields.program(saved) is none {
        <p class="danger" role="alert">
          if @fields.title.is_blank() {
            "Give the exercise a title."
          } else {
            "Paste in some code."
          }
        </p>
      }
      <div class="row">
        <button class="primary">{action}</button>
        <a class="button ghost" href={back}>"Cancel"</a>
      </div>
    </form>
    <LeaveGuard is_on={@fields != saved}/>
  </main>
}
