// An entry of the key while the instructor is writing it, and what saving it would do to the
// scores.
import ./exercise { Exercise, Refusal, Role, changes_only, is_inside, is_rewritten }
import ./grading { fits_any, grade }
import ./key { Entry, Key, Kind, Kinds, Mark, Words }
import ./name { Name }
import ./overruling { overrule_as_needed }
import ./span { Span }
import ./tally { gainers, papers_of }

pub data EntryDraft {
  role: Role = :fault,
  title: Text = "",
  why: Text = "",
  kinds: List<Kind> = [],
  places: List<Span>,
  active: Size = 0,  // The place that a selection sets. It's past the end while one is being added.
  original: Entry? = none,  // The entry that's being rewritten, if this isn't a new one.
  judged: List<Mark> = [],  // The marks that it answers, if it was begun from the queue.
}

// `moved` are those who keep their score, but for other faults. `spent` are those whose only marks
// on the fault are already paying for other faults. `overruled` are those whom a new fault credits
// for a mark that isn't counted.
pub data Effect {
  gainers: List<Name>,
  losers: List<Name>,
  moved: List<Name>,
  spent: List<Name>,
  overruled: List<Name>,
}

pub fn EntryDraft.of(role: Role, entry: Entry, original: Entry? = none) -> EntryDraft {
  EntryDraft {
    role,
    title: entry.title,
    why: entry.why,
    kinds: entry.kinds,
    places: entry.places(),
    original,
  }
}

pub fn EntryDraft.is_begun(self) -> Bool {
  not @title.is_blank() or not @why.is_blank() or not @kinds.is_empty() or @places.size > 1
}

pub fn EntryDraft.active_place(self) -> Span? { @places.get(@active) }

pub fn EntryDraft.select(edit self, span: Span) {
  if @active < @places.size { @places[@active] = span } else { @places.push(span) }
}

pub fn EntryDraft.remove_place(edit self, at: Size) {
  _ = @places.remove(at)
  @active = 0
}

pub fn EntryDraft.set_kind(edit self, kind: Kind, is_fair: Bool) {
  @kinds.retain(other => other != kind)
  if is_fair { @kinds.push(kind) }
}

// Returns none while the title, the type or the place is missing.
pub fn EntryDraft.entry(self) -> Entry? {
  claim (result is none) == (@title.trim().is_blank() or @places.is_empty() or @kinds.is_empty())
  claim if result is some(entry) {
    [entry.span] + entry.also_at == @places and entry.kinds == @kinds
  }

  Entry {
    title: try Words.of(@title.trim()),
    why: @why.trim(),
    span: try @places.first(),
    also_at: @places[1..],
    kinds: try Kinds.of(@kinds),
  }
}

// Another tab may have put an answer to these marks in the key, and a second would pay them twice.
pub fn EntryDraft.is_answered_by(self, key: Key) -> Bool {
  claim result == any mark in @judged {
    fits_any(mark, key.faults, key.widest) or fits_any(mark, key.decoys, key.widest)
  }

  entries = key.faults + key.decoys
  @judged.any(mark => entries.any(entry => mark.fits(entry, key.widest)))
}

// A new fault credits everyone who marked it, and overrules the instructor where it has to. An edit
// neither undoes that nor overrules anything more.
pub fn EntryDraft.as_saved(self, exercise: Exercise, entry: Entry) -> Entry {
  claim result == Entry { ..entry, overrules: result.overrules }
  claim if @original is some(from) { result.overrules == from.overrules }

  if @original is some(from) { return Entry { ..entry, overrules: from.overrules } }
  if @role == :decoy { return entry }
  overrule_as_needed(entry, papers_of(exercise), exercise.key())
}

// This is what the instructor's Save calls.
pub fn EntryDraft.save_in(self, edit exercise: Exercise, entry: Entry) fails Refusal {
  spec was = (old exercise).entries(@role)
  claim succeeds
    == (is_inside(exercise.program, entry)
      and not exercise.is_handout()
      and not @is_answered_by((old exercise).key())
      and if @original is some(from) { was.has(from) })
  claim changes_only(@role, old exercise, exercise)
  claim if fails { identical(exercise, old exercise) }
  claim if succeeds {
    match @original {
      some(from) => is_rewritten(was, exercise.entries(@role), from, @as_saved(old exercise, entry))
      none => exercise.entries(@role) == was + [@as_saved(old exercise, entry)]
    }
  }

  if @is_answered_by(exercise.key()) { fail Refusal.out_of_date }
  saved = @as_saved(exercise, entry)
  match @original {
    some(from) => exercise.rewrite_entry(@role, from, saved)
    none => exercise.add_entry(@role, saved)
  }
}

// The title makes no difference to the scores, so the effect is known before there is one.
pub fn EntryDraft.effect_on(self, exercise: Exercise) -> Effect? {
  entry = try EntryDraft { ..self, title: "Untitled" }.entry()
  var changed = exercise
  @save_in(edit changed, entry) catch _ { return none }

  (before, after, papers) = (exercise.key(), changed.key(), papers_of(changed))
  position = before.faults.find_where(fault => @original == fault) else before.faults.size
  spent = papers.filter(paper => {
    @role == :fault
      and not paper.has_found(position)
      and paper.remarks().any(it => it.verdict is :found(_) and it.mark.fits(entry, after.widest))
  })

  moved = papers.filter(paper => {
    was = grade(before, paper.marks)
    was.score() == paper.grade.score()
      and was.verdicts.any(verdict => verdict is :found(fault) and not paper.has_found(fault))
  })

  overruled = papers.filter(paper => {
    position == before.faults.size
      and paper.grade.finders.get(position) is some(some(at))
      and paper.marks[at].is_ruled_on()
  })

  Effect {
    gainers: gainers(papers, before, after),
    losers: gainers(papers, after, before),
    moved: moved.map(paper => paper.student),
    spent: spent.map(paper => paper.student),
    overruled: overruled.map(paper => paper.student),
  }
}
