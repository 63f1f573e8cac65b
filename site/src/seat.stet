// Who is at the keyboard. It's kept for this tab alone, so that a reload doesn't end a turn.
import json { Json }
import storage
import ./rules/name { Name }

// A turn is at one exercise, since the same name in another may be someone else's.
type Sitter = nobody | turn(exercise: Int, student: Name) | instructor
Sitter is Json { removed = ["student"] }

live store = storage.slot("seat", Sitter.nobody, area: :session)

// This is only for showing. To find their review, use `student_at`.
pub live student_name: Text? = if @store.value is :turn(_, student) { student.text } else { none }
pub live has_instructor = @store.value is :instructor

pub fn student_at(id: Int) -> Name? {
  if @store.value is :turn(exercise, student) and exercise == id { student } else { none }
}

pub fn give_to_instructor() { @store.set(:instructor) }

pub fn give_to(id: Int, student: Name) { @store.set(:turn(id, student)) }

pub fn leave() { @store.set(:nobody) }
