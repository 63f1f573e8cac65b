// Who is at the keyboard. It's kept for this tab alone, so that a reload doesn't end a turn.
import json { Json }
import storage
import ./rules/name { Name }

type Sitter = nobody | student(Name) | instructor
Sitter is Json

live store = storage.slot("seat", Sitter.nobody, area: :session)

pub live student: Name? = if @store.value is :student(name) { name } else { none }
pub live has_instructor = @store.value is :instructor

pub fn give_to_instructor() { @store.set(:instructor) }

pub fn give_to(name: Name) { @store.set(:student(name)) }

pub fn leave() { @store.set(:nobody) }
