// All the exercises, as they're saved.
import json { Json }
import ./change { Change }
import ./exercise { Exercise, Refusal }

pub type Course { pub readonly exercises: Map<Int, Exercise> = Map(), next_id: Int = 1 }
  // Whatever methods are added, no class's work is replaced, even if the saved counter is wrong.
  claim every method except [change, remove] {
    every id, exercise in old @exercises { @exercises.get(id) == exercise }
  }

pub Course is Json

pub fn Course.new() -> Course { Course {} }

pub fn Course.add(edit self, take exercise: Exercise) -> ignorable Int {
  claim @exercises.get(result) == old exercise and @exercises.size == old @exercises.size + 1

  while @exercises.has(@next_id) { @next_id += 1 }
  @exercises[@next_id] = exercise
  @next_id += 1
  @next_id - 1
}

pub fn Course.remove(edit self, id: Int) {
  claim not @exercises.has(id)
  claim every other, exercise in old @exercises { other == id or @exercises.get(other) == exercise }

  @exercises.retain((other, _) => other != id)
}

pub fn Course.change(edit self, id: Int, change: Change) {
  claim every other, was in old @exercises {
    @exercises.get(other) is some(now)
      and if other == id { change.loses_nothing(was, now) } else { now == was }
  }

  edit exercise = @exercises.get(id) else fail Refusal.out_of_date
  change.make_in(edit exercise)
}
