import ./course { Course }
import ./exercise { Refusal }
import ./helpers { entry, exercise_with, hand_in, named }

fn handout_of(exercise: Exercise) -> Exercise {
  read_handout(write_handout(exercise)) else panic("the handout can't be read")
}

test "a handout has its exercise's allowance, and neither's file passes for the other's" {
  exercise = exercise_with(List.filled(each(0, 6, 7), entry(1, 1)))
  expect handout_of(exercise).allowance() == exercise.allowance()
  expect json.try_decode<Exercise>(write_handout(exercise)) is none
  expect read_handout(json.encode(exercise)) is none
}

test "a handout refuses a hand-in, a key and an edit" {
  var handout = handout_of(exercise_with([entry(1, 1)]))
  handout.enroll(named("Ana"))
  expect handout.take_step(named("Ana"), :hand_in) fails Refusal.handout
  expect handout.add_entry(:decoy, entry(1, 1)) fails Refusal.handout
  edited = Program { ..handout.program, title: "Mine" }
  expect handout.set_program(copy handout.program, edited) fails Refusal.handout
}

test "only the very same handout is left out when it's opened" {
  (one, two) = (exercise_with([]), exercise_with([entry(1, 1)]))
  opened = [one, one] + [one, one, two, one.for_new_class()].map(it => handout_of(it))
  var course = Course(), ids = List<Int?>()
  for exercise in opened { ids.push(course.open(exercise)) }
  expect ids == [1, 2, 3, none, 4, 5]
}

test "a handout that's been given a key or a hand-in can't be read" {
  var with_hand_in = exercise_with([])
  hand_in(edit with_hand_in, "Ana", [])
  can_be_read = [exercise_with([]), exercise_with([entry(1, 1)]), with_hand_in].map(exercise => {
    text = json.encode(exercise).replace(`"faults":`, `"hidden_faults":1,"faults":`)
    json.try_decode<Exercise>(text) is not none
  })

  expect can_be_read == [true, false, false]
}
