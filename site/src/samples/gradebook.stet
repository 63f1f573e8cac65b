// A sample that a class has already been through. Line 15 has a real fault that isn't in the key,
// so that the instructor's queue has something in it to accept.
import ../rules/exercise { Exercise }
import ../rules/key { Entry }
import ../rules/program { Program, tidy_source }
import ../rules/span { Span }
import ./writing { Turn, mark, sample }

const source: Str = embed "gradebook.py"

pub fn exercise() -> Exercise {
  program = Program {
    title: "The gradebook",
    brief: "Each class has a file of quiz scores. A student's lowest score is dropped, and a mean of 90 or more earns an A.",
    file_name: "gradebook.py",
    source: tidy_source(source),
  }

  sample(program, faults(), decoys(), turns())
}

fn faults() -> List<Entry> {
  [
    Entry {
      title: "Every call shares one dictionary",
      why: "Python builds a default value once, so Thursday's report has Monday's scores in it too.",
      span: Span.at(6),
      also_at: [Span.at(25), Span.between(33, 34)],
      kinds: [:shared_state],
    },
    Entry {
      title: "The file is never closed",
      why: "Nothing closes it, on the way out or when a row is bad. A with statement would.",
      span: Span.at(7),
      also_at: [Span.at(10)],
      kinds: [:leak],
    },
    Entry {
      title: "The best score is dropped",
      why: "The list is sorted upward, so [:-1] cuts off the highest score. It should be [1:].",
      span: Span.at(14),
      kinds: [:logic, :wrong_value, :boundary],
    },
    Entry {
      title: "Exactly 90 earns a B",
      why: "The cutoffs are the lowest means that earn each letter, so the test needs >=.",
      span: Span.at(19),
      also_at: [Span.at(4)],
      kinds: [:boundary],
    },
    Entry {
      title: "Any failure becomes an empty class",
      why: "A missing file or one mistyped score prints an empty report, and nobody is told.",
      span: Span.between(26, 27),
      kinds: [:errors],
    },
  ]
}

fn decoys() -> List<Entry> {
  [
    Entry {
      title: "means.get is never called",
      why: "It's passed as a function, and sorted calls it with each name.",
      span: Span.at(29),
      kinds: [:wrong_value, :logic],
    },
    Entry {
      title: "Counting from 1",
      why: "The number is a place to print and not an index, so 1 is right.",
      span: Span.at(30),
      kinds: [:boundary],
    },
  ]
}

fn turns() -> List<Turn> {
  [
    Turn {
      student: "Amara",
      marks: [
        mark(
          6,
          6,
          :shared_state,
          "The default dict survives between calls, so the classes get mixed.",
        ),
        mark(7, 7, :leak, "Opened, and never closed."),
        mark(14, 14, :logic, "This drops the top score. The docstring says the lowest."),
        mark(
          15,
          15,
          :missing_check,
          "A student with one quiz has nothing left, so this divides by zero.",
        ),
        mark(19, 19, :boundary, "A mean of exactly 90 should be an A."),
      ],
    },
    Turn {
      student: "Bruno",
      marks: [
        mark(7, 10, :leak, "There's no close before the return."),
        mark(19, 19, :boundary, "Should be >=."),
        mark(30, 30, :boundary, "Starts at 1, so it skips the first student."),
      ],
    },
    Turn {
      student: "Chen",
      marks: [
        mark(7, 7, :leak, "Use a with block."),
        mark(14, 15, :missing_check, "kept can be empty, and then len(kept) is 0."),
        mark(19, 20, :boundary, "80 on the nose gets a C."),
        mark(26, 27, :errors, "A typo in the path looks the same as a class with no students."),
      ],
    },
    Turn {
      student: "Dalia",
      marks: [
        mark(6, 21, :logic, "Something in here gives the wrong grade."),
        mark(26, 26, :errors, "Catches everything and says nothing."),
        mark(29, 29, :wrong_value, "get is missing its parentheses."),
        mark(30, 31, :boundary, "Lists start at 0."),
      ],
    },
    Turn {
      student: "Emeka",
      marks: [
        mark(4, 4, :boundary, "These are minimums, but letter() wants more than them."),
        mark(7, 7, :leak, "The handle leaks."),
        mark(14, 14, :wrong_value, "Wrong end of the slice."),
        mark(15, 15, :errors, "ZeroDivisionError if someone only took one quiz."),
        mark(19, 19, :boundary, "Greater than, where it needs at least."),
      ],
    },
    Turn {
      student: "Freya",
      marks: [
        mark(7, 7, :leak, "The file stays open."),
        mark(9, 9, :wrong_value, "Scores should be ints, since floats round badly."),
        mark(19, 19, :logic, "Someone who is right on a cutoff gets the lower letter."),
        mark(24, 27, :errors, "One bad row throws away the whole class, silently."),
      ],
    },
    Turn {
      student: "Goran",
      marks: [
        mark(10, 10, :leak, "Returns with the file still open."),
        mark(18, 19, :boundary, "The comparison leaves out the cutoff itself."),
        mark(26, 27, :errors, "The error should at least be printed."),
        mark(30, 30, :boundary, "enumerate should start from 0."),
      ],
    },
  ]
}
