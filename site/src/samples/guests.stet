// A sample that nobody has tried yet.
import ../rules/exercise { Exercise }
import ../rules/key { Entry }
import ../rules/program { Program, tidy_source }
import ../rules/span { Span }
import ./writing { sample }

const source: Str = embed "guests.c"

pub fn exercise() -> Exercise {
  program = Program {
    title: "The guest list",
    brief: "Guests type their own names at the door. The list lets in just those who were invited, and gives back all of its memory.",
    file_name: "guests.c",
    source: tidy_source(source),
  }

  sample(program, faults(), decoys(), [])
}

fn faults() -> List<Entry> {
  [
    Entry {
      title: "There's no room for the terminator",
      why: "strlen doesn't count the final zero byte, so strcpy writes one byte past the end.",
      span: Span.at(11),
      also_at: [Span.at(13)],
      kinds: [:boundary, :security],
    },
    Entry {
      title: "The early return loses the guest",
      why: "If the second malloc fails, the block from the first is never freed.",
      span: Span.at(12),
      kinds: [:leak, :errors],
    },
    Entry {
      title: "Strangers get in",
      why: "strcmp returns 0 for a match, so this succeeds at the first name that differs.",
      span: Span.at(20),
      kinds: [:logic, :security],
    },
    Entry {
      title: "A name is used as a format",
      why: "A guest who types %s or %n can read or write the program's memory.",
      span: Span.at(26),
      kinds: [:security],
    },
    Entry {
      title: "A guest is read after it's freed",
      why: "The loop follows g->next once free(g) has run. Save the pointer first.",
      span: Span.at(33),
      also_at: [Span.at(31)],
      kinds: [:shared_state, :logic, :security],
    },
  ]
}

fn decoys() -> List<Entry> {
  [
    Entry {
      title: "*g before g has a value",
      why: "sizeof only looks at the type, so nothing is read. It's the size of a whole guest.",
      span: Span.at(9),
      kinds: [:wrong_value, :missing_check, :logic],
    },
  ]
}
