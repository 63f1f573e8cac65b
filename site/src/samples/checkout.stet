// A sample that a few students have tried.
import ../rules/exercise { Exercise }
import ../rules/key { Entry }
import ../rules/program { Program, tidy_source }
import ../rules/span { Span }
import ./writing { Turn, mark, sample }

const source: Str = embed "checkout.js"

pub fn exercise() -> Exercise {
  program = Program {
    title: "The checkout",
    brief: "A shop drops sold-out items, takes off a coupon that's still valid, and adds $4.99 shipping below $50. An order is saved only once it's paid.",
    file_name: "checkout.js",
    source: tidy_source(source),
  }

  sample(program, faults(), decoys(), turns())
}

fn faults() -> List<Entry> {
  [
    Entry {
      title: "Shipping is in dollars",
      why: "Everything else is in cents, so shipping costs about five cents. It should be 499.",
      span: Span.at(3),
      also_at: [Span.at(32)],
      kinds: [:wrong_value],
    },
    Entry {
      title: "Removing an item skips the next",
      why: "splice shifts the rest down, so the second of two sold-out items is never looked at.",
      span: Span.between(14, 15),
      kinds: [:shared_state, :boundary, :logic],
    },
    Entry {
      title: "The coupon code goes straight into SQL",
      why: "A shopper who types ' OR cents > '0 gets somebody else's coupon. Use a parameter.",
      span: Span.at(21),
      also_at: [Span.at(22)],
      kinds: [:security],
    },
    Entry {
      title: "Only expired coupons work",
      why: "The comparison is backward. A valid coupon expires after now.",
      span: Span.at(29),
      kinds: [:logic],
    },
    Entry {
      title: "The total can go below zero",
      why: "A coupon that's worth more than the cart makes the shop pay the shopper.",
      span: Span.at(30),
      also_at: [Span.at(34)],
      kinds: [:missing_check],
    },
    Entry {
      title: "The charge isn't awaited",
      why: "If the card is declined, the order is saved and reported as paid all the same.",
      span: Span.at(34),
      also_at: [Span.between(35, 36)],
      kinds: [:errors, :missing_check, :logic],
    },
  ]
}

fn decoys() -> List<Entry> {
  [
    Entry {
      title: "A loop that runs backward",
      why: "It's unusual, but it starts at the last item and takes in item 0.",
      span: Span.at(7),
      kinds: [:boundary, :logic],
    },
    Entry {
      title: "Two equals signs",
      why: "== null is the usual way to catch both null and undefined.",
      span: Span.at(20),
      kinds: [:logic, :wrong_value, :missing_check],
    },
  ]
}

fn turns() -> List<Turn> {
  [
    Turn {
      student: "Amara",
      marks: [
        mark(15, 15, :shared_state, "The array changes under the loop."),
        mark(21, 21, :security, "SQL injection through the coupon box."),
        mark(29, 29, :logic, "This is true once the coupon has expired."),
        mark(
          32,
          32,
          :missing_check,
          "If everything sold out, an empty cart still pays for shipping.",
        ),
      ],
    },
    Turn {
      student: "Chen",
      marks: [
        mark(3, 3, :wrong_value, "That's dollars, and the comment says cents."),
        mark(20, 20, :logic, "Always use ===."),
        mark(21, 22, :security, "The code isn't escaped."),
      ],
    },
    Turn {
      student: "Freya",
      marks: [
        mark(21, 21, :security, "User input in a template string."),
        mark(29, 30, :logic, "The date test is the wrong way round."),
        mark(34, 34, :errors, "There's no await, so a declined card goes unnoticed."),
      ],
    },
  ]
}
