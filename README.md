# Find the Planted Bugs

A page for teaching code review. An instructor plants faults in a short program, and students take turns marking lines, naming the fault and explaining it. The page pairs their marks with hers, queues what she didn't expect, and shows the class which faults most people walked past.

It runs in the browser with no server, and keeps its data there. It's written in Stet, whose pages are experimental, and it has been tried only in Chromium.

    stet run --watch    # serves it at the address that it prints, and needs Node 22.15 or later
    stet test           # some of the tests need Chromium
    stet prove
    stet release        # writes site/dist, for any folder of a static host

## Using it

It comes with three sample exercises. Two have made-up classmates, and the gradebook has a real fault that isn't in its key.

- **A student** gives a name on **Review**, and selects lines by clicking, dragging, the arrow keys with Shift, or a tap on each end. Handing in shows their marks beside the key and their classmates', and opens **Class** and **Scores**. **Next student** hides the answers again.
- **The instructor** pastes a program into **Plant your own**. In **Answer key** she marks each fault, the other places where it could fairly be noticed, and the decoys. In **Queue** she accepts a finding as a new fault, counts it as a fault or a decoy that she has already, or dismisses it with a reply.
- **An exercise's menu** copies it for a new class, or downloads it as a backup that **Open a file** reads. Scores can be downloaded as CSV.

## Open questions

The brief leaves these open, and this is what the page does for now.

- **What if the mark on a newly accepted fault already earns another?** Two of the brief's rules meet there, and "one mark, one fault" wins. The instructor is told who that affects before she saves.
- **How large is a huge stretch?** More than five lines, or more than a quarter of a program that has fewer than 20. One line always counts.
- **Does the type have to be right?** Yes, but a fault can have several fair types, and a mark in the right place with another type goes to the queue. Explanations are required and shown, but aren't graded.
- **Should a wrong mark cost anything?** It only breaks a tie. So a student who covers the program with small marks of every type would earn every fault, though the instructor would see that in her queue.
- **Who may see the answers?** Anyone who says that they're the instructor, or gives the name of someone who has handed in. That stops accidents, and not cheating.

## The rules, and what's proved

A mark *fits* a fault if it isn't huge, shares a line with one of the fault's places, and names one of its types. These are proved of the code in site/src/rules, for any key and any marks:

- **One mark earns at most one fault, and each fault pays once per student.** Only a mark that fits earns anything, and no other way of sharing out a student's marks would earn more.
- **A huge stretch earns nothing.**
- **Accepting a fault credits everyone** who has a mark that fits it and was earning nothing, even a dismissed one. Their score goes up by one, and nobody's goes down. The fault that's proposed for a finding shares a line and a type with each of its marks.
- **The queue** has just the marks that fit no fault or decoy, aren't huge and haven't been dismissed.
- **The class's list** has every fault, with the most missed first. Only reviews that were handed in are graded.
- **A name has one review** of an exercise. A student's steps can't change anyone else's review, or their own once it's handed in, and the code can't change once anyone has started on it.

The rest is only tested. That includes all that the screens draw and the handlers that call those rules, the curtain over the answers, saving and files, ranks and averages, which names count as the same, the preview of who gains or loses, and how the key follows an edit of the code.

## Other things that it does

- Grades aren't saved, but are worked out from the key, so any change to the key regrades everyone.
- A mark that fits two faults, when it can pay for only one, goes to the one that's earlier in the key.
- A second mark on a fault counts as a repeat, and isn't queued. If it's really about something else, the instructor can find it by clicking its line on **Class**.
- Capitals and spacing don't make a different name. Deleting a review lets that student start again.
- Tabs of one browser share the exercises, and each has its own turn. If two save within a few milliseconds of each other, the browser may lose one of the changes.

## The code

In site/src, rules/ has no vars or views. Begin with grading.stet, which rests on the matching in pairing.stet. course.stet and seat.stet hold the state, screens/ and parts/ draw it, and samples/ has the sample exercises.

It uses Stet's look, code_view, data_table, the panes' divider, dialogs, menus, toasts, tooltips, avatars, icons and the uploads' file button. It leaves these parts:

- **code_view's `marked`** shows one stretch and can't be selected from, so the listing lays its own rows over code_view's lines.
- **`Panes`** fill their parent, and on a phone the code and the notes have to be one page that scrolls. So only the divider is used.
- **Tabs** keep a selection in the page, and these screens need addresses, so they're links.
- **A dialog's `Sheet`** is modal, and lines have to stay selectable behind the form for a mark.
- **MultiSelect** is for picking by typing, and the eight fault types are all shown at once.
