# Find the Planted Bugs

A page for teaching code review. An instructor plants faults in a short program, and students take turns marking lines, naming the fault and explaining it. The page pairs their marks with hers, queues what she didn't expect, and shows the class which faults most people walked past.

It runs in the browser with no server, and keeps its data there. It's written in Stet, whose pages are experimental, and it has been tried only in Chromium.

    stet run --watch    # serves it at the address that it prints, and needs Node 22.15 or later
    stet test           # some of the tests need Chromium
    stet prove
    stet release        # writes site/dist, for any folder of a static host

## Using it

It comes with three sample exercises. Two have made-up classmates, and the gradebook has a real fault that isn't in its key.

- **A student** gives a name on **Review**, and selects lines by clicking, dragging, the arrow keys with Shift, or a tap on each end. Handing in shows their marks beside the key and their classmates', and opens **Class** and **Scores**. **Next student** hides the answers again.
- **The instructor** pastes a program into **Plant your own**. In **Answer key** she marks each fault, the other places where it could fairly be noticed, and the decoys. In **Queue** she accepts a finding as a new fault, counts it as a fault or a decoy that she has already, or dismisses it with a reply. On a student's results, from **Scores**, she can choose **Don't count this mark** for a lucky one.
- **An exercise's menu** copies it for a new class, or downloads it as a backup that **Open a file** reads. Scores can be downloaded as CSV.

### On the students' own devices

1. **Hand it out.** The instructor chooses **Download a handout** in the exercise's menu, and sends that file to the class. It has the title, brief, file name, code and number of faults, and nothing else.
2. **Review it.** A student gives it to **Open a file** in their own browser, and marks it as usual. **Download my review** gives a file with just their marks, to send back. They see no score, and can go on editing and download again. Several can share a device.
3. **Collect.** On **Scores**, she chooses **Collect reviews** and picks all the files at once, or drops them on that button. A report says what came of each.
4. **Give back the results.** She sends out **Download, with its answers**, and each student opens it and gives their name. That file has the whole class's reviews.

**Names are taken on trust.** Nothing shows who really made a file, and anyone can give any name or edit a file by hand. Every browser also comes with the samples and their answers, so those are only good for practice.

## Rules and limits

These go beyond the brief.

- **"One mark, one fault" outranks crediting everyone.** A mark that already earns a fault doesn't earn a newly accepted one too. The instructor is told who that affects before she saves.
- **A mark that fits two faults earns the earlier in the key,** even if it's exactly on the later one. So widening an early fault can take a student's mark off a later one. Their score stays, but the class's list changes, and the instructor is told before she saves.
- **A huge stretch** is more than five lines, or more than a quarter of a program that has fewer than 20. One line always counts.
- **Each review has an allowance of lines:** half the program's, rounded up, or three for each fault now in the key, whichever is more. A mark spends every line that it covers, even where marks overlap, but one that's too wide spends none. Adding, editing or undoing is refused if it raises the total and leaves it above the allowance. A review that's over, because it's old or the key has shrunk, can't be handed in until it's trimmed. One that's already handed in is graded in full.
- **A click or a double click selects only the line that was under the pointer when it began,** at any width. A press becomes a drag once the mouse has moved more than 4 px, or its wheel has turned. In a narrow window the code stays put as the form opens, and a drag goes on behind the form.
- **A double click on a × removes one thing,** and so does one on **Reopen** or **Count it again**. What makes a double click or tap is up to the browser, so removing the next row from the same spot takes a short pause. Keys need none.
- **The type must be fair.** A fault can have several fair types, and a mark in the right place with another type goes to the queue. Explanations are required and shown, but only the instructor judges them, by not counting a mark.
- **Repeats and marks on decoys aren't queued.** If one is really about something else, the instructor finds it only by clicking its line on **Class**.
- **Coming to the first screen, by any route, ends a student's turn** in that tab, on a handout too. Their review is kept, and their name resumes it. A reload within an exercise keeps the turn, and the first screen doesn't hide the answers from the instructor.
- **The curtain has no password.** The answers are shown to anyone who says that they're the instructor, or gives the name of someone who has handed in. That stops accidents, and not cheating.
- **The key follows an edit of the code, up to a point.** A place follows lines that stay, however they're indented, and lines that are rewritten where they stand, if they keep a word, name or number. It follows code that's moved only if that's unchanged and has no copy elsewhere. If a place has nothing left to follow, the instructor is asked first, with each fault and decoy named, and a yes puts it on the line that takes its place. The page compares text and not meaning, so it doesn't ask when a fault is mended, or is replaced by other code that shares a word with it, and it can mix up lines that are alike.
- **A hand-in that can't be saved doesn't happen.** The student is told, sees no answers and can try again. Any other change that can't be saved stays on screen, with a warning, and goes in with the next save. Make room from that same tab, by deleting an exercise: once another tab has saved, one with unsaved changes can't save until it's reloaded, which drops them.
- **A damaged exercise hides no other.** The first screen names it until it's deleted there, after a yes, and offers its text, which **Open a file** reads once it's mended. Every save keeps that text, except one by an earlier version of the page. A save that isn't valid JSON, or has no list of exercises, is kept whole in the same way, and the samples are shown. A save that an earlier version set aside comes back as extra exercises. Damage that leaves an exercise readable isn't noticed.
- **Opening a whole save** adds each of its exercises and handouts as if it had come alone, and replaces nothing, so the samples may then be listed twice. Any that's still damaged stays just in the file, and a message says so until it's dismissed. A file with nothing readable is refused.
- **A killed browser can lose the last minute,** and if two tabs save within a few milliseconds, one change may be lost.

### Not counting a mark

- **The instructor can stop counting a mark that's earning a fault,** with a reply if she has one. It then earns nothing, is a false alarm, isn't queued, and is labelled "Not counted". It still spends its lines, and still shows in the count beside each line.
- **The student is graded again on their other marks,** so a repeat can take over the fault. Earlier faults still come first, so the fault that they lose may not be the one that the mark was earning. Its card says why.
- **Her ruling is on the mark, and lasts** through a reload, a backup, and editing or deleting faults, which includes counting a finding as a known fault. As with her replies, it stays if the student's file is already here, goes if she replaces the review, and can't come in a student's file. An earlier version of the page would count the mark, and drop the ruling at its next save.
- **A new fault still credits everyone who marked it,** as the brief says, even if it's a deleted one that's added again. It overrules no more than it has to. If a student's counted marks, shared out afresh, would earn it, every ruling on their marks stands. Otherwise the first of their spare marks on it earns it, though it isn't counted, and goes on earning no other fault. The instructor is told who that affects before she saves, and can rule on the mark again afterward. An overruling that has already happened stays, even if it isn't needed.
- **Count it again** undoes her ruling, and drops the reply. If she ruled again after a new fault, it undoes just the latest.
- **She's refused, with the reason,** if another tab has removed the mark or it's no longer earning anything. Her reply stays in the form. A mark is known by its contents and its place in the review, so one of two that are alike can be ruled on alone.

### Handouts and collecting

- **A handout has only Review.** It has no key, nothing is handed in on it, and its program can't be edited. It's saved, kept if damaged, and deleted as an exercise is. An earlier version of the page would take a saved handout for an exercise with an empty key.
- **The same handout is listed once.** One that differs in anything, even its title or number of faults, is another handout, and starts with no marks. A damaged handout's mended text is added beside it if that has marks to bring back.
- **Once a handout has been downloaded, every change to that exercise's code asks first.** A backup remembers that, and a copy for a new class doesn't.
- **Files are collected in order,** and each gets the first of these that applies:
  1. *Unreadable:* it's damaged, or isn't a review. That includes a blank name, and a mark outside the file's own code. Damage that leaves a review readable isn't noticed.
  2. *Other code:* its code isn't exactly this exercise's. The title, brief and file name don't matter.
  3. *Already here:* the review that its name would resume is handed in, with the same lines, types and explanations in any order. A mark that's there twice counts twice.
  4. *Over:* it spends more than the allowance of the key as it is now.
  5. *Name taken:* its name would resume a review, finished or not.
  6. *Added:* it's handed in like any other. A reply or a score in the file is ignored.
- **For a taken name,** the instructor sees both sets of marks. She keeps the review that's here, replaces it after a yes, or adds the file under a free name. A replaced review keeps its place and the spelling of its name, and loses its replies. Any of the three is refused if that review has changed since she was shown it, or the file is no longer fit to add.
- **A review that can't be saved isn't added, and replaces none.** The others that fit are still added, and the report offers to try again. Finding which fit takes a save for each: in one run with storage full, 200 files held the page for 20 s, against 0.3 s with room to spare.
- **The report** has first the files that wait for her, then those that a student has to send again, and then the rest. It lasts until she closes it, collects into that exercise again or reloads. Files can always be picked again.

## The rules, and what's proved

A mark *fits* a fault if it isn't huge, shares a line with one of the fault's places, and names one of its types. It *can earn* any fault that it fits. But once the instructor has stopped counting it, which is her *ruling*, it can earn only a fault that was added later and overruled her. An *entry* is a fault or a decoy.

These are proved of the code in site/src/rules, for any key and any marks.

**Grading**

- **One mark earns at most one fault, and each fault pays once per student.** A mark earns only a fault that it can earn, and no other way of sharing out a student's marks would earn more.
- **Earlier faults come first.** If a student's marks can't pay for all the faults that they can earn, the ones that are earlier in the key are paid.
- **A huge stretch earns nothing,** and the limit is just the one given above.
- **A mark that earns nothing** is too wide, a repeat of a fault that it can earn and the student has, not counted, on a decoy, dismissed or waiting, whichever applies first.
- **False alarms** are the marks that can earn no fault and aren't waiting. Students rank by faults caught, and then by fewest false alarms.
- **Each review that was handed in is graded once,** and no others are. Grading a review always finishes, and can't panic unless it runs out of stack.
- **The class's list** has every fault, with the most missed first, and names just who caught it and who didn't.

**The instructor's judgments**

- **The queue** has each mark that fits no fault or decoy, isn't huge, is counted and hasn't been dismissed. It has nothing else, and no mark twice.
- **Saving a new fault credits everyone** who has a mark that fits it and was earning nothing, even one that's dismissed or isn't counted. Their score goes up by one, and nobody gains or loses any other fault.
- **A finding that's accepted, or counted as a known fault,** can be saved, and everyone in it then has that fault. That's with the places and types that the form proposes, and if no other tab has changed the exercise. The form proposes none beyond the finding's and the known fault's.
- **A finding is judged once.** It can't be saved as a fault or a decoy if another tab has meanwhile made the key fit one of its marks.
- **Counting a finding as a known fault lowers no score,** and nor does giving a fault more places or types. Saving a decoy changes no score.
- **Not counting a mark** is accepted just when that mark is still at its place in a handed-in review, and is earning a fault. It's then "Not counted" and earns nothing, its student's score doesn't rise, and everyone else's grade is just as it was. Nothing changes but the rulings on that one mark. Which reason a refusal gives is only tested.
- **Counting it again straight afterward** is always accepted, and gives back the very same exercise.
- **A ruling lasts when an entry is edited or deleted.** Only a new fault can overrule it.
- **A new fault overrules a ruling only to credit its student.** The ruling is on a mark that fits the fault, and that student then has the fault, and wouldn't if every ruling stood. That goes by the rulings' numbers, which a file that's edited by hand could repeat. It's only tested that just one of their marks is overruled.

**Handouts and collecting**

- **A handout gives nothing away.** Two exercises with the same program and number of faults give the same file, byte for byte.
- **An opened handout** never has a key or a handed-in review, and its program and number of faults never change.
- **A student's file is made from** just their name, their marks and the program. Writing it out and reading it back are only tested.
- **A file that's collected alone is added** just when it has been read, is on this code, is within the allowance, and has a free name. It's only tested that each of several files is judged in the same way, and that the report gives the right reason for one that isn't added.
- **Collecting only adds reviews,** and just those that it reports as added. Collecting the same files straight afterward changes nothing.
- **A collected review scores as a handed-in one.** If that student instead made those marks here and handed them in, the exercise would be the very same.
- **Replacing a review** changes only the very review that the instructor saw, and leaves none of its replies or rulings. Adding the file under another name needs a free name, and changes no other review. Neither takes a file that's over the allowance. The rest of when they're accepted or refused is only tested.

**Changes**

- **A name has one review** of an exercise, and signing in starts none for another spelling of it. A student's step is accepted just when they've started and haven't handed in, the mark that it changes is theirs, its lines are in the program, and the allowance permits it, except that nothing is handed in on a handout. It does what it says, and touches nothing else.
- **No review is handed in that spends more than its allowance.** The allowance, and the count of lines left, are just as given above. A file that's opened may still hold such a review.
- **Dismissing a mark, deleting a review, and adding, rewriting or deleting an entry** each change just that one thing. One that's refused changes nothing. It's only tested that dismissing a finding takes all of its marks or none.
- **An edit of the program** is refused if the program isn't the one that the form opened with, if it changes handed-out code with no warning, or if it's found to leave nothing of a place that the instructor wasn't warned of. Finding those places is only tested.
- **The code can't change once anyone has started.** Nor can a handed-in review's lines, types or explanations, unless the instructor replaces it with a file. That covers features that are added later.
- **No review is lost** by any change that a screen can ask for, unless it names that review for deletion or replacement, or its exercise for deletion. Otherwise only a student's own step changes their marks, apart from the instructor's replies and rulings, and adding an exercise replaces none. That covers changes that are added later.
- **Opening a file adds each exercise and handout that was read from it,** unchanged, apart from a handout that's here already with all of its reviews. It adds no more than those. Reading them from the file is only tested.
- **Text that couldn't be read stays** through every change but its own deletion. Finding that text in a save is only tested.

One more is proved of the page itself. Deleting an exercise, a review, an entry or unread text, replacing a review, handing in, or saving an edit that needs one of those warnings, comes only after a yes in a dialog, though nothing proves that the dialog asked the right question. That proof relies on Stet's experimental model of a page, and covers handing in only as a student's step. The compiler also checks that nothing is saved except by the few functions in course.stet and seat.stet that app.stet lists. It's only tested that those keep to the rules above, as when one reads a save or takes back a review that couldn't be saved.

**Where the proofs stop.** Apart from that one, they don't cover the screens. Each rule is proved of the function that carries it out, and it's only tested that a button leads to the right function. That includes change.stet, which passes each request on, and is proved only to lose no review. The proofs say nothing of a call that panics, except in grading.

**Checked at run time.** A saved exercise is set aside, and an opened file is refused, if it has a student twice, or a mark or an entry outside the program, or is a handout with a key or a hand-in.

**Only tested.**

- **On the screens:** all that's drawn, what a click or a drag selects or removes, the curtain over the answers, whose turn it is, that forms keep what's typed, and the report.
- **In saving:** storage and files, changes from two tabs, and that a hand-in or a collected review has to be saved.
- **In the rules:** which names count as the same, which review a name resumes, which of two marks on a fault is credited, how the queue is grouped and ordered, and where the key goes when the code is edited.
- **Against a plain model, on generated classes** (model.tests): the rows of the scores and the spreadsheet, averages, the counts beside each line, who a decoy fooled, the preview of a change to the key, and that each overruling was needed.

## Other things that it does

- Grades aren't saved, but are worked out from the key, so any change to the key regrades everyone.
- Capitals and spacing don't make a different name. Nor do ‘, ’ or ʼ in place of ', or U+200B to U+200D, U+2060, U+FEFF and the soft hyphen. Any other character does. If an old save has two spellings of a name, each resumes its own review, and a third resumes the earlier. Deleting a review lets that student start again.
- Tabs of one browser share the exercises, and each has its own turn. A turn is at one exercise, so opening another asks for the name again.

## The code

In site/src, rules/ has no vars or views. Begin with grading.stet, which rests on the matching in pairing.stet. saving.stet and rulings.stet have only proofs. handout.stet and sent_review.stet are the two files of the round trip, collecting.stet judges those that come back, and change.stet lists all else that a screen can do to an exercise. course.stet, seat.stet and reports.stet hold the state, screens/ and parts/ draw it, and samples/ has the sample exercises.

It uses Stet's look, code_view, data_table, the panes' divider, dialogs, menus, toasts, tooltips, avatars, icons and the uploads' file button and drop zone. It leaves these parts:

- **code_view's `marked`** shows one stretch and can't be selected from, so the listing lays its own rows over code_view's lines.
- **`Panes`** fill their parent, and on a phone the code and the notes have to be one page that scrolls. So only the divider is used.
- **Tabs** keep a selection in the page, and these screens need addresses, so they're links.
- **A dialog's `Sheet`** is modal, and lines have to stay selectable behind the form for a mark.
- **MultiSelect** is for picking by typing, and the eight fault types are all shown at once.
