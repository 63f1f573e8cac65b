# Find the Planted Bugs

This page is for teaching code review. An instructor plants faults in a short program, and students take turns marking lines, naming the fault and explaining it. The page pairs their marks with hers, queues what she didn't expect, and shows the class which faults most people walked past.

It runs in the browser with no server, and keeps its data there. It's written in Stet, whose pages are experimental, and it has been tried only in Chromium.

## Try it

With Stet and Node 22.15 or later, run this in the project's folder, and open the address that it prints.

    stet run --watch

1. Choose **The gradebook**, one of the three sample exercises.
2. Give the name `Zed`, and choose **Start my review**.
3. Click line 7, which is `file = open(path, newline="")`. For several lines you would drag, use the arrow keys with Shift, or tap each end.
4. Choose **Resource leak**, write `It's never closed.`, and choose **Add mark**.
5. Choose **Hand in my review**, and then **Hand in**.

The page says "You caught 1 of 5", and shows Zed's mark beside the instructor's and his classmates'. He can now see **Class** and **Scores**, until **Next student** hides the answers again.

To teach with it, paste a program into **Plant your own**, and mark its faults on **Answer key**. Judge unexpected marks on **Queue**, where the gradebook has a real fault waiting. **Scores** leads to each student's results, and can be downloaded as CSV. An exercise's menu copies it for a new class, or downloads a backup that **Open a file** reads.

Students can also work on their own devices:

1. The instructor sends out the file from **Download a handout**, in the exercise's menu.
2. Each student gives it to **Open a file**, marks it, and sends back the file from **Download my review**.
3. On **Scores**, she picks those files with **Collect reviews**, or drops them on that button.
4. She sends out **Download, with its answers**, which has the whole class's reviews. Each student opens it and gives their name.

## The rules

The *key* is the instructor's faults, and her *decoys*, which only look wrong. Each has one or more *places* where it could fairly be noticed, and one or more fair types. A mark *fits* one if it isn't too wide, shares a line with one of its places, and names one of its types.

Each subject below says which of its rules are proved for every input, and which are only tested.

### Names and turns

It's proved that a name has one review of an exercise, and that signing in starts none for another spelling of it. These are only tested:

- Spacing and most capitals don't make a different name, though "Işık" and "IŞIK" are two names. Nor do ‘, ’ or ʼ in place of ', or U+200B to U+200D, U+2060, U+FEFF and the soft hyphen. Any other character does.
- A name resumes its review, and deleting that lets the student start again. If an old save has two spellings of a name, each resumes its own review, and a third resumes the earlier.
- Tabs share the exercises, but each has its own turn, at one exercise or handout. A reload keeps the turn. Coming to the first screen by any route ends a student's turn, but not the instructor's.
- There's no password. The answers are shown to anyone who says that they're the instructor, or gives the name of someone who has handed in.

### Marking

These are proved:

- A mark is too wide, and earns nothing, if it covers more than five lines or more than a quarter of the program. One line is never too wide.
- A review's *allowance* is half the program's lines, rounded up, or three for each fault now in the key, whichever is more. A mark spends every line that it covers, even where marks overlap, unless it's too wide.
- Until they hand in, a student can add, edit and remove their own marks within the program, and each step changes nothing else. A step is refused if it raises their total and leaves it above the allowance.
- A review that's over the allowance, because it's old or the key has shrunk, can't be handed in.
- A handed-in review's lines, types and explanations never change, unless the instructor replaces it with a file.

These are only tested:

- A mark needs an explanation, which only the instructor judges. Forms keep what's being typed.
- Undoing a removal adds the mark again, so the allowance can refuse it.
- A click or a double click selects only the line that was under the pointer when it began. A press becomes a drag once the mouse moves more than 4 px or its wheel turns. In a narrow window the code stays put as the form opens, and a drag goes on behind the form.
- A double click on a ×, **Reopen** or **Count it again** acts once. So clicking the next row from the same spot takes a short pause, which the browser sets. Keys need none.

### Scores

Grades aren't saved, so any change to the key regrades everyone. These are proved:

- Each handed-in review is graded once and in full, even if it's over the allowance, and no other is. Grading always finishes, and can't panic unless it runs out of stack.
- One mark earns at most one fault, which it has to fit, and each fault pays once per student. No other way of sharing out the marks would earn more.
- If a student's marks can't pay for all the faults that they could earn, the earlier ones in the key are paid, even if a mark is exactly on a later one.
- A mark that earns nothing is too wide, a repeat of a fault that the student has, not counted, on a decoy, dismissed or waiting, whichever applies first. It's a *false alarm* unless it's a repeat or is waiting.
- Students rank by faults caught, and then by fewest false alarms.
- The class's list has every fault, with the most missed first, and names just who caught it and who didn't.

It's only tested that the closer of two marks on a fault earns it. So are the rows of the scores and the CSV, the averages, the counts beside each line, and who a decoy fooled.

### The queue and the key

Waiting marks that share a line are a *finding*. The instructor accepts it as new, counts it as a fault or a decoy that she has already, or dismisses it with a reply. These are proved:

- The queue has, once each, just the marks that fit nothing in the key, aren't too wide, are counted and haven't been dismissed. That includes a mark in the right place with another type.
- A new fault credits everyone who has a mark that fits it and was earning nothing, even one that's dismissed or isn't counted. Their score goes up by one, and nobody gains or loses another fault. So a mark that's needed for another fault doesn't earn the new one too.
- A finding that's accepted, or counted as a known fault, can be saved as the form proposes it, unless another tab has changed the exercise. Everyone in it then has that fault. The form proposes no place or type beyond the finding's and the known fault's.
- A finding can't be saved as a fault or a decoy if the key has meanwhile come to fit one of its marks.
- Giving a fault more places or types, as counting a finding toward it does, lowers no score. Saving a decoy changes none.
- Dismissing a mark, deleting a review, and adding, rewriting or deleting a fault or a decoy each change just that one thing, or nothing if they're refused.

These are only tested:

- The finding with the most marks comes first. Dismissing one takes all of its marks or none.
- Before she saves, the instructor is told who would gain or lose a point, who would keep their score but for other faults, whose mark already earns another fault, and whose uncounted mark would earn this one.

### Not counting a mark

On a student's results, the instructor can choose **Don't count this mark**, with a reply if she has one. That's a *ruling*. These are proved:

- A ruling is accepted just when the mark is still at its position in a handed-in review, and is earning a fault. It changes only that mark, even if another is just like it.
- The mark then earns nothing. Its student's score doesn't rise, and nobody else's grade changes.
- **Count it again**, straight afterward, is always accepted, and gives back the very same exercise.
- A ruling lasts when a fault or a decoy is edited or deleted. Only a new fault can *overrule* it, and the mark can then earn only a fault that has done so.
- A new fault overrules a ruling only if the mark fits it, and the student then has the fault and wouldn't if every ruling stood. That goes by the rulings' numbers, which a file that's edited by hand could repeat.

These are only tested:

- An uncounted mark still spends its lines, and shows in the count beside each. A repeat can take over its fault, and the fault that's lost may be a later one, whose card says why.
- If another tab gets there first, she's refused with the reason, and her reply stays in the form.
- A new fault overrules just the first of a student's spare marks on it. A deleted fault that's added again is new. An overruling stays, even once it isn't needed.
- She can rule on an overruled mark again. **Count it again** undoes just the latest ruling, and drops its reply.
- Rulings and replies last through a reload and a backup.

### Editing the program

These are proved:

- The code can't change once anyone has started a review.
- An edit is refused if the program isn't the one that the form opened with.
- The instructor has to say yes first if she changes code that has been handed out, or if the edit is found to leave nothing of a place.

These are only tested:

- A place follows lines that stay, however they're indented, and lines that are rewritten where they stand, if they keep a word, name or number. It follows moved code only if the whole place moves unchanged and has no copy elsewhere, so swapping two lines of a place can drop one from the key.
- Her question names each fault and decoy that has a place with nothing left to follow. A yes puts that place on the line that replaces it.
- A backup remembers that the code was handed out, and a copy for a new class doesn't.

### Handouts

These are proved:

- A handout gives nothing away. Two exercises with the same title, brief, file name, code and number of faults give the same file.
- An opened handout never has a key or a handed-in review, and its program and number of faults never change.
- A student's file is made from just their name, their marks and the program.

These are only tested:

- A handout has only **Review**, and shows no score. Students can share a device, go on editing and download again. It's saved, kept if damaged, and deleted as an exercise is.
- The same handout is listed once, unless its mended text has marks to bring back. One that differs in anything is another, and starts with no marks.

### Collecting

Files are collected in order, and each gets the first of these that applies:

1. It's *Unreadable* if it's damaged or isn't a review. That includes a blank name, and a mark outside its own code.
2. It's *Other code* if its code isn't exactly this exercise's. The title, brief and file name don't matter.
3. It's *Already here* if its name's review is handed in with the same lines, types and explanations, in any order. A mark that's there twice counts twice.
4. It's *Over* if it spends more than the allowance as it is now.
5. It's *Name taken* if its name would resume a review, finished or not. The instructor sees both, and keeps the review, replaces it, or adds the file under another name.
6. Otherwise it's *Added*.

These are proved:

- A file that has been read, and is collected alone, is added just when that list says so. The exercise is then just as if the student had handed in here.
- Collecting only adds reviews, and just those that it reports as added. Collecting the same files straight afterward changes nothing.
- Replacing changes only the very review that she saw, which keeps its position and the spelling of its name, and loses its replies and rulings. Adding under another name needs a free one, and changes no other review. Neither takes a file that's over the allowance.

These are only tested:

- Each of several files is judged in the same way, and the report gives the right reason. A reply, a ruling or a score in a file is ignored.
- Each choice for a taken name is refused if that review has changed since she saw it, or the file is no longer fit to add.
- The report has first the files that wait for her, then those to be sent again, and then the rest. It lasts until she closes it, collects into that exercise again or reloads. Files can always be picked again.

### Saving and opening

These are proved:

- No change that a screen can ask for loses a review, unless it names that review or its exercise for deletion or replacement. Only a student's own step changes their marks, apart from replies and rulings. That covers changes that are added later.
- Deleting an exercise, a review, a fault, a decoy or unread text comes only after a yes in a dialog, and so do replacing a review and handing in.
- Opening a file adds just the exercises and handouts that were read from it, unchanged, apart from a handout that's here already. It replaces nothing, so an exercise may then be listed twice.
- Text that couldn't be read stays through every change but its own deletion.

These are only tested:

- A hand-in that can't be saved doesn't happen, and shows no answers. A collected review that can't be saved isn't added and replaces none, though others that fit are added. The page says so, and either can be tried again.
- Any other change that can't be saved stays on screen, with a warning, and goes in with the next save.
- An exercise is checked whenever it's read. It's damaged if it has a student twice, or a mark or a place outside the program, or is a handout with a key or a hand-in.
- A damaged exercise hides no other. The first screen names it and offers its text, which **Open a file** reads once it's mended. A save that isn't valid JSON, or has no list of exercises, is kept whole in the same way, and the samples are shown. A save that an earlier version set aside comes back as extra exercises.
- Opening a whole save opens each of its parts as if it had come alone. One that's still damaged stays just in the file, and a message says so until it's dismissed. A file with nothing readable is refused.

## Where the proofs stop

Many of the proofs assume that unproved library code works as its authors say, as `stet prove` reports. They say nothing of a call that panics, except in grading.

Each rule is proved of the function in site/src/rules that carries it out. It's only tested that a button leads to the right function, through change.stet. So are all that's drawn, and the reading and writing of storage and files.

Only the rules about a yes are proved of the page itself. That proof relies on Stet's experimental model of a page, doesn't show that the dialog asked the right question, and covers handing in only as a student's step. The compiler checks that nothing is saved except by the functions that app.stet lists, and it's only tested that those keep to the rules.

## Known limits

**The page stops accidents, and not cheating.** Anyone can give any name or edit a file by hand. Every browser has the samples' answers, and a student can download an exercise's answers and reviews from its menu.

**Some marks escape the instructor's notice.**

- Repeats and marks on decoys aren't queued, so she finds them only by clicking their lines on **Class**. A student whose repeat describes a new fault can miss it, and the preview won't name them.
- Counting a finding as a decoy can make false alarms of other waiting marks, with no preview.
- An overruled mark that has become a repeat is no false alarm, hides her reply and can't be ruled on again.
- **Compare and choose** says "Not counted" of an overruled mark, even if it's earning a fault.

**The key follows text, and not meaning.** Nothing is asked when a fault is mended, commented out, or replaced by code that shares a word with it. A place takes in any code that's put between its lines, may keep only part of a line that's wrapped, and can mix up lines that are alike.

**Files have some rough edges.**

- Deleting a fault can shrink the allowance with no warning, so a file that kept to its handout's can be *Over*.
- A file that was added under another name is *Name taken* again the next time that it's collected.
- Collecting many files is slow while storage is full, since each is tried in a save of its own.
- Nothing on the cards tells a corrected results file from the old one.
- Damage that leaves an exercise or a review readable isn't noticed. A backup with `"reveiws"` opens with no reviews.

**Work can be lost.**

- A killed browser can lose the last minute, even a hand-in whose answers were seen. If two tabs save within a few milliseconds, one change may be lost.
- If storage is full, make room by deleting an exercise from the same tab. Once another tab has saved, one with unsaved changes can't save until it's reloaded, which drops them, and the warning doesn't say so.
- An earlier version of the page counts every mark, drops rulings and unread text when it saves, and takes a saved handout for an exercise with an empty key.

**Some things are drawn badly.** Explanations lose their indentation. In high contrast, nothing shows which types are chosen, and a place in the form can be an empty box. The bars on **Class** are blank with 250 students.

## The code

    stet test       # runs the tests, some of which need Chromium
    stet prove      # proves the claims
    stet release    # writes site/dist, for any folder of a static host

In site/src, course.stet, seat.stet and reports.stet hold the state, screens/ and parts/ draw it, and samples/ has the sample exercises.

The rules are in rules/, which has no vars or views. Begin with grading.stet, and then exercise.stet, which has a part for each subject in exercise/. collecting.stet judges the files that come back, and change.stet lists all else that a screen can do to an exercise. course/reading.stet reads saves and files. entry_proofs.stet and ruling_proofs.stet have only proofs.

rules/model.tests compares the rules with a plain model on generated classes, so keep the two separate. The page tests' shared helpers are in screens/, as steps.tests, readings.tests, saves.tests and round_trip.tests.

The page uses Stet's look, code_view, data_table, the panes' divider, dialogs, menus, toasts, tooltips, avatars, icons and uploads. It leaves these parts:

- code_view's `marked` shows one stretch and can't be selected from, so the listing lays its own rows over the lines.
- `Panes` fill their parent, and on a phone the code and the notes have to be one page that scrolls.
- Tabs keep a selection in the page, and these screens need addresses, so they're links.
- A dialog's `Sheet` is modal, and lines have to stay selectable behind the form for a mark.
- MultiSelect is for picking by typing, and the eight fault types are all shown at once.
