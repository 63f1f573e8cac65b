# Reviews

## 2027-01-09, at 8f205ca

I drove the page with throwaway tests, in Chromium and the simulated browser. I tried rulings together with new, deleted and overlapping faults; double clicks; windows from 390 to 1,280 px wide, with a mouse and by touch; odd names; review files that were cut short, empty, repeated or saved with a byte-order mark; edits of the code; full storage with two tabs; and a program of 600 lines. A class of 200 with 4,000 marks worked, at some 3 s for each mark added, test steps included. I didn't try a killed browser or an earlier version of the page.

### Bugs, worst first

Each starts from the samples, in the gradebook, and was seen in Chromium.

1. **A double click on a mark's × removes two marks, and the first is lost for good.**
   - *Input:* As Zed, mark 7 as "Resource leak" ("Left open.") and 19 as "Off by one". Double-click **Remove mark A**, and then click **Undo**.
   - *Right:* Only the mark on 7 goes, and Undo brings it back. Zed never chose the other, and Undo is the only safeguard, since removing doesn't ask.
   - *Seen:* Both go. There's one Undo, which brings back the mark on 19. The mark on 7 and its explanation are gone from the save.

2. **In a window 860 px wide or less, one click of a mouse selects several lines.**
   - *Input:* In a window of 800 × 900, sign in. Press the mouse on line 7 for 100 ms, and let go without moving it. Add the mark as "Resource leak".
   - *Right:* The mark is on line 7, and spends one line, as it does at 861 px. The page says "Click a line that looks wrong".
   - *Seen:* The code jumps up under the pointer, and the mark is on 7–10, which spends 4 of the 17 lines. It's the same at 860 and 683 px. At 500 px it's on 7–12, which is too wide and earns nothing. The form does show those lines. On **Answer key** at 800 px, a click on line 2 begins a fault at 2–5. A tap on a touch screen is fine.

3. **A new fault overrules "Don't count this mark" when the student's counted marks would earn it anyway.**
   - *Input:* Kim hands in three marks, all "Off by one": A on 14–15, B on 12–14, and C on 15–19 ("no idea"). Don't count C. In **Queue**, accept the finding at 15 as a new fault, and tick "Off by one" too.
   - *Right:* A earns the new fault and B earns fault 3. C stays "Not counted", so Kim has 2 caught and 1 false alarm, level with Bruno. That's what happens if C is on 16–19. The ticket says that the mark earns nothing, and crediting everyone doesn't need it here. README.md said that a new fault "overrules no more than it has to", though its rule about spare marks allows this.
   - *Seen:* After the usual warning, C earns the new fault and B is a repeat. Kim has 2 caught and no false alarm, and ranks 5th while Bruno drops to 7th.

4. **Compare and choose says "Not counted" of a mark that's earning a fault.**
   - *Input:* Collect Zed's file, with 14–15 as "Wrong logic". Don't count it. Accept the finding at 15 as a new fault, with "Wrong logic" ticked too, so that he has 1 caught and no false alarm. Collect a changed file from Zed, and choose **Compare and choose**.
   - *Right:* The mark isn't called "Not counted", since it's counted on Scores, and she's deciding by this screen which review to keep.
   - *Seen:* It's labelled "Not counted", with her reply.

5. **A Turkish name in capitals gets a second review.**
   - *Input:* Hand in as "Işık", choose **Next student**, and give the name "IŞIK".
   - *Right:* "Işık has already handed in". README.md says that capitals don't make a different name.
   - *Seen:* A new review starts with no question, and Scores lists both.

### For the owner to decide

I saw each of these. Most are limits that README.md gives.

- **Should a new fault overrule "Don't count this mark" at all?** The ticket says that the mark earns nothing, and the brief that everyone is credited. Once overruled, it stays so even when it's no longer needed. Give Kim just A and C of bug 3, follow those steps, and then delete fault 3. A takes over the new fault, and C shows as a repeat. It's no false alarm, her reply is hidden, and it can't be ruled on again.
- **A student can miss a new fault that they described, and nobody is told.** Kim marks 14 and 14–15 as "Wrong logic", the second saying "Divides by zero". It's a repeat, so it isn't in the finding at 15. Accepting that finding as proposed credits three others, and the preview doesn't name Kim.
- **The key can end up off the fault, with no question.** In a copy for a new class, wrap line 14 over three lines, so that `[:-1]` is on 16. The fault stays on 14 alone, and a mark on 16 waits in the queue. Mending line 19 to `>=` leaves its fault in the key.
- **A student who is signed in can use the exercise's menu,** and so download the answers and everyone's reviews without even saying "I'm the instructor".
- **A file that was added under another name is "Name taken" again** at the next collecting, which offers to replace the namesake's review with it.
- **Opening the results file twice lists the exercise twice,** with nothing on the cards to tell a corrected one from the old.
- **A backup with a misspelled field opens without it.** With `"reveiws"`, it's added with 0 handed in, and no warning.
- **Rulings made while storage is full are lost if another tab saves,** as are any made in that tab afterward, even once there's room. The warning says only that changes couldn't be saved.

## 2027-01-09, a second review, at f8af8ff

The code is the same as above, so those bugs are still open. I looked elsewhere, by driving the released page in Chromium with mouse, key and touch events. I tried a killed browser, an earlier version of the page, a damaged save, storage that was really full, two tabs saving at once, Back after a reload, a slow script, the keyboard alone, high contrast, the print layout, a phone on its side, 15 kinds of edit to the code, programs of up to 3,000 lines, formulas in the CSV, a dropped folder, and collecting 243 files, which took some 4 s. I didn't try another browser, a screen reader or a real phone.

### Bugs, worst first

Each starts from the samples, in the gradebook.

1. **A save that was damaged as a whole can't be opened once it's mended.**
   - *Input:* Hand in a review. Cut the last `}` off `planted-bugs` in local storage, and reload. Choose **Download its text**, put the `}` back, and give that file to **Open a file**.
   - *Right:* The exercises and their reviews come back, since the file is exactly the save that the page wrote. README.md says that **Open a file** reads a damaged exercise's text once it's mended, and that a save that isn't valid JSON "is kept whole in the same way".
   - *Seen:* "That file isn't an exercise from this page, or it's damaged." Nothing comes back, and it looks as if the mending failed. An exercise opens if it's cut out of the JSON by hand, but nothing says so.

2. **Swapping two lines of a place drops one of them from the key, with no question.**
   - *Input:* In a copy for a new class, edit the program and swap lines 33 and 34. Then hand in 34 as "Shared state".
   - *Right:* Fault 1 is still at 33–34, and the mark earns it. Both lines are unchanged and have no copy, and README.md says that a place follows such code. Swapping two lines is a usual way to plant a fault.
   - *Seen:* The place is line 33 alone. The student has 0 of 5, and the mark waits in the queue.

3. **In high contrast, nothing shows which types are chosen.**
   - *Input:* With forced colors on, as in Windows' contrast themes (I used Chromium's emulation), choose **Edit fault 3** on **Answer key**.
   - *Right:* Its three types look different from the other five, since they decide who's credited, and its place reads "line 14".
   - *Seen:* All eight look the same, and the place is an empty box. A student's chosen type looks like the rest too, and only the hint under them changes.

4. **A double click on a place's × can remove two places.**
   - *Input:* Choose **Edit fault 1**, double-click the × of "line 6", and save.
   - *Right:* Only line 6 goes. This is like the first review's bug 1, in another form.
   - *Seen:* Line 25 goes too. The form does show that before she saves.

### For the owner to decide

I saw each of these.

- **Counting a finding as a decoy can judge other marks too, with no preview.** Kay hands in 30 as "Wrong value". Make Freya's finding at 9 the **Same as** decoy d2, and save it as proposed. Kay's separate finding leaves the queue unjudged, and is a false alarm, which can change ranks.
- **Start a review, on the first screen, carries on the last student's turn.** If Zed leaves by the page's title and not by **Next student**, whoever presses it gets his results and the key, with no question. If he hadn't handed in, they get his marks to edit.
- **A killed browser takes back a hand-in after the answers were seen.** Zed handed in two marks, and I killed Chromium 0.5, 8 and 30 s later. Each time he came back unfinished, with no marks and no notice, and free to start again.
- **A place takes in any code that's put between its lines.** In a copy, put a new function between 33 and 34. Fault 1 is then at 33–38, with no question, and "Shared state" on the new, sound line 36 earns it. Also, if line 14 is commented out and a changed version put below it, fault 3 stays on the comment.
- **Explanations are shown without their indentation.** If a student types the corrected Python, every line is flush left, so a fix that only moves a `return` out of a loop can't be read.
- **A student who kept to their handout's allowance can be refused as "Over".** Accept the finding at 15, hand it out, and delete fault 1, which isn't warned of as affecting handouts. A file that spends the handout's 18 lines then can't be added, and a new handout starts with no marks.
- **Going back to an earlier version drops every ruling, with no notice.** One sign-in to the checkout under d3193ab put Bruno back from 1 of 5 to 2. An old tab that was merely left open did no such harm, but couldn't save its own student's marks, and said so.
- **Two tabs that save at the same instant lose a mark, with no warning.** That happened in all 8 tries, with the clicks timed by a script. One person is unlikely to manage it.
- **The bars on Class are blank with 250 students,** in a window 1,280 px wide. The figures beside them still show.
