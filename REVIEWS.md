# Reviews

## 2027-01-09, at 8f205ca

I drove the page with throwaway tests, in Chromium and the simulated browser. I tried rulings together with new, deleted and overlapping faults; double clicks; windows from 390 to 1,280 px wide, with a mouse and by touch; odd names; review files that were cut short, empty, repeated or saved with a byte-order mark; edits of the code; full storage with two tabs; and a program of 600 lines. A class of 200 with 4,000 marks worked, at some 3 s for each mark added, test steps included. I didn't try a killed browser or an earlier version of the page.

### Bugs, worst first

Each starts from the samples, in the gradebook, and was seen in Chromium.

1. **A double click on a mark's × removes two marks, and the first is lost for good.**
   - *Input:* As Zed, mark 7 as "Resource leak" ("Left open.") and 19 as "Off by one". Double-click **Remove mark A**, and then click **Undo**.
   - *Right:* Only the mark on 7 goes, and Undo brings it back. Zed never chose the other, and Undo is the only safeguard, since removing doesn't ask.
   - *Seen:* Both go. There's one Undo, which brings back the mark on 19. The mark on 7 and its explanation are gone from the save.

2. **In a window 860 px wide or less, one click of a mouse selects several lines.**
   - *Input:* In a window of 800 × 900, sign in. Press the mouse on line 7 for 100 ms, and let go without moving it. Add the mark as "Resource leak".
   - *Right:* The mark is on line 7, and spends one line, as it does at 861 px. The page says "Click a line that looks wrong".
   - *Seen:* The code jumps up under the pointer, and the mark is on 7–10, which spends 4 of the 17 lines. It's the same at 860 and 683 px. At 500 px it's on 7–12, which is too wide and earns nothing. The form does show those lines. On **Answer key** at 800 px, a click on line 2 begins a fault at 2–5. A tap on a touch screen is fine.

3. **A new fault overrules "Don't count this mark" when the student's counted marks would earn it anyway.**
   - *Input:* Kim hands in three marks, all "Off by one": A on 14–15, B on 12–14, and C on 15–19 ("no idea"). Don't count C. In **Queue**, accept the finding at 15 as a new fault, and tick "Off by one" too.
   - *Right:* A earns the new fault and B earns fault 3. C stays "Not counted", so Kim has 2 caught and 1 false alarm, level with Bruno. That's what happens if C is on 16–19. The ticket says that the mark earns nothing, and crediting everyone doesn't need it here. README.md said that a new fault "overrules no more than it has to", though its rule about spare marks allows this.
   - *Seen:* After the usual warning, C earns the new fault and B is a repeat. Kim has 2 caught and no false alarm, and ranks 5th while Bruno drops to 7th.

4. **Compare and choose says "Not counted" of a mark that's earning a fault.**
   - *Input:* Collect Zed's file, with 14–15 as "Wrong logic". Don't count it. Accept the finding at 15 as a new fault, with "Wrong logic" ticked too, so that he has 1 caught and no false alarm. Collect a changed file from Zed, and choose **Compare and choose**.
   - *Right:* The mark isn't called "Not counted", since it's counted on Scores, and she's deciding by this screen which review to keep.
   - *Seen:* It's labelled "Not counted", with her reply.

5. **A Turkish name in capitals gets a second review.**
   - *Input:* Hand in as "Işık", choose **Next student**, and give the name "IŞIK".
   - *Right:* "Işık has already handed in". README.md says that capitals don't make a different name.
   - *Seen:* A new review starts with no question, and Scores lists both.

### For the owner to decide

I saw each of these. Most are limits that README.md gives.

- **Should a new fault overrule "Don't count this mark" at all?** The ticket says that the mark earns nothing, and the brief that everyone is credited. Once overruled, it stays so even when it's no longer needed. Give Kim just A and C of bug 3, follow those steps, and then delete fault 3. A takes over the new fault, and C shows as a repeat. It's no false alarm, her reply is hidden, and it can't be ruled on again.
- **A student can miss a new fault that they described, and nobody is told.** Kim marks 14 and 14–15 as "Wrong logic", the second saying "Divides by zero". It's a repeat, so it isn't in the finding at 15. Accepting that finding as proposed credits three others, and the preview doesn't name Kim.
- **The key can end up off the fault, with no question.** In a copy for a new class, wrap line 14 over three lines, so that `[:-1]` is on 16. The fault stays on 14 alone, and a mark on 16 waits in the queue. Mending line 19 to `>=` leaves its fault in the key.
- **A student who is signed in can use the exercise's menu,** and so download the answers and everyone's reviews without even saying "I'm the instructor".
- **A file that was added under another name is "Name taken" again** at the next collecting, which offers to replace the namesake's review with it.
- **Opening the results file twice lists the exercise twice,** with nothing on the cards to tell a corrected one from the old.
- **A backup with a misspelled field opens without it.** With `"reveiws"`, it's added with 0 handed in, and no warning.
- **Rulings made while storage is full are lost if another tab saves,** as are any made in that tab afterward, even once there's room. The warning says only that changes couldn't be saved.
