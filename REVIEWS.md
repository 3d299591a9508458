# Reviews

## 2027-01-09, at 1181506

I used the built page in headless Chromium, with its own key, mouse, clipboard and touch events.

- **Figures.** On 500 generated sheets of 3 to 150 trays, with wheels, spills, slips, and runs set aside or turned, I compared the page with a model of my own. The CVs, widths, stripes, averages, odd catches and disagreements all matched.
- **Input.** About 30 shapes of paste, 20 spellings of a weight, odd names, and files that were cut short or had bad values.
- **Saved work.** Buttons pressed twice or in the middle of typing, undo, reloads, two tabs, and full or damaged storage. With 40 of the largest tests saved, the page opens in under a second.
- **Not tried:** a real phone, a real print dialog, another browser, or killing the browser.

### Bugs, worst first

**1. Ctrl+Z after a change to the number of trays seems to undo it, but leaves the end catches lost.**

- Input: on the example, type `21` in Trays and press Enter. The page says "90 entries went with the end trays. Undo will restore the row." Press Ctrl+Z, and then click elsewhere or press Tab.
- Right answer: 31 trays with their catches, scoring 20.9%, 11.3% and 2.9%. README.md says that Ctrl+Z undoes a change to the trays.
- What it did: Trays went back to 31, but the five trays at each end were blank in all nine runs, and no setting had a CV. That was saved. Two clicks on Undo still bring the 90 catches back, but after a reload they're gone for good.
- Ctrl+Z straight after **Add a setting** doesn't undo that either, though nothing is lost.

**2. A target or spacing that's still being typed is printed beside figures that don't use it.**

- Input: on the example, type `25` in Target CV, and print from the browser without leaving the field. Or do the same with `0.5` in Spacing. I printed by Chromium's print to PDF, and not by its dialog or the page's button.
- Right answer: the copy shows the target and spacing that its figures come from, whether old or new.
- What it did: it had a target of 25%, and "Misses the target" for a CV of 20.9%. With the spacing, it had 0.5 m, and the 18 m width and "2–10 m" that belong to 1 m.

**3. Mark as spilled can point at a cell that was never picked.**

- Input: have two settings of one run each. Click a cell of A, then **Remove setting**, **Add a setting**, and the first tab.
- Right answer: "Pick a cell in the grid first." README.md says that a cell has to be picked again after a change to the number of trays, runs or settings.
- What it did: it offered "Run 1 at 2 m left", which was now a catch of what had been setting B. The old cell also comes back after going from 5 trays to 7 and back to 5.

### For the owner to decide

I saw each of these. Those marked * are gaps that README.md names.

- **A double click on Remove setting removes two,** with no question or notice. On the example only C is left. Remove run does the same. Undo brings them back, until a reload.
- **Going to another tab in the middle of a catch loses its first digits.** Type `1`, look at another tab, come back, and type `0.7`. The cell has 0.7 and not 10.7, since the 1 was selected on the way back.
- **The comparison doesn't say that a setting has runs which aren't counted.** With a slip in two of its three runs, the example's C is "Most even" at 3.7%, with no mark. Only its own tab says so.
- **A pasted `1,200.5` is taken for two catches,** 1 and 200.5. The second overwrites the next tray, and is scored.
- **Blank lines after a pasted column can move it.*** On five trays, `7`, `8`, `9` and two blank lines, pasted at the centre, make the run `7 8 9` and two blanks.
- **Some runs side by side are still pasted as rows.*** On five trays, two columns under a line of headings overwrite the first two trays of six runs. With two wheels, three columns become five runs, and three of those are scored.
- **A turn can bring out a 0 that was under a wheel, and score it.*** With a wheel at 2 m left only, `1 0 10 4 1` goes from 15.3% to 58.0%. There's a warning for 15 seconds, and none after that.
- **Taking off one tray moves every catch.*** From 31 to 30, the example's C goes from 2.9% to 8.5%. That warning doesn't last either.
- **One damaged character in storage hides every test.*** The notice goes at the next change, and the page has no way to get the old text back.
- **On a phone, the first tap after typing a catch can miss** a wheel, Remove run or Remove setting.
- **A long test name is cut off on paper,** at about 55 characters, and isn't printed anywhere else.

## 2027-01-09, at cfe777b

A second look at the same code, in headless Chromium, for what the review above left out. I didn't try its bugs again, and nothing has been done about them.

- **Long sessions.** I made 3,900 random edits on small sheets, in 65 sessions, with tables unfolded and sorted. The grid always matched what was saved, and the Undo button always led back to the first sheet. The comparison, the rows showing in both folded tables, the drawn total and the stripe marks matched a model of my own. Nothing panicked.
- **Keys and touch.** Ctrl+Z with the cursor in each kind of field, changing setting in the middle of typing, refused values, and dragging and scrolling over the chart and the slider. Very fast typing lost nothing, even on the largest test with the processor slowed four times.
- **Paper and files.** I looked at PDF pages of the example, in light and dark mode, and at the end of a table of 240 rows. Files with ten awkward names came back unchanged, and one with a byte order mark opened.
- **Saved work.** The Back button after another tab's edits, cleared storage, and 60 tests on a phone's screen.
- **Not tried:** a real phone, a real print dialog, another browser, or killing the browser.

### Bugs, worst first

**1. Ctrl+Z in a name or the target can turn a catch into a number that nobody typed.**

- Input: on the example, click run 2's `11` at 4 m left, and press Delete and Enter. Click **Undo**, which brings the 11 back. Click in "Name of setting A" or Target CV, press Ctrl+Z, and click elsewhere.
- Right answer: the catch stays 11, and A scores 20.9%. There's nothing left to undo, and no version of the sheet had another number there.
- What it did: the cursor jumped to that cell, which became `1111`, and A scored 254.2%. That was saved. It's marked as odd, and Undo mends it until a reload.
- It happens after **Turn round** too. Start with the runs `0 2 10 4 1` and `0 3 9 5 1`, clear the 4 with Backspace and Enter, and turn run 1. Ctrl+Z in the setting's name then leaves the run turned, and makes its 2 into `24`.
- Ctrl+Z can also take back an older edit in place of the last one. Press **New test**, name it `Murphy`, paste some catches, press **Add a setting** and then Ctrl+Z, and click elsewhere. The setting stays, and the test's name goes back to "Test on 9 Jan 2027". So, unlike in bug 1 above, something is lost, and Undo doesn't cover a test's name.

**2. A catch that was being typed when the page was printed can't be put straight back.**

- Input: on the example, click run 2's `11` at 4 m left, type `12`, and print without leaving the cell. Then press Backspace and type `1`, so that it reads 11 again, and press Enter.
- Right answer: 11, as it was last typed, and 20.9%.
- What it did: the cell went back to 12 with no notice, and 12 stayed saved and scored, at 20.8%.
- I saw this with Chromium's print to PDF and with `window.print()`, which have no dialog here. A real dialog may take the focus and hide the bug, as going to another tab does.

### For the owner to decide

I saw each of these. The one marked * is a gap that README.md names.

- **Enter in the last run's last cell leaves the caret there, so the next catch is joined on.** With one run, type `0 2 10 4 1` and carry on with the next run's `0`, pressing Enter after each. The last tray is 10, and the CV goes from 33.8% to 55.0%. The only warning is that the row looks too short.
- **A scroll by touch that starts on the width slider changes the width.** The example went from 18 m to 29 m, which is saved, and has no Undo.
- **Ctrl+Z after a change of width takes back an earlier catch.** Change a catch, click **Drive at the widest**, and press Ctrl+Z. The width stays and the catch goes back, with no notice.
- **A new test's wheels go lopsided with no warning.** From the example, press **New test** and give 8 or 20 trays. The wheels are at 0.5 m left and 1.5 m right.
- **A pasted list with decimal commas is cut at every comma.*** `0,5, 2,5, 9` becomes the five catches `0 5 2 5 9`, and is scored.
- **A refused number only gets "This isn't valid."** It's the same for 200 trays, a target of 7.55 and a stripe limit of 7.5, and nothing says what's allowed. `10%` and `0.5 m` are refused too.
