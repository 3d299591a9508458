# Reviews

## 2027-01-09, at 1181506

I used the built page in headless Chromium, with its own key, mouse, clipboard and touch events.

- **Figures.** On 500 generated sheets of 3 to 150 trays, with wheels, spills, slips, and runs set aside or turned, I compared the page with a model of my own. The CVs, widths, stripes, averages, odd catches and disagreements all matched.
- **Input.** About 30 shapes of paste, 20 spellings of a weight, odd names, and files that were cut short or had bad values.
- **Saved work.** Buttons pressed twice or in the middle of typing, undo, reloads, two tabs, and full or damaged storage. With 40 of the largest tests saved, the page opens in under a second.
- **Not tried:** a real phone, a real print dialog, another browser, or killing the browser.

### Bugs, worst first

**1. Ctrl+Z after a change to the number of trays seems to undo it, but leaves the end catches lost.**

- Input: on the example, type `21` in Trays and press Enter. The page says "90 entries went with the end trays. Undo will restore the row." Press Ctrl+Z, and then click elsewhere or press Tab.
- Right answer: 31 trays with their catches, scoring 20.9%, 11.3% and 2.9%. README.md says that Ctrl+Z undoes a change to the trays.
- What it did: Trays went back to 31, but the five trays at each end were blank in all nine runs, and no setting had a CV. That was saved. Two clicks on Undo still bring the 90 catches back, but after a reload they're gone for good.
- Ctrl+Z straight after **Add a setting** doesn't undo that either, though nothing is lost.

**2. A target or spacing that's still being typed is printed beside figures that don't use it.**

- Input: on the example, type `25` in Target CV, and print from the browser without leaving the field. Or do the same with `0.5` in Spacing. I printed by Chromium's print to PDF, and not by its dialog or the page's button.
- Right answer: the copy shows the target and spacing that its figures come from, whether old or new.
- What it did: it had a target of 25%, and "Misses the target" for a CV of 20.9%. With the spacing, it had 0.5 m, and the 18 m width and "2–10 m" that belong to 1 m.

**3. Mark as spilled can point at a cell that was never picked.**

- Input: have two settings of one run each. Click a cell of A, then **Remove setting**, **Add a setting**, and the first tab.
- Right answer: "Pick a cell in the grid first." README.md says that a cell has to be picked again after a change to the number of trays, runs or settings.
- What it did: it offered "Run 1 at 2 m left", which was now a catch of what had been setting B. The old cell also comes back after going from 5 trays to 7 and back to 5.

### For the owner to decide

I saw each of these. Those marked * are gaps that README.md names.

- **A double click on Remove setting removes two,** with no question or notice. On the example only C is left. Remove run does the same. Undo brings them back, until a reload.
- **Going to another tab in the middle of a catch loses its first digits.** Type `1`, look at another tab, come back, and type `0.7`. The cell has 0.7 and not 10.7, since the 1 was selected on the way back.
- **The comparison doesn't say that a setting has runs which aren't counted.** With a slip in two of its three runs, the example's C is "Most even" at 3.7%, with no mark. Only its own tab says so.
- **A pasted `1,200.5` is taken for two catches,** 1 and 200.5. The second overwrites the next tray, and is scored.
- **Blank lines after a pasted column can move it.*** On five trays, `7`, `8`, `9` and two blank lines, pasted at the centre, make the run `7 8 9` and two blanks.
- **Some runs side by side are still pasted as rows.*** On five trays, two columns under a line of headings overwrite the first two trays of six runs. With two wheels, three columns become five runs, and three of those are scored.
- **A turn can bring out a 0 that was under a wheel, and score it.*** With a wheel at 2 m left only, `1 0 10 4 1` goes from 15.3% to 58.0%. There's a warning for 15 seconds, and none after that.
- **Taking off one tray moves every catch.*** From 31 to 30, the example's C goes from 2.9% to 8.5%. That warning doesn't last either.
- **One damaged character in storage hides every test.*** The notice goes at the next change, and the page has no way to get the old text back.
- **On a phone, the first tap after typing a catch can miss** a wheel, Remove run or Remove setting.
- **A long test name is cut off on paper,** at about 55 characters, and isn't printed anywhere else.
