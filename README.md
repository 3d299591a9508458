# Tray Test

Tray Test is a web page that helps a dealer check a fertilizer spreader. You drive past a row of trays, and type what each one caught. The page overlaps that pattern with the passes beside it, and shows how evenly a field would be covered at each pass width, where the crop would stripe, and which machine setting does best.

The score is the *CV*, or coefficient of variation. It says how much the fertilizer varies from one spot of ground to another, as a percentage of the average. A CV of 0% is perfectly even, so lower is better.

## Starting it

Run `stet run --watch`, which needs Node 22.15 or later, and open http://127.0.0.1:8080. To publish the page, run `stet release` and copy site/dist to a web host. All the work is done in the browser.

## Testing a spreader

A *run* is one drive past the trays. A *setting* is one adjustment of the machine, with its runs, and a *test* has all the settings for one spreader. The first visit shows a made-up test, called the example. Start from there.

1. Press **New test**.
2. Type `9` in **Trays** and `2` in **Spacing**, pressing Enter after each.
3. Leave the wheels at 2 m left and 2 m right. Those trays are taken out to let the tractor through. Clicking the wheel above a tray takes it out, or puts it back.
4. Click the first cell of run 1. Type the catches in grams, from left to right as the driver sees them, pressing Enter after each: `0 2 6 10 8 5 1`. The page estimates the wheels' trays as ≈8.0 and ≈9.0.
5. Slide **Pass width** to 12 m. The CV is **22.3%**, which misses the target of 15%. The widths that meet it are **4–6 m**.
6. This spreader throws to its right, so driving back and forth lays one heavy side on another. Choose **Circling**. The CV falls to **13.1%**, and the widths are **4–12 m**.

On a real machine, press **Add a run** for each further drive, and check the runs' own figures under the grid. After adjusting the machine, press **Add a setting** and run again to compare. Tests are kept in the browser, and can be saved as files or printed.

## Known limits

- The page has only been tried in Chromium, and not on a real phone.
- A number that's still being typed, such as the target or the spacing, is printed beside figures that don't use it. Press Enter before you print. A test's name is cut off on paper at about 55 characters.
- The comparison doesn't say that a setting has incomplete runs. Only that setting's own tab does.
- A paste can be misread, so check where it lands. `1,200.5` becomes two catches, and `0,5, 2,5, 9` becomes five. Blank lines after a short column can move it to the first tray. Runs side by side are taken for rows if they have headings, or as many columns as a whole run has values.
- Going between an odd and an even number of trays leaves the wheels lopsided, and a test with no catches gets no warning.
- **Mark as spilled** can offer an old cell again if a change is reversed, as when a setting is removed and another added. That may now be another setting's catch.
- A refused number, such as `200` trays or `10%`, only gets "This isn't valid." Trays can drop a blank or a refused number with no notice.
- A name loses a trailing space if you look at another tab just then.
- On a phone, the first tap after typing a catch can miss a wheel, a run's × or **Remove setting**. A scroll that starts on the slider changes the width.
- Ctrl+Z after a change of width takes back the edit before it, with no notice.
- A browser that's killed may lose the last minute's work, and if two tabs save within a few milliseconds, one save can be lost.
- If the browser's saved text is damaged, none of its tests can be opened. The text is kept under the key `tray-tests.unread`, but the page can't bring it back.

## The rules, and which are proved

What follows the word **Proved** holds for every input, whenever the calculation finishes. **Every other rule is only tested.** The proofs cover the calculations and the edits, and not the screen. So it's only tested that each control does its job on the open test, and that each answer is worded and drawn properly.

### The row of trays

- A test has 3 to 150 trays and up to 6 settings, each with up to 12 runs. Its settings share one row, which is centred on the tractor's line. The spacing is from 0.1 to 5 m, to two places.
- Trays are added or removed at both ends. Going between an odd and an even number moves each catch by half a spacing, with a passing warning. That's right if the trays were miscounted, and wrong if one was added at an end. On the example, going from 31 trays to 30 turns 2.9% into 8.5%.
- **Proved:** Wheels and catches move together when the number of trays changes. Each tray that stays keeps its place to within half a spacing, new trays are blank, and every entry that's cut off is counted.
- **Proved:** Editing a cell, wheel, spacing, run or setting leaves the rest of the sheet alone.

### Catches and estimates

- A catch is up to 9,999.99 g. Type `0` for an empty tray, and `x` for a spilled one. An entry that can't be read, such as `1.2.3`, is a *slip*.
- A comma in a catch, the spacing or the target is its decimal point. `1,200` could mean 1.2 or 1200, so it's a slip in the grid, and is refused elsewhere.
- **Proved:** A weight that's written like `12.50` is read as itself, and nothing with a letter or a sign is read as a weight. Only `x` or `X` is a spill. A `-` is a slip, since a spreadsheet may show 0 that way.
- **Proved:** A wheel's tray is left out, whatever was typed there. Just those trays and the spilled ones are estimated and marked as estimates, and an average is marked just where one of its runs is. Drawing that mark, as ≈ and hatching, is only tested.
- **Proved:** An estimate is on the straight line between its nearest weighed neighbours, rounded up to 0.01 g, or copies its only one. It's zero only if they caught nothing.
- **Proved:** A run is *complete* just when it has no blank or slip, has at least half of its trays weighed, and caught something. Wheels and spills both count as unweighed. So no blank or slip is read as zero, and no figure rests on a run that's mostly estimates.
- The page says why a run isn't complete. **Proved:** If too few trays were weighed, the reason gives their number, unless the run also has a slip or a blank.

### Scores, widths and stripes

A run is *counted* when it's complete and isn't set aside. A setting's counted runs are averaged.

- **Proved:** Driving back and forth mirrors alternate passes, and circling mirrors none.
- **Proved:** Every tray's catch counts exactly once. Each spot gets what every pass that reaches it drops there. The field repeats after one pass when circling and two when driving back and forth, and a repeat adds up to exactly the trays' catch for each pass. Adding runs together loses nothing. Dividing that total into average grams is only tested.
- **Proved:** A setting has a CV just when it has a counted run. It's the CV of just those runs, whose number is given rightly, at the chosen width and way of driving. If the row can't score that width, it takes the nearest that it can.
- The CV divides by the number of spots, since one repeat is the whole field. Software that divides by one fewer is a little higher, so with 18 spots, 14.8% here is about 15.2% there.
- The target and the stripe limit both start at 15%. The target can be from 1 to 50%, to one place, and the limit is a whole number in that range.
- **Proved:** The widths that are scored are the whole numbers of spacings, from two up to the length of the row. Each is reported just when it meets the target. The CV is rounded up to 0.1%, which never turns a miss into a pass, or the reverse.
- No catch is split, so with trays 2 m apart, "4–20 m" says nothing of 15 m. To score 21 m, space them 0.5, 1 or 1.5 m apart.
- **Proved:** A setting is the most even just when another has a CV and none shows a lower one, so two can tie.
- **Proved:** Ground is striped just when it's further from the average than the limit. Every stripe is listed once and whole, with its place as seen from the cab, and its true shade, width and worst deviation.
- **Proved:** The left : right balance is each side's share of the catch, to the nearest percent. The row is too short just when an end tray catches over a tenth as much as the fullest.
- A row that's too short is still scored, with a warning that's also in the comparison.

### Checking the runs against each other

- Each complete run shows its own CV, whether that meets the target, its balance and its total. The total includes any estimates, and then has a ≈.
- **Proved:** A run's own CV is the one that it would get as the only run. The runs *disagree* just when one is on the other side of the target from their setting, and the number that meet it is right. That it's the setting's own counted runs and CV which are compared is only tested.
- When the runs disagree, the verdict gives that number, and the comparison marks the CV, for each way of driving.
- **Proved:** A weighed catch in a counted run is *odd* just when it differs from its tray's median by more than a third of the row's largest median. A median is of the counted runs' weighed catches, and is halfway between the middle two of an even number, with no rounding. Each odd catch is found once, by run and then from the left, with its weight and median. None is odd unless another run weighed something else in that tray.
- If only two runs weighed a tray, the page can't tell which is wrong, so both catches are odd, or neither.
- An odd catch is marked ◆, and is still scored as typed. The first five are listed, and the verdict and the comparison say how many there are.

### Setting a run aside

Press **Set aside** for a run that went wrong. The page never does that itself.

- **Proved:** Such a run might as well not be there. Taking it out would leave the same counted runs, odd catches and pattern. That the setting's figures and warnings come from those alone is only tested.
- **Proved:** Setting a run aside, or bringing it back, changes nothing but its mark. The mark stays with its run when another is removed, the trays change, or a cell is typed or pasted. A new run has no mark, and nor has the blank one that replaces an only run.
- The run keeps its number and its own figures, can be edited, and is one of the 12. If it's incomplete, it's reported only as set aside, though a slip is still marked. The verdict and the comparison say how many runs are set aside.

### Turning a run round

If you drove back the other way but collected the trays from the same end, that run was typed from right to left, and needs **Turn round**. Such a run cancels the lean that you're looking for. On the example's setting A, it turns a miss of 20.9% into a pass of 7.6%. The sign is a balance of 58 : 42 among runs of 42 : 58, often with odd catches or runs that disagree. A change of wind can look the same, so the page never turns a run itself.

- **Proved:** A turn moves each of the run's entries, just as it was typed, to the tray opposite. That includes a slip, a blank and what's under a wheel, in any run. Nothing else on the sheet changes, and a second turn leaves it as it was.
- **Proved:** The run is then read as the same entries in reverse, so nothing comes out from under a wheel, and no weighed catch stops counting.
- **Proved:** A turn is refused just when the wheels aren't the same on both sides, and then nothing changes.
- The page explains a refusal, and you then type the run again from the other end. A run gets no mark for having been turned.

### Typing

- Clicking or moving into a cell selects its entry. Coming back from another tab or window doesn't, so you can carry on, unless another tab has changed that entry.
- Enter saves a catch and moves to the next cell. From the last one it moves to **Add a run**, or with 12 runs just leaves the cell.
- A half-typed catch or name is saved when the page is hidden, left or printed. A number in Trays waits for Enter, or for the cursor to go elsewhere on the page.
- **Mark as spilled** is for a keypad with no x. It marks the cell where the cursor last was, which is named beside it. It's off while the number of trays, runs or settings differs from when that cell was picked.
- One tap on **Add a run**, **Set aside**, **Bring back** or **Turn round** saves the catch that's being typed, and then does its job. A run's buttons name it to a screen reader.

### Pasting

You can paste runs from a spreadsheet or a message. Splitting the text into rows and values is only tested, and so is telling a column from rows.

- A paste with no tabs is a column if most of its lines are one cell, and a `-` counts as a cell. A column is one run, even if it has a slip. Empty lines at its foot only count if they make up a whole run. **Proved:** Its empty cells keep their places among its values.
- Otherwise each row is a run. A row of empty cells blanks those cells, unless it's at the foot, and an empty line is passed over. A line such as `12,5` or `100,200` is one cell, except among rows that are separated by commas.
- **Proved:** A row with a value for every tray is a whole run. So is one with a value for every tray but the wheels', unless the cursor is past the first cell and the row fits from there. Any other row starts at the cursor, and doesn't skip the wheels.
- **Proved:** Each value lands once, in order, and no other cell changes. A row that fits from the cursor never lands to its left. If any row doesn't fit, nothing is pasted.
- **Proved:** Every value that lands under a wheel is checked. That the page then warns of a catch there, and not of a 0, is only tested.
- **Proved:** A block isn't pasted if it looks like runs side by side. That takes two or more columns, exactly one row for every tray or for every tray but the wheels', and no row as long as a whole run.
- Those rows are counted both with and without any empty ones at the foot. That refusal changes nothing, and no other block gets it.

### Undo and removing

- **Undo** takes back a change to the trays, runs or settings, until you reload, open another test or another tab saves. It doesn't cover the test's name, the width, the way of driving, the target or the stripe limit.
- A paste, a turn and setting aside are each one step, and so is half a catch that was saved while you were away. What changes nothing, such as a refused turn, leaves no step.
- In every field, Ctrl+Z does just what **Undo** does, and Ctrl+Shift+Z or Ctrl+Y does what **Redo** does. The exception is a field with unfinished typing or a refused number. There Ctrl+Z takes back all of that typing for good, and the keys for Redo do nothing. The browser's own Undo, in its menus, takes back only unfinished typing.
- Removing a run, a setting or trays asks nothing. A double click on **Remove setting** or a run's × removes just one. Two separate clicks remove two, and it's the browser that tells which it was.
- **Proved:** A test is only deleted after a yes in a dialog. This rests on Stet's experimental model of a page. That it's the test which the dialog named is only tested.

### Saving and printing

- Every change is saved as it's made. A new test starts with the open test's trays, wheels, width, way of driving and limits.
- Each tab has its own test open. If another tab deletes that test, or adds or removes its trays, runs or settings, the page says so and drops the cursor, with anything half typed.
- **Proved:** A change or a deletion touches one test, and only if that's still saved as the tab knew it. Otherwise nothing changes.
- A saved test or a file is checked each time it's read. It's refused unless each run has one cell for each tray, only runs that it has are set aside, and it's within the limits on trays, runs and settings. An older one opens with no run set aside, and shows any `-` as a slip.
- The printed copy has the grid, runs' figures, warnings and marks of the setting that's showing, and none of the runs' buttons. The grid is at 9 points and those others at 7 or more, unless you scale the page down.
- The grid is printed in bands that fit upright A4, with fewer trays when the figures are longer. A long slip wraps in its cell. **Proved:** The bands have every tray exactly once, from left to right.

## Working on the code

The page is written in Stet, whose pages are experimental. `stet prove` proves the claims, and `stet test` runs the tests, some of them in Chromium. The code is in site/src, and each claim stands with the function that it's about. The longer proofs' lemmas are in site/src/proofs, and proofs/found has the searches that `stet prove` saved.

| Part | Files |
|-|-|
| From typed text to a pattern | entry, estimate, run, pattern |
| From a pattern to a verdict | overlap, evenness, spans, widths, stripes, standings |
| Checking the runs | agreement, odd, set_aside |
| What's saved, where a test is a `Job` | layout, sheet, job, library, example |
| Pasting | pasted_text, paste |
| What's open, and how it's changed | saved, state, edits, test_files |
| Fields and keys | typing, typed_numbers, cursor, keys |
| Wording and geometry | words, plot, bands |
| The grid, on the screen and on paper | grid, tray_grid, tray_cell, printed_grid |
| Other views | app, and the rest |

The tests are filed by subject, and share helpers.tests. Most read figures and drawings back from the page, and compare them with answers that were worked out by hand. These go further.

- model.tests compares the page's CVs, averages, disagreements and odd catches with a slow, plain model, on generated sheets. It does so after a turn too, for all but the averages. Keep its sums, and every spec function, apart from the code that they check.
- keys.tests compares the undo keys with the buttons in generated sessions, and checks that no key leaves the sheet in a state that it was never in.
- typing.tests interrupts a catch before every key. Its tabs can't really lose the focus, so it sends the events that Chromium does. A real change of tab, carrying on after a print, and the browser's own Undo were only tried by hand.
- printing.tests reads the bands back, and measures them at the paper's width. How they fall on the sheets was only looked at.
- widths.tests checks that the heaviest and longest rows don't overflow. An overflow would stop the calculation, and not give a wrong figure.

The page uses Stet's look, icons, tabs, menus, dialog, toasts, tooltips, shortcuts, uploads and undo, and extra/data_table for its four tables of results. The grid of catches is its own markup, because extra/data_table's grid edits a record's fixed fields, and a run has as many cells as there are trays. It does use that package's clipboard reader, and its printed bands are plain tables. The width slider is the browser's, since widgets/range_slider has two thumbs.
