# Tray Test

A web page for checking a fertilizer spreader. Drive past a row of trays, type what each one caught, and it shows how evenly a field would be covered at each pass width, where the crop would stripe, and which machine setting does best. It runs in the browser, with no server.

It's written in Stet, whose pages are experimental. It has only been tried in Chromium.

    stet run --watch    # serves it at http://127.0.0.1:8080, and needs Node 22.15 or later
    stet test           # runs the tests, some of them in Chromium
    stet prove          # proves the claims
    stet release        # writes the site to site/dist

## Using it

The first visit shows a made-up example. For a real spreader, press **New test**.

1. Give the number of trays and their spacing, and click the wheel above each tray that you left out.
2. Type each run's catches in grams, from left to right as the driver sees them, or paste them from a spreadsheet. Type `0` for an empty tray, and `x` for a spilled one. If your keypad has no x, tap the cell and then **Mark as spilled**.
3. Choose back and forth or circling, set your target, and slide the pass width.
4. Check each run's own figures, under the grid. Look again at any catch that's marked ◆, and **Set aside** a run that went wrong. If one was typed from the wrong end, **Turn round** mends it.
5. After adjusting the machine, **Add a setting** and run again to compare.

Tests are kept in the browser, and can be saved as files or printed. **Undo** takes back a change to the trays, runs or settings, until you open another test or another tab saves. Each tab has its own test open. A catch or a name that's still being typed is saved when the page is left or printed.

Wherever the cursor is, Ctrl+Z does just what **Undo** does, which may be nothing, and Ctrl+Shift+Z or Ctrl+Y does what **Redo** does. The exception is a field with unfinished typing, or a number that was refused. There Ctrl+Z takes back all of that typing for good, and the keys for Redo do nothing. The browser's own Undo, in its menus, takes back unfinished typing and nothing else.

Clicking or moving into a cell selects its entry. Coming back from another tab or window doesn't, so you can carry on typing, unless another tab has changed that entry. The half that was saved meanwhile is a step of its own to undo. A number in Trays waits for Enter, or for the cursor to go elsewhere on the page.

Enter saves a catch and moves to the next cell. From the last one that can be typed in, it moves to **Add a run**, so another Enter starts the next run. With 12 runs it just leaves the cell.

A double click on **Remove setting**, or on a run's ×, removes just one. Two separate clicks remove two, and it's the browser that tells which it was.

## The rules that it keeps

These are proved for every input, whenever the calculation finishes. The proofs cover the calculations and the edits, and not the screen. That each button, key and field does its own job on the open test, and that the answer is worded and drawn properly, is only tested.

A *counted* run is one that's complete and isn't set aside. The *CV*, or coefficient of variation, scores how evenly the overlapped passes cover the ground, and lower is better.

- **Back-and-forth driving mirrors alternate passes, and circling mirrors none.** (overlap.stet)
- **Every tray's catch counts exactly once.** Each spot of ground gets what every pass that reaches it drops there. The field repeats after one pass when circling and two when driving back and forth, and a repeat adds up to exactly the trays' catch for each of those passes. Adding runs together loses nothing either. (overlap.stet, pattern.stet)
- **A tray that's left out is estimated, and never read as zero.** A wheel's tray is left out whatever was typed there. Just those trays and the spilled ones are marked as estimates, and an average is marked just where one of its runs is. An estimate is on the straight line between its nearest weighed neighbours, or copies its only one. It comes to zero only if they caught nothing. (estimate.stet, run.stet, pattern.stet)
- **A blank or unreadable entry isn't a zero.** A run is complete just when it has no blank or unreadable entry (a *slip*), has at least half of its trays weighed, and caught something. A weight that's written like `12.50` is read as itself, and nothing with a letter or a sign is read as a weight. Only `x` or `X` is a spill. `-` is a slip, since a spreadsheet may show 0 that way. Other spellings, and slips such as `1.2.3`, are only tested. (entry.stet, run.stet)
- **No score, width, stripe or average rests on a run in which most trays were estimated.** Wheels and spills count together, and exactly half is allowed. Such a run is reported with the number of its trays that were weighed, unless it has a slip or a blank. (run.stet, sheet.stet)
- **A setting's CV is that of its own counted runs, at the chosen width and way of driving.** If the row can't score that width, it's the nearest one that it can. A setting has a CV just when it has a counted run, and the number of runs that it gives is right. The division that turns a total into average grams is only tested. (job.stet, standings.stet, sheet.stet)
- **A run that's set aside might as well not be there.** Taking it out leaves the same pattern, which gives the averages, estimate marks, scores, widths, stripes, balance and the warning of a short row. It leaves the same counted runs and odd catches too. The notices of incomplete runs are only tested. (set_aside.stet)
- **Setting a run aside, or bringing it back, changes nothing but its mark.** The mark stays with its run when another is removed, the trays change, or a cell is typed or pasted. A new run has none. (sheet.stet, paste.stet)
- **A turn that's made moves each of the run's entries, as typed, to the tray opposite, and changes nothing else on the sheet.** Turning it twice leaves the sheet as it was. (sheet.stet)
- **No turn brings out what was under a wheel, or stops a weighed catch from counting.** The run is read as just the same entries, in reverse. A turn is refused just when the wheels aren't the same on both sides, and then nothing changes. That the page says why, and leaves no step to undo, is only tested. (sheet.stet)
- **A run's own CV is the one that it would get as the only run, and the runs disagree just when one of them is on the other side of the target from their setting.** The number that meet it on their own is right too. That it's the setting's own counted runs and CV which are compared is only tested, as is a run's total in grams. (agreement.stet)
- **A weighed catch in a counted run is odd just when it differs from its tray's median by more than a third of the row's largest median.** Each is found once, by run and then from the left, with its weight and its tray's median. None is odd unless another run weighed something else in that tray. That each is marked in its own cell, and that the marks and warnings change no figure on the page, is only tested. (odd.stet)
- **A width that's scored is reported just when it meets the target.** Only whole numbers of spacings are scored, from two up to the length of the row. So with trays 2 m apart, "4–20 m" says nothing of 15 m. The CV is rounded up to 0.1%, which never turns a miss into a pass, or the reverse. A setting is the most even just when another has a CV, and none shows a lower one, so two can tie. (evenness.stet, widths.stet, standings.stet)
- **Ground is marked as striped just when it's further from the average than the limit.** Every stripe, anywhere in the field, is listed once, at its place as seen from the cab. Each one in the list is a whole stripe, with its true shade, width and worst deviation. (stripes.stet)
- **Wheels and catches move together when the number of trays changes.** Each tray that stays keeps its place on the ground to within half a spacing, new trays are blank, and every entry that's cut off is counted. (sheet.stet, layout.stet)
- **Each pasted value lands once, in order, and no other cell changes.** The trays are chosen from the row's length and the cursor, by the rule under "The rules that the brief left open", so check that they're the ones you meant. A row that fits from the cursor on never lands to the left of it. If any row doesn't fit, nothing is pasted. A column's empty cells keep their places among its values. (paste.stet)
  - Splitting the text into rows and values is only tested, as is telling a column from rows. So is how many blank lines at a column's foot count, and those can make it a whole run, which starts at the first tray.
  - Every value that lands under a wheel is checked, so that the page can warn of a catch there. Telling which values are catches is only tested, and a 0 gets no warning.
- **Runs side by side aren't pasted as rows, if their shape gives them away.** That takes two or more columns, exactly one line for every tray or for every tray but the wheels', and no line with as many values as a whole run. A block with a line of headings can be taken for rows. That a refusal changes nothing, and that no other block is refused this way, is only tested. (paste.stet)
- **The printed bands have every tray exactly once, from left to right.** That each band shows its own places, runs and averages, whole and at 7 points or more on upright A4, is only tested. (bands.stet)
- **Editing a cell, wheel, spacing, run or setting leaves the rest of the sheet alone.** (sheet.stet)
- **A change or a deletion touches one test, and only if that's still saved as the tab knew it.** Otherwise nothing changes. Keeping each tab on its own test is only tested. A browser has no lock, so two saves within a few milliseconds can still lose one. (library.stet)
- **A test is only deleted after a yes in a dialog.** This rests on Stet's experimental model of a page. That it's the test which the dialog named is only tested, as is that saving and reloading lose no test. Removing a run, a setting or trays asks nothing. (app.stet)

The balance of left and right, and when a row counts as too short, are proved too. (pattern.stet)

**Checked as it runs.** A saved test or a file is refused unless each run has one cell for each tray, only runs that it has are set aside, and its numbers of trays, runs and settings are within the limits below. An overflow would stop the calculation, and not give a wrong figure.

**Only tested.** The rest, which includes that the heaviest and longest rows never overflow, undo, saving, starting a new test, the keys, marking a spill by touch, that one tap reaches a button, that a double click removes just one, that older tests and files open, reading the spacing and the target, and all that's drawn, such as the ≈ and the hatching on an estimate. The page tests read figures and drawings back, and compare them with answers that were worked out by hand. model.tests also opens generated sheets, and compares the CVs, averages, disagreements and odd catches on the page with a slow, plain model. It does so after turning a run too, for all but the averages. printing.tests reads the bands back and measures them at the paper's width. How they fall on the sheets was only looked at.

That no key for undo or redo leaves the sheet in a state that it was never in is only tested: undo_keys.tests draws sessions of edits, and compares the keys with the buttons. So is that a catch holds just what was typed for it, which carrying_on.tests tries past the last cell and across interruptions. Its tabs can't really lose the focus, so it sends the events that Chromium does. A real change of tab, carrying on after a print, and the browser's own Undo command were only tried by hand.

## Checking the runs against each other

A run is *counted* when it's complete and isn't set aside.

- **Each complete run has its own figures:** its CV at the chosen width and way of driving, whether that meets the target, and its left : right balance, as if it were the setting's only run. Its total includes its estimates, and has a ≈ if there are any.
- **The runs disagree** when a counted run meets the target and its setting misses it, or the reverse. The verdict then says how many meet it on their own, and the comparison marks that CV, for each way of driving.
- **A weighed catch in a counted run is odd** when it differs from its tray's median by more than a third of the row's largest median. The median is that of the tray's weighed catches in the counted runs, and is halfway between the middle two of an even number. Nothing is rounded. An estimate is never odd, and is in no median.
- An odd catch is marked ◆ in the grid, and the first five are listed, by run and then from the left. The verdict and the comparison say how many there are. They're still scored as typed.
- **With one run nothing is odd. With two, the page can't tell which is wrong, so both catches are odd, or neither.** The same goes for a tray that was only weighed in one or two of the runs.
- **Only the dealer sets a run aside.** The setting's figures and warnings are then what they'd be without it, and the verdict and the comparison say how many are set aside. With no counted run there's no CV.
- A run that's set aside keeps its number, its entries and its own figures, can be edited, and is one of the 12. If it's incomplete, it's reported only as set aside, though a slip is still marked in its cell.
- The mark stays with its run when another is removed, the trays change or something is pasted over it. It can be undone, and is saved. A new run isn't set aside, and nor is the blank one that's left when the only run is removed, or any run of an older test or file.
- The printed copy has the runs' figures, the warnings and both kinds of mark, at 7 points or more.
- One tap on **Add a run**, **Set aside** or **Bring back** keeps what was being typed, and does its job.

## Turning a run round

You need **Turn round** when you drove a run back the other way, and then collected the trays from the same end as before. That run is typed right to left, and cancels the lean that you're looking for: on the example's setting A, one such run turns a miss of 20.9% into a pass of 7.6%. The sign is a run whose balance leans the other way from the rest, such as 58 : 42 among runs of 42 : 58, often with odd catches or a warning that the runs disagree. A change of wind can look the same, so go by how the trays were collected.

- **It swaps the run end for end.** Each entry moves to the tray that's as far from the centre on the other side, just as it was typed, even an `x`, a slip or a blank. A centre tray's stays where it is.
- **Nothing changes on the sheet but that one run's entries, and turning it twice leaves it as it was.** It works on an incomplete run, and on one that's set aside, which stays so. The run keeps its number.
- The wheels stay where they are, and what was typed under them is turned with the rest.
- **A run can't be turned if the wheels aren't the same on both sides,** whatever it holds, since the page can't know where its gap belongs. The page says so, changes nothing and leaves no step to undo. Type the run again from the other end.
- The figures, marks and warnings follow from the entries as they then stand. The run gets no mark for having been turned, and the page never turns one itself.
- It's one step to undo, and is saved like any other edit. A run that's the same from both ends doesn't change, so that leaves no step to undo.
- One tap is enough while a catch is being typed, and that catch is turned with the rest. The button names its run to a screen reader, and isn't printed.

## The rules that the brief left open

- The CV divides by the number of spots, since one repeat is the whole field. Software that divides by one fewer is a little higher: with 18 spots, 14.8% here is about 15.2% there, and misses a target of 15%.
- The target and the stripe limit both start at 15%, and can be changed.
- Widths are whole numbers of tray spacings, from two up to the length of the row, so no catch is ever split. To score 21 m, space the trays 0.5, 1 or 1.5 m apart, and not 2 m.
- The row is centred on the tractor's line, and all of a test's settings share it. A change to the number of trays adds or removes them at both ends. Going from an odd number to an even one, or back, moves each catch by half a spacing. The page makes the change, and warns of it. That's right if the trays were miscounted, and wrong if one was added at an end: on the example, 31 to 30 trays turns 2.9% into 8.5%.
- A setting's counted runs are averaged. The others are left out, and the page says why.
- An estimate is on the straight line between its two neighbours, rounded up to 0.01 g. At the end of a row, it copies its one neighbour. Between two empty trays it's 0, and is shown as ≈0.
- **Mark as spilled** puts an `x` in the cell where the cursor last was, which is named beside it. After a change to the number of trays, runs or settings, a cell has to be picked again.
- A saved test or a file with a `-` in it still opens, and shows that slip.
- A comma in a weight, the spacing or the target is its decimal point. `1,200` could mean 1.2 or 1200, so it's a slip in the grid, and is refused elsewhere. The spacing is from 0.1 to 5 m, to two places, and the target from 1 to 50%, to one.
- A pasted row with a value for every tray, or for every tray but the wheels', is a whole run. Any other starts at the cursor and doesn't skip the wheels, and so does one that fits there when the cursor is past the first cell. The page warns if a catch lands under a wheel.
- A pasted row of empty cells blanks its run's, unless it's at the foot of the block. An empty line between rows is passed over. To find runs side by side, a block's lines are counted both with and without the empty rows at its foot.
- A paste with no tabs is a column if most of its lines are one cell, and a `-` counts as a cell. It's one run, even if it has a slip. Its empty cells keep their trays, but empty lines at its foot only count if they make up a whole run. A line such as `12,5` or `100,200` is one cell, except among rows that are separated by commas.
- If an end tray catches over a tenth as much as the fullest, the page warns that the row is too short, in the comparison too, but still scores it.
- If another tab deletes the open test, or adds or removes its trays, runs or settings, the page says so and drops the cursor, with anything half typed.
- The printed grid, runs' figures and odd catches are those of the setting that's showing. The grid is at 9 points. Its bands are sized for upright A4, and have fewer trays when the figures are longer. A long slip wraps in its cell. Scaling the page down in the print dialog makes it all smaller.
- The tests are stored together in the browser. One that's killed may lose the last minute. If the saved text is ever damaged, none of its tests can be opened, though it's kept under the key `tray-tests.unread`.
- A test has 3 to 150 trays and up to 6 settings, each with up to 12 runs. A catch is up to 9,999.99 g.

## The code

It's all in site/src. The longer proofs' lemmas are in site/src/proofs, and proofs/found has the searches that `stet prove` saved.

| Part | Files |
|-|-|
| From typed text to a pattern | entry, estimate, run, pattern |
| From a pattern to a verdict | overlap, evenness, spans, widths, stripes, standings |
| Checking the runs | agreement, odd, set_aside |
| What's saved, and how it's edited | layout, sheet, job, library, cursor, paste, example |
| State | saved, state, keys, typing, test_files |
| Wording and geometry | words, decimal_fields, plot, bands |
| Views | app, and the rest |

The page uses Stet's look, icons, tabs, menus, dialog, toasts, tooltips, shortcuts, uploads and undo, and extra/data_table for its four tables of results. The grid of catches is its own markup, because extra/data_table's grid edits a record's fixed fields and never a list, and a run has as many cells as there are trays. It does use that package's clipboard reader. Its printed bands are plain tables, with the same rows. The width slider is the browser's, since widgets/range_slider has two thumbs.
