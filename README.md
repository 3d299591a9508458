# Tray Test

A web page for checking a fertilizer spreader. Drive past a row of trays, type what each one caught, and it shows how evenly a field would be covered at each pass width, where the crop would stripe, and which machine setting does best. It runs in the browser, with no server.

It's written in Stet, whose pages are experimental. It has only been tried in Chromium.

    stet run --watch    # serves it at http://127.0.0.1:8080, and needs Node 22.15 or later
    stet test           # runs the tests, some of them in Chromium
    stet prove          # proves the claims
    stet release        # writes the site to site/dist

## Using it

The first visit shows a made-up example. For a real spreader, press **New test**.

1. Give the number of trays and their spacing, and click the wheel above each tray that you left out.
2. Type each run's catches in grams, from left to right as the driver sees them, or paste them from a spreadsheet. Type `0` for an empty tray, and `x` for a spilled one.
3. Choose back and forth or circling, set your target, and slide the pass width.
4. After adjusting the machine, **Add a setting** and run again to compare.

Tests are kept in the browser, and can be saved as files or printed. Ctrl+Z undoes a change to the trays, runs or settings.

## The rules that it keeps

These are proved for every input, whenever the calculation finishes. That it never overflows is only tested, with the heaviest and longest rows.

- **Back-and-forth driving mirrors alternate passes, and circling mirrors none.** (overlap.stet)
- **Every tray's catch counts exactly once.** Each spot of ground gets what every pass that reaches it drops there. The field repeats after one pass when circling and two when driving back and forth, and a repeat adds up to exactly the trays' catch for each of those passes. Adding runs together loses nothing either. (overlap.stet, pattern.stet)
- **A tray that's left out is estimated, and never read as zero.** A wheel's tray is left out whatever was typed there. Just those trays and the spilled ones are marked as estimates. An estimate between two weighed trays lies between their catches, and any estimate is above zero if the nearest weighed tray on either side caught anything. (estimate.stet, run.stet)
- **A blank or unreadable entry isn't a zero.** A run is complete just when it has none of those, and caught something. (run.stet)
- **A width is reported just when it meets the target.** Evenness is the coefficient of variation (CV) of the overlapped totals. It's rounded up to 0.1%, so rounding never turns a miss into a pass, or the reverse. (evenness.stet, widths.stet)
- **Ground is marked as striped just when it's further from the average than the limit.** (stripes.stet)

The rest is only tested. That includes reading a typed weight, the exact value of an estimate, picking out the complete runs, looking up the chosen width's score, the list of stripes in words, which setting is most even, pasting, undo, saving, and all that's drawn, such as the ≈ and the hatching on an estimate. The page tests read figures and drawings back, and compare them with answers that were worked out by hand. The printed layout was only looked at.

## What the brief left open

- The CV divides by the number of spots, since one repeat is the whole field. Software that divides by one fewer will give a slightly higher figure. The target and the stripe limit both start at 15%, and can be changed.
- Widths are whole numbers of tray spacings, from two up to the length of the row, so no catch is ever split. To score 21 m, space the trays 0.5, 1 or 1.5 m apart, and not 2 m.
- The row is centred on the tractor's line, and all of a test's settings share it. A change to the number of trays adds or removes them at both ends. Going from an odd number to an even one, or back, moves each catch by half a spacing.
- A setting's complete runs are averaged. The others are left out, and the page says why.
- An estimate is on the straight line between its two neighbours, rounded up to 0.01 g. At the end of a row, it copies its one neighbour. Between two empty trays it's 0, and is still marked as an estimate.
- If an end tray catches over a tenth as much as the fullest, the page warns that the row is too short, but still scores it.
- A test has 3 to 150 trays and up to 6 settings, each with up to 12 runs. A catch is up to 9,999.99 g.

## The code

It's all in site/src.

| Part | Files |
|-|-|
| From typed text to a pattern | entry, estimate, run, pattern |
| From a pattern to a verdict | overlap, evenness, spans, widths, stripes, standings |
| What's saved, and how it's edited | layout, sheet, job, library, cursor, paste, example |
| State | saved, state, keys, test_files |
| Wording and geometry | words, plot |
| Views | app, and the rest |

The page uses Stet's look, icons, tabs, menus, dialog, toasts, tooltips, shortcuts, uploads and undo, and extra/data_table for its three tables of results. The grid of catches is its own markup, because extra/data_table's grid edits a record's fixed fields and never a list, and a run has as many cells as there are trays. It does use that package's clipboard reader. The width slider is the browser's, since widgets/range_slider has two thumbs.
