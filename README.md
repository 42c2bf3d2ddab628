# Elevator Plumb Line Template

A web page that turns floor-by-floor shaft measurements into a full-size template for hanging the plumb lines that position an elevator's guide rails. It has no server, and keeps the job in the browser. It's written in Stet, whose pages are experimental, and has been tried only in Chromium.

    stet run --watch                 # serves it at http://127.0.0.1:8080
    stet prove --thorough
    stet test --thorough --scripts   # needs Node 22.15 or later, and Chromium
    stet release                     # writes the site to site/dist

## Using it

It opens on a sample shaft. For your own, choose **Job**, then **Start a new shaft**.

1. **Measure.** Hang two trial lines, T1 and T2. Type in the distance between them, six readings to the walls at each landing, the sizes of the car and rails, and how far the brackets and sills can reach. You can also paste a block of readings from a spreadsheet into the table.
2. **Slide.** Drag the car within the stacked outlines, use the arrow keys, or press **Center the car**. Each side shows its worst clearance and its longest reach, and names their landings. In the chart, a red figure is too tight, and a box marks a side that's out of reach. To pick out a landing's outline, point at its row in the chart, or Tab to it.
3. **Print** at 100% on A4, Letter, A3 or Tabloid. You get a key sheet, a bracket schedule, and lettered sheets that overlap by 20 mm. They make a strip each for the sill, the car rails and the counterweight, and a spine that spaces those. Check each sheet's ruler before you paste it.

## Pasting readings

Text that has a tab or a line break (LF or CR LF) is a block when it's pasted into a reading's field. Tabs separate its cells, and line breaks its rows. One final line break is ignored. Other text, and other fields, paste as usual.

- The first cell goes in that field, in place of anything half typed. The rest go rightward and downward, even to rows that are out of sight. A short row fills only as far as it goes.
- Spaces around a figure don't matter. A cell that isn't a whole number from 0 to 9999 is skipped, and the others still go in their own places. One notice counts both.
- **`1,516` and `306.0` are skipped,** so copy figures with no thousands separator or decimals.
- **A skipped cell empties the reading that it covers,** even if the cell is blank. The notice then also says how many readings were emptied.
- **A block with a straight double quote (") anywhere in it isn't pasted at all.** A spreadsheet puts quotes round a cell that has a line break, and the page doesn't guess what one means. The notice asks her to take any quotes and line breaks out of the cells, even if the block also wouldn't fit.
- A block whose rows are parted only by lone CRs is refused in the same way, since it would read as one long row.
- A block that would run past T2 back or below the bottom landing isn't pasted at all, and changes nothing. Pasting never adds a landing.
- Nor is a block pasted if another tab has just changed which landings it would cover. Whenever a block is refused, what she was typing stays in its field.
- One press of Undo takes back a whole paste.

## Undo

- In a field with typing that she hasn't yet entered, Ctrl+Z takes back all of that typing and nothing else, and Ctrl+Shift+Z does nothing. Enter, or leaving the field, enters it.
- Anywhere else on the page, Ctrl+Z does what the Undo button does, and Ctrl+Shift+Z what Redo does. ⌘ works as Ctrl does.
- The browser's own Undo, as in its Edit menu, takes back only such typing. Its Redo does nothing.

## Reaches

Brackets and sills reach only so far. A landing has six reaches, measured square to the car and rounded up to a whole millimeter. One that starts beyond its wall is negative, and a wall that has no clearance has no reach.

| Reach | From | To | Its limit, under Greatest reach |
|-|-|-|-|
| Left rail, Right rail | the back of that car rail's foot | its side wall | Car rail brackets |
| Sill D1, Sill D2 | that wire | the front wall | Landing sills |
| Counterweight W1, W2 | that wire | the back wall | Counterweight brackets |

- A limit is 0 to 9999 mm, or empty for none, as it is in a job from an earlier version. Otherwise it behaves as a size does. Without a counterweight, its reaches aren't shown or judged, and its limit is hidden but kept.
- A landing is out of reach if any of its reaches exceeds its limit. The layout then doesn't fit, and the status and every sheet's stamp name that landing.
- **Center the car** keeps every least clearance and limit if any position can. Across, it stays as near as it can to the middle of what suits the side walls, to the right on a tie. Front to back, it takes the middle of what then works. Both middles are rounded down. If nothing works, it ignores the limits.
- The bracket schedule prints after the key sheet, and lists every landing's reaches once, for the position that's printed.
- With a limit for the car rails, the key sheet's last step also gives the most from R1 and R2 to the side walls: wire to rail tip, plus rail height, plus that limit.
- Limits never alter a measurement or a clearance.

## The rules, and how each is checked

The proofs are about the arithmetic, and how the job changes. Several rules below also rely on these, which are only tested:
- **What's shown or printed.** The scripts in `test/` print the page to PDF in Chromium, and measure only the ink that would show: not what's cropped, covered, transparent or pale. No physical printer has been tried.
- **That each field sets its own reading, size or limit,** and no other size or limit.
- **Which wall and limit go with each reach,** as the table under Reaches gives them. The proofs of reaches, the verdict, the schedule and centering take that pairing as given.
- **Undo, saving, files, and a second tab.**

**Printed distances are true across joins, and every sheet has a ruler.**
- Proved (`wires.stet`): each wire hangs where the entered sizes and position put it, and rails that are set by the wires stand where their clearance was worked out.
- Proved (`strips.stet`): there's a strip for each pair of wires, and a spine. Each has all its notches, rail centers, center line or crossings at their true distances, a dimension across them, and no other marks. Each board lies along its wires.
- Proved (`printout.stet`, `paper.stet`): a printout has every sheet of every strip, once and in order. By the arithmetic that places a strip on sheets, any two points end up their true distance apart once the sheets are joined. No part of a strip's length is left off, or comes within 12 mm of the paper's ends.
- Proved (`geometry.stet`): a distance between two points is right to the nearest 0.1 mm.
- Only tested (`test/print.mjs`): the ruler, the overlap, and that a pasted strip is whole, with every millimeter of its scale, on all four papers.
- Only tested (`test/frame.mjs`): the drawn slots and lines, the sheets' letters, which distances are printed, and their labels and figures. It puts the printed boards together as the key sheet says, and measures from wire to wire against every printed check distance. It does that for the sample, odd sizes, and the largest and smallest lifts. It allows 0.05 mm, and 0.02 mm a meter for Chromium's rounding of a sheet's size.

**The clearance reported is the worst floor's.**
- Proved (`lift.stet`, `survey.stet`): the rectangles that have to clear the walls are the car, the counterweight and each pair of rails, at their entered sizes and places. Each wall stands at its own readings.
- Proved (`clearance.stet`): each side's figure is the least gap from any point of those rectangles to that wall, over every landing where the wall is measured, rounded down to a millimeter. The landings given with it are just those that have that gap.
- Proved (`wires.stet`): the key sheet's "at least" distance, from R1 or R2 to a side wall, is met exactly when that rail has enough clearance.
- Only tested (`test/steps.mjs`): that the key sheet prints that distance, and that its steps are whole and clear of other ink on all four papers.
- Only tested: showing the figures. The large numerals are read back glyph by glyph, but only an eye can tell that a glyph looks like its digit.

**A template that fails anywhere prints with that landing named across it.**
- Proved (`verdict.stet`): the verdict lists as too tight just the landings that have less than the least clearance. A layout fits exactly when there's a landing, everything is measured, every landing has its room and is within reach, and the sizes don't conflict. Otherwise the warnings name every landing that's too tight, out of reach or short of a reading.
- Proved (`lift.stet`, `verdict.stet`): in a layout that fits, the car, the counterweight and their rails don't overlap, though they may touch. Nor do the three boards, and the spine covers no wire. Nothing checks the boards against the walls or the trial lines.
- Proved (`printout.stet`, `lettering.stet`): a printout's verdict is that of the job on its sheets. The stamp has text exactly when the layout doesn't fit. That text is every word of the warnings, in order, and then "Do not cut".
- Only tested: that the type shrinks to fit the strip and to keep a short warning on one line, and (`test/stamp.mjs`) that those lines are printed across every sheet in ink that shows.

**An unstamped template has every bracket and sill within its limit at every landing.**
- Proved (`reach.stet`): each reach is the distance from its rail's foot or its wire to the wall that it's paired with, rounded up to a millimeter. It's missing only if that wall isn't measured, or it's for a counterweight that's left out. A side's longest is the greatest at any landing, and the landings given with it are just those that have it.
- Proved (`verdict.stet`): the verdict lists as out of reach just the landings that have a reach over its limit, top down. A layout that fits has none, and the rule above stamps any other.
- Proved (`wires.stet`): the key sheet's "at most" distance, from R1 or R2 to a side wall, is met exactly when that rail is within its limit.
- Only tested: the order of the warnings, showing the figures, the chart's boxes, and (`test/red.mjs`) which figures are red.

**The schedule lists every landing exactly once, for the position that's printed.**
- Proved (`schedule.stet`, `printout.stet`): a printout's schedule is that of the job on its sheets. Its pages have one row for each landing, top down, with that landing's reaches. A reach is flagged exactly when it's over its limit, and each column has its own shortest, longest and limit.
- Only tested: drawing those pages, their preview, and the Print button's count. `test/schedule.mjs` reads 60 landings back from the ink on all four papers, and checks that nothing touches a figure, even with a stamp that names them all twice.

**Limits never alter a measurement or a clearance.**
- Proved (`job.stet`, `verdict.stet`): setting a limit touches no measurement. Every landing's clearances, and the list of those that are too tight, are the same whatever the limits are.
- Only tested: that entering a limit changes no size, which would alter the clearances.

**Center the car finds a position that works, if there is one.**
- Proved (`centering.stet`, `suiting.stet`): it finds a position just when each side is measured at some landing. If any position that she could enter keeps every least clearance and limit at the measured walls, so does that one.
- Only tested: which of those positions it takes, against a model that tries them all. So are where it goes when none works, that the button puts the car there, and the notices.

**Each pasted figure goes to its own place, a paste alters nothing outside its block, and one Undo takes it back.**
- Proved (`pasting.stet`, `job.stet`): once the text has been read into cells, a block goes in just when its first landing is there and it fits the table. Each cell then replaces the reading at its place, and a skipped one empties it. No other reading changes, nor the landings' names and order, T1 to T2, or anything else in the job. A block that doesn't fit changes nothing.
- Only tested: reading the text into cells, and refusing quotes. Generated spreadsheets, with quotes, tabs and line breaks in their cells, have to be refused or put each figure in its own row's landing. That assumes that a spreadsheet quotes a cell's own tabs and line breaks.
- Only tested: that the block starts at the field that she's in, and the notices. `test/paste.mjs` pastes over half-typed text from Chromium's own clipboard. No real spreadsheet has been tried.

**A finished entry is taken back only as the Undo button would do it, and the status and the sheets follow at once.**
- Only tested: the keys in every field, and (`test/undo.mjs`, `test/undo_model.mjs`) real keys and Chromium's own commands. The second script takes 400 random steps in eight kinds of field, and checks each against a model.

**While the page is open, she's told of every change that isn't saved.**
- Only tested: twelve kinds of change, each with the storage full and with room, against a second browser that saves them all.

**Nothing goes by a measurement that she has typed over, or by another shaft's.**
- Proved (`job.stet`): setting or emptying a reading, or T1 to T2, replaces that measurement and alters no other.
- Proved (`job.stet`): the blank job that's made for a new shaft doesn't depend on the last shaft's measurements. That **Start a new shaft** opens that job, and that it has no measurements, are only tested.
- Proved (`survey.stet`, `clearance.stet`, `verdict.stet`): while T1 to T2 is missing, the right, front and back have no clearance and fail no landing, the left still counts, and a warning says what's missing.
- Proved (`wires.stet`, `job.stet`): while it's missing, T2 has no place, and centering leaves the car where it is.
- Only tested: which entries are refused, that a refused one empties its measurement however she leaves the field, the notices, that no walls or distances to T2 are drawn, and that a job from an earlier version opens without the last shaft's T1 to T2.

**Moving the layout never alters the measurements.**
- Proved (`job.stet`): moving, nudging or centering changes the position and nothing else. Nor does a change of sizes, paper or job name touch a measurement.
- Proved (`job.stet`, `survey.stet`): entering a reading changes no other. Adding or renaming a landing, or entering T1 to T2, loses no reading, and removing a landing loses only its own. None of these can repeat a landing's name or id, for which the page would refuse the saved job.
- Proved (`desk.stet`), on Stet's experimental model of a page, and checked by the compiler (`app.stet`): apart from Undo and Redo, only the controls for measurements and for replacing the job can ask to change a measurement.
- Only tested: that the page makes the change that a control asks for, and that each control moves the car as far as it should.

The outlines, telling whether two names print alike, the notices for refused names, and fitting a phone's screen are only tested. Each entry is checked against its allowed range as it's typed, pasted or read from a file.

## What was decided where the brief is silent

- Entries are whole millimeters. Nothing is rounded, and a notice says why an entry is refused.
- A refused reading or T1 to T2 leaves that measurement missing, as emptying its field does, so the template is stamped. One Undo brings back the old figure, if there was one, but not after a reload.
- A reading is also refused if another tab has just renamed or removed its landing. The old figure then goes if a landing with the same id still has it.
- A landing's name has 1 to 16 characters, and the job's at most 40.
- A refused size, position or name keeps its old value, and the template isn't stamped for that. The notice for a size stays until she closes it, or reloads the page.
- What's in a field is entered when the page is printed, hidden or left, even if it's half typed. It's taken or refused like any other entry.
- Undo during a drag only ends the drag.
- The front and back walls are straight through their two readings, and are carried on to the corners. Nothing is known of a wall between landings.
- A side wall has one reading, since she has only two trial lines. It's taken to be square to the line from T1 to T2, and the instructions for measuring say so. One that slants inward toward the back is nearer the rails than the page says, by about 10 mm for each degree in the sample.
- So the key sheet's last step has her check, at every landing, that R1 and R2 are far enough from the side walls: wire to rail tip, plus rail height, plus the least clearance at the sides. That checks the walls only beside the car's rails, and not at the car's corners or the counterweight.
- The car slides but doesn't turn, so the trial lines have to hang parallel to the sills. Clearances are measured square to the car.
- A landing fails if it has less than the least clearance that's set for a side. Brackets and landing doors aren't drawn, so that clearance has to allow for them.
- The counterweight is behind the car, or left out. It uses the same size of rail as the car.
- A missing reading also stamps the template, and the walls that are measured at that landing still count. So do sizes that conflict: a door wider than the car, a car wider than its gauge, rails behind the car, or parts that collide. A rail counts as the rectangle around it.
- A frame that can't be put together is stamped too. That's when the counterweight's rails are less than 100 mm from the car's, so that their boards overlap, or a wire is within 80 mm of the center line, under the spine.
- The frame needn't clear the walls or the trial lines, and isn't stamped for that. The spine reaches 70 mm in front of the sill and 110 mm behind the last rails, and a rail board 18 mm past its rails. The key sheet says to trim any board that meets a wall or a trial line, but not which will, or whether the cut would reach a notch.
- If a change can't be saved, as when the browser's storage is full, a red band across the top of the window says so. It can't be dismissed, goes once a save succeeds, and never prints. The page keeps the changes until it's closed, so the next save has them all, and so does **Save to a file**. If the first save to fail is of typing that's entered as she closes or reloads the page, the band comes too late.
- A saved job that can't be read isn't offered as a file. The page shows the sample and says so. At the next change, the old text is set aside in the browser's storage as `job.unread`, which no control reaches.
- A new shaft keeps the lift's sizes, limits and position, but none of the last shaft's measurements.
- While T1 to T2 is missing, only the left has a clearance or can fail, since it's measured from T1 alone. No walls are drawn, T2 isn't drawn and has no distances, and **Center the car** leaves the car where it is. The template is stamped "T1 to T2 hasn't been measured".
- A landing can't be given a name that differs from another's only in the spaces at its ends, in the width of a gap, in invisible characters, or in how an accent is typed. A saved job or a file is refused only if two names are the same but for plain spaces at their ends.
- Jobs and files from earlier versions of the page still open. The last version that had no limits reads what this one saves, but ignores its limits, and drops them if it saves. Those before it can't read it.
- A warning of up to 40 characters keeps to one line of the stamp, in smaller type if need be. A longer one may be wrapped.
- Sheet letters skip I and O.
- The schedule has 12 landings to a sheet on every paper, and its sheets are numbered from 1. Its stamp lies level, in a band that's kept free under the table.
- In the schedule, a landing's reach that's over its limit is red, bold and boxed. The row of longest reaches isn't marked again.
- If no position keeps all the limits, centering ignores them all, even one that it could have kept.
- Beside the plan, a long list of landings that tie is cut short. The chart has every clearance, and the schedule every reach.
- From 320 px wide, every digit of a reading shows. The table scrolls sideways if it has to, and the page doesn't: a long clearance is drawn smaller, and a long name in the status is wrapped.
- On a touch screen, a swipe that starts on the plan moves the car, and doesn't scroll the page. Undo takes the move back.
- In dark high contrast, the figures can be read, but the chart's lines and the diagram for measuring are hidden.
- Red is used only for what fails.

## The code

It's in `site/src`. The rules have no vars or views: `survey`, `lift`, `geometry`, `clearance`, `reach`, `verdict`, `centering`, `pasting`, `job`, `wires`, `strips`, `paper`, `schedule`, `printout` and `lettering`. `suiting` is only for the proof of centering. `desk` holds the open job, every field that she types in is an `entry.Field`, and `app` puts the views together.

It uses Stet's look, data table, zoomable, undo, menus, dialog, toasts, shortcuts and icons. It leaves these:
- **The data table's grid.** It scrolls the page when it's first pressed, and in a test that sent a double click, and its reading, to the wrong landing. The cells are plain fields instead.
- **The data table's `clipboard_text` and `cells`, for pasting.** The first reads quotes, so it would take two ditto marks for one cell, and move every figure below. The second lays texts over a grid's selection, and claims nothing of where they go.
- **The data table, for the clearance chart, the key sheet and the schedule.** Their figures are parts of SVG drawings.
- **Zoomable, for the plan,** where a drag moves the car. It's used for the sheet's preview.
- **Sortable,** since floors don't change order. A landing is added at the top or the bottom.
