# Elevator Plumb Line Template

This web page is for the installer who sets out an elevator's guide rails, called "she" here and in the code. No shaft is quite straight, so she has to find one position for the car and its rails that works on every floor. She enters her measurements from each landing, and slides the car until it fits. The page then prints a full-size template, which she glues to boards and cuts, to hang the plumb wires that the rails are set by.

The page has no server, and keeps her job in the browser. It's written in Stet, whose pages are experimental, and it has been tried only in Chromium.

## Starting it

Run `stet run --watch`, and open http://127.0.0.1:8080. The page opens on a sample shaft. To measure your own, choose **Job**, and then **Start a new shaft**.

## From readings to printed sheets

1. **Measure.** Hang two trial lines near the doors, parallel to the sills, with T1 on the left and T2 on the right. Enter the distance between them as **T1 to T2**. At each landing, take six *readings* from those lines to the walls, and type them into the table or paste them from a spreadsheet.
2. **Enter the lift's sizes.** With them go the least *clearance* for each side, which is the gap from the lift to that wall, and any limit on *reach*, which is how far a bracket or a sill has to span to meet its wall.
3. **Slide the car.** Drag it within the landings' stacked outlines, use the arrow keys, or press **Center the car**. Each side shows its worst clearance and its longest reach, and names their landings. The chart beside the plan has every landing's clearances.
4. **Print at 100%** on A4, Letter, A3 or Tabloid. You get a key sheet of instructions, a schedule of every landing's reaches, and lettered sheets. If the layout doesn't fit, every sheet is *stamped* with the reason and "Do not cut".
5. **Make the frame.** Check each sheet's ruler, join the lettered sheets into strips, and glue each strip to a board. Three boards have notches for the wires: D1 and D2 at the sill, R1 and R2 at the car's rails, and W1 and W2 at the counterweight's. A fourth, the spine, holds those apart.

### An example

1. The sample has the car 541 mm right of T1 and −124 mm behind it. Its clearances are 50 mm on the left, 64 on the right, 107 in front and 68 at the back, and the status is "Fits all 9 landings".
2. Change **T1 left** at landing 3 from 306 to 290, and press Enter. The left clearance drops to 34, which is "6 short of 40". The status and every sheet now say "Fails at landing 3".
3. Press **Center the car**. It moves to 556, −124, where the clearances are 49, 49, 107 and 68. The status is "Fits all 9 landings" again, and the stamps are gone.
4. Press **Print 24 sheets**. On A4 those are the key, one sheet of schedule, and sheets A to X.

## What is proved, and what is only tested

The page makes five promises, which are the headings below. Their proofs hold for every input, but cover only the arithmetic and how a job changes. The promises also rely on these:

- **What's shown or printed is only tested.** Scripts print the page to PDF, and measure only the ink that would show, and not what's cropped, covered, transparent or pale. The large numerals are read back glyph by glyph, but only an eye can tell that a glyph looks like its digit. No physical printer has been tried.
- **The controls are only tested.** That includes each field setting its own figure and no other, a paste starting in her field, each control moving the car as far as it should, and the page making the change that's asked for.
- **Which wall and limit go with each reach is only tested.** The proofs of reaches, the verdict, the schedule and centering take that pairing as given.
- **So are Undo, saving, files, a second tab,** the notices, the outlines, and fitting a phone's screen. Undo is checked against a model, with real keys.

Each entry is checked against its range as it's typed, pasted or read from a file.

### Printed distances are true across joins

These are proved, in `wires`, `strips`, `printout`, `paper` and `geometry`:
- Each wire hangs where the sizes and the position put it, and rails that are set by the wires stand where their clearance was worked out.
- There's a strip for each pair of wires, and a spine. Each has all its notches, rail centers, center line or crossings at their true distances, a dimension across them, and no other marks. Each board lies along its wires.
- A printout has every sheet of every strip, once and in order. By the arithmetic that places a strip on sheets, any two points are their true distance apart once the sheets are joined. No part of a strip's length is left off, or comes within 12 mm of the paper's ends.
- A distance between two points is right to the nearest 0.1 mm.

The ruler on every sheet, the overlap, the drawn slots and lines, the sheets' letters, and which distances are printed with what labels and figures are only tested. Scripts join the strips on all four papers, build four lifts' frames from them, and measure every printed check distance. They allow 0.05 mm, and 0.02 mm a meter for Chromium's rounding of a sheet's size.

### The clearance reported is the worst floor's

These are proved, in `lift`, `survey`, `wall_distance`, `clearance`, `reach` and `wires`:
- The car, the counterweight and each pair of rails are rectangles, at their entered sizes and places. Each wall stands at its own readings.
- A side's clearance is the least gap from any point of those rectangles to that wall, over every landing where the wall is measured, rounded down.
- A reach is the distance from its rail's foot or its wire to its wall, rounded up. It's missing only if that wall isn't measured, or its counterweight is left out. A side's longest is the greatest at any landing.
- The landings that are given with a clearance or a longest reach are just those that have it.
- The key sheet's "at least" and "at most", from R1 or R2 to a side wall, are met exactly when that rail has enough clearance and is within its limit.

Showing those figures is only tested, as are which of them are red or boxed, and that the key sheet's steps are whole and clear of other ink.

### A template that fails anywhere prints with that landing named across it

These are proved, in `verdict`, `lift`, `printout`, `lettering` and `schedule`:
- A layout fits exactly when there's a landing, everything is measured, every landing has its room and is within reach, and the sizes don't conflict. Otherwise the warnings say if T1 to T2 is missing, and name every landing that's too tight, out of reach or short of a reading. The verdict lists just those, top down.
- In a layout that fits, the car, the counterweight and their rails don't overlap, though they may touch. Nor do the three boards, and the spine covers no wire.
- A printout's verdict and schedule are those of the job on its sheets. The stamp has text exactly when the layout doesn't fit, and that text is every word of the warnings, in order, and then "Do not cut".
- The schedule has one row for each landing, top down, with that landing's reaches. A reach is flagged exactly when it's over its limit, and each column has its own shortest, longest and limit.

The order of the warnings, the size of the stamp's type, and that it shows across every sheet are only tested. So are drawing the schedule, its preview, and the Print button's count.

### Center the car finds a position that works, if there is one

It's proved, in `centering` and `suiting`, that it finds a position just when each side is measured at some landing. If any position that she could enter keeps every least clearance and limit at the measured walls, so does that one.

Which of those positions it takes, and where it goes when none works, are only tested.

### Measurements change only when she sets out to change them

These are proved, in `job`, `survey`, `pasting`, `verdict` and `wires`:
- Moving or centering the car changes its position and nothing else. A change of a size, a limit, the paper or the job's name touches no measurement, and no limit alters a clearance or which landings are too tight.
- Setting or emptying a reading, or T1 to T2, replaces that measurement and alters no other. Adding or renaming a landing loses no reading, and removing one loses only its own. None of these can repeat a landing's name or id, for which the page would refuse the saved job.
- Once a paste has been read into cells, it goes in just when its first landing is there and it fits the table. Each cell then replaces the reading at its place, and nothing else in the job changes. A block that doesn't fit changes nothing.
- The blank job for a new shaft doesn't depend on the last shaft's measurements.
- No clearance, position or place for T2 is worked out from a missing T1 to T2.

Apart from Undo and Redo, only the controls for measurements and for replacing the job can ask to change a measurement. That's proved in `desk`, on Stet's experimental model of a page, and checked by the compiler in `app`.

The rules under Entries are only tested. So is that a new shaft, or an earlier version's job, opens with none of the last shaft's measurements, and that nothing is drawn from a missing T1 to T2. Reading pasted text into cells is tested on generated spreadsheets, which assumes that a spreadsheet quotes a cell's own tabs and line breaks. No real one has been tried.

## The rules

SPEC.md is the owner's brief. The rest of what the page has to do is given only here.

### The shaft and the lift

- The front and back walls are straight through their two readings, and are carried on to the corners. Nothing is known of a wall between landings.
- A side wall has one reading, so it's taken to be square to the line from T1 to T2, as the instructions for measuring say. One that slants inward toward the back is nearer the rails than the page says, by about 10 mm for each degree in the sample. The key sheet's last step checks for that beside the car's rails, but not at the car's corners or the counterweight.
- The car slides but doesn't turn, so the trial lines have to hang parallel to the sills.
- The counterweight is behind the car, or left out. It uses the same size of rail as the car, and a rail counts as the rectangle around it.
- Brackets and landing doors aren't drawn, so the least clearance has to allow for them.

### Clearances and reaches

Both are measured square to the car, in whole millimeters. A clearance is rounded down, and a reach up. A landing has six reaches:

| Reach | From | To | Its limit, under Greatest reach |
|-|-|-|-|
| Left rail, Right rail | the back of that car rail's foot | its side wall | Car rail brackets |
| Sill D1, Sill D2 | that wire | the front wall | Landing sills |
| Counterweight W1, W2 | that wire | the back wall | Counterweight brackets |

- A reach that starts beyond its wall is negative, and a wall that has no clearance has no reach.
- A limit is 0 to 9999 mm, or empty for none.
- Without a counterweight, its reaches aren't shown or judged, and its limit is hidden but kept.

### When a layout doesn't fit

The status and every sheet's stamp give each of these reasons that applies, and name any landings at fault.

- **A landing is too tight** if it has less than the least clearance on some side.
- **A landing is out of reach** if any of its reaches exceeds its limit.
- **There's no landing, or one is short of a reading.** Its measured walls still count.
- **T1 to T2 is missing.** Only the left then has a clearance or can fail, since it's measured from T1 alone. No walls are drawn, T2 isn't drawn and has no distances, and **Center the car** leaves the car where it is. The warning is "T1 to T2 hasn't been measured".
- **The sizes conflict.** The door is wider than the car, the car is wider than its gauge, the rails are behind the car, or parts collide.
- **The frame can't be put together.** The counterweight's rails are less than 100 mm from the car's, so that their boards overlap, or a wire is within 80 mm of the center line, under the spine.

### Centering

- **Center the car** keeps every least clearance and limit if any position can. Across, it stays as near as it can to the middle of what suits the side walls, to the right on a tie. Front to back, it takes the middle of what then works. Both middles are rounded down.
- If no position works, it ignores all the limits, even one that it could have kept.

### Entries

- Figures are whole millimeters, and no entry is rounded.
- A landing's name has 1 to 16 characters, and the job's at most 40. A landing can't be given a name that wouldn't print, or that differs from another's only in the spaces at its ends, the width of a gap, invisible characters, or how an accent is typed.
- Enter, or leaving a field, enters what's in it. So does printing, hiding or leaving the page, even if it's half typed.

Nothing goes by a measurement that she has typed over. A notice says why an entry is refused, and what follows depends on its kind.
- A refused reading or T1 to T2 leaves that measurement missing, as emptying its field does, so the template is stamped. One Undo brings back the old figure.
- A refused size, limit, position or name keeps its old value, and the template isn't stamped for that. The notice for a size or a limit stays until she closes it, or reloads the page.
- A reading is also refused if another tab has just renamed or removed its landing. The old figure then goes if a landing with the same id still has it.

### Pasting readings

Text that has a tab or a line break (LF or CR LF) is a *block* when it's pasted into a reading's field. Tabs separate its cells, and line breaks its rows. One final line break is ignored.

- The first cell goes in that field, in place of anything half typed. The rest go rightward and downward, even to rows that are out of sight. A short row fills only as far as it goes, and pasting never adds a landing.
- Spaces around a figure don't matter. A cell that isn't a whole number from 0 to 9999 is skipped, and the others still go in their own places. **`1,516` and `306.0` are skipped,** so copy figures with no thousands separator or decimals.
- **A skipped cell empties the reading that it covers,** even if the cell is blank. One notice counts what was pasted, skipped and emptied.

A whole block is refused in these cases. Nothing changes, and what she was typing stays in its field.
- It has a straight double quote (") anywhere, or its rows are parted only by lone CRs. The page doesn't guess which row a figure is in. The notice asks her to take any quotes and line breaks out of the cells, even if the block also wouldn't fit.
- It would run past T2 back, or below the bottom landing.
- Another tab has just changed which landings it would cover.

### Undo

- The Undo button takes back one change, such as an entry or a whole paste. During a drag, it only ends the drag. Nothing can be undone after a reload.
- Ctrl+Z does what that button does, and Ctrl+Shift+Z what Redo does, and the status and the sheets follow at once. ⌘ works as Ctrl does.
- In a field with typing that she hasn't yet entered, Ctrl+Z instead takes back all of that typing and nothing else, and Ctrl+Shift+Z does nothing.
- The browser's own Undo, as in its Edit menu, takes back only such typing, and never a finished entry. Its Redo does nothing.

### The printed sheets

- Lettered sheets overlap by 20 mm, and their letters skip I and O.
- The key sheet's last step has her check R1 and R2 against the side walls at every landing. The least distance is wire to rail tip, plus rail height, plus the least clearance at the sides. If the car rails have a limit, it also gives the most, with that limit in place of the clearance.
- The schedule follows the key sheet, and is for the position that's printed. It has 12 landings to a sheet on every paper, and its sheets are numbered from 1. A landing's reach that's over its limit is red, bold and boxed, and isn't marked again in the row of longest reaches.
- A warning of up to 40 characters keeps to one line of the stamp, in smaller type if need be. A longer one may be wrapped. On the schedule, the stamp lies level, in a band that's kept free under the table.
- Nothing checks the boards against the walls or the trial lines, and no template is stamped for meeting them. The spine reaches 70 mm in front of the sill and 110 mm behind the last rails, and a rail board 18 mm past its rails. The key sheet says to trim any board that meets a wall or a trial line, but not which will, or whether the cut would reach a notch.

### Saving and files

- A new shaft keeps the lift's sizes, limits and position, but none of the last shaft's measurements.
- If a change can't be saved, as when the browser's storage is full, a red band across the top of the window says so. It can't be dismissed, goes once a save succeeds, and never prints. The page keeps the changes until it's closed, so the next save has them all, and so does **Save to a file**. If the first save to fail is of typing that's entered as she closes or reloads the page, the band comes too late.
- If the saved job can't be read, the page shows the sample and says so. The old text isn't offered as a file. At the next change, it's set aside in the browser's storage as `job.unread`, which no control reaches.
- A saved job or a file is refused for its landings' names only if two are the same but for plain spaces at their ends.
- Jobs and files from earlier versions of the page still open, and one from before there were limits has none. The last version that had no limits reads what this one saves, but ignores its limits, and drops them if it saves. Those before it can't read it.

### The screen

- Red is used only for what fails. In the chart, a red figure is too tight, and a box marks a side that's out of reach.
- Pointing at a landing's row in the chart, or tabbing to it, picks out its outline in the plan.
- Beside the plan, a long list of landings that tie is cut short. The chart has every clearance, and the schedule every reach.
- From 320 px wide, every digit of a reading shows. The table scrolls sideways if it has to, and the page doesn't: a long clearance is drawn smaller, and a long name in the status is wrapped.
- On a touch screen, a swipe that starts on the plan moves the car, and doesn't scroll the page.
- Dark high contrast hides the chart's lines and the diagram for measuring.

## The code

    stet prove --thorough
    stet test --thorough --scripts   # needs Node 22.15 or later, and Chromium
    stet release                     # writes the site to site/dist

The program is in `site/src`, where each `.tests` file is beside the module that it tests, and `helpers.tests` has the set-up that they share.

| Part | Modules |
|-|-|
| What she has entered | `job` is made of `survey` and `lift`, and lists every kind of change. `pasting` reads a block, and `sample` has the sample's figures. |
| Whether it fits | `clearance` and `reach` both measure by `wall_distance`, and `verdict` judges them. `centering` finds a position, and `suiting` is only for its proof. |
| What's printed | `wires`, `strips`, `paper`, `schedule` and `lettering` work out a `printout`, in the units of `geometry`. |
| The open job | `desk` saves it, and keeps its history. `change_setup` never alters a measurement, and a claim in `app` lists who may call `change_measurements`. `other_tab` refuses a change to landings that another tab has just renamed or removed. |
| Entering it | `field` holds what's half typed, and `labeled` puts a label beside it. `entry` reads an entry and decides what becomes of a refused one, and `refusal` words the notice. |
| The views | `app` puts together `masthead`, `plan`, `placing`, `profile` (the chart), `how_to_measure`, `job_fields`, `readings`, `sizes` and `template`. `sheet`, `key_sheet`, `schedule_sheet` and `stamp` draw the printout. |

The first three parts have no vars or views, so that their claims can be proved. A spec function or a slow model stays apart from the code that it checks, however alike they look.

The scripts in `test/` run the built page in Chromium. They all drive it through `support/page.mjs`, and `support/sheets.mjs` has the sheet counts and shapes that were worked out by hand.

The page uses Stet's look, data table, zoomable, undo, menus, dialog, toasts, shortcuts and icons. It leaves these:
- **The data table's grid.** It scrolls the page when it's first pressed, and in a test that sent a double click, and its reading, to the wrong landing. The cells are plain fields instead.
- **The data table's `clipboard_text` and `cells`, for pasting.** The first reads quotes, so it would take two ditto marks for one cell, and move every figure below. The second lays texts over a grid's selection, and claims nothing of where they go.
- **The data table, for the clearance chart, the key sheet and the schedule.** Their figures are parts of SVG drawings.
- **Zoomable, for the plan,** where a drag moves the car. It's used for the sheet's preview.
- **Sortable,** since floors don't change order. A landing is added at the top or the bottom.
