# Reviews

## 2027-01-08, at 79a8c04

I drove the built page in Chromium, with real keys, clicks and its clipboard, and printed it to PDF. I found one bug.

### Bug: Ctrl+Z after a paste takes back an earlier correction, and a failing template then prints clean

Input, from the sample:
1. Type 280 over T1 left at landing 3, and press Tab. It's saved, and all 24 sheets are stamped "Fails at landing 3".
2. Click T1 back at landing 6, and paste `1470\n1548\n1529\n`.
3. Press Ctrl+Z to take the paste back, and print.

The right answer: landing 3 keeps 280, and the sheets are stamped. She has entered that figure and left its field, and README.md says that nothing goes by a measurement that she has typed over. The paste should be undone, or else nothing should change. README.md warns that Ctrl+Z in a field "only undoes typing", but not that it can undo a finished entry in another field.

What it did: the paste stayed. The focus jumped to T1 left at landing 3, which went back to 306 with no notice, while the status still said "Fails at landing 3". Printing entered the 306, and **none of the 24 sheets was stamped**. After a reload the job has 306, says "Fits all 9 landings", and has no Undo.

Sizes go the same way: with a gauge of 1500 typed in step 1, it printed clean for 1470. Ctrl+Z also does this with no paste, in a field where she hasn't yet typed.

### For the owner to decide

Each of these follows the ticket or README.md, but could hurt her.
- **A refused size prints clean.** Type 1500.5 for the sample's gauge, and print. No sheet is stamped, and all are for 1470, though 1500 fails at landing 3. The notice is only on the screen. If she reloads without leaving the field, there's no notice at all. Should it be stamped, as a refused reading is?
- **A blank cell empties a good reading.** Pasting `\t\t\t\t\t1500\n` into T1 left at landing 3, to correct one figure, empties the other five. The notice says so, and the template is stamped. Did "skipped" mean "left alone"?
- **A cell with a line break in it moves the figures after it.** Spreadsheets copy such a cell in quotes. Pasting `"n/a\nredo"\n280\n314\n` into T1 left at landing 4 puts 280 at landing 2, not 3, and 314 at landing 1. It's stamped for missing readings at 4 and 3, but once she fills those in, nothing shows that the rest moved.
- **A board can cross the trial lines, unstamped.** Take the sample with a door of 1100, the sill at 0, each front reading 124 less and each back reading 124 more. It fits, but T1 and T2 go through the sill board, 9 mm from D1 and D2. Trimming the board, as the key sheet says, would cut into both notches.
- **A saved job that can't be read is out of her reach.** With the saved text cut short, the page says so and shows the sample. No control gets the old text back.
- **A side wall that slants can't be entered.** By README.md's figure, 2° inward would leave the sample's left rail 30 mm where it needs 40, on a clean template. Only the key sheet's last step would catch it.
- **A warning of 41 characters can leave a name alone.** With landing 3 named "Mezzanine 2 E" and Car rail brackets at 119, the schedule's stamp has "2" on a line by itself.

### What else I tried, and found right

- **The proved rules,** on 400 random jobs of up to 27 landings, before and after centering. Every worst clearance, scheduled reach and stamp matched a model of my own. For 54 jobs that still failed after centering, a search of 140 by 130 mm found no position that works.
- **Pasting:** 23 odd texts, with bare CRs, invisible characters, signs, blank lines and other fields. Also twice over, over half-typed text, straight after a rename, and into a field that's scrolled out of sight. Pasting 1,000 rows, or centering them, takes under a second.
- **Keeping her work:** two tabs, reloading while half typed, full storage (it warns), 261 steps of Undo, and typing down a table of 120 landings. I saved a file, started a new shaft, and got the job back both by Undo and from the file. Files that are cut short or repeat a name are refused.
- **Printing:** the number of sheets on all four papers. On screen, warnings of 29 to 40 characters keep to one line.

I didn't try a real spreadsheet, a printer, another browser or an earlier version of the page.

## 2027-01-08, second review, at bc72610

I drove the built page in Chromium, where the review above didn't go. **I found no new bug.** The Ctrl+Z bug above is still open, and still happens as it's described.

### For the owner to decide

- **Once dismissed, the warning that nothing is being saved doesn't come back.** With the browser's storage full, give the job a longer name, and dismiss "Your changes couldn't be saved on this device." Then enter 280 for T1 left at landing 3. Every sheet is stamped, and nothing says that this wasn't saved either. After a reload it's 306 again, with no notice and no stamp.
- **An earlier version erases the limits.** Set Car rail brackets to 100, which stamps every sheet. Open the page as it was at 62a9cd8, and rename the job. Back in today's page that limit is empty, and no sheet is stamped. README.md says this of "the last version", but it's now the one before: 6baa127 keeps them.
- **The key sheet's last step can pass while the counterweight's rail is too tight.** Set Its rail gauge to 1490. The sample fits, with that rail 40 mm from the left wall at landing 3. By my arithmetic, if that wall slants in by 0.9°, R1 has 128 mm and passes "at least 127", while that rail has 18 mm and needs 40. README.md names this gap, but the sheet doesn't.
- **A spreadsheet's number format makes good readings be skipped.** Pasting `306\t367\t268\t277\t1,516\t1,507\r\n` into T1 left at landing 3 empties both back readings. `306.0` is skipped too. The notice counts them, but doesn't say why. Are those whole numbers?
- **On a phone, a swipe that starts on the plan moves the car, and doesn't scroll.** On a screen 390 px wide, a swipe of 90 px moved it 493 mm, and that was saved. The sheets were stamped, and Undo takes it back.
- **On a screen 320 px wide, every four-digit reading shows as "1…",** so she can't check the back readings. At 360 px they're whole.

### What else I tried, and found right

- **The sheets' drawings,** for 80 random lifts across the four papers, 16 of them with a notch on a join. About 4,000 check distances, and distances across joins between notches and along the spine, matched my own model. I measured the drawings as they're laid out for print, not a PDF.
- **Undo and Redo,** among 250 random actions: entries, refusals, pastes, renames, removals and moves. Each went to the right job, and the table always showed what was saved. Each of the 17 sizes and limits sets only its own figure.
- **Earlier versions:** jobs saved by four of them open with their figures. With an old page open in a second tab, no edit made in the new one was lost.
- **Leaving:** Back, with and without the browser's cache, closing the tab, quitting, and killing the browser just after an entry. A half-typed reading was lost at 3 quits, but only while my script forced the page to count as in view. Without that, all 16 quits kept it.
- **Half-typed entries,** followed by a drag, by scrolling a table of 60 landings, or by printing during an input method's composition. I also typed 45 rows upward with Shift+Tab on a slowed processor.
- **Doing things twice:** a double click or double tap removes only one landing. A refused size's notice outlasts nine later notices.
- **Odd text and sizes:** 13 odd or damaged files, 11 odd figures, Hebrew names, slashes in a job's name, a tiny lift, and a stamp that names 160 landings twice. With 160 landings, an arrow key takes about 50 ms.
- **Browser settings:** a minimum font size doesn't change the sheets. In dark high contrast the figures can be read, though the chart's lines and the diagram for measuring vanish.

I didn't try a real spreadsheet, a printer, a real phone or another browser.
