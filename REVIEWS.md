# Reviews

## 2027-01-08, at 79a8c04

I drove the built page in Chromium, with real keys, clicks and its clipboard, and printed it to PDF. I found one bug.

### Bug: Ctrl+Z after a paste takes back an earlier correction, and a failing template then prints clean

Input, from the sample:
1. Type 280 over T1 left at landing 3, and press Tab. It's saved, and all 24 sheets are stamped "Fails at landing 3".
2. Click T1 back at landing 6, and paste `1470\n1548\n1529\n`.
3. Press Ctrl+Z to take the paste back, and print.

The right answer: landing 3 keeps 280, and the sheets are stamped. She has entered that figure and left its field, and README.md says that nothing goes by a measurement that she has typed over. The paste should be undone, or else nothing should change. README.md warns that Ctrl+Z in a field "only undoes typing", but not that it can undo a finished entry in another field.

What it did: the paste stayed. The focus jumped to T1 left at landing 3, which went back to 306 with no notice, while the status still said "Fails at landing 3". Printing entered the 306, and **none of the 24 sheets was stamped**. After a reload the job has 306, says "Fits all 9 landings", and has no Undo.

Sizes go the same way: with a gauge of 1500 typed in step 1, it printed clean for 1470. Ctrl+Z also does this with no paste, in a field where she hasn't yet typed.

### For the owner to decide

Each of these follows the ticket or README.md, but could hurt her.
- **A refused size prints clean.** Type 1500.5 for the sample's gauge, and print. No sheet is stamped, and all are for 1470, though 1500 fails at landing 3. The notice is only on the screen. If she reloads without leaving the field, there's no notice at all. Should it be stamped, as a refused reading is?
- **A blank cell empties a good reading.** Pasting `\t\t\t\t\t1500\n` into T1 left at landing 3, to correct one figure, empties the other five. The notice says so, and the template is stamped. Did "skipped" mean "left alone"?
- **A cell with a line break in it moves the figures after it.** Spreadsheets copy such a cell in quotes. Pasting `"n/a\nredo"\n280\n314\n` into T1 left at landing 4 puts 280 at landing 2, not 3, and 314 at landing 1. It's stamped for missing readings at 4 and 3, but once she fills those in, nothing shows that the rest moved.
- **A board can cross the trial lines, unstamped.** Take the sample with a door of 1100, the sill at 0, each front reading 124 less and each back reading 124 more. It fits, but T1 and T2 go through the sill board, 9 mm from D1 and D2. Trimming the board, as the key sheet says, would cut into both notches.
- **A saved job that can't be read is out of her reach.** With the saved text cut short, the page says so and shows the sample. No control gets the old text back.
- **A side wall that slants can't be entered.** By README.md's figure, 2° inward would leave the sample's left rail 30 mm where it needs 40, on a clean template. Only the key sheet's last step would catch it.
- **A warning of 41 characters can leave a name alone.** With landing 3 named "Mezzanine 2 E" and Car rail brackets at 119, the schedule's stamp has "2" on a line by itself.

### What else I tried, and found right

- **The proved rules,** on 400 random jobs of up to 27 landings, before and after centering. Every worst clearance, scheduled reach and stamp matched a model of my own. For 54 jobs that still failed after centering, a search of 140 by 130 mm found no position that works.
- **Pasting:** 23 odd texts, with bare CRs, invisible characters, signs, blank lines and other fields. Also twice over, over half-typed text, straight after a rename, and into a field that's scrolled out of sight. Pasting 1,000 rows, or centering them, takes under a second.
- **Keeping her work:** two tabs, reloading while half typed, full storage (it warns), 261 steps of Undo, and typing down a table of 120 landings. I saved a file, started a new shaft, and got the job back both by Undo and from the file. Files that are cut short or repeat a name are refused.
- **Printing:** the number of sheets on all four papers. On screen, warnings of 29 to 40 characters keep to one line.

I didn't try a real spreadsheet, a printer, another browser or an earlier version of the page.
