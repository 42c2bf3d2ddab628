# Elevator Plumb Line Template

A web page that turns floor-by-floor shaft measurements into a full-size template for hanging the plumb lines that position an elevator's guide rails. It has no server, and keeps the job in the browser. It's written in Stet, whose pages are experimental, and has been tried only in Chromium.

    stet run --watch                 # serves it at http://127.0.0.1:8080
    stet prove --thorough
    stet test --thorough --scripts   # needs Node 22.15 or later, and Chromium
    stet release                     # writes the site to site/dist

## Using it

It opens on a sample shaft. For your own, choose **Job**, then **Start a new shaft**.

1. **Measure.** Hang two trial lines, T1 and T2. Type in the distance between them, six readings to the walls at each landing, and the sizes of the car and rails.
2. **Slide.** Drag the car within the stacked outlines, use the arrow keys, or press **Center the car**. Each side shows its worst clearance and names the landing.
3. **Print** at 100% on A4, Letter, A3 or Tabloid. You get a key sheet, and lettered sheets that overlap by 20 mm. They make a strip each for the sill, the car rails and the counterweight, and a spine that spaces those. Check each sheet's ruler before you paste it.

## The rules, and how each is checked

**Printed distances are true across joins, and every sheet has a ruler.**
- Proved (`paper.stet`): by the arithmetic that places a strip on sheets, any two points end up their true distance apart once the sheets are joined. No part of a strip's length is left off, or comes within 12 mm of the paper's ends.
- Proved (`strips.stet`): each notch, rail center and crossing that a strip has is on the board, at the distance that the layout gives it.
- Only tested: where the layout puts the wires, that each strip has all its marks and sheets, the check distances, the ruler, and the drawing. `test/print.mjs` prints the sample to PDF on all four papers, and measures across the joins to 0.1 mm. No physical printer has been tried.

**The clearance reported is the worst floor's.**
- Proved (`clearance.stet`): each side's figure is the least gap from any corner of the lift to that wall, over every landing where the wall is measured, rounded down to a millimeter. The landings given with it are just those that have that gap.
- Only tested: turning the sizes into the rectangles that the lift takes up, turning readings into walls, and showing the figures.

**A template that fails anywhere prints with that landing named across it.**
- Proved (`verdict.stet`, `printout.stet`): the verdict lists as too tight just the landings that have less than the least clearance, and a printout holds each of them. A layout is never said to fit if it runs into a wall, a reading is missing, or there are no landings. A verdict has a warning exactly when it doesn't fit.
- Only tested: the warning's words, and that it's drawn across every sheet.

**Moving the layout never alters the measurements.**
- Proved (`job.stet`): moving, nudging or centering changes the position and nothing else. Nor does a change of sizes, paper or job name touch a measurement.
- Only tested: that each control makes the change that it should, and Undo.

Centering, the outlines, saving and files are only tested.

## What was decided where the brief is silent

- Entries are whole millimeters. One that's refused leaves the old value, and a notice says why.
- The front and back walls are straight through their two readings, and are carried on to the corners. A side wall has one reading, and is taken to be square to the line from T1 to T2. Nothing is known of a wall between landings.
- The car slides but doesn't turn, so the trial lines have to hang parallel to the sills. Clearances are measured square to the car.
- A landing fails if it has less than the least clearance that's set for a side. Brackets and landing doors aren't drawn, so that clearance has to allow for them.
- The counterweight is behind the car, or left out. It uses the same size of rail as the car.
- A missing reading, or sizes that can't be built together, also stamp the template. The walls that are measured at such a landing still count.
- A new shaft keeps the lift's sizes. Until its T1 to T2 is entered, the plan goes by the last shaft's, and the template is stamped.
- Two landings can't share a name. Sheet letters skip I and O.
- Red is used only for what fails.

## The code

It's in `site/src`. The rules have no vars or views: `survey`, `lift`, `geometry`, `clearance`, `verdict`, `centering`, `job`, `wires`, `strips`, `paper` and `printout`. `desk` holds the open job, and `app` puts the views together.

It uses Stet's look, data table, zoomable, undo, menus, dialog, toasts, shortcuts and icons. It leaves these:
- **The data table's grid.** It scrolls the page when it's first pressed, and in a test that sent a double click, and its reading, to the wrong landing. The cells are plain fields instead.
- **The data table, for the clearance chart and the key sheet.** Their figures are parts of SVG drawings.
- **Zoomable, for the plan,** where a drag moves the car. It's used for the sheet's preview.
- **Sortable,** since floors don't change order. A landing is added at the top or the bottom.
