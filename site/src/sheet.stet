// A sheet of paper. One unit of its drawing is one millimeter.
import ./geometry { to_mm, whole_figure }
import ./paper { bleed }
import ./printout { Printout }
import ./ruler { Ruler }
import ./stamp { Place, Stamp }
import ./strip_drawing { StripDrawing }
import ./strips { board_width }

// Every sheet is laid out for the lowest paper, and is centered on a taller one.
const layout_height = 210
const strip_top = 50

// What every sheet has: its heading, its ruler, and the stamp if the template fails.
pub view Leaf(
  printout: Printout,
  letter: Str,
  title: Str,
  note: Str,
  children: view(),
  stamp_at: Place = :on_strip,
) {
  (size, position) = (printout.job.paper, printout.job.position)
  (left, right) = (to_mm(size.left_join()), to_mm(size.right_join()))

  <svg
    class="sheet drawing {size.name}"
    width="{size.width}mm"
    height="{size.height}mm"
    viewBox="0 {(layout_height - size.height) / 2} {size.width} {size.height}"
    aria-label="Sheet {letter}"
  >
    <text class="title" x={left} y="22">{title}</text>
    <text x={left} y="28.5">{note}</text>
    <text class="sheet-letter flush" x={right} y="28.5">{letter}</text>
    children()
    <Ruler x={left} y={188.0}/>
    <text class="small flush job" x={right} y="185.5">
      "{printout.job.title} · car at {whole_figure(position.across)}, {whole_figure(position.back)}"
    </text>
    <Stamp verdict={printout.verdict} x={(left + right) / 2.0} place={stamp_at}/>
  </svg>
}

pub view StripSheet(printout: Printout, index: Size) {
  (sheet, size) = (printout.sheets.get(index) else return, printout.job.paper)
  (left, right, overrun) = (to_mm(size.left_join()), to_mm(size.right_join()), bleed / 10)
  (window_left, window_width) = (left - F64(overrun), size.step + 2 * overrun)
  start = sheet.piece * size.step
  note = "{sheet.piece + 1} of {sheet.pieces}. For a board {board_width} mm wide and {to_mm(sheet.strip.length)} mm long."

  <Leaf printout={printout} letter={sheet.letter} title={sheet.strip.title} note={note}>
    // This inner drawing only crops the strip. Its coordinates are still the sheet's.
    <svg
      x={window_left}
      width={window_width}
      height="178"
      viewBox="{window_left} 0 {window_width} 178"
    >
      <g transform="translate({to_mm(size.place(0, sheet.piece))} {strip_top})">
        <StripDrawing
          strip={sheet.strip}
          job={printout.job}
          from={start - overrun}
          to={start + size.step + overrun}
        />
      </g>
    </svg>
    <text class="small" x={left + 6.0} y={strip_top + 16}>
      "{sheet.letter} · {sheet.strip.title}"
    </text>
    if sheet.piece > 0 {
      <Join x={left}/>
      <text class="small join-note" x={left + 2.0} y={strip_top - 7}>
        "Trim on this line, and lay it on sheet {printout.sheets[index - 1].letter}"
      </text>
    }
    if sheet.piece + 1 < sheet.pieces {
      <Join x={right}/>
      <text class="small join-note flush" x={right - 2.0} y={strip_top - 7}>
        "Sheet {printout.sheets[index + 1].letter} begins on this line"
      </text>
    }
  </Leaf>
}

// Trimming cuts each target in half, and a true join makes it whole again.
view Join(x: F64) {
  <g transform="translate({x} {strip_top})">
    <path class="join" d="M0 -10V{board_width + 10}"/>
    for y in [15, board_width - 8] {
      <circle cy={y} r="3"/>
      <path class="fine" d="M-4 {y - 4}l8 8m0 -8l-8 8"/>
    }
  </g>
}
