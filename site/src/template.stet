// The template on the screen, and the sheets that go to the printer.
import extra/zoomable { Zoomable }
import ./desk
import ./geometry { to_mm }
import ./key_sheet { KeySheet, key_letter }
import ./paper { Paper }
import ./placing { Status }
import ./printout { Printout, Sheet }
import ./schedule_sheet { ScheduleSheet, schedule_number }
import ./sheet { StripSheet }
import ./strip_drawing { StripDrawing }
import ./strips { board_width }

live printout = Printout(desk.job)
live longest = @printout.sheets.map(it => it.pieces * @printout.job.paper.step).max() else 1

// The letter or number of the sheet that's shown large.
var chosen = "E"
live shown = @printout.sheets.find_where(it => it.letter == @chosen)
live schedule_numbers = List.filled_by(@printout.schedule.pages.size, i => schedule_number(i))

pub view Template() {
  <header>
    <h2>"Template"</h2>
    <p class="hint">
      "Print at 100%, on one side of the paper, and check the ruler on each sheet. "
      "Join the sheets in order, paste each strip onto a board, and cut its notches."
    </p>
    <PrintControls/>
    for index, sheet in @printout.sheets {
      if sheet.piece == 0 {
        <Assembled sheets={@printout.sheets[index..index + sheet.pieces]}/>
      }
    }
  </header>
  <div class="preview">
    <Status/>
    <Zoomable label="The chosen sheet" class="chosen" key={@chosen}>
      if @shown is some(index) {
        <StripSheet printout={@printout} index={index}/>
      } else if @schedule_numbers.find(@chosen) is some(index) {
        <ScheduleSheet printout={@printout} index={index}/>
      } else {
        <KeySheet printout={@printout}/>
      }
    </Zoomable>
  </div>
}

view PrintControls() {
  <label class="entry">
    "Paper"
    <select value={desk.job.paper} on.change={desk.change_setup(:choose_paper(value))}>
      for size in Paper.all { <option value={size.name}>{size.label}</option> }
    </select>
  </label>
  <div class="row">
    <button class="primary" on.click={Window.print()}>
      "Print {1 + @printout.schedule.pages.size + @printout.sheets.size} sheets"
    </button>
    <button on.click={@chosen = key_letter}>"Show the key sheet"</button>
    <button on.click={@chosen = schedule_number(0)}>"Show the schedule"</button>
  </div>
  if @schedule_numbers.size > 1 and @schedule_numbers.has(@chosen) {
    <div class="row numbers">
      for number in @schedule_numbers {
        <button
          class="ghost small"
          aria-label="Show sheet {number} of the schedule"
          aria-pressed={number == @chosen}
          on.click={@chosen = number}
        >
          {number}
        </button>
      }
    </div>
  }
}

// A whole strip, with a button over each of its sheets.
view Assembled(sheets: [Sheet]) {
  strip = sheets.first()?.strip else return

  <div class="assembled">
    <svg class="drawing" viewBox="0 0 {@longest} {board_width}" aria-hidden="true">
      <StripDrawing strip={strip} job={@printout.job} from={0} to={0}/>
    </svg>
    <h3>
      <span class="caps">{strip.title}</span>
      <span class="hint">" {to_mm(strip.length)} × {board_width} mm"</span>
    </h3>
    <div class="letters">
      for sheet in sheets {
        <button
          class="plain"
          style.width="{100.0 * F64(@printout.job.paper.step) / F64(@longest)}%"
          aria-label="Show sheet {sheet.letter}"
          aria-pressed={sheet.letter == @chosen}
          on.click={@chosen = sheet.letter}
        >
          {sheet.letter}
        </button>
      }
    </div>
  </div>
}

// These are always in the page, so that the browser's own Print command gets them too.
pub view PrintedSheets() {
  <div class="printed">
    <KeySheet printout={@printout}/>
    for index in 0..@printout.schedule.pages.size {
      <ScheduleSheet printout={@printout} index={index}/>
    }
    for index in 0..@printout.sheets.size { <StripSheet printout={@printout} index={index}/> }
  </div>
}
