// The sheets that follow the key, and list every landing's reaches.
import ./geometry { to_mm, whole_figure }
import ./printout { Printout }
import ./reach { Reach }
import ./schedule { Column, Row }
import ./sheet { Leaf }

// The table is laid out for the narrowest paper.
const width = 230
const column_width = 30
const table_top = 49
const row_height = 5

// They're numbered, so that the strips keep their letters.
pub fn schedule_number(index: Size) -> Text { "{index + 1}" }

table start_of(kind: Reach) -> Str {
  :left_rail or :right_rail => "back of rail foot"
  :sill_1                   => "wire D1"
  :sill_2                   => "wire D2"
  :weight_1                 => "wire W1"
  :weight_2                 => "wire W2"
}

// Where a column's figures end.
fn x_of(column: Int) -> Int { width - 1 - (Reach.all.size - 1 - column) * column_width }

fn figure_or_dash(length: Int?) -> Text { length.map(whole_figure) else "–" }

pub view ScheduleSheet(printout: Printout, index: Size) {
  (columns, pages) = (printout.schedule.columns, printout.schedule.pages)
  rows = pages.get(index) else return
  note = "{index + 1} of {pages.size}. Reaches in mm, square to the car and rounded up. "
    + "A boxed figure is over its limit, and a dash is unknown."

  <Leaf
    printout={printout}
    letter={schedule_number(index)}
    title="Bracket schedule"
    note={note}
    stamp_at={:below_table}
  >
    <g transform="translate({to_mm(printout.job.paper.left_join())} 0)">
      <Headings columns={columns}/>
      for i, row in rows key i { <LandingRow row={row} top={table_top + i * row_height}/> }
      if index + 1 == pages.size {
        <Summary columns={columns} top={table_top + rows.size * row_height + 1}/>
      }
    </g>
  </Leaf>
}

view Headings(columns: [Column]) {
  <text y={table_top - 10}>"Landing"</text>
  for i, column in columns key i {
    <g class="heading flush" transform="translate({x_of(i)} {table_top})">
      <text y="-10">{column.reach.label}</text>
      <text class="small" y="-6.2">" from {start_of(column.reach)}"</text>
      <text class="small" y="-3">" to {column.reach.side.name} wall"</text>
    </g>
  }
  <path d="M0 {table_top - 1}H{width}"/>
}

view LandingRow(row: Row, top: Int) {
  <g class="reaches" transform="translate(0 {top})">
    <text y="3.6">{row.name}</text>
    for i, cell in row.cells key i {
      <text class="flush" class.over={cell.is_over} x={x_of(i)} y="3.6">
        " {figure_or_dash(cell.length)}"
      </text>
      if cell.is_over {
        <rect class="over" x={x_of(i) - 14} y=".4" width="15" height="4.2"/>
      }
    }
  </g>
}

view Summary(columns: [Column], top: Int) {
  <path d="M0 {top}H{width}"/>
  <SummaryRow
    label="Shortest"
    figures={columns.map(it => figure_or_dash(it.shortest))}
    y={top + 5}
  />
  <SummaryRow label="Longest" figures={columns.map(it => figure_or_dash(it.longest))} y={top + 10}/>
  <SummaryRow
    label="Limit"
    figures={columns.map(it => it.limit.map(mm => "{mm}") else "no limit")}
    y={top + 15}
  />
}

view SummaryRow(label: Str, figures: [Text], y: Int) {
  <g class="summary">
    <text y={y}>{label}</text>
    for i, figure in figures key i { <text class="flush" x={x_of(i)} y={y}>" {figure}"</text> }
  </g>
}
