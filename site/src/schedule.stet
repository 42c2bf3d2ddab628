// The bracket schedule's figures, and how its rows are divided among sheets.
import ./lift { Layout, Limit }
import ./reach { Reach }
import ./survey { Landing, Name, Span, Survey }
import ./verdict { is_in_reach }

pub const rows_per_page = 12

pub data Cell { length: Int?, is_over: Bool }
pub data Row { name: Name, cells: List<Cell> }
pub data Column { reach: Reach, shortest: Int?, longest: Int?, limit: Limit? }
pub data Schedule { columns: List<Column>, pages: List<List<Row>> }

pub fn Schedule.new(survey: Survey, layout: Layout) -> Schedule {
  claim result.columns == shown(layout).map(it => column_for(it, survey, layout))

  // Every landing has its row, once and top down, and no sheet has more than it can hold.
  claim result.pages.flat_map(page => page)
    == survey.landings.map(it => row_for(it, layout, survey.span))
  claim result.pages.size >= 1 and every page in result.pages { page.size <= rows_per_page }

  Schedule {
    columns: shown(layout).map(it => column_for(it, survey, layout)),
    pages: paginate(survey.landings.map(it => row_for(it, layout, survey.span))),
  }
}

fn shown(layout: Layout) -> List<Reach> {
  claim every kind: Reach {
    result.count_of(kind) == if kind.applies_to(layout.lift) { 1 } else { 0 }
  }

  Reach.all.filter(it => it.applies_to(layout.lift))
}

fn row_for(landing: Landing, layout: Layout, span: Span?) -> Row {
  claim result.name == landing.name and result.cells.size == shown(layout).size
  claim every i, kind in shown(layout) {
    cell = result.cells[i]
    cell.length == kind.length_at(landing, layout, span)
      and cell.is_over
        == (cell.length is some(mm) and layout.lift.limit(kind.side) is some(most) and mm > most)
  }

  // The harm: the schedule never disagrees with the stamp about a landing.
  claim is_in_reach(landing, layout, span) == every cell in result.cells { not cell.is_over }

  cells = shown(layout).map(kind => {
    length = kind.length_at(landing, layout, span)
    Cell { length, is_over: layout.lift.is_over_limit(kind.side, length) }
  })

  Row { name: landing.name, cells }
}

fn column_for(kind: Reach, survey: Survey, layout: Layout) -> Column {
  spec known = survey.landings.filter_map(it => kind.length_at(it, layout, survey.span))
  claim result.reach == kind and result.limit == layout.lift.limit(kind.side)
  claim result.shortest == known.min() and result.longest == known.max()

  lengths = survey.landings.filter_map(it => kind.length_at(it, layout, survey.span))
  Column {
    reach: kind,
    shortest: lengths.min(),
    longest: lengths.max(),
    limit: layout.lift.limit(kind.side),
  }
}

// A shaft with no landings still has a sheet, for the headings and the limits.
fn paginate(rows: [Row]) -> List<List<Row>> {
  claim result.flat_map(page => page) == rows
  claim result.size >= 1 and every page in result { page.size <= rows_per_page }

  if rows.is_empty() { return [[]] }
  rows.chunks(rows_per_page).map(page => page.list())
}
