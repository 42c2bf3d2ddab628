// The table in which she enters her measurements.
import icons { Icon }
import extra/data_table { Table }
import widgets/toasts
import ./desk
import ./entry
import ./field { Field, Pasted }
import ./other_tab { refuse_if_stale }
import ./pasting { Paste }
import ./refusal { say_not_pasted, say_unchanged }
import ./survey { End, Landing, Name, Reading, Tape, as_printed }

live columns = [data_table.column("name", "Landing", sortable: false, width: 48)]
  + Tape.all.map(
    tape => data_table.column(tape.name, tape.label, sortable: false, width: 48, numeric: true)
  )
  + [data_table.actions_column("Remove", width: 48)]

fn rename(landing: Landing, typed: Str) {
  if refuse_if_stale(:landing(landing)) { return }

  name = entry.read<Name>(:name, "The name", typed.words().list().join(" ")) else return
  if as_printed(name).is_empty() { return say_unchanged("The name", "None of it would print.") }
  if not desk.job.survey.can_rename(landing.name, name) {
    return say_unchanged("The name", "There's already a landing named {name}.")
  }

  desk.change_measurements(:rename(landing.name, name))
}

fn record(landing: Landing, tape: Tape, typed: Str) {
  if refuse_if_stale(:reading(landing, tape)) { return }
  reading = entry.read<Reading?>(:measurement, tape.label_at(landing.name), typed) else return
  desk.change_measurements(:record(landing.name, tape, reading))
}

fn paste(landing: Landing, tape: Tape, text: Str) -> Pasted {
  read = Paste.read(landing.name, tape, text) catch _ {
    return refuse_block("Take any quotes and line breaks out of the cells.")
  }

  block = read else return :typed_in
  if refuse_if_stale(:block(block, block.landing_names(desk.job.survey))) { return :refused }
  top = block.top_row(desk.job.survey)
    else return refuse_block("The block doesn't fit the table from here.")
  toasts.show(block.notice(desk.job.survey, top))
  desk.change_measurements(:paste(block))
  :taken
}

fn refuse_block(reason: Str) -> Pasted {
  say_not_pasted(reason)
  :refused
}

// Without its worst landing a shaft looks roomier than it is, so a removal is never silent.
fn remove(landing: Landing) {
  if refuse_if_stale(:landing(landing)) { return }
  desk.change_measurements(:remove_landing(landing.name))
  toasts.show("Removed landing {landing.name}. Undo brings it back.")
}

// In a tall shaft the new row is out of sight, and isn't drawn until the table has scrolled to it.
action add_landing(end: End) {
  overlap if running

  desk.change_measurements(:add_landing(end))
  row = if end == :top { 0 } else { desk.job.survey.landings.size - 1 }
  id = desk.job.survey.landings[row].id
  await next_draw()
  Window.reveal_row("readings", "{id}")
  await next_draw()
  Window.focus("name-{id}")
}

pub view Readings() {
  live table =
    data_table.table(desk.job.survey.landings, it => "{it.id}", @columns, is_paged: false)

  <div class="readings">
    <Table
      table={@table}
      label="Readings"
      empty="Add a landing, and type in its six readings."
      cards={false}
      class="scroller"
      id="readings"
    >
      view cell(landing, column) { <Cell landing={landing} column={column}/> }
    </Table>
    <p class="hint">
      "You can paste a block of readings from a spreadsheet, into the field where it starts."
    </p>
    <div class="actions">
      <button on.click={add_landing(:top)}>"Add a landing above"</button>
      <button on.click={add_landing(:bottom)}>"Add a landing below"</button>
    </div>
  </div>
}

view Cell(landing: Landing, column: Str) {
  match column {
    "name" => <NameField landing={landing}/>
    "actions" => <RemoveButton landing={landing}/>
    else => {
      tape = Tape.from_name(column) else panic("the table has no such column")
      <ReadingField landing={landing} tape={tape}/>
    }
  }
}

view NameField(landing: Landing) {
  <Field
    class="name"
    id="name-{landing.id}"
    aria-label="Name of landing {landing.name}"
    text={landing.name}
    on.enter={rename(landing, value)}
  />
}

view ReadingField(landing: Landing, tape: Tape) {
  <Field
    aria-label={tape.label_at(landing.name)}
    inputmode="numeric"
    placeholder="—"
    text={entry.text_of(landing.reading(tape))}
    on.enter={record(landing, tape, value)}
    offer_paste={text => paste(landing, tape, text)}
  />
}

view RemoveButton(landing: Landing) {
  <button
    class="ghost icon small"
    aria-label="Remove landing {landing.name}"
    on.click={remove(landing)}
  >
    <Icon name={icons.x}/>
  </button>
}
