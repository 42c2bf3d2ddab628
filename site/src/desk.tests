import json
import test_tabs { BrowserTab, css, open_tab }
import ./helpers { change_elsewhere, enter, field_labels, store_job, verdict_lines }
import ./lift { Lift }
import ./survey { Landing, Survey }

with test_tabs

test "a reading doesn't erase one that another tab has just saved for that landing" {
  tab = open_tab("/")
  change_elsewhere(tab, `"left":306`, `"left":280`)
  enter(tab, "T2 right at landing 3", "366")
  expect tab.value("T1 left at landing 3") == "280" and tab.value("T2 right at landing 3") == "366"
  expect verdict_lines(tab) == ["Fails at landing 3"]
}

// No one entry can make a part of this like the sample's. Landing 3's id has gone to another.
const other_job = Job {
  title: "Mill Street",
  survey: Survey {
    span: 1200,
    landings: [
      Landing { id: 3, name: "9" },
      Landing { ..sample_job.survey.landings[0], name: "3" },
    ],
  },
  lift: Lift { ..sample_job.lift, gauge: 1500, side_room: 45 },
  position: Position { across: 600, back: -100 },
  paper: :a3,
}

// What's saved after these steps, in a tab that showed the sample when the other job was saved.
fn saved_after(tab: BrowserTab, is_heard: Bool, steps: fn()) -> Text? {
  store_job(tab, sample_job)
  tab.store(:unsent, "job", json.encode(other_job), is_heard: is_heard)
  steps()
  tab.stored(:unsent, "job")
}

fn changes_the_newest_job(tab: BrowserTab, steps: fn()) -> Bool {
  expected = saved_after(tab, true, steps)
  expect expected != json.encode(other_job)
  saved_after(tab, false, steps) == expected
}

test "every field saves the same job, whether or not its tab has heard of another's save" {
  set_time_limit(120s)
  tab = open_tab("/")
  for label in field_labels(tab) {
    figure = if label is "Rail height" | "Rail foot" | "Wire to rail tip" { "77" } else { "777" }
    expect changes_the_newest_job(tab, () => enter(tab, label, figure))
  }
}

test "every button saves the same job, whether or not its tab has heard of another's save" {
  set_time_limit(120s)
  tab = open_tab("/")
  for presses in [
    "Center the car", "Add a landing above", "Add a landing below", "Remove landing 3",
    "Has a counterweight", "Job,Start a new shaft,Replace", "Job,Load the sample,Replace",
  ] {
    expect changes_the_newest_job(tab, () => {
      for label in presses.split(',') { tab.click(label) }
    })
  }
}

test "a reading for a landing that another tab has just renamed is refused, and goes" {
  tab = open_tab("/")
  change_elsewhere(tab, `"name":"3"`, `"name":"M"`)
  enter(tab, "T1 left at landing 3", "280")
  expect tab.value("T1 left at landing M") == ""
  expect tab.is_visible("T1 left at landing M is now empty. Another tab has renamed landing 3.")
  expect verdict_lines(tab) == ["Readings missing at landing M"]
  tab.click("Undo")
  expect tab.value("T1 left at landing M") == "306"
}

test "a reading for a landing that another tab has just removed alters no other landing" {
  tab = open_tab("/")
  change_elsewhere(tab, `"name":"3","left":306`, `"name":"M","left":400`)
  enter(tab, "T1 left at landing 3", "280")
  expect tab.is_visible("Landing 3 wasn't changed. Another tab has removed or renamed it.")
  expect tab.value("T1 left at landing M") == "400" and tab.is_disabled("Undo")
}

test "work that another tab has just saved isn't replaced unasked" {
  tab = open_tab("/")
  change_elsewhere(tab, `"left":306`, `"left":280`)
  for label in ["Job", "Start a new shaft", "Cancel"] { tab.click(label) }
  expect tab.value("T1 left at landing 3") == "280"
}

test "a name that another tab has just given to a landing is refused" {
  tab = open_tab("/")
  change_elsewhere(tab, `"name":"3"`, `"name":"M"`)
  enter(tab, "Name of landing 4", "M")
  expect tab.is_visible("The name wasn't changed. There's already a landing named M.")
  tab.reload()
  expect tab.value("T1 left at landing M") == "306"
}

test "a paste keeps what another tab has just saved outside its block" {
  tab = open_tab("/")
  change_elsewhere(tab, `"front_1":268`, `"front_1":260`)
  change_elsewhere(tab, `"name":"1"`, `"name":"M"`)
  tab.paste("T1 left at landing 3", "290\t383\n300")
  tab.reload()
  expect tab.value("T1 left at landing 3") == "290" and tab.value("T1 left at landing 2") == "300"
  expect tab.value("T1 front at landing 3") == "260" and tab.value("T1 left at landing M") == "329"
}

test "a block isn't pasted if another tab has just changed which landings it covers" {
  set_time_limit(120s)
  (from, to) = each<(Text, Text)>(
    (`"name":"3"`, `"name":"M"`),
    (`"name":"2"`, `"name":"M"`),
    ("{json.encode(sample_job.survey.landings[6])},", ""),
  )

  tab = open_tab("/")
  change_elsewhere(tab, from, to)
  before = tab.stored(:unsent, "job")
  tab.paste("T1 left at landing 3", "290\n300")
  expect tab.is_visible("Nothing was pasted. Another tab has changed the landings.")
  expect tab.stored(:unsent, "job") == before and tab.is_disabled("Undo")
}

const unsaved = "Your changes couldn't be saved on this device."

fn dismiss_all(tab: BrowserTab) {
  while tab.is_visible("Dismiss") { tab.press_in("Dismiss", "enter") }
}

test "she's warned of each change that isn't saved, until one is" {
  set_time_limit(120s)
  tab = open_tab("/")
  for key in ["right", "left"] { tab.press_in(css("#plan"), key) }
  tab.set_storage_full(true)
  enter(tab, "Job name", "Sample shaft, second survey")
  expect tab.is_visible(unsaved)
  dismiss_all(tab)
  enter(tab, "T1 left at landing 3", "280")
  expect tab.is_visible(unsaved)
  tab.set_printing(true)
  expect not tab.is_visible(unsaved)
  tab.set_printing(false)

  tab.set_storage_full(false)
  enter(tab, "T1 left at landing 2", "310")
  expect not tab.is_visible(unsaved)
  tab.reload()
  expect tab.value("Job name") == "Sample shaft, second survey"
  expect tab.value("T1 left at landing 3") == "280" and tab.value("T1 left at landing 2") == "310"
}

// One way to make each kind of change. In this order, each alters the job.
type Edit =
  | reading
  | paste
  | name
  | size
  | nudge
  | center
  | paper
  | undo
  | redo
  | add
  | remove
  | new_shaft

fn make(tab: BrowserTab, kind: Edit) {
  match kind {
    :reading => enter(tab, "T1 left at landing 3", "280")
    :paste => tab.paste("T1 left at landing 2", "300\t372")
    :name => enter(tab, "Name of landing G", "Ground")
    :size => enter(tab, "Car depth", "1340")
    :nudge => tab.press_in(css("#plan"), "right")
    :center => tab.click("Center the car")
    :paper => tab.type("Paper", "A3")
    :undo => tab.click("Undo")
    :redo => tab.click("Redo")
    :add => tab.click("Add a landing above")
    :remove => tab.click("Remove landing 4")
    :new_shaft => for label in ["Job", "Start a new shaft", "Replace"] { tab.click(label) }
  }
}

test "after any change, the warning shows just if that change wasn't saved" {
  set_time_limit(240s)
  (period, phase) = each((1, 0), (2, 0), (2, 1))
  (tab, with_room) = (open_tab("/"), open_tab("/", browser: "another"))
  tab.resize(390, 740)
  for i, kind in Edit.all {
    is_full = i % period == phase
    tab.set_storage_full(is_full)
    make(with_room, kind)
    make(tab, kind)
    expect (tab.stored(:unsent, "job") != with_room.stored(:unsent, "job")) == is_full
    expect tab.is_visible(unsaved) == is_full
    if is_full {
      expect 0.0 <= tab.bounding_box(css("[role=alert]")).y < 700.0
    }

    dismiss_all(tab)
  }
}

test "a saved job that can't be read is set aside at the next change, and its warning goes" {
  set_time_limit(120s)
  warning = "The job saved in this browser couldn't be read, so this is the sample."
  tab = open_tab("/")
  tab.store(:unsent, "job", "damaged")
  tab.reload()
  expect tab.is_visible(warning) and verdict_lines(tab) == ["Fits all 9 landings"]
  expect tab.value("Job name") == "Sample shaft" and tab.value("T1 left at landing 3") == "306"
  enter(tab, "T1 left at landing 3", "300")
  expect not tab.is_visible(warning) and tab.stored(:unsent, "job.unread") == "damaged"
  tab.reload()
  expect tab.value("T1 left at landing 3") == "300" and not tab.is_visible(warning)
}
