// Set-up and read-backs that several files' tests share.
import json
import test_tabs { BrowserTab, css, open_tab }
import ./job { Job, sample_job }
import ./lift { Layout, Lift }
import ./survey { Landing, Survey, Tape }

pub const limit_labels: List<Text> = [
  "Car rail brackets",
  "Landing sills",
  "Counterweight brackets",
]

pub const unlimited_lift = Lift {
  ..sample_job.lift,
  rail_limit: none,
  sill_limit: none,
  weight_limit: none,
}

pub const unlimited_job = Job { ..sample_job, lift: unlimited_lift }

pub const sample_layout = Layout { lift: sample_job.lift, position: sample_job.position }

// On A4 the sample prints a key, one sheet of schedule, and strips of 4, 7, 4 and 7 sheets.
pub const sample_sheet_count = 24

// Landings that are numbered down to 1, and all have the same readings.
pub fn tall_shaft(count: Size, like: Landing = sample_job.survey.landings[0]) -> List<Landing> {
  List.filled_by(count, i => Landing { ..like, id: u32(i), name: "{count - i}" })
}

pub fn with_widest_names(landings: [Landing]) -> List<Landing> {
  landings.map(it => Landing { ..it, name: it.name.pad_start(16, fill: 'W') })
}

// The tab hears of this as another tab's save, so it's left with nothing to undo.
pub fn store_job(tab: BrowserTab, job: Job) { tab.store(:unsent, "job", json.encode(job)) }

pub fn saved_job(tab: BrowserTab) -> Job? { Job.from_file(try tab.stored(:unsent, "job")) }

// Opens the page on a job, with these landings in place of its own.
pub fn open_with(landings: List<Landing>, job: Job = sample_job) -> BrowserTab {
  tab = open_tab("/")
  store_job(tab, Job { ..job, survey: Survey { ..job.survey, landings } })
  tab
}

// The four clearances beside the plan: left, right, front and back.
pub fn gaps(tab: BrowserTab) -> List<Text> { tab.texts(css(".readout .numeral")) }
pub fn tightest_landings(tab: BrowserTab) -> List<Text> { tab.texts(css(".readout .where")) }
pub fn longest_reaches(tab: BrowserTab) -> List<Text> { tab.texts(css(".readout .reach")) }
pub fn verdict_lines(tab: BrowserTab) -> List<Text> { tab.texts(css(".position .verdict p")) }

// The page's own notices, newest first, and any that Stet shows for it.
pub fn notices(tab: BrowserTab) -> List<Text> { tab.texts(css(":is(.toast, #notices) span")) }

pub fn position(tab: BrowserTab) -> Text {
  "{tab.value("Car center, right of T1")}, {tab.value("Car sill, behind T1")}"
}

pub fn printed(tab: BrowserTab, selector: Str) -> List<Text> {
  tab.set_printing(true)
  texts = tab.texts(css(".printed {selector}"))
  tab.set_printing(false)
  texts
}

pub fn printed_stamps(tab: BrowserTab) -> Text {
  printed(tab, ".stamp text").map(line => "{line} ").join("")
}

// What `printed_stamps` gives if each of the sample's sheets has these warnings.
pub fn on_every_sheet(warnings: Str) -> Text { "{warnings} Do not cut ".repeat(sample_sheet_count) }

pub fn enter(tab: BrowserTab, label: Str, text: Str) {
  tab.type(label, text)
  tab.press("enter")
}

// The ways in which she can leave the page.
pub type Exit = reload | close | hide

pub fn leave(tab: BrowserTab, exit: Exit) {
  match exit {
    :reload => tab.reload()
    :close => tab.close()
    :hide => tab.hide()
  }
}

pub const plan = css("#plan")

// Presses on the plan and moves the pointer by these many of its millimeters, without letting go.
pub fn pull(tab: BrowserTab, right: F64, back: F64) {
  tab.point_at(plan, 200.0, 200.0)
  tab.pointer_down()
  pull_on(tab, right / 2.0, 0.0)
  pull_on(tab, right, back)
}

// Carries on with a pull, until it's this far from where it began.
pub fn pull_on(tab: BrowserTab, right: F64, back: F64) {
  tab.point_at(plan, 200.0 + right, 200.0 - back)
}

// Every field that she types in, with landing 3's standing for the table's.
pub fn field_labels(tab: BrowserTab) -> List<Text> {
  labels = tab.texts(css("label:has(input:not([type]))"))
    + Tape.all.map(tape => "{tape.label} at landing 3")
    + ["Name of landing 3"]
  expect labels.size >= 25
  labels
}

pub fn empty_limits(tab: BrowserTab) {
  for label in limit_labels { enter(tab, label, "") }
}

// The sample as earlier versions of the page saved it, with these members for T1 to T2.
pub fn earlier_sample(span: Str) -> Text {
  [
    `{"title":"Sample shaft","survey":{`,
    span,
    `,"landings":`,
    json.encode(sample_job.survey.landings),
    `},"lift":{"car_width":1400,"car_depth":1350,"door_width":800,"gauge":1470,`,
    `"rail_setback":700,"rail_height":62,"rail_foot":89,"wire_standoff":25,"has_weight":true,`,
    `"weight_gauge":760,"weight_depth":140,"weight_gap":60,`,
    `"side_room":40,"front_room":90,"back_room":50}`,
    `,"position":{"across":541,"back":-124},"paper":"a4"}`,
  ].join("")
}

// Another tab replaces this text in the saved job, and this tab hasn't yet been told.
pub fn change_elsewhere(tab: BrowserTab, from: Str, to: Str) {
  saved = tab.stored(:unsent, "job") else json.encode(sample_job)
  tab.store(:unsent, "job", saved.replace(from, to), is_heard: false)
}
