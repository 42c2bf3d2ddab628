import json
import test_tabs { BrowserTab, css }
import ./job { Job, sample_job }
import ./lift { Lift }
import ./survey { Tape }

pub const limit_labels: List<Text> = [
  "Car rail brackets",
  "Landing sills",
  "Counterweight brackets",
]

pub const unlimited_lift = Lift {
  ..sample_job.lift,
  rail_limit: none,
  sill_limit: none,
  weight_limit: none,
}

pub const unlimited_job = Job { ..sample_job, lift: unlimited_lift }

// The four clearances beside the plan: left, right, front and back.
pub fn gaps(tab: BrowserTab) -> List<Text> { tab.texts(css(".readout .numeral")) }
pub fn tightest_landings(tab: BrowserTab) -> List<Text> { tab.texts(css(".readout .where")) }
pub fn longest_reaches(tab: BrowserTab) -> List<Text> { tab.texts(css(".readout .reach")) }
pub fn verdict_lines(tab: BrowserTab) -> List<Text> { tab.texts(css(".position .verdict p")) }

// The page's own notices, and any that Stet shows for it.
pub fn notices(tab: BrowserTab) -> List<Text> { tab.texts(css(":is(.toast, #notices) span")) }

pub fn position(tab: BrowserTab) -> Text {
  "{tab.value("Car center, right of T1")}, {tab.value("Car sill, behind T1")}"
}

pub fn printed(tab: BrowserTab, selector: Str) -> List<Text> {
  tab.set_printing(true)
  texts = tab.texts(css(".printed {selector}"))
  tab.set_printing(false)
  texts
}

pub fn printed_stamps(tab: BrowserTab) -> Text {
  printed(tab, ".stamp text").map(line => "{line} ").join("")
}

pub fn enter(tab: BrowserTab, label: Str, text: Str) {
  tab.type(label, text)
  tab.press("enter")
}

// Every field that she types in, with landing 3's standing for the table's.
pub fn field_labels(tab: BrowserTab) -> List<Text> {
  labels = tab.texts(css("label:has(input:not([type]))"))
    + Tape.all.map(tape => "{tape.label} at landing 3")
    + ["Name of landing 3"]
  expect labels.size >= 25
  labels
}

pub fn empty_limits(tab: BrowserTab) {
  for label in limit_labels { enter(tab, label, "") }
}

// The sample as earlier versions of the page saved it, with these members for T1 to T2.
pub fn earlier_sample(span: Str) -> Text {
  [
    `{"title":"Sample shaft","survey":{`,
    span,
    `,"landings":`,
    json.encode(sample_job.survey.landings),
    `},"lift":{"car_width":1400,"car_depth":1350,"door_width":800,"gauge":1470,`,
    `"rail_setback":700,"rail_height":62,"rail_foot":89,"wire_standoff":25,"has_weight":true,`,
    `"weight_gauge":760,"weight_depth":140,"weight_gap":60,`,
    `"side_room":40,"front_room":90,"back_room":50}`,
    `,"position":{"across":541,"back":-124},"paper":"a4"}`,
  ].join("")
}

// Another tab replaces this text in the saved job, and this tab hasn't yet been told.
pub fn change_elsewhere(tab: BrowserTab, from: Str, to: Str) {
  saved = tab.stored(:unsent, "job") else json.encode(sample_job)
  tab.store(:unsent, "job", saved.replace(from, to), is_heard: false)
}
