// Helpers that find the page's figures by their labels, as a reader does.
import test_tabs { BrowserTab, css }
import ./rules/plan { Timing }

fn place_of(label: Str, labels: [Text]) -> Int {
  labels.find_where(it => it.starts_with(label)) else panic("nothing is labeled {label}")
}

fn beside(tab: BrowserTab, label: Str, labels: Str, figures: Str) -> Text {
  tab.texts(css(figures))[place_of(label, tab.texts(css(labels)))]
}

pub fn liquid(tab: BrowserTab, label: Str) -> Text {
  beside(tab, label, ".liquid dt", ".liquid dd")
}

pub fn tank(tab: BrowserTab) -> Text { liquid(tab, "Left in the tank") }

pub fn covered_area(tab: BrowserTab, label: Str) -> Text {
  beside(tab, label, ".coverage dt", ".coverage dd:not(.percent)")
}

pub fn covered_share(tab: BrowserTab, label: Str) -> Text {
  beside(tab, label, ".coverage dt", ".coverage .percent")
}

// The share of the field that a card says is on target.
pub fn score(tab: BrowserTab, card: Timing) -> Text {
  beside(tab, card.label, ".timing-name", ".score")
}

// What a card says of the buffers.
pub fn verdict(tab: BrowserTab, card: Timing) -> Text {
  beside(tab, card.label, ".timing-name", ".verdict")
}

pub fn track_reading(tab: BrowserTab, track: Str) -> Text {
  beside(tab, track, ".name", ".name small")
}

pub fn trial_reading(tab: BrowserTab, slider: Str) -> Text {
  beside(tab, slider, ".trial label > span", ".trial label > strong")
}

pub fn trial_limits(tab: BrowserTab, slider: Str) -> Text {
  beside(tab, slider, ".trial label > span", ".trial label > small")
}

// A column of the list of switches, which has to be open.
pub fn column(tab: BrowserTab, heading: Str) -> List<Text> {
  headings = tab.texts(css("thead th"))
  tab.texts(css("tbody td")).chunks(headings.size).map(row => row[place_of(heading, headings)])
}
