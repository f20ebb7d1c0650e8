// Reads back what a tab shows now. To see what was changed elsewhere, pass it `reloaded(tab)`.
import test_tabs { BrowserTab, css }

pub fn reloaded(tab: BrowserTab) -> BrowserTab {
  tab.reload()
  tab
}

// ## The chart

// Reads how many callouts there are and are confirmed, and how many had no crew and are certain.
pub fn counts_in(tab: BrowserTab) -> List<Text> { tab.texts(css(".stats > :nth-child(odd) dd")) }

// Reads "Most often waiting for", as its causes and then their count.
pub fn most_often_in(tab: BrowserTab) -> List<Text> { tab.texts(css(".causes > *")) }

// ## A callout's page

// Reads the verdict, the status and its reason, and then any best case and certainty.
pub fn result_in(tab: BrowserTab) -> List<Text> {
  tab.texts(css(".verdict h2, .outlook p:first-child > span, .outlook strong"))
}

// Reads each heading of the roll call with its names.
pub fn roll_in(tab: BrowserTab) -> List<Text> { tab.texts(css(".roll-call > div")) }

pub const minutes_field = "Minutes from the alarm to the station"

pub const none_awaited = "Nobody on the attendance list is awaited."

pub const three_at_best = "Best case: a full crew in 3 minutes."

pub const certain = "It had no crew, for certain."

pub const has_changed =
  "The list or the callout has changed since you opened it. Close the list and open it again."

// ## Whom to ask

// Reads each person with their number of callouts.
pub fn asked_in(tab: BrowserTab) -> List<Text> { tab.texts(css(".asking hgroup")) }
