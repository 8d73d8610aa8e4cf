// Which page is open. A prompt is part of the logbook's page, so it can't outlast that.
import ./logbook { TrailId }

pub type Page =
  | trail
  | rules                                // These are drawn over the trail.
  | logbook(row: Size, prompt: Prompt?)  // `row` is the one that's selected.

// What the logbook says in place of its line of keys, until the next key.
pub type Prompt = strike_off(TrailId) | cleared_trail_stays

pub fn Page.prompt(self) -> Prompt? {
  if self is :logbook(_, prompt) { prompt } else { none }
}

// The mouse mustn't move the selection off the row that a question names.
pub fn Page.select_row(edit self, selected: Size) {
  if edit self is :logbook(row, prompt) and prompt is not :strike_off(_) { row = selected }
}
