// Draws the canyon from the side, with the rim on the left and the river on the right.
import extra/tui { Color, Frame, Style }
import ./canyon { Canyon }
import ./party { Party, letter_of, party_of, stop_letter }
import ./trail { Column, Lane, Ledge, Trail, Way }
import ./walker { Id }

// A spot is a figure and a gap for its rope. A lane is a row for marks, a figure and a floor.
const figure_width = 6
const figure_height = 3
const spot_width = figure_width + 1
const lane_height = figure_height + 2

pub const height = 3 * lane_height + 1

pub fn width(trail: Trail) -> Int { spot_width * Int(trail.length) - 1 }

const rock = Color.numbered(130)
const sand = Color.numbered(173)
const hemp = Color.numbered(230)
const water = Color.numbered(39)

// How light the far wall's rock is, row by row. Having its own background also lets the scene's
// colors work on a light terminal.
const strata: [u8; height] = [14, 16, 15, 12, 13, 10, 11, 9, 9, 10, 8, 9, 7, 6, 7, 5]

fn ink(row: Int, color: Color) -> Style {
  Style { color, background: :rgb(4 * strata[row], 2 * strata[row], 8 + strata[row]) }
}

fn paint(edit frame: Frame, column: Int, row: Int, text: Str, color: Color) {
  frame.put(column, row, text, ink(row, color))
}

fn paint_sign(edit frame: Frame, column: Int, row: Int, text: Str, color: Color) {
  frame.put(column, row, text, Style { ..ink(row, color), reverse: true, bold: true })
}

const rising_slope = "\u{2571}"
const falling_slope = "\u{2572}"

// The walker's letter goes in the middle row, in the column that `letter_at` gives.
table Figure   | rows: [Str; 3]                 | letter_at: Int {
  handler      | ["▗▄█▄▖ ", " ▞█▚  ", " ▐ ▌  "] | 2
  walking_down | ["   ▝▟▄", "▞████▘", " ▌▌▐▐ "] | 2
  walking_up   | ["▄▙▘   ", "▝████▚", " ▌▌▐▐ "] | 3
  grazing_down | ["      ", "▞████▙", " ▌▌▐▐▝"] | 2
  grazing_up   | ["      ", "▟████▚", "▘▌▌▐▐ "] | 3
}

fn floor_row(lane: Lane) -> Int { lane_height * Int(lane) + lane_height - 1 }

fn rope_row(lane: Lane) -> Int { floor_row(lane) - 2 }

fn mark_row(lane: Lane) -> Int { floor_row(lane) - figure_height - 1 }

// Returns the frame's column for the left edge of a spot. The trail is centered in the frame.
fn left_edge(frame: Frame, trail: Trail, column: Int) -> Int {
  (frame.columns - width(trail)) / 2 + spot_width * column
}

pub fn draw(edit frame: Frame, canyon: Canyon, selected: Id) {
  draw_backdrop(edit frame)
  draw_trail(edit frame, canyon)
  for ledge in canyon.trail.ledges { draw_ledge(edit frame, canyon.trail, ledge) }
  for index, walker in canyon.walkers {
    if walker.is_gone { continue }
    draw_walker(edit frame, canyon, Id(index))
    draw_rope(edit frame, canyon, Id(index))
  }

  if canyon.has_handler(selected) { draw_selection(edit frame, canyon, selected) }
}

pub fn draw_banner(edit frame: Frame, text: Str) {
  size = text.char_count() + 6
  left = (frame.columns - size) / 2
  paint(edit frame, left, 0, "▄".repeat(size), hemp)
  paint_sign(edit frame, left, 1, "   {text}   ", hemp)
  paint(edit frame, left, 2, "▀".repeat(size), hemp)
}

fn draw_backdrop(edit frame: Frame) {
  for row in 0..height { paint(edit frame, 0, row, " ".repeat(frame.columns), rock) }
  paint(edit frame, 0, height - 1, "~≈~~ ".repeat(frame.columns.ceil_div(5)), water)
}

fn draw_trail(edit frame: Frame, canyon: Canyon) {
  trail = canyon.trail
  row = floor_row(:main)
  for column in 0..trail.length {
    paint(edit frame, left_edge(frame, trail, column), row, "█".repeat(figure_width), rock)
    if column > 0 {
      paint(edit frame, left_edge(frame, trail, column) - 1, row, "▄", rock)
    }
  }

  paint_sign(edit frame, left_edge(frame, trail, 0), row, "◀ Rim ", sand)
  paint_sign(edit frame, left_edge(frame, trail, trail.length - 1), row, "River▶", sand)
  for index, column in trail.stops {
    (stop, left) = (u8(index), left_edge(frame, trail, column))
    if canyon.is_waiting(stop) {
      paint_sign(edit frame, left, row, "Stop {stop_letter(stop)}", Party.mail.color)
    } else {
      paint_sign(edit frame, left, row, " {stop_letter(stop)} ✓  ", :numbered(71))
    }
  }
}

fn draw_ledge(edit frame: Frame, trail: Trail, ledge: Ledge) {
  row = floor_row(ledge.lane)
  for column in ledge.first..=ledge.last {
    paint(edit frame, left_edge(frame, trail, column), row, "▜████▛", sand)
    if column > ledge.first {
      paint(edit frame, left_edge(frame, trail, column) - 2, row, "█▄█", sand)
    }
  }

  (left, right) = (left_edge(frame, trail, ledge.first), left_edge(frame, trail, ledge.last + 1))
  if ledge.ramps != :downhill_end { draw_ramp(edit frame, ledge.lane, left - 1, :uphill) }
  if ledge.ramps != :uphill_end { draw_ramp(edit frame, ledge.lane, right - 1, :downhill) }
}

// Draws the slope that leads this way from the end of a ledge to the trail.
fn draw_ramp(edit frame: Frame, lane: Lane, start: Int, way: Way) {
  descent = if lane is :wall { 1 } else { -1 }
  slope = if way.offset == descent { falling_slope } else { rising_slope }
  for i in 0..lane_height - 1 {
    paint(edit frame, start + i * way.offset, floor_row(lane) + (i + 1) * descent, slope, sand)
  }
}

// A mule faces its handler, and grazes if it has none.
fn figure_of(canyon: Canyon, id: Id) -> Figure {
  walker = canyon.walkers[id]
  if walker.role is :handler { return :handler }
  if not canyon.has_handler(walker.head) {
    return if walker.role is :pack { :grazing_up } else { :grazing_down }
  }

  if canyon.walkers[walker.head].spot.column < walker.spot.column {
    :walking_up
  } else {
    :walking_down
  }
}

fn draw_walker(edit frame: Frame, canyon: Canyon, id: Id) {
  (spot, figure, color) =
    (canyon.walkers[id].spot, figure_of(canyon, id), party_of(canyon, id).color)
  (left, top) = (left_edge(frame, canyon.trail, spot.column), floor_row(spot.lane) - figure_height)
  for row, text in figure.rows { paint(edit frame, left, top + row, text, color) }
  paint_sign(edit frame, left + figure.letter_at, top + 1, "{letter_of(canyon, id)}", color)
}

// Returns whether a rope joins the trail to the wall in the gap downhill of this column.
fn has_rope_to_wall(canyon: Canyon, column: Column) -> Bool {
  canyon.walkers.any(walker => {
    if walker.is_gone or walker.spot.column != column { return false }
    other = walker.downhill_rope else return false
    (walker.spot.lane is :wall) != (canyon.walkers[other].spot.lane is :wall)
  })
}

// Draws the rope on a walker's downhill side.
fn draw_rope(edit frame: Frame, canyon: Canyon, id: Id) {
  spot = canyon.walkers[id].spot
  other = canyon.walkers[id].downhill_rope else return
  column = left_edge(frame, canyon.trail, spot.column) + figure_width
  var from = rope_row(spot.lane), to = rope_row(canyon.walkers[other].spot.lane)
  if from == to { return paint(edit frame, column, from, "─", hemp) }

  // A rope to the drop meets the trail a row lower, if one to the wall would end in the same cell.
  if max(from, to) == rope_row(:drop) and has_rope_to_wall(canyon, spot.column) {
    if from < to { from += 1 } else { to += 1 }
  }

  for row in min(from, to)..max(from, to) { paint(edit frame, column, row, "│", hemp) }
  paint(edit frame, column, from, if from < to { "╮" } else { "╯" }, hemp)
  paint(edit frame, column, to, if from < to { "╰" } else { "╭" }, hemp)
}

// Points at the handler, and puts over each rope the number that unties it.
fn draw_selection(edit frame: Frame, canyon: Canyon, handler: Id) {
  var ahead = canyon.walkers[handler].spot
  paint(
    edit frame,
    left_edge(frame, canyon.trail, ahead.column) + 2,
    mark_row(ahead.lane),
    "▼",
    hemp,
  )
  for index, mule in canyon.mules_of(handler) {
    spot = canyon.walkers[mule].spot
    column = left_edge(frame, canyon.trail, max(ahead.column, spot.column)) - 1

    // A rope on a ramp has its number at the ledge, where no other rope can be.
    lane = if spot.lane is :main { ahead.lane } else { spot.lane }
    paint(edit frame, column, rope_row(lane) - 1, "{index + 1}", hemp)
    ahead = spot
  }
}
