// What the screen shows, and what each key does.
import extra/term_ui as ui
import extra/tui { Key, Run, Style }
import ./app { App }
import ./attempt { Attempt }
import ./canyon { Command, Move }
import ./game { Game }
import ./logbook_view
import ./logfile { Trouble }
import ./party { party_of }
import ./scene
import ./solver
import ./tour { Tour }
import ./wording

table Arrow | key: Key | symbol: Str | command: Command {
  left      | :left    | "←"         | :walk(:uphill)
  right     | :right   | "→"         | :walk(:downhill)
  up        | :up      | "↑"         | :turn(:wall)
  down      | :down    | "↓"         | :turn(:drop)
}

const min_columns = 80
const min_rows = 22

// A trail's screen has the picture, two rows above it, up to three of words and the line of keys.
const rows_around_picture = 6

const bold = Style { bold: true }
const dim = Style { dim: true }

// Scouting goes on as fast as it can, and keys are read between its tries.
const scouting_period = 1ms

// This runs again after every key or timer, so change the state only inside a handler.
pub fn show(edit app: App, trouble: Trouble? = none) {
  ui.with_size((columns, rows) => {
    if columns >= min_columns and rows >= min_rows {
      show_app(edit app, columns, if trouble is none { rows } else { rows - 1 })
    } else {
      ui.text(
        "The canyon needs a window of {min_columns} by {min_rows}. Enlarge it, or press q to quit."
      )
      if ui.is_pressed(:char('q')) { ui.quit() }
    }

    // The last row is the only one that the rules never cover.
    if trouble is some(cause) {
      ui.text(cause.notice, style: Style { color: :yellow, bold: true })
    }
  })

  app.update_logbook()
}

fn show_app(edit app: App, columns: Int, rows: Int) {
  // No key is read until this returns, so it never runs more than one search, or a long one.
  claim solver.solve.calls.size <= 1
  claim before solver.solve(_, max_positions) { max_positions <= 400_000 }

  here = app.tour.here
  ui.row(() => {
    ui.label("Mules on the Narrow Trail", style: bold)
    ui.spacer()
    ui.label("Level {here.level.number()}: {here.level.title} · Trail {here.number}")
  })

  if app.page is :logbook(row, _) {
    logbook_view.show(edit app, row)
    keep_scouting(edit app)
  } else {
    show_trail(edit app, rows)
  }

  if ui.is_pressed(:char('q')) { ui.quit() }
  if app.page.prompt() is some(prompt) {
    ui.label(wording.prompt(prompt), style: bold)
  } else {
    show_key_line(app, columns)
  }

  if app.page is :rules { show_rules(edit app) }
}

fn keep_scouting(edit app: App) {
  if app.tour.game() is none and ui.every("scout", scouting_period) { app.scout_on() }
}

fn show_trail(edit app: App, rows: Int) {
  if edit app.tour.game() is some(game) {
    // A refusal hides a dead end's warning until the next key, even one that does nothing or leaves
    // the trail. So this sees every key first, and passes it on.
    ui.intercept_keys(_ => {
      game.recall_dead_end()
      false
    })

    show_game(game, rows)
    if not game.is_clear() { move_keys(edit game) }
    if ui.is_pressed(:char('u')) or ui.is_pressed(:backspace) { game.undo() }
    if ui.is_pressed(:char('r')) { game.restart() }
  } else {
    ui.label("Scouting a trail…")
    ui.spacer()
    keep_scouting(edit app)
  }

  trail_keys(edit app.tour)
  if ui.is_pressed(:char('l')) { app.open_logbook() }
  if ui.is_pressed(:char('?')) { app.page = :rules }
}

// `ui.key_help` would be too wide for the smallest window. This closes up its gaps to fit.
fn show_key_line(app: App, columns: Int) {
  keys = keys_to_list(app)
  roomy = keys.map(((key, help)) => "{key} {help}").join("  ").char_count()
  gap = if roomy <= columns { "  " } else { " " }
  var runs = List<Run>()
  for (key, help) in keys {
    if not runs.is_empty() { runs.push(Run { text: gap }) }
    runs.push(Run { text: key, style: bold })
    runs.push(Run { text: " {help}", style: dim })
  }

  ui.styled_text(runs, wraps: false)
}

fn keys_to_list(app: App) -> List<(Str, Str)> {
  var keys = List<(Str, Str)>()
  if app.page is :rules { return keys }
  if app.page is :logbook(_, _) {
    if not app.logbook.entries.is_empty() {
      keys.extend([("↑ ↓ pgup pgdn", "select"), ("enter", "go there"), ("x", "strike off")])
    }

    return keys + [("esc l", "close"), ("q", "quit")]
  }

  if app.tour.game() is some(game) {
    if not game.is_clear() { keys.extend([("tab", "switch"), ("h", "hint")]) }
    keys.extend([("u", "undo"), ("r", "restart")])
    if game.is_clear() { keys.push(("enter", "onward")) }
  }

  keys
    + [("n", "new"), ("p", "back"), ("+ -", "level"), ("l", "log"), ("?", "rules"), ("q", "quit")]
}

fn show_rules(edit app: App) {
  ui.dialog("rules", "Rules of the trail (Esc closes)", width: :fixed(min_columns), () => {
    ui.text(wording.rules())
    for key in [Key.escape, :enter, :char(' '), :char('?'), :char('q')] {
      if ui.is_pressed(key) { app.page = :trail }
    }
  })
}

fn show_game(game: Game, rows: Int) {
  attempt = game.attempt
  score = attempt.score
  ui.row(() => {
    ui.label("Steps {score.steps} · Knots {score.knots} · Score {score.points()}")
    ui.spacer()
    if game.bests.overall is some(best) { ui.label("Best {best.points()} · ") }
    ui.label("Par {attempt.puzzle.par.points()}")
  })

  // If a notice leaves too little room, the picture loses its last row, which is only the river.
  ui.canvas(height: :fixed(min(scene.height, rows - rows_around_picture)), (edit frame) => {
    scene.draw(edit frame, attempt.canyon, attempt.selected)
    if game.is_clear() { scene.draw_banner(edit frame, wording.banner(attempt)) }
  })

  ui.spacer()
  ui.text(wording.status(game), style: status_style(attempt))
  if not game.is_clear() { ui.styled_text(choices(attempt)) }
  ui.spacer()
}

fn status_style(attempt: Attempt) -> Style {
  if attempt.notice() is :refused(_) | :stuck | :too_tangled { return Style { color: :red } }
  if attempt.notice() is :delivered(_) | :went_home(_) {
    return Style { color: :green, bold: true }
  }

  Style {}
}

// Lists what the selected handler can do from here, with the key for each.
fn choices(attempt: Attempt) -> List<Run> {
  (canyon, handler) = (attempt.canyon, attempt.selected)
  var keys = Arrow.all.map(arrow => ("{arrow.symbol}", arrow.command))
  for rope in 1..=canyon.mules_of(handler).size { keys.push(("{rope}", :untie(u8(rope)))) }

  var runs: List<Run> = [Run { text: "{party_of(canyon, handler).handler}:", style: bold }]
  for (key, command) in keys {
    action = canyon.action_for(Move { handler, command }) catch _ { continue }
    runs.push(Run { text: "  {key} ", style: bold })
    runs.push(Run { text: wording.action_label(canyon, handler, action) })
  }

  runs
}

fn move_keys(edit game: Game) {
  if ui.is_pressed(:tab) or ui.is_pressed(:char(' ')) { game.select_next() }
  if ui.is_pressed(:char('h')) { return game.hint() }
  if pressed_command() is some(command) { game.command(command) }
}

fn pressed_command() -> Command? {
  for arrow in Arrow.all {
    if ui.is_pressed(arrow.key) { return arrow.command }
  }

  for rope in u8(1)..=9 {
    if ui.is_pressed(:char(Char('0' + rope))) { return :untie(rope) }
  }

  none
}

fn trail_keys(edit tour: Tour) {
  if tour.game() is some(game) and game.is_clear() and ui.is_pressed(:enter) { tour.move_on() }

  if ui.is_pressed(:char('n')) { tour.next_trail() }
  if ui.is_pressed(:char('p')) { tour.go_back() }
  if ui.is_pressed(:char('+')) or ui.is_pressed(:char('=')) { tour.change_level(1) }
  if ui.is_pressed(:char('-')) { tour.change_level(-1) }
}
