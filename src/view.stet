// What the screen shows, and what each key does.
import extra/term_ui as ui
import extra/tui { Key, Run, Style }
import ./app { App }
import ./canyon { Command, Move }
import ./game { Game }
import ./party { party_of }
import ./scene
import ./solver
import ./wording

table Arrow | key: Key | symbol: Str | command: Command {
  left      | :left    | "←"         | :walk(:uphill)
  right     | :right   | "→"         | :walk(:downhill)
  up        | :up      | "↑"         | :turn(:wall)
  down      | :down    | "↓"         | :turn(:drop)
}

const min_columns = 80
const min_rows = 22

const bold = Style { bold: true }

// Scouting goes on as fast as it can, and keys are read between its tries.
const scouting_period = 1ms

// This runs again after every key or timer, so change the state only inside a handler.
pub fn show(edit app: App) {
  ui.with_size((columns, rows) => {
    if columns >= min_columns and rows >= min_rows { return show_app(edit app) }
    ui.text(
      "The canyon needs a window of {min_columns} by {min_rows}. Enlarge it, or press q to quit."
    )
    if ui.is_pressed(:char('q')) { ui.quit() }
  })
}

fn show_app(edit app: App) {
  // No key is read until this returns, so it never runs more than one search, or a long one.
  claim solver.solve.calls.size <= 1
  claim before solver.solve(_, max_positions) { max_positions <= 400_000 }

  ui.row(() => {
    ui.label("Mules on the Narrow Trail", style: bold)
    ui.spacer()
    ui.label("Level {app.level.number()}: {app.level.title} · Trail {app.number}")
  })

  if edit app.game is some(game) {
    ui.intercept_keys(_ => {
      game.recall_dead_end()
      false
    })

    show_game(game)
    if not game.canyon.is_clear() { move_keys(edit game) }
    if ui.is_pressed(:char('u'), help: "undo") or ui.is_pressed(:backspace) { game.undo() }
    if ui.is_pressed(:char('r'), help: "restart") { game.restart() }
  } else {
    ui.label("Scouting a trail…")
    ui.spacer()
    if ui.every("scout", scouting_period) { app.scout_on() }
  }

  trail_keys(edit app)
  app.update_logbook()
  if ui.is_pressed(:char('?'), help: "rules") { app.is_showing_rules = true }
  if ui.is_pressed(:char('q'), help: "quit") { ui.quit() }
  ui.key_help()
  if app.is_showing_rules { show_rules(edit app) }
}

fn show_rules(edit app: App) {
  ui.dialog("rules", "Rules of the trail (Esc closes)", width: :fixed(min_columns), () => {
    ui.text(wording.rules())
    for key in [Key.escape, :enter, :char(' '), :char('?'), :char('q')] {
      if ui.is_pressed(key) { app.is_showing_rules = false }
    }
  })
}

fn show_game(game: Game) {
  score = game.score
  ui.row(() => {
    ui.label("Steps {score.steps} · Knots {score.knots} · Score {score.points()}")
    ui.spacer()
    if game.bests.overall is some(best) { ui.label("Best {best.points()} · ") }
    ui.label("Par {game.puzzle.par.points()}")
  })

  ui.canvas(height: :fixed(scene.height), (edit frame) => {
    scene.draw(edit frame, game.canyon, game.selected)
    if game.canyon.is_clear() { scene.draw_banner(edit frame, wording.banner(game)) }
  })

  ui.spacer()
  ui.text(wording.status(game), style: status_style(game))
  if not game.canyon.is_clear() { ui.styled_text(choices(game)) }
  ui.spacer()
}

fn status_style(game: Game) -> Style {
  if game.notice() is :refused(_) | :stuck | :too_tangled { return Style { color: :red } }
  if game.notice() is :delivered(_) | :went_home(_) { return Style { color: :green, bold: true } }
  Style {}
}

// Lists what the selected handler can do from here, with the key for each.
fn choices(game: Game) -> List<Run> {
  (canyon, handler) = (game.canyon, game.selected)
  var keys = Arrow.all.map(arrow => ("{arrow.symbol}", arrow.command))
  for rope in 1..=canyon.mules_of(handler).size { keys.push(("{rope}", :untie(u8(rope)))) }

  var runs: List<Run> = [Run { text: "{party_of(canyon, handler).handler}:", style: bold }]
  for (key, command) in keys {
    action = canyon.action_for(Move { handler, command }) catch _ { continue }
    runs.push(Run { text: "  {key} ", style: bold })
    runs.push(Run { text: wording.action_label(canyon, handler, action) })
  }

  runs
}

fn move_keys(edit game: Game) {
  if ui.is_pressed(:tab, help: "switch") or ui.is_pressed(:char(' ')) { game.select_next() }
  if ui.is_pressed(:char('h'), help: "hint") { return game.hint() }
  if pressed_command() is some(command) { game.command(command) }
}

fn pressed_command() -> Command? {
  for arrow in Arrow.all {
    if ui.is_pressed(arrow.key) { return arrow.command }
  }

  for rope in u8(1)..=9 {
    if ui.is_pressed(:char(Char('0' + rope))) { return :untie(rope) }
  }

  none
}

fn trail_keys(edit app: App) {
  if app.game is some(game) and game.canyon.is_clear() and ui.is_pressed(:enter, help: "onward") {
    app.move_on()
  }

  if ui.is_pressed(:char('n'), help: "new") { app.next_trail() }
  if ui.is_pressed(:char('p'), help: "back") { app.go_back() }
  if ui.is_pressed(:char('+'), help: "harder") or ui.is_pressed(:char('=')) { app.change_level(1) }
  if ui.is_pressed(:char('-')) { app.change_level(-1) }
}
