// The logbook's page: its totals, and a row for each trail.
import extra/term_ui as ui
import extra/tui { Event, Style }
import ./app { App }
import ./entry { Entry }
import ./logbook { Logbook, TrailId }
import ./wording

table Heading | title: Str     | width: Size {
  level       | "Level"        | 6
  number      | "Trail"        | 11
  par         | "Par"          | 5
  best        | "Best"         | 12
  unaided     | "Best unaided" | 14
  hints       | "Hints"        | 7
  progress    | ""             | 9
}

// `row` is the one that's selected.
pub fn show(edit app: App, row: Size) {
  ui.intercept_keys(event => answer_prompt(edit app, event))
  ui.label(wording.totals(app.logbook.value), style: Style { bold: true })
  trails = app.logbook.trails()
  selected = show_table(app.logbook.value, trails, row)
  app.page.select_row(selected)
  trail = trails.get(selected)
  if trail is some(named) and ui.is_pressed(:char('x')) { app.ask_to_strike_off(named) }
  is_chosen = ui.is_pressed(:enter)
  if is_chosen and trail is some(chosen) { app.tour.choose(chosen) }
  if is_chosen or ui.is_pressed(:escape) or ui.is_pressed(:char('l')) { app.page = :trail }
}

// Returns the row that's selected now.
fn show_table(logbook: Logbook, trails: [TrailId], row: Size) -> Size {
  if trails.is_empty() {
    ui.label("No trails yet.")
    ui.spacer()
    return row
  }

  columns = Heading.all.map(heading => ui.TableColumn {
    title: heading.title,
    width: :fixed(heading.width),
  })

  ui.table_list("logbook", columns, trails.size, row, (at, column) => {
    ui.label(cell(trails[at], logbook.entries[trails[at]], Heading.all[column]))
  })
}

// Any key takes a prompt away. Returns whether the key was used up as the answer to a question.
fn answer_prompt(edit app: App, event: Event) -> Bool {
  // Only y changes any trail, and then only the one that the question named.
  claim if (old app.page).prompt() is :strike_off(named) and event is :key(:char('y'), :plain) {
    app.differs_only_on(named, old app)
  } else {
    app.keeps_every_game(old app)
  }

  claim app.page.prompt() is none

  is_question = app.page.prompt() is :strike_off(_)
  app.answer(is_yes: event is :key(:char('y'), :plain))
  is_question and event is not :key(:char('c'), :ctrl)
}

fn cell(trail: TrailId, entry: Entry, heading: Heading) -> Text {
  match heading {
    :level => "{trail.level.number()}"
    :number => "{trail.number}"
    :par => "{entry.par.points()}"
    :best => wording.best(entry.bests.overall, entry.par)
    :unaided => wording.best(entry.bests.unaided, entry.par)
    :hints => "{entry.hints}"
    :progress => if entry.is_under_way() { "under way" } else { "" }
  }
}
