// The logbook's page: its totals, and a row for each trail.
import extra/term_ui as ui
import extra/tui { Style }
import ./app { App }
import ./entry { Entry }
import ./logbook { TrailId }
import ./wording

table Heading | title: Str     | width: Size {
  level       | "Level"        | 6
  number      | "Trail"        | 11
  par         | "Par"          | 5
  best        | "Best"         | 12
  unaided     | "Best unaided" | 14
  hints       | "Hints"        | 7
  progress    | ""             | 9
}

// `row` is the one that's selected.
pub fn show(edit app: App, row: Size) {
  ui.label(wording.totals(app.logbook.value), style: Style { bold: true })
  trails = app.logbook.trails()
  if trails.is_empty() {
    ui.label("No trails yet.")
    ui.spacer()
  } else {
    columns = Heading.all.map(heading => ui.TableColumn {
      title: heading.title,
      width: :fixed(heading.width),
    })

    selected = ui.table_list("logbook", columns, trails.size, row, (at, column) => {
      ui.label(cell(trails[at], app.logbook.entries[trails[at]], Heading.all[column]))
    })

    app.logbook_row = selected
    if ui.is_pressed(:enter) { app.choose_from_logbook(trails[selected]) }
  }

  if ui.is_pressed(:escape) or ui.is_pressed(:char('l')) or ui.is_pressed(:enter) {
    app.logbook_row = none
  }
}

fn cell(trail: TrailId, entry: Entry, heading: Heading) -> Text {
  match heading {
    :level => "{trail.level.number()}"
    :number => "{trail.number}"
    :par => "{entry.par.points()}"
    :best => wording.best(entry.bests.overall, entry.par)
    :unaided => wording.best(entry.bests.unaided, entry.par)
    :hints => "{entry.hints}"
    :progress => if entry.is_under_way() { "under way" } else { "" }
  }
}
