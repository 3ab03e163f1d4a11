// The first screen: a search box above the units that match.
import extra/term_ui as ui
import ./app { App }
import ./finder { Finder }
import ./fleet { Entry }
import ./screen_parts { highlighted_name, refused_style }

const columns = [
  ui.TableColumn { title: "Station and serial" },
  ui.TableColumn { title: "Rating", width: :fixed(10), align: :right },
  ui.TableColumn { title: "Stages", width: :fixed(7), align: :right },
  ui.TableColumn { title: "Line", width: :fixed(7), align: :right },
]

pub fn show(edit app: App) {
  ui.panel("Find a transformer", height: :fill, padding: (1, 0), () => {
    var typed = copy app.finder.typed
    is_submitted =
      ui.text_input("search", edit typed, placeholder: "Type parts of a station or a serial")
    if typed != app.finder.typed { app.finder.search(typed) }
    if is_submitted { app.open_selected() }
    ui.separator()
    matches(edit app.finder)
    ui.separator()
    status(app.finder)
  })

  ui.label(
    "↑↓ choose   Enter open   Tab rate all matches   Esc clear, or quit",
    style: ui.theme().muted,
  )
  if ui.is_pressed(:escape) {
    if app.finder.typed.is_empty() { ui.quit() } else { app.finder.search("") }
  }
}

fn matches(edit finder: Finder) {
  count = finder.match_count()
  selected = ui.table_list(
    "units",
    columns,
    count,
    finder.selected,
    takes_focus: false,
    (rank, column) => {
      entry = finder.at(rank) else panic("the table draws only ranks below the count")
      if column == 0 { highlighted_name(finder, entry) } else { detail(entry, column) }
    },
  )
  finder.select(selected)
}

fn detail(entry: Entry, column: Size) {
  match (column, entry.reading) {
    (1, :accepted(unit)) => ui.label("{unit.rating_mva} MVA", align: :right)
    (2, :accepted(unit)) => ui.label("{unit.stages.list.size}", align: :right)
    (1, :refused(_)) => ui.label("refused", style: refused_style, align: :right)
    (2, :refused(_)) => ui.label("")
    else => ui.label("{entry.line}", style: ui.theme().muted, align: :right)
  }
}

fn status(finder: Finder) {
  if finder.at(finder.selected) is some(entry) and entry.reading is :refused(reason) {
    return ui.text("Refused: {reason}", style: refused_style)
  }

  units = finder.fleet_size().with_commas()
  refused = if finder.refused_count > 0 {
    ", {finder.refused_count} refused in the file"
  } else {
    ""
  }

  ui.label("{finder.match_count().with_commas()} of {units} match{refused}")
}
