// The first screen: a search box above the units that match.
import unicode
import extra/term_ui as ui
import extra/tui { Style }
import ./app { App }
import ./finder { Finder }
import ./fleet { Entry }

const columns = [
  ui.TableColumn { title: "Station and serial" },
  ui.TableColumn { title: "Rating", width: :fixed(10), align: :right },
  ui.TableColumn { title: "Stages", width: :fixed(7), align: :right },
  ui.TableColumn { title: "Line", width: :fixed(7), align: :right },
]

const refused_style = Style { color: :red }
const matched_style = Style { color: :cyan, bold: true }

pub fn show(edit app: App) {
  ui.panel("Find a transformer", height: :fill, padding: (1, 0), () => {
    var typed = copy app.finder.typed
    is_submitted =
      ui.text_input("search", edit typed, placeholder: "Type parts of a station or a serial")
    if typed != app.finder.typed { app.finder.search(typed) }
    if is_submitted { app.open_selected() }
    ui.separator()
    matches(edit app.finder)
    ui.separator()
    status(app.finder)
  })

  ui.label(
    "↑↓ choose   Enter open   Tab rate all matches   Esc clear, or quit",
    style: ui.theme().muted,
  )
  if ui.is_pressed(:escape) {
    if app.finder.typed.is_empty() { ui.quit() } else { app.finder.search("") }
  }
}

fn matches(edit finder: Finder) {
  count = finder.match_count()
  selected = ui.table_list(
    "units",
    columns,
    count,
    finder.selected,
    takes_focus: false,
    (rank, column) => {
      entry = finder.at(rank) else panic("the table draws only ranks below the count")
      if column == 0 { highlighted_name(finder, entry) } else { detail(entry, column) }
    },
  )
  finder.select(selected)
}

pub fn highlighted_name(finder: Finder, entry: Entry) {
  ranges = finder.matched_offsets(entry).map(start => {
    tui.StyledRange { start, end: start + 1, style: matched_style }
  })

  // A long station name gives way, since only the serial tells a station's units apart.
  name = entry.name()
  (station, rest) = (name[..entry.station.size], name[entry.station.size..])
  ui.with_size(height: :fixed(1), (width, _) => ui.row(() => {
    room = Size(max(width - unicode.display_width(rest), 0))
    ui.styled_text(tui.styled_runs(station, ranges), wraps: false, width: :at_most(room))
    ui.styled_text(tui.styled_runs(rest, ranges, offset: station.size), wraps: false)
  }))
}

fn detail(entry: Entry, column: Size) {
  match (column, entry.reading) {
    (1, :accepted(unit)) => ui.label("{unit.rating_mva} MVA", align: :right)
    (2, :accepted(unit)) => ui.label("{unit.stages.list.size}", align: :right)
    (1, :refused(_)) => ui.label("refused", style: refused_style, align: :right)
    (2, :refused(_)) => ui.label("")
    else => ui.label("{entry.line}", style: ui.theme().muted, align: :right)
  }
}

fn status(finder: Finder) {
  if finder.at(finder.selected) is some(entry) and entry.reading is :refused(reason) {
    return ui.text("Refused: {reason}", style: refused_style)
  }

  units = finder.fleet_size().with_commas()
  refused = if finder.refused_count > 0 {
    ", {finder.refused_count} refused in the file"
  } else {
    ""
  }

  ui.label("{finder.match_count().with_commas()} of {units} match{refused}")
}
