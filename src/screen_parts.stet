// The styles, and the pieces that more than one screen shows.
import unicode
import extra/term_ui as ui
import extra/tui { Run, Style }
import ./finder { Finder }
import ./fleet { Entry }
import ./most_load { Rated }

pub const bold = Style { bold: true }
pub const warning = Style { color: :yellow }
pub const alarm = Style { color: :red, bold: true }
pub const refused_style = Style { color: :red }
const matched_style = Style { color: :cyan, bold: true }

// It's short so that it can share a row with the figures.
pub const mark_explanation = "* a stage is off, may run hotter"

// What stands beside a most load. It's empty unless the file's stages give a lower one.
pub fn beside_most_load(rated: Rated?) -> Run {
  lower = rated?.lower_as_filed
  Run { text: lower.map(filed => " (file's {filed.percent_text()})") else "", style: warning }
}

pub fn highlighted_name(finder: Finder, entry: Entry) {
  ranges = finder.matched_offsets(entry).map(start => {
    tui.StyledRange { start, end: start + 1, style: matched_style }
  })

  // A long station name gives way, since only the serial tells a station's units apart.
  name = entry.name()
  (station, rest) = (name[..entry.station.size], name[entry.station.size..])
  ui.with_size(height: :fixed(1), (width, _) => ui.row(() => {
    room = Size(max(width - unicode.display_width(rest), 0))
    ui.styled_text(tui.styled_runs(station, ranges), wraps: false, width: :at_most(room))
    ui.styled_text(tui.styled_runs(rest, ranges, offset: station.size), wraps: false)
  }))
}
