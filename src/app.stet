// The program's state, which knows nothing about the screen.
import ./finder { Finder }
import ./fleet { Entry }
import ./outage { Outages }
import ./proposal { Proposal }
import ./ratings { Ratings }
import ./study { Refusal, Study }

// `proposal` is what the next unit to be opened starts with. An open unit covers the table, and its
// outage is copied to `outages` when it's closed.
pub type App {
  pub finder: Finder,
  pub ratings: Ratings? = none,
  pub open: OpenUnit? = none,
  proposal: Proposal = Proposal {},
  outages: Outages = Outages(),
}

pub type OpenUnit {
  line: Size,
  pub readonly station: Text,
  pub readonly serial: Text,
  pub readonly study: Study,
  pub readonly selected: Size = 0,        // a position in the study's settings
  pub readonly refusal: Refusal? = none,  // why the last change wasn't made
}

fn OpenUnit.new(entry: Entry, take study: Study) -> OpenUnit {
  OpenUnit { line: entry.line, station: entry.station, serial: entry.serial, study }
}

pub fn App.new(take entries: List<Entry>) -> App { App { finder: Finder.new(entries) } }

// Does nothing if there's no match, or its row was refused. The search screen says which.
pub fn App.open_selected(edit self) {
  // The name that's shown and the unit that's studied are both the selected row's.
  claim if @finder.at(@finder.selected) is some(entry) and entry.reading is :accepted(unit) {
    @open is some(opened)
      and opened.station == entry.station
      and opened.serial == entry.serial
      and identical(opened.study.unit, unit)
      and identical(opened.study.filed, unit)
      and opened.study.proposal == old @proposal
      and opened.line == entry.line
      and opened.study.outage == @outages.at(entry.line)
  } else {
    identical(@open, old @open)
  }

  claim identical(@finder, old @finder) and identical(@outages, old @outages)

  if @finder.at(@finder.selected) is some(entry) and entry.reading is :accepted(unit) {
    @open = OpenUnit(entry, Study(unit, @proposal, @outages.at(entry.line)))
  }
}

// Starts a table of the matches, unless there are none.
pub fn App.rate_matches(edit self) {
  claim if @finder.match_count() > 0 {
    @ratings is some(started)
      and identical(started.finder, @finder)
      and started.conditions == @proposal.conditions
      and started.outages == @outages
  } else {
    identical(@ratings, old @ratings)
  }

  if @finder.match_count() > 0 { @ratings = Ratings(@finder, @proposal.conditions, @outages) }
}

// Opens the table's selected unit at its most load. Does nothing if it was refused, or isn't listed
// yet.
pub fn App.open_rated(edit self) {
  // The unit has the stages out that its own row had.
  claim identical(@open, old @open)
    or (@open is some(opened) and opened.study.outage == @outages.at(opened.line))
  claim identical(@outages, old @outages)

  ratings = @ratings else return
  if ratings.selected >= ratings.row_count() { return }
  row = ratings.at(ratings.selected)
  :accepted(unit) = row.entry.reading else return
  proposal = ratings.conditions.at(row.rated?.most.percent else 100)
  @open = OpenUnit(row.entry, Study(unit, proposal, @outages.at(row.entry.line)))
}

pub fn App.close(edit self) {
  // The proposal carries over, and the fleet keeps nothing of the moved switching points.
  claim if old @open is some(closed) { @proposal == closed.study.proposal }
  claim @open is none and identical(@finder, old @finder)

  // The stages that are out are kept for that row, and every other row keeps its own.
  claim every line: Size {
    @outages.at(line)
      == if old @open is some(closed) and closed.line == line {
        closed.study.outage
      } else {
        (old @outages).at(line)
      }
  }

  // The table that this uncovers is never for an earlier proposal, or earlier outages.
  claim if @ratings is some(shown) {
    shown.conditions == @proposal.conditions and shown.outages == @outages
  }

  if @open.take() is some(closed) {
    @proposal = closed.study.proposal
    @outages.set(closed.line, closed.study.outage)
  }

  if edit @ratings is some(ratings) { ratings.rework(@proposal.conditions, @outages) }
}

pub fn OpenUnit.select(edit self, position: Size) {
  if position != @selected { @refusal = none }
  @selected = position
}

pub fn OpenUnit.adjust_selected(edit self, change: i8) {
  @refusal = none
  @study.adjust(@study.settings()[@selected], change) catch refusal { @refusal = refusal }
}

// Does nothing unless a stage is selected.
pub fn OpenUnit.toggle_selected(edit self) {
  :switching_load(index) = @study.settings()[@selected] else return
  @refusal = none
  @study.toggle_service(index) catch refusal { @refusal = refusal }
}
