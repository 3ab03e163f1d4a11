// The most load of every unit that a search matched, worked out a unit at a time.
import ./finder { Finder }
import ./fleet { Entry }
import ./most_load { MostLoad, Rated }
import ./outage { Outage, Outages }
import ./proposal { Conditions }

// A rank is a position among the finder's matches. The lists are frozen because the whole state is
// copied for each key.
pub type Ratings {
  pub readonly finder: Finder,
  pub readonly conditions: Conditions,
  pub readonly outages: Outages,
  loads: Frozen<List<Rated?>>,  // by rank, for those that are done
  order: Frozen<List<Size>>,    // the ranks as they're listed, or empty until all are done
  pub readonly selected: Size = 0,
  rank_to_select: Size? = none,
  pub last_save: Save? = none,
}
  // Each load is its own unit's, under these conditions and with its own stages out.
  claim @loads.size <= @finder.match_count()
  claim every rank, rated in @loads.value {
    rated == rate(entry_at(@finder, rank), @conditions, @outages)
  }

  // A finished table lists each match exactly once.
  claim if @loads.size == @finder.match_count() {
    is_permutation(@order.value, ranks(@loads.size))
  } else {
    @order.size == 0
  }

pub type Save = saved(name: Text) | failed(reason: Text)

// `rated` is none if the entry was refused.
pub data Row { entry: read Entry, outage: Outage, rated: Rated? }

// The table and its file both take a row's figures from these. Each is blank if there's none.
pub fn Row.mva_text(self) -> Text {
  :accepted(unit) = @entry.reading else return ""
  percent = @rated?.most.percent else return ""
  unit.mva_text(percent)
}

pub fn Row.limit_text(self) -> Str { @rated?.most.limited_by?.words else "" }

pub fn Ratings.new(take finder: Finder, conditions: Conditions, outages: Outages) -> Ratings {
  claim identical(result.finder, old finder) and result.conditions == conditions
  claim result.outages == outages

  Ratings { finder, conditions, outages, loads: Frozen.of([]), order: Frozen.of([]) }
}

// Starts again if these aren't the table's conditions and outages. The same unit will be selected.
pub fn Ratings.rework(edit self, conditions: Conditions, outages: Outages) {
  claim @conditions == conditions and @outages == outages and identical(@finder, old @finder)

  if conditions == @conditions and outages == @outages { return }
  self = Ratings { ..Ratings(@finder, conditions, outages), rank_to_select: @order.get(@selected) }
}

pub fn Ratings.done_count(self) -> Size { @loads.size }
pub fn Ratings.is_finished(self) -> Bool { @loads.size == @finder.match_count() }

// A table has no rows until it's finished, since any unit may turn out to be the first.
pub fn Ratings.row_count(self) -> Size { @order.size }

pub fn Ratings.at(self, position: Size) -> Row {
  require position < @row_count()

  claim result.rated == rate(result.entry, @conditions, @outages)
  claim @finder.at(@order[position]) is some(entry) and identical(result.entry, entry)

  // Its outage is the one that it was rated with.
  claim result.outage == @outages.at(result.entry.line)

  rank = @order[position]
  entry = entry_at(@finder, rank)
  Row { entry, outage: @outages.at(entry.line), rated: @loads[rank] }
}

pub fn Ratings.has_marks(self) -> Bool {
  @loads.any(load => load is some(rated) and rated.has_mark())
}

pub fn Ratings.select(edit self, position: Size) { @selected = position }

pub fn Ratings.rate_next(edit self) {
  require not @is_finished()

  rated = rate(entry_at(@finder, @loads.size), @conditions, @outages)
  @loads.edit_value(loads => loads.push(rated))
  if @loads.size < @finder.match_count() { return }

  var order = ranks(@loads.size)
  order.sort_by(rank => (grade(@loads[rank]?.most), entry_at(@finder, rank).line))
  if @rank_to_select is some(rank) {
    @selected = order.find(rank) else panic("every rank is listed")
  }

  @order = Frozen.of(order)
}

fn ranks(count: Size) -> List<Size> {
  claim result.size == count and every index, rank in result { rank == index }

  List.filled_by(count, rank => Size(rank))
}

fn entry_at(finder: Finder, rank: Size) -> read Entry {
  finder.at(rank) else panic("the rank is below the count")
}

fn rate(entry: Entry, conditions: Conditions, outages: Outages) -> Rated? {
  // This is what Study's claims say of its own most load, and of the file's.
  claim if entry.reading is :accepted(unit) {
    result is some(rated)
      and rated.reports(
        most_load.find(unit, conditions, outages.at(entry.line)),
        most_load.find(unit, conditions),
      )
  } else {
    result is none
  }

  :accepted(unit) = entry.reading else return none
  outage = outages.at(entry.line)
  most = most_load.find(unit, conditions, outage)
  Rated(most, filed: if outage.is_empty() { most } else { most_load.find(unit, conditions) })
}

// Refused units come first, then those with no most load, and then the lowest percent.
fn grade(most: MostLoad?) -> Int {
  rated = most else return 0
  rated.percent else 1
}
