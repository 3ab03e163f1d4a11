// Narrows the fleet down to the units that match what has been typed.
import unicode
import extra/fuzzy
import ./fleet { Entry }

// The lists are frozen because the whole state is copied for each key.
pub type Finder {
  entries: Frozen<List<Entry>>,
  names: Frozen<List<Text>>,
  matches: Frozen<List<Size>>,
  pub readonly typed: Text = "",
  pub readonly selected: Size = 0,
  pub readonly refused_count: Size,
}
  // What's searched is each row's own name.
  claim @names.size == @entries.size
  claim every index, entry in @entries.value { @names[index] == entry.name() }

pub fn Finder.new(take entries: List<Entry>) -> Finder {
  // Every row is listed at first, refused or not, in the file's order.
  claim result.match_count() == (old entries).size
  claim every rank, entry in old entries {
    result.at(rank) is some(listed) and identical(listed, entry)
  }

  names = entries.map(entry => entry.name())
  refused_count = entries.count(entry => entry.reading is :refused(_))
  matches = List.filled_by(entries.size, index => Size(index))
  Finder {
    entries: Frozen.of(entries),
    names: Frozen.of(names),
    matches: Frozen.of(matches),
    refused_count,
  }
}

pub fn Finder.fleet_size(self) -> Size { @entries.size }
pub fn Finder.match_count(self) -> Size { @matches.size }

// Returns the match at this rank, where 0 is the best.
pub fn Finder.at(self, rank: Size) -> read Entry? { @entries[try @matches.get(rank)] }

pub fn Finder.select(edit self, rank: Size) { @selected = rank }

pub fn Finder.search(edit self, typed: Str) {
  claim identical(@entries, old @entries)

  var matches = query(typed).best_match_indexes(@names.value, @names.size)

  // The library prefers short names, which would put T-100 at Elm above T-10 at Hawthorn. The sort
  // is stable, so this only lifts a serial that was typed in full.
  if not typed.is_blank() {
    matches.sort_by(index => not @entries[index].serial.equals_no_case_ascii(typed.trim()))
  }

  @matches = Frozen.of(matches)
  @typed = typed
  @selected = 0
}

// Returns the byte offsets of the characters in the entry's name that matched.
pub fn Finder.matched_offsets(self, entry: Entry) -> List<Size> {
  query(@typed).match_offsets(entry.name())
}

// A capital letter would make the search case-sensitive, and many fleet files are all capitals.
fn query(typed: Str) -> fuzzy.Query { fuzzy.query(unicode.lower(typed)) }
