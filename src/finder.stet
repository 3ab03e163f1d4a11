// Narrows the fleet down to the units that match what has been typed.
import text_search
import unicode
import extra/fuzzy
import ./fleet { Entry }

// The lists are frozen because the whole state is copied for each key.
pub type Finder {
  entries: Frozen<List<Entry>>,
  names: Frozen<List<Text>>,
  phrases: Frozen<List<Phrases>>,
  matches: Frozen<List<Size>>,
  pub readonly typed: Text = "",
  pub readonly selected: Size = 0,
  pub readonly refused_count: Size,
}
  // What's searched is each row's own name.
  claim @names.size == @entries.size
  claim every index, entry in @entries.value { @names[index] == entry.name() }

pub fn Finder.new(take entries: List<Entry>) -> Finder {
  // Every row is listed at first, refused or not, in the file's order.
  claim result.match_count() == (old entries).size
  claim every rank, entry in old entries {
    result.at(rank) is some(listed) and identical(listed, entry)
  }

  names = entries.map(entry => entry.name())
  phrases = entries.map(entry => Phrases(entry))
  refused_count = entries.count(entry => entry.reading is :refused(_))
  matches = List.filled_by(entries.size, index => Size(index))
  Finder {
    entries: Frozen.of(entries),
    names: Frozen.of(names),
    phrases: Frozen.of(phrases),
    matches: Frozen.of(matches),
    refused_count,
  }
}

pub fn Finder.fleet_size(self) -> Size { @entries.size }
pub fn Finder.match_count(self) -> Size { @matches.size }

// Returns the match at this rank, where 0 is the best.
pub fn Finder.at(self, rank: Size) -> read Entry? { @entries[try @matches.get(rank)] }

pub fn Finder.select(edit self, rank: Size) { @selected = rank }

pub fn Finder.search(edit self, typed: Str) {
  claim identical(@entries, old @entries)

  var matches = query(typed).best_match_indexes(@names.value, @names.size)

  // The library prefers short names, which would put T-100 at Elm above T-10 at Hawthorn. The sort
  // is stable, so this only lifts what was typed in full.
  if not typed.is_blank() {
    wanted = phrase(typed)
    matches.sort_by(index => @phrases[index].rank(wanted))
  }

  @matches = Frozen.of(matches)
  @typed = typed
  @selected = 0
}

// Returns the byte offsets of the characters in the entry's name that matched.
pub fn Finder.matched_offsets(self, entry: Entry) -> List<Size> {
  query(@typed).match_offsets(entry.name())
}

// A capital letter would make the search case-sensitive, and many fleet files are all capitals.
fn query(typed: Str) -> fuzzy.Query { fuzzy.query(unicode.lower(typed)) }

// Returns the words without case or accents, with a space on each side of each. So one phrase
// contains another only as whole words.
fn phrase(text: Str) -> Text { " {unicode.words(text_search.fold(text)).join(" ")} " }

// What can be typed to name a unit in full. `both` has the two in each order.
type Phrases { station: Text, serial: Text, both: [Text; 2] }

fn Phrases.new(entry: Entry) -> Phrases {
  (station, serial) = (phrase(entry.station), phrase(entry.serial))
  Phrases { station, serial, both: [station + serial[1..], serial + station[1..]] }
}

// A lower rank is listed sooner.
fn Phrases.rank(self, typed: Str) -> (Int, Int) {
  if typed == @serial or @both.any(name => name == typed) { return (0, 0) }
  if typed == @station { return (1, 0) }  // The 12 in "Sub 12" isn't another station's serial.
  if typed.contains(@serial) { return (2, -@serial.size) }  // Nor is the 12 in "elm WE 12".
  (3, 0)
}
