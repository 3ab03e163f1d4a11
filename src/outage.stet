// Which of a unit's fan and pump stages are out of service.

// The positions are kept in order, so that two outages of the same stages are equal.
pub type Outage { pub readonly stages: List<Size> }

pub fn Outage.new() -> Outage { Outage { stages: [] } }

pub fn Outage.is_empty(self) -> Bool { @stages.is_empty() }

pub fn Outage.has(self, index: Size) -> Bool { @stages.has(index) }

// Each stage's figures assume that those before it are running, so a stage counts only if it's
// before the first that's out.
pub fn Outage.counts(self, index: Size) -> Bool { @stages.all(out => index < out) }

// Takes the stage out of service, or puts it back if it's out.
pub fn Outage.toggle(edit self, index: Size) {
  claim @has(index) != (old self).has(index)
  claim every other: Size { other == index or @has(other) == (old self).has(other) }

  if @has(index) {
    @stages.retain(out => out != index)
  } else {
    @stages.push(index)
    @stages.sort()
  }
}

// Names the stages as the table and its file do, or returns none if all are in service.
pub fn Outage.words(self) -> Text? {
  if @is_empty() { return none }
  noun = if @stages.size == 1 { "stage" } else { "stages" }
  "{noun} {@stages.map(index => "{index + 1}").join(", ")} out of service"
}

// The fleet's outages. A row is known by its line in the file, since two may have the same name.
pub type Outages { by_line: Map<Size, Outage> }

pub fn Outages.new() -> Outages { Outages { by_line: Map() } }

pub fn Outages.is_empty(self) -> Bool { @by_line.is_empty() }

pub fn Outages.at(self, line: Size) -> Outage { @by_line.get(line) else Outage() }

// An empty outage isn't kept, so that putting every stage back leaves no trace.
pub fn Outages.set(edit self, line: Size, outage: Outage) {
  // It's kept for this row, and for no other.
  claim @at(line) == outage
  claim every other: Size { other == line or @at(other) == (old self).at(other) }

  if outage.is_empty() { _ = @by_line.swap_remove(line) } else { @by_line[line] = outage }
}
