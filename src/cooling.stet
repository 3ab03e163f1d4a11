// A transformer's fan and pump stages, and the rule for which lists of them are accepted.

pub type Percent = Decimal(2)

// A load, as a percentage of the nameplate rating.
pub type Load = Percent where 0 <= it <= 300, "must be from 0 to 300"

pub type Positive = F64 where it > 0.0 and it.is_finite(), "must be a number above 0"
pub type Exponent = F64 where 0.6 <= it <= 1.0, "must be from 0.6 to 1"
pub type TimeConstant = Positive

// In kelvins. This range is far wider than any real unit's, and keeps every figure finite.
pub type RatedRise = F64 where 0.0 < it <= 200.0, "must be above 0 and at most 200"

// How the oil responds to load while one stage, or none, is the highest that's running.
pub data Cooling {
  top_oil_rise: RatedRise,  // over the ambient air, at nameplate load
  oil_exponent: Exponent,
  oil_minutes: TimeConstant,
}

pub type Equipment = fan | pump

pub data Stage {
  equipment: Equipment,
  switching_load: Load,
  cooling: Cooling,
  has_own_rise: Bool,  // If not, its cooling has the top-oil rise that applies before it.
}

// The stage at `index` doesn't switch on at a higher load than the one before it.
pub data OutOfOrder { index: Size }

spec fn strictly_increase(stages: [Stage]) -> Bool {
  every i in 1..stages.size { stages[i - 1].switching_load < stages[i].switching_load }
}

pub type Stages { pub readonly list: List<Stage> }
  claim strictly_increase(@list)
  claim every stage in @list { 0.6 <= stage.cooling.oil_exponent <= 1.0 }

pub fn Stages.accept(take list: List<Stage>) -> Stages {
  claim succeeds == strictly_increase(old list)
  claim if succeeds { identical(result.list, old list) }

  for index in 1..list.size {
    if list[index].switching_load <= list[index - 1].switching_load { fail OutOfOrder { index } }
  }

  Stages { list }
}

pub fn Stages.first(self, count: Size) -> Stages { Stages { list: @list.first_items(count) } }

// Returns false, and changes nothing, if the stage would meet or pass one of its neighbors.
pub fn Stages.move(edit self, index: Size, switching_load: Load) -> Bool {
  require index < @list.size

  claim result
    == ((index == 0 or (old @list)[index - 1].switching_load < switching_load)
      and (index == @list.size - 1 or switching_load < (old @list)[index + 1].switching_load))
  claim @list.size == (old @list).size
  claim every i, stage in old @list {
    identical(
      @list[i],
      if result and i == index { Stage { ..stage, switching_load } } else { stage },
    )
  }

  if @list.get(index - 1) is some(below) and switching_load <= below.switching_load { return false }
  if @list.get(index + 1) is some(above) and switching_load >= above.switching_load { return false }
  @list[index].switching_load = switching_load
  true
}
