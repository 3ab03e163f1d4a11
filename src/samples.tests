// Fleet files and units that several modules' tests share.
import ./fleet
import ./unit { Unit }

pub const header = "station,serial,rating_mva,top_oil_rise,hot_spot_rise,loss_ratio,"
  + "winding_exponent,winding_minutes,hot_spot_limit,oil_exponent,oil_minutes,stages\n"

pub const three_stages = "fan 80 0.85 150; fan 100 0.9 120; pump 120 1.0 90"

pub fn row(station: Str, serial: Str, stages: Str) -> Text {
  "{station},{serial},40,50,25,4.5,0.8,6,140,0.8,180,{stages}\n"
}

pub fn unit_with(stages: Str) -> Unit {
  entries = fleet.parse(header + row("Alder Creek", "WE-20417", stages))
  :accepted(unit) = entries[0].reading else panic("the sample was refused")
  unit
}
