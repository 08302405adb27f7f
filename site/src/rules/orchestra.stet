// The instruments that a new plan starts with. Their rates are only examples.
import ./plan { Plan }
import ./score { Family, Instrument }
import ./terms { Rate }

pub table Standard | label: Str   | family: Family | rate: Rate {
  flute            | "Flute"      | :woodwind      | 118.40
  oboe             | "Oboe"       | :woodwind      | 118.40
  clarinet         | "Clarinet"   | :woodwind      | 118.40
  bassoon          | "Bassoon"    | :woodwind      | 118.40
  horn             | "Horn"       | :brass         | 124.75
  trumpet          | "Trumpet"    | :brass         | 124.75
  trombone         | "Trombone"   | :brass         | 124.75
  tuba             | "Tuba"       | :brass         | 124.75
  timpani          | "Timpani"    | :percussion    | 132.00
  percussion       | "Percussion" | :percussion    | 132.00
  harp             | "Harp"       | :keys          | 141.25
  piano            | "Piano"      | :keys          | 136.50
  singer           | "Singer"     | :voices        | 96.00
  violin           | "Violin"     | :strings       | 108.65
  viola            | "Viola"      | :strings       | 108.65
  cello            | "Cello"      | :strings       | 108.65
  bass             | "Bass"       | :strings       | 112.90
}

pub fn Standard.id(self) -> Int { Int(self) + 1 }

pub fn blank_plan(title: Str) -> Plan {
  var blank = Plan(title)
  for one in Standard.all {
    blank.save_instrument(Instrument {
      id: one.id(),
      name: one.label,
      family: one.family,
      rate: one.rate,
    }) catch _ {
      panic("the standard instruments have no doubles")
    }
  }

  blank
}
