// What the octopus brings back from a raid. Nothing that plans or scores a dinner reads these.
import ./night { Visit }
import ./ship { Place }

pub table Souvenir | label: Str       | place: Place {
  pen              | "pen"            | :ink_bottle
  biscuit          | "biscuit"        | :biscuit_jar
  knob             | "knob"           | :radio
  chart            | "scrap of chart" | :chart_tube
  cork             | "cork"           | :crab_barrel
  brush            | "brush"          | :paint_can
  pennant          | "pennant"        | :flag_locker
}

// What these visits bring back, in the order of the raids.
pub fn loot(visits: [Visit]) -> List<Souvenir> {
  visits.filter_map(visit => if visit.attempt.is_solved {
    Souvenir.all.first_where(souvenir => souvenir.place == visit.place)
  } else {
    none
  })
}
