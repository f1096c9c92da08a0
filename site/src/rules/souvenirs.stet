// What the octopus brings back from a raid. Nothing that plans or scores a dinner reads these.
import ./night { Visit, has_opened, is_raid }
import ./puzzle { arm_count }
import ./scene { Arm, Scene, Step }
import ./ship { Place }

// No night has the energy for a third raid.
pub const most_souvenirs = 2

pub table Souvenir | label: Str       | place: Place {
  pen              | "pen"            | :ink_bottle
  biscuit          | "biscuit"        | :biscuit_jar
  knob             | "knob"           | :radio
  chart            | "scrap of chart" | :chart_tube
  cork             | "cork"           | :crab_barrel
  brush            | "brush"          | :paint_can
  pennant          | "pennant"        | :flag_locker
}

// Each mischief place has one souvenir, and a gate has none.
claim every place: Place {
  Souvenir.all.count(souvenir => souvenir.place == place) == Int(not place.is_gate())
}

// What these visits bring back, in the order of the raids.
pub fn loot(visits: [Visit]) -> List<Souvenir> {
  claim every souvenir: Souvenir { result.has(souvenir) == has_opened(visits, souvenir.place) }
  claim result.map(souvenir => souvenir.place) == visits.filter(is_raid).map(visit => visit.place)
  claim result.size == visits.count(is_raid)

  visits.filter_map(visit => if visit.attempt.is_solved {
    Souvenir.all.first_where(souvenir => souvenir.place == visit.place)
  } else {
    none
  })
}

// A souvenir that has no arm lies on the sand.
pub data Carried { souvenir: Souvenir, arm: Arm? }

// Whether an arm has nothing else to hold or to do.
spec fn is_idle(arm: Int, scene: Scene, step: Step?) -> Bool {
  match scene.arms[arm] {
    none => step?.arm != arm
    some(:key | :crab) => false
    some(:part(_) | :jar(_)) => step is none
  }
}

// Which arm has each souvenir in this scene. `step` is the one that has just been taken, or none if
// the octopus isn't at work. A souvenir gives way to the dinner, so that it can't change any step.
pub fn carry(souvenirs: [Souvenir], scene: Scene, step: Step?) -> List<Carried> {
  require souvenirs.size <= most_souvenirs

  // None is lost or gained.
  claim result.size == souvenirs.size
    and every index, it in result { it.souvenir == souvenirs[index] }

  // Each arm holds at most one thing, and one that has a souvenir does nothing else.
  claim every index, it in result {
    if it.arm is some(arm) {
      is_idle(arm, scene, step) and every earlier in 0..index { result[earlier].arm != arm }
    }
  }

  // The first is in arm 8 and the second in arm 7, whenever the dinner can spare that arm.
  claim every index, it in result {
    if is_idle(7 - index, scene, step) { it.arm is some(arm) and arm == 7 - index }
  }

  // One is put down only if every idle arm has another.
  claim if result.any(it => it.arm is none) {
    every arm: Arm {
      if is_idle(arm, scene, step) { result.any(it => it.arm == arm) }
    }
  }

  var spare = List<Arm>()
  for arm in 0..arm_count - souvenirs.size {
    if not is_busy(arm, scene, step) { spare.push(arm) }
  }

  var carried = List<Carried>()
  for index, souvenir in souvenirs {
    own: Arm = arm_count - 1 - index
    arm = if is_busy(own, scene, step) { spare.pop() } else { some(own) }
    carried.push(Carried { souvenir, arm })
  }

  carried
}

// Once its work is over, it lets go of the puzzle, and keeps just the key and the crab.
fn is_busy(arm: Arm, scene: Scene, step: Step?) -> Bool {
  match step {
    some(taken) => taken.arm == arm or scene.arms[arm] is not none
    none => scene.arms[arm] is some(:key | :crab)
  }
}
