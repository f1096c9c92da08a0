// The ship as the octopus sees it: a row of rooms between its tank and the sea, in which everything
// is fastened with the same pieces as its dinner.
import json { Json }
import random
import ./pieces { Latch, Move, Vessel, latches }
import ./puzzle { Layer, Puzzle }

// `room` is how many gates lie between the tank and the place. A gate leads to the next room, and
// any other place is just for mischief.
pub table Place | label: Str      | room: Int | vessel: Vessel {
  tank_lid      | "tank lid"      | 0         | :box
  air_vent      | "air vent"      | 1         | :tube
  deck_hatch    | "deck hatch"    | 2         | :jar
  scupper       | "scupper"       | 3         | :flask
  ink_bottle    | "ink bottle"    | 1         | :flask
  biscuit_jar   | "biscuit jar"   | 1         | :jar
  radio         | "radio cabinet" | 1         | :box
  chart_tube    | "chart tube"    | 1         | :tube
  crab_barrel   | "crab barrel"   | 2         | :flask
  paint_can     | "paint can"     | 2         | :jar
  flag_locker   | "flag locker"   | 3         | :box
}

pub Place is Json

pub type MischiefPlace = Place where not it.is_gate()

pub const gates: List<Place> = [:tank_lid, :air_vent, :deck_hatch, :scupper]

pub const mischief_places = Place.all.filter(place => not place.is_gate())

pub fn Place.is_gate(self) -> Bool { self is :tank_lid | :air_vent | :deck_hatch | :scupper }

claim every room, gate in gates { gate.is_gate() and gate.room == room }

// The gate that leads into a mischief place's room.
pub fn way_in(place: MischiefPlace) -> Place {
  claim result.is_gate() and result.room + 1 == place.room

  gates[place.room - 1]
}

pub type Ship { fastenings: List<Layer> }
  claim @fastenings.size == Place.all.size

// Each seed hangs the latches in different places.
pub fn Ship.new(seed: Int) -> Ship {
  var rng = random.stream(seed, 1)
  var ship = Ship.unlatched()
  ship.deal_latches([:air_vent, :scupper], edit rng)
  ship.deal_latches([:radio, :crab_barrel, :paint_can, :flag_locker], edit rng)
  ship
}

pub fn Ship.unlatched() -> Ship {
  Ship { fastenings: Place.all.map(place => Layer { vessel: place.vessel }) }
}

fn Ship.deal_latches(edit self, places: [Place], edit rng: random.Rng) {
  for index, latch in rng.sample(latches, places.size) { _ = @fit(places[index], latch) }
}

pub fn Ship.fastening(self, place: Place) -> Layer { @fastenings[Int(place)] }

// A place is opened by the same rules as a dinner. The crew leave each key beside its padlock.
pub fn Ship.puzzle(self, place: Place) -> Puzzle {
  claim result.layers == [@fastening(place)] and result.flaw() is none

  Puzzle { layers: [@fastening(place)] }
}

pub fn Ship.moves_to_the_sea(self) -> List<Move> {
  in_the_way = gates.flat_map(gate => @fastening(gate).pieces())
  Move.all.filter(move => in_the_way.any(piece => piece.move == move))
}

pub fn Ship.has_room_for_latch(self, place: Place) -> Bool { @fastening(place).lower is none }

// Whether `later` is `earlier` with this one latch added, and nothing moved or taken off.
pub spec fn is_fitted(earlier: Ship, later: Ship, place: Place, latch: Latch) -> Bool {
  layer = earlier.fastening(place)
  (every other: Place {
    other == place or later.fastening(other) == earlier.fastening(other)
  })
    and ((layer.upper is none and later.fastening(place) == Layer { ..layer, upper: latch })
      or (layer.lower is none and later.fastening(place) == Layer { ..layer, lower: latch }))
}

spec fn latches_at(ship: Ship, place: Place) -> Int {
  Int(ship.fastening(place).upper is not none) + Int(ship.fastening(place).lower is not none)
}

pub spec fn latches_on_gates(ship: Ship) -> Int { gates.sum(gate => latches_at(ship, gate)) }

// Returns false if the place already has two latches.
pub fn Ship.fit(edit self, place: Place, latch: Latch) -> Bool {
  claim result == old @has_room_for_latch(place)
  claim if result { is_fitted(old self, self, place, latch) } else { identical(self, old self) }
  claim if result and place.is_gate() { latches_on_gates(self) == latches_on_gates(old self) + 1 }

  if not @has_room_for_latch(place) { return false }
  edit layer = @fastenings[Int(place)]
  if layer.upper is none { layer.upper = latch } else { layer.lower = latch }
  true
}
