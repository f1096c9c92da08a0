// A puzzle that's being taken apart. Every step of every arm goes through `Scene.apply`, by day and
// by night, so the claims here hold whatever the octopus has in mind.
import ./pieces { Move }
import ./puzzle { Part, Puzzle, Slot, all_parts, arm_count }

pub type Arm = Int where 0 <= it < arm_count

// What an arm can hold. `jar` is the body of the jar in that layer.
pub type Thing = part(Part) | jar(layer: Int) | key | crab

pub type Act = steady(layer: Int) | take_key | drop_key | work(part: Part, move: Move) | take_crab
pub data Step { arm: Arm, act: Act }

pub type Scene {
  pub readonly puzzle: Puzzle,
  pub readonly undone: List<Part>,
  pub readonly arms: List<Thing?>,
}
  claim @arms.size == arm_count
  // Nothing is ever undone inside a vessel that's still shut.
  claim every part in @undone {
    every outer in 0..part.layer { @undone.has(Part { layer: outer, slot: :cover }) }
  }
  // Only real pieces are undone, and a cover only after its latches.
  claim every part in @undone {
    @puzzle.piece(part) is not none
      and if part.slot == :cover {
        every slot: Slot {
          latch = Part { layer: part.layer, slot }
          @puzzle.piece(latch) is none or @undone.has(latch)
        }
      }
  }
  // An arm can have the key or the crab only if the way to it is open.
  claim if @arms.has(some(:key)) { @puzzle.has_key() and are_open(@undone, @puzzle.key_depth) }
  claim if @arms.has(some(:crab)) { are_open(@undone, @puzzle.layers.size) }
  // No two arms hold the same thing.
  claim every a in 0..@arms.size {
    every b in 0..a { @arms[a] is none or @arms[a] != @arms[b] }
  }
  // An arm holds a piece only to keep it undone, and every piece that would spring back has an arm.
  claim every held in @arms {
    if held is some(:part(part)) { @undone.has(part) and springs_back(@puzzle, part) }
  }
  claim every part in @undone {
    if springs_back(@puzzle, part) { @arms.has(some(:part(part))) }
  }
  // Only a jar is steadied, and one that's open still has an arm on it.
  claim every held in @arms {
    if held is some(:jar(layer)) { @puzzle.piece(Part { layer, slot: :cover }) == :jar }
  }
  claim every part in @undone {
    if @puzzle.piece(part) == :jar { @arms.has(some(:jar(part.layer))) }
  }
  // No padlock is ever undone by a key that lay behind it.
  claim every part in @undone {
    if @puzzle.piece(part) == :padlock { @puzzle.key_depth <= part.layer }
  }

spec fn are_open(undone: [Part], depth: Int) -> Bool {
  every layer in 0..depth { undone.has(Part { layer, slot: :cover }) }
}

fn springs_back(puzzle: Puzzle, part: Part) -> Bool { puzzle.piece(part)?.springs_back else false }

pub fn Scene.new(puzzle: Puzzle) -> Scene {
  claim result.puzzle == puzzle and result.undone.is_empty()
  claim every held in result.arms { held is none }

  Scene { puzzle, undone: [], arms: List.filled(arm_count, none) }
}

pub fn Scene.is_open(self, layer: Int) -> Bool { @undone.has(Part { layer, slot: :cover }) }

// Whether an arm can get inside this many vessels.
pub fn Scene.can_reach(self, depth: Int) -> Bool {
  claim result == every outer in 0..depth { @is_open(outer) }

  for outer in 0..depth {
    if not @is_open(outer) { return false }
  }

  true
}

pub fn Scene.holds(self, thing: Thing) -> Bool { @arms.has(some(thing)) }

pub fn Scene.arm_holding(self, thing: Thing) -> Arm? { Arm.of(try @arms.find(some(thing))) }

pub fn Scene.is_fastened(self, part: Part) -> Bool {
  @puzzle.piece(part) is not none and not @undone.has(part)
}

fn Scene.is_latched(self, layer: Int) -> Bool {
  @is_fastened(Part { layer, slot: :upper }) or @is_fastened(Part { layer, slot: :lower })
}

pub fn Scene.is_workable(self, part: Part) -> Bool {
  @is_fastened(part)
    and @can_reach(part.layer)
    and not (part.slot == :cover and @is_latched(part.layer))
}

pub spec fn due_parts(scene: Scene) -> [Part] { all_parts.filter(part => scene.is_workable(part)) }

// The pieces that an arm could get to work on now.
pub fn Scene.workable_parts(self) -> List<Part> {
  claim every part: Part { result.has(part) == @is_workable(part) }
  claim result == due_parts(self)

  all_parts.filter(part => @is_workable(part))
}

// Twisting a jar's lid only spins the jar, unless another arm has hold of it.
pub fn Scene.would_spin(self, part: Part, move: Move) -> Bool {
  move == :twist and @puzzle.piece(part) == :jar and not @holds(:jar(part.layer))
}

pub fn Scene.allows(self, step: Step) -> Bool {
  needs: Thing? = if step.act is :drop_key | :work(_, :unlock) { :key } else { none }
  if @arms[step.arm] != needs { return false }

  match step.act {
    :steady(layer) => @can_reach(layer) and @would_spin(Part { layer, slot: :cover }, :twist)
    :take_key => @puzzle.has_key() and @can_reach(@puzzle.key_depth) and not @holds(:key)
    :drop_key => true
    :work(part, move) => @is_workable(part) and not @would_spin(part, move)
    :take_crab => @can_reach(@puzzle.layers.size) and not @holds(:crab)
  }
}

// How many vessels are around the thing that an act touches.
spec fn depth_touched(puzzle: Puzzle, act: Act) -> Int {
  match act {
    :steady(layer) => layer
    :take_key => puzzle.key_depth
    :drop_key => 0
    :work(part, _) => part.layer
    :take_crab => puzzle.layers.size
  }
}

// The pieces that are still fastened, and the arms that aren't yet tied up for good.
pub spec fn work_left(scene: Scene) -> Int {
  claim result >= 0

  all_parts.count(part => scene.is_fastened(part))
    + scene.arms.count(held => held is none or held == :key)
}

// Whether an act is the right move for this piece.
spec fn undoes(puzzle: Puzzle, act: Act, part: Part) -> Bool {
  puzzle.piece(part) is some(piece) and act == :work(part, piece.move)
}

pub fn Scene.apply(edit self, step: Step) {
  proved require @allows(step)
  claim @puzzle == old @puzzle

  // Nothing is touched, even by a move that fails, until the way to it is open.
  claim every outer in 0..depth_touched(@puzzle, step.act) { old @is_open(outer) }

  // A full arm takes nothing more. All it can do is use the key that it holds, or put that down.
  claim if old @arms[step.arm] is not none {
    old @arms[step.arm] == :key
      and step.act is :drop_key | :work(_, :unlock)
      and @arms[step.arm] == (if step.act == :drop_key { none } else { some(Thing.key) })
  }

  claim every other in 0..arm_count { other == step.arm or @arms[other] == old @arms[other] }

  // Only its own move undoes a piece, and a cover waits for its latches.
  claim every part in @undone {
    old @undone.has(part)
      or (@puzzle.piece(part) is some(piece)
        and step.act == :work(part, piece.move)
        and not (part.slot == :cover and old @is_latched(part.layer)))
  }

  // What's undone stays undone, and the right move does undo its piece.
  claim every part in old @undone { @undone.has(part) }
  claim every part: Part {
    if undoes(@puzzle, step.act, part) { @undone.has(part) }
  }

  // The arm ends up with what it reached for, and a wrong move changes nothing.
  claim match step.act {
    :steady(layer) => @arms[step.arm] == :jar(layer)
    :take_key => @arms[step.arm] == :key
    :drop_key => @arms[step.arm] is none
    :take_crab => @arms[step.arm] == :crab
    :work(part, _) => if not undoes(@puzzle, step.act, part) {
      identical(self, old self)
    } else if springs_back(@puzzle, part) {
      @arms[step.arm] == :part(part)
    } else {
      @arms[step.arm] == old @arms[step.arm]
    }
  }

  // Every step gets somewhere, unless it's a wrong move or only shifts the key.
  claim if step.act is :take_key | :drop_key {
    @undone == old @undone
      and due_parts(self) == due_parts(old self)
      and work_left(self) == work_left(old self)
  } else {
    identical(self, old self) or work_left(self) < work_left(old self)
  }

  match step.act {
    :steady(layer) => @arms[step.arm] = :jar(layer)
    :take_key => @arms[step.arm] = :key
    :drop_key => @arms[step.arm] = none
    :take_crab => @arms[step.arm] = :crab
    :work(part, move) => {
      piece = @puzzle.piece(part) else return
      if piece.move != move { return }
      @undone.push(part)
      if piece.springs_back { @arms[step.arm] = :part(part) }
      proof if all_parts.find(part) is some(at) {
        count_differs_at(
          all_parts,
          at,
          other => @is_fastened(other),
          other => (old self).is_fastened(other),
        )
      }
    }
  }
}
