// Proofs that a puzzle can be solved just when `Puzzle.flaw` finds nothing wrong with it.
import ./options { could_take_crab, could_try, has_spare_arm }
import ./pieces { Piece }
import ./puzzle { Part, has_piece, kept_parts }
import ./scene { Scene, Thing }

// What an arm holds for the sake of a part that ties one up.
spec fn held_for(scene: Scene, part: Part) -> Thing? {
  if scene.puzzle.piece(part) == :jar { :jar(part.layer) } else { :part(part) }
}

// The part that an arm is tied up by, or one that no puzzle has.
spec fn part_of(held: Thing?) -> Part {
  match held {
    some(:part(part)) => part
    some(:jar(layer)) => Part { layer, slot: :cover }
    else => Part { layer: -1, slot: :cover }
  }
}

// No steps at all, however they're chosen, get the crab out of a puzzle that has a flaw.
pub proof fn a_flaw_keeps_the_crab_in(scene: Scene) {
  require scene.holds(:crab)
  claim every piece: Piece {
    if has_piece(scene.puzzle, scene.puzzle.layers.size, piece) {
      any part in scene.undone { scene.puzzle.piece(part) == piece }
    }
  }

  claim scene.puzzle.flaw() is none

  prove every layer in 0..scene.puzzle.layers.size {
    not scene.is_fastened(Part { layer, slot: :upper })
      and not scene.is_fastened(Part { layer, slot: :lower })
      and scene.is_open(layer)
  }

  // Each part that ties up an arm has one of its own, and the crab has another.
  pigeonhole(
    kept_parts(scene.puzzle, scene.puzzle.layers.size),
    part => held_for(scene, part),
    scene.arms,
  )
}

// Eight arms that were all tied up would take eight parts, which is one too many.
proof fn an_arm_is_left(scene: Scene) {
  require scene.puzzle.flaw() is none, not scene.holds(:crab)
  claim has_spare_arm(scene)

  if not has_spare_arm(scene) {
    kept = kept_parts(scene.puzzle, scene.puzzle.layers.size)
    pigeonhole(scene.arms, held => part_of(held), kept)
  }
}

pub spec fn could_get_past(scene: Scene, part: Part) -> Bool {
  scene.puzzle.piece(part) is some(piece) and could_try(scene, part, piece.move)
}

// However it has gone so far, a puzzle with no flaw always has a way forward.
pub proof fn no_flaw_leaves_a_way(scene: Scene) {
  require scene.puzzle.flaw() is none, not scene.holds(:crab)
  claim could_take_crab(scene) or any part: Part { could_get_past(scene, part) }

  an_arm_is_left(scene)

  // The way forward is at the outermost vessel that's still shut.
  if range_list(0, scene.puzzle.layers.size).first_where(layer => not scene.is_open(layer))
      is some(layer) {
    prove scene.can_reach(layer)
    prove could_get_past(scene, Part { layer, slot: :upper })
      or could_get_past(scene, Part { layer, slot: :lower })
      or could_get_past(scene, Part { layer, slot: :cover })
  }
}
