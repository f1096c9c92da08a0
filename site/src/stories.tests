import ./rules/keepers { Keeper, Prawns }
import ./rules/ship { Ship }

test "on any voyage, the clues tell the truth about the marks and the spare latches" (
  seed: u16,
  has_prawns: Bool,
) {
  prawns = if has_prawns { Prawns.every_evening } else { Prawns.kept }
  (_, voyage) = Keeper { spares: :on_a_beaten_gate(0.4), prawns }.sail(seed)
  for day in voyage.days {
    for index, visit in day.visits {
      text = clue(day.visits, index)
      is_last = index == day.visits.size - 1
      expect not text.contains(if is_last { "lead on" } else { "no farther" })
      if text.contains("spare latch") {
        expect visit.attempt.puzzle != Ship(seed).puzzle(visit.place)
      }
    }
  }
}
