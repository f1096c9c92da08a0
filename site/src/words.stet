// How the page puts things into words.
import ./rules/novelty { Pairing }

pub fn capitalized(text: Str) -> Text { text[..1].upper_ascii() + text[1..] }

pub fn listed(items: [Text]) -> Text {
  if items.size < 2 { return items.join("") }
  "{items[..items.size - 1].join(", ")} and {items[items.size - 1]}"
}

pub fn pairing_name(pairing: Pairing) -> Text {
  match pairing.partner {
    :crab => "crab in {pairing.vessel.name}"
    :inner(vessel) => "{vessel.name} in {pairing.vessel.name}"
    :latch(latch) => "{latch.name} on {pairing.vessel.name}"
  }
}

expect listed(["a"]) == "a" and listed(["a", "b", "c"]) == "a, b and c"
