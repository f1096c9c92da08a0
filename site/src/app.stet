import ./art/tank { Tank }
import ./rules/puzzle { Layer, Puzzle }
import ./rules/scene { Scene }

const sample = Puzzle {
  layers: [
    Layer { vessel: :jar, upper: :hook },
    Layer { vessel: :flask, upper: :clip, lower: :knot },
    Layer { vessel: :box, lower: :padlock },
    Layer { vessel: :tube },
  ],
  key_depth: 1,
}

view Page() {
  <main class="stage"><Tank scene={Scene(sample)} activity={:waiting} label="The tank"/></main>
}
