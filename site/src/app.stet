// A game about building food puzzles for an octopus that remembers how it opened them.
import widgets/tooltips
import ./game
import ./panels/builder { Builder }
import ./panels/dinner { Dinner }
import ./panels/masthead { Masthead }
import ./panels/morning { Morning }
import ./panels/route { Route }
import ./panels/stage { Stage }

view Page() {
  <div class="page dark">
    <Masthead/>
    <main>
      <Stage/>
      <section class="panel light">
        match (game.now.phase, game.today) {
          (:dinner, some(day)) => <Dinner day={day}/>
          (:morning, _) => <Morning/>
          else => <Builder/>
        }
      </section>
      <Route/>
    </main>
    <tooltips.Tooltips/>
  </div>
}
