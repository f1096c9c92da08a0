// A game about building food puzzles for an octopus that remembers how it opened them.
import widgets/tooltips
import ./art/tank { Tank }
import ./bench
import ./panels/builder { Builder }
import ./panels/masthead { Masthead }
import ./rules/scene { Scene }

view Page() {
  <div class="page dark">
    <Masthead/>
    <main>
      <div class="stage">
        <Tank scene={Scene(bench.built)} activity={:waiting} label="The tank"/>
      </div>
      <section class="panel light"><Builder/></section>
    </main>
    <tooltips.Tooltips/>
  </div>
}
