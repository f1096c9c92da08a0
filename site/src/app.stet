// A game about building food puzzles for an octopus that remembers how it opened them.
import widgets/dialog
import widgets/tooltips
import ./art/picture
import ./keeper
import ./panels/builder { Builder }
import ./panels/dinner { Dinner }
import ./panels/farewell { Farewell }
import ./panels/masthead { Masthead }
import ./panels/morning { Morning }
import ./panels/notebook { Notebook }
import ./panels/route { Route }
import ./panels/stage { Stage }
import ./panels/trials { Trials }
import ./playback
import ./scrolling { LineUpMark }
import ./seen

view Page() {
  <div class="page dark">
    <Masthead on.restart={keeper.start_over()}/>
    <main style.--picture-ratio={picture.width / picture.height}>
      <div class="stage-area"><LineUpMark/><Stage/></div>
      <section class="panel light" tabindex="-1">
        match (seen.phase, playback.today) {
          (:dinner, some(day)) => <Dinner day={day}/>
          (:morning, some(day)) => <Morning visits={day.visits} hiding_place={day.hiding_place}/>
          (:over(ending), _) => <Farewell ending={ending} on.restart={keeper.start_over()}/>
          else => <Builder/>
        }
      </section>
      <Trials/>
      <Route/>
    </main>
    <Notebook/>
    <dialog.ConfirmDialog/>
    <tooltips.Tooltips/>
  </div>
}
