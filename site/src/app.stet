// The page's layout.
import ./best_times
import ./bill
import ./canvases
import ./controls
import ./dragging
import ./footlights
import ./help
import ./readouts
import ./sound
import ./speaker { Speaker, WebAudio }

with Speaker = WebAudio {}

// Nothing but an ovation sets a best time.
claim never uses Storage.set except [best_times.record_ovation]

view Page() {
  <main class="theatre dark" on.keydown.escape={dragging.cancel()}>
    <header class="marquee">
      <h1><small>"The Hypnotist's"</small>" Stretchy Chain"</h1>
      <bill.Acts/>
      <div class="extras"><sound.Switch/><help.Help/></div>
    </header>
    <div class="props">
      <bill.Notes/>
      <controls.TuningControls/>
      <controls.PullControls/>
    </div>
    <section class="stage" aria-label="Stage">
      <canvases.Stage/>
      <footlights.Footlights/>
    </section>
    <section class="wings" aria-label="Measurements">
      <figure>
        <h2>"From the rafters"</h2>
        <canvases.Overhead/>
        <readouts.Swings/>
      </figure>
      <readouts.Energy/>
    </section>
  </main>
}
