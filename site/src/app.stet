// The page's layout.
import ./canvases
import ./controls
import ./dragging
import ./readouts
import ./theatre

view Page() {
  <main class="theatre dark" on.keydown.escape={dragging.cancel()}>
    <header class="marquee">
      <h1><small>"The Hypnotist's"</small>" Stretchy Chain"</h1>
    </header>
    <section class="stage" aria-label="Stage">
      <canvases.Stage/>
      <div class="footlights"><Cue/></div>
    </section>
    <section class="props" aria-label="Controls">
      <controls.TuningControls/>
      <controls.PullControls/>
    </section>
    <section class="wings" aria-label="Measurements">
      <figure>
        <h2>"From the rafters"</h2>
        <canvases.Overhead/>
        <readouts.Swings/>
      </figure>
      <readouts.Energy/>
    </section>
  </main>
}

view Cue() {
  <button
    class="primary cue"
    on.click={if theatre.is_held { theatre.let_go() } else { theatre.hold() }}
  >
    if theatre.is_held {
      "Let go"
    } else if theatre.is_swinging {
      "Catch the watch"
    } else {
      "Wake them"
    }
  </button>
}
