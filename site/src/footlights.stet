// What's laid over the stage: the score, the main buttons and the verdict.
import icons { Icon }
import ./rules/pace { hurry }
import ./rules/performance { Verdict }
import ./theatre
import ./wording

pub view Footlights() {
  <div class="overlay">
    <div class="score">
      <p><b>"{theatre.performance.sleepers()} of {theatre.act.sleepers_wanted()}"</b>" asleep"</p>
      <p role="timer"><b>"{theatre.performance.seconds_left()} s"</b>" left"</p>
      <Lines/>
    </div>
    <div class="message" role="status">
      if theatre.verdict is some(verdict) {
        <Review verdict={verdict}/>
      } else if theatre.is_held {
        <p class="hint">"Drag the watch and let go. The chalk shows how the star will start."</p>
      } else if theatre.act == :overture {
        <p class="hint">"Grab the watch whenever you like, or go on to Act I."</p>
      } else if theatre.performance.closing_hint() is some(hint) {
        <p class="hint">{wording.closing_hint(hint)}</p>
      }
    </div>
    <div class="buttons"><Cue/><FastForward/></div>
  </div>
}

view Lines() {
  request = theatre.act.request() else return
  star = theatre.performance.requested_star() else return

  <p class="lines">
    if star.is_closed {
      <b>"Star closed"</b>
    } else {
      <b>"{star.filled()} of {request.spoke_count}"</b>" lines"
    }
  </p>
}

view Cue() {
  <button
    class="cue"
    id="cue"
    on.click={if theatre.is_held { theatre.let_go() } else { theatre.hold() }}
  >
    if theatre.is_held {
      "Let go"
    } else if theatre.is_swinging {
      "Catch the watch"
    } else {
      "Wake them"
    }
  </button>
}

view FastForward() {
  <button
    aria-label="Fast forward"
    aria-pressed={theatre.is_hurried}
    on.click={theatre.toggle_hurry()}
  >
    <Icon name={icons.fast_forward}/>"{hurry}×"
  </button>
}

view Review(verdict: Verdict) {
  <div class="review">
    <h2>{wording.headline(verdict)}</h2>
    <p>{wording.review(verdict, theatre.performance)}</p>
    if verdict == :ovation and theatre.act.next() is some(next) {
      <button
        class="cue"
        on.click={
          theatre.choose(next)
          Window.focus("cue")
        }
      >
        "On to Act {next.number}"
      </button>
    }
  </div>
}
