// The list of acts, and the notes on the current one, with its requests and its best time.
import icons { Icon }
import ./best_times
import ./rules/acts { billed }
import ./theatre
import ./wording

pub view Acts() {
  <nav class="bill" aria-label="Acts">
    for act in billed {
      <button
        class="plain"
        aria-label={wording.full_title(act)}
        aria-pressed={act.versions().has(theatre.act)}
        on.click={theatre.choose(act)}
      >
        if act == :overture { {act.title} } else { <b>{act.number}</b><span>{act.title}</span> }
        if act.versions().all(version => best_times.tenths_for(version) is not none) {
          <Icon name={icons.star}/>
        }
      </button>
    }
  </nav>
}

pub view Notes() {
  <section class="notes" aria-label="Program notes">
    <div class="heading">
      <h2>{wording.full_title(theatre.act)}</h2>
      <button class="link" on.click={theatre.reset()}>"Reset"</button>
    </div>
    <p>{wording.story(theatre.act)}</p>
    if theatre.act.request() is not none { <Requests/> }
    if best_times.tenths_for(theatre.act) is some(best) {
      <div class="record">
        <p class="best">"Your best: {wording.seconds(best)}"</p>
        if best_times.settings_for(theatre.act) is some(settings) {
          <button class="link" on.click={theatre.set_up(settings.tuning, settings.pull)}>
            "Set up my best"
          </button>
        }
      </div>
    }
  </section>
}

view Requests() {
  <div class="requests" role="group" aria-label="Request">
    for act in theatre.act.versions() {
      request = act.request() else continue
      is_won = best_times.tenths_for(act) is not none
      <button
        class="plain"
        aria-pressed={act == theatre.act}
        aria-description={if is_won { "Won" } else { none }}
        on.click={theatre.pick_request(act)}
      >
        "{request.points} points"
        if is_won { <Icon name={icons.star}/> }
      </button>
    }
  </div>
}
