// The list of acts, the notes on the current one, and the best time for each, with its settings.
import icons { Icon }
import json { Json }
import storage
import ./rules/acts { Act, billed }
import ./rules/performance { Performance }
import ./rules/pull { Pull }
import ./rules/tuning { Tuning }
import ./theatre
import ./wording

data Settings { tuning: Tuning, pull: Pull }
Settings is Json { is_saved = true }

// The quickest ovation for each act in tenths of a second, and its Settings, by the act's name.
// They share a slot, so that one tab's time can't end up with another's settings. The settings are
// only read when they're wanted, so that bad ones can't make the times unreadable.
data Records { tenths: Map<Text, Int> = Map(), settings: Map<Text, json.RawJson> = Map() }
Records is Json

// A saved time may have been edited by hand, and one of zero or less counts as none.
fn Records.best(self, act: Act) -> Int? {
  claim match @tenths.get(act.name) {
    some(saved) if saved >= 1 => result == saved
    else => result is none
  }

  tenths = try @tenths.get(act.name)
  if tenths > 0 { tenths } else { none }
}

fn Records.best_settings(self, act: Act) -> Settings? {
  // Nothing is offered without a time, in the overture, or with another weight for the heirloom.
  claim if result is some(offered) {
    @best(act) is not none
      and act != :overture
      and (act != :heirloom or offered.tuning.weight == 115)
  }

  if act == :overture or @best(act) is none { return none }
  saved = try json.try_decode<Settings>((try @settings.get(act.name)).text())
  if act.has_fixed_weight() and saved.tuning.weight != act.first_tuning().weight { return none }
  saved
}

fn Records.add(edit self, act: Act, tenths: Int, settings: Settings) {
  // A real time is kept unless there's a quicker one, and no other act's is touched.
  spec before = (old self).best(act)
  claim if tenths > 0 {
    @best(act) == if before is some(best) and best < tenths { best } else { tenths }
  }

  claim every other: Act { other == act or @best(other) == (old self).best(other) }

  // A quicker time brings its own settings, and an equal one does so only if there were none.
  spec were_set = (old self).best_settings(act)
  spec is_kept =
    before is some(best) and (best < tenths or (best == tenths and were_set is not none))
  spec is_allowed = act != :overture and (act != :heirloom or settings.tuning.weight == 115)
  claim if is_kept { identical(self, old self) }
  claim if not is_kept and is_allowed and tenths > 0 { @best_settings(act) == settings }
  claim every other: Act {
    other == act or @best_settings(other) == (old self).best_settings(other)
  }

  if @best(act) is some(best) {
    if best < tenths or (best == tenths and @best_settings(act) is not none) { return }
  }

  @tenths[act.name] = tenths
  @settings[act.name] = json.encode_raw(settings)
}

live records = storage.slot("records", Records {})

pub fn best_tenths(act: Act) -> Int? { @records.value.best(act) }

// The overture plays itself, so it earns nothing.
pub fn record_ovation(performance: Performance) {
  proved require performance.verdict() == some(:ovation)

  (act, tenths) = (performance.act, performance.tenths())
  if act == :overture { return }
  settings = Settings { tuning: performance.watch.tuning, pull: performance.pull }
  @records.change(it => it.add(act, tenths, settings))
}

pub view Acts() {
  <nav class="bill" aria-label="Acts">
    for act in billed {
      <button
        class="plain"
        aria-label={wording.full_title(act)}
        aria-pressed={act.versions().has(theatre.act)}
        on.click={theatre.choose(act)}
      >
        if act == :overture { {act.title} } else { <b>{act.number}</b><span>{act.title}</span> }
        if act.versions().all(version => best_tenths(version) is not none) {
          <Icon name={icons.star}/>
        }
      </button>
    }
  </nav>
}

pub view Notes() {
  <section class="notes" aria-label="Program notes">
    <div class="heading">
      <h2>{wording.full_title(theatre.act)}</h2>
      <button class="link" on.click={theatre.reset()}>"Reset"</button>
    </div>
    <p>{wording.story(theatre.act)}</p>
    if theatre.act.request() is not none { <Requests/> }
    if best_tenths(theatre.act) is some(best) {
      <div class="record">
        <p class="best">"Your best: {wording.seconds(best)}"</p>
        if @records.value.best_settings(theatre.act) is some(settings) {
          <button class="link" on.click={theatre.set_up(settings.tuning, settings.pull)}>
            "Set up my best"
          </button>
        }
      </div>
    }
  </section>
}

view Requests() {
  <div class="requests" role="group" aria-label="Request">
    for act in theatre.act.versions() {
      request = act.request() else continue
      is_won = best_tenths(act) is not none
      <button
        class="plain"
        aria-pressed={act == theatre.act}
        aria-description={if is_won { "Won" } else { none }}
        on.click={theatre.pick_request(act)}
      >
        "{request.points} points"
        if is_won { <Icon name={icons.star}/> }
      </button>
    }
  </div>
}
