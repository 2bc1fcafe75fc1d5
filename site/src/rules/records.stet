// The best time for each act, with the settings that won it, in the form in which they're saved.
import json { Json }
import ./acts { Act }
import ./pull { Pull }
import ./tuning { Tuning }

pub data Settings { tuning: Tuning, pull: Pull }
pub Settings is Json { is_saved = true }

// The quickest ovation for each act in tenths of a second, and its Settings, by the act's name.
// They share a slot, so that one tab's time can't end up with another's settings. The settings are
// only read when they're wanted, so that bad ones can't make the times unreadable.
pub data Records { tenths: Map<Text, Int> = Map(), settings: Map<Text, json.RawJson> = Map() }
pub Records is Json

// A saved time may have been edited by hand, and one of zero or less counts as none.
pub fn Records.best(self, act: Act) -> Int? {
  claim match @tenths.get(act.name) {
    some(saved) if saved >= 1 => result == saved
    else => result is none
  }

  tenths = try @tenths.get(act.name)
  if tenths > 0 { tenths } else { none }
}

pub fn Records.best_settings(self, act: Act) -> Settings? {
  // Nothing is offered without a time, in the overture, or with another weight for the heirloom.
  claim if result is some(offered) {
    @best(act) is not none
      and act != :overture
      and (act != :heirloom or offered.tuning.weight == 115)
  }

  if act == :overture or @best(act) is none { return none }
  saved = try json.try_decode<Settings>((try @settings.get(act.name)).text())
  if act.has_fixed_weight() and saved.tuning.weight != act.first_tuning().weight { return none }
  saved
}

pub fn Records.add(edit self, act: Act, tenths: Int, settings: Settings) {
  // A real time is kept unless there's a quicker one, and no other act's is touched.
  spec before = (old self).best(act)
  claim if tenths > 0 {
    @best(act) == if before is some(best) and best < tenths { best } else { tenths }
  }

  claim every other: Act { other == act or @best(other) == (old self).best(other) }

  // A quicker time brings its own settings, and an equal one does so only if there were none.
  spec were_set = (old self).best_settings(act)
  spec is_kept =
    before is some(best) and (best < tenths or (best == tenths and were_set is not none))
  spec is_allowed = act != :overture and (act != :heirloom or settings.tuning.weight == 115)
  claim if is_kept { identical(self, old self) }
  claim if not is_kept and is_allowed and tenths > 0 { @best_settings(act) == settings }
  claim every other: Act {
    other == act or @best_settings(other) == (old self).best_settings(other)
  }

  if @best(act) is some(best) {
    if best < tenths or (best == tenths and @best_settings(act) is not none) { return }
  }

  @tenths[act.name] = tenths
  @settings[act.name] = json.encode_raw(settings)
}
