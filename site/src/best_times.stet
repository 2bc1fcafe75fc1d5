// Keeps the best times in the browser.
import storage
import ./rules/acts { Act }
import ./rules/performance { Performance }
import ./rules/records { Records, Settings }

live saved = storage.slot("records", Records {})

pub fn tenths_for(act: Act) -> Int? { @saved.value.best(act) }

pub fn settings_for(act: Act) -> Settings? { @saved.value.best_settings(act) }

// The overture plays itself, so it earns nothing.
pub fn record_ovation(performance: Performance) {
  proved require performance.verdict() == some(:ovation)

  (act, tenths) = (performance.act, performance.tenths())
  if act == :overture { return }
  settings = Settings { tuning: performance.watch.tuning, pull: performance.pull }
  @saved.change(it => it.add(act, tenths, settings))
}
