import json

fn saved_heirloom(settings: Str) -> Text {
  `{"tenths":{"heirloom":400},"settings":{"heirloom":` + settings + "}}"
}

const heirloom_settings = `{"tuning":{"weight":115,"length":300,"stiffness":115},"pull":{"down":95,"aside":30,"bearing":0,"twist":61}}`

test "settings that no slider could give count as none, and an equal time replaces them" {
  (right, wrong) = each(
    (`"weight":115`, `"weight":80`),
    (`"length":300`, `"length":361`),
    (`"stiffness":115`, `"stiffness":49`),
    (`"down":95`, `"down":95.5`),
    (`"aside":30`, `"aside":-1`),
    (`"bearing":0`, `"bearing":360`),
    (`"twist":61`, `"twist":1e99`),
    (`"twist":61`, `"twist":"lots"`),
    (`,"twist":61`, ""),
    (heirloom_settings, "null"),
    (heirloom_settings, "[1]"),
  )
  var saved = json.decode<Records>(saved_heirloom(heirloom_settings.replace(right, wrong)))
  expect saved.best(:heirloom) == 400 and saved.best_settings(:heirloom) is none
  settings = json.decode<Settings>(heirloom_settings)
  saved.add(:heirloom, 400, settings)
  expect saved.best_settings(:heirloom) == settings
}

type Tenths = Int where 1 <= it <= 3

test "each act keeps the settings of its first quickest win, through saving and loading" (
  wins: List<(Act, Tenths, Settings)>,
) {
  var saved = Records {}, made = List<(Act, Int, Settings)>()
  for (act, tenths, any_settings) in wins {
    var settings = copy any_settings
    if act == :heirloom { settings.tuning.weight = 115 }
    saved.add(act, tenths, settings)
    saved = json.decode<Records>(json.encode(saved))
    made.push((act, tenths, settings))
  }

  for act in Act.all[1..] {
    best = made.filter(win => win.0 == act).sorted_by(win => win.1).first()
    expect saved.best(act) == best?.1 and saved.best_settings(act) == best?.2
  }
}
