// The page's sentences and figures.
import ./rules/acts { Act }
import ./rules/gauge { Heading }
import ./rules/tuning { Pitch }

pub fn centimeters(millimeters: Int) -> Text { "{(F64(millimeters) / 10.0).to_fixed(1)} cm" }

pub fn tuning_advice(pitch: Pitch, act: Act) -> Str {
  match (pitch, act.has_fixed_weight()) {
    (:in_tune, _) => "In tune. The bounce and the swing will trade places."
    (:too_quick, false) => "Too quick. Add weight, or shorten or soften the chain."
    (:too_quick, true) => "Too quick. Shorten or soften the chain."
    (:too_slow, false) => "Too slow. Shed weight, or lengthen or stiffen the chain."
    (:too_slow, true) => "Too slow. Lengthen or stiffen the chain."
  }
}

pub fn degrees(angle: Heading?) -> Text { angle.map(known => "{known}°") else "–" }

pub fn step(turn: Int?) -> Text {
  match turn {
    none => "–"
    some(0) => "0°"
    some(angle) => "{angle.abs()}° {if angle > 0 { "↺" } else { "↻" }}"
  }
}
