// Who the volunteers are, and what they look like.
import ../rules/acts { Act }

pub type Hair = bob | bun | curls | short | bald
pub type Trim = plain | bowler | top_hat | feather | spectacles | moustache

pub table Person | title: Str   | skin: Str | hair: Hair | hair_color: Str | trim: Trim  | coat: Str {
  ada            | "Ada"        | "#f3c9a5" | :bob       | "#b5482a"       | :feather    | "#2f8f83"
  bertie         | "Bertie"     | "#c98d62" | :short     | "#2a1a18"       | :bowler     | "#b9772f"
  cleo           | "Cleo"       | "#8d5a3c" | :curls     | "#2b1b26"       | :plain      | "#d9a13b"
  dmitri         | "Dmitri"     | "#f0bd9c" | :bald      | "#d8d2cc"       | :moustache  | "#4a6fb0"
  edith          | "Edith"      | "#f5d3b8" | :bun       | "#c9c4d0"       | :spectacles | "#9a5aa8"
  femi           | "Femi"       | "#7a4a32" | :short     | "#1d1418"       | :plain      | "#5d9a52"
  greta          | "Greta"      | "#f6d0b0" | :curls     | "#e0b04c"       | :plain      | "#cf5670"
  hiro           | "Hiro"       | "#ebc198" | :short     | "#22202e"       | :spectacles | "#c2553a"
  indira         | "Indira"     | "#b97d52" | :bun       | "#2c1a20"       | :plain      | "#3f9bb8"
  jasper         | "Jasper"     | "#f2c2a2" | :short     | "#a8602c"       | :moustache  | "#7d8a3c"
  kiki           | "Kiki"       | "#9a6444" | :bob       | "#3a2030"       | :feather    | "#e07f4f"
  lionel         | "Lionel"     | "#e8b590" | :bald      | "#6b4a34"       | :spectacles | "#7466b8"
  mabel          | "Mabel"      | "#d9a078" | :bob       | "#5a3422"       | :plain      | "#58a88a"
  ned            | "Ned"        | "#f5cdb0" | :curls     | "#c4622d"       | :bowler     | "#a84a5e"
  critic         | "The critic" | "#e6cdb9" | :short     | "#8f8a92"       | :top_hat    | "#e8e2da"
}

// The person in an act's `index`th seat.
pub fn person(act: Act, index: Int) -> Person {
  if act.is_critic(act.seats()[index]) { :critic } else { Person.all[index] }
}
