// A short explanation, for anyone who wants one.
import icons { Icon }
import widgets/dialog
import ./rules/audience { leeway, swings_to_sleep }
import ./rules/gauge { least_reach }
import ./rules/star { spoke_leeway }
import ./rules/watch { usual_air }
import ./wording

pub view Help() {
  var is_open = false

  <button class="ghost icon" aria-label="How it works" on.click={@is_open = true}>
    <Icon name={icons.circle_help}/>
  </button>
  if @is_open {
    <dialog.Dialog class="help" aria-label="How the trick is done" on.close={@is_open = false}>
      <h2>"How the trick is done"</h2>
      <p>
        <b>"Two to one. "</b>
        "A swinging watch tugs on its chain twice in each trip there and back. If the chain bounces "
        "at just that rate, the bounce feeds the swing, and then the swing feeds the bounce. That "
        "happens when the watch's weight stretches the chain by a third. Only a watch in tune is "
        "applauded."
      </p>
      <p>
        <b>"The twist. "</b>
        "That's a sideways flick as you let go. With one, the swing comes back along a new line "
        "each time, and more twist makes a bigger step. “Last step” is the shorter turn between "
        "the lines of two finished arms. A line has two ends, so a step past 90° reads as a smaller "
        "one the other way: 100° clockwise ends on the same line as 80° counterclockwise."
      </p>
      <p>
        <b>"The air. "</b>
        "It takes about {wording.percentage(usual_air)} of the watch's energy each second, and in the "
        "overture the Air slider makes it thinner or thicker."
      </p>
      <p>
        <b>"Sleep. "</b>
        "A swing counts if it's narrow and reaches {least_reach / 10} cm each way. It tells on those "
        "who see it go from side to side, to within {leeway}°, and {swings_to_sleep} such swings "
        "put them to sleep. The rafters show the latest swing's line, and who saw it cross. Catching the "
        "watch or moving a slider wakes everyone."
      </p>
      <p>
        <b>"A star by request. "</b>
        "In Act V, an arm is clean if it has a swing that counts, and then shrinks to a third of its "
        "widest reach. A star has half as many spokes as points, and any clean arm can set them. Fill "
        "each spoke once with clean arms in a row, to within {spoke_leeway}°. The star closes if the "
        "very next arm is clean, and comes back to within {spoke_leeway}° of the first."
      </p>
      <p>
        <b>"Pulling. "</b>
        "Drag the watch on the stage to pull it down and across, or in the view from the rafters "
        "to aim it. The sliders do the same, and take the arrow keys for fine changes."
      </p>
      <div class="way-out">
        <button class="primary" on.click={@is_open = false}>"Back to the show"</button>
      </div>
    </dialog.Dialog>
  }
}
