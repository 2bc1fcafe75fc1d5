# The Hypnotist's Stretchy Chain

A stage hypnotist has been sold an elastic watch chain. Tune it until the watch bounces twice for every swing, and the bounce turns into a swing, goes back to a bounce, and returns in a new direction. The trail beneath it draws a star, and the ring of volunteers nods off.

It's a web page written in Stet. Stet's pages are experimental, and this one has only been tried in Chromium.

    stet run --watch    # serves it at http://127.0.0.1:8080, and needs Node 22.15 or later
    stet test           # runs the tests, many of them in Chromium, and with --scripts those in test/
    stet prove          # proves the claims
    stet release        # writes the site to site/dist

## How to play

The overture plays itself. In each of the five acts that follow, put every volunteer to sleep with one pull before the curtain falls. In Act V, that pull also has to draw the star that you pick.

- **Tune** the weight, the chain's length and its stiffness until the meter reads 2. Only a watch in tune is applauded.
- **Pull** the watch by dragging it. On the stage it moves down and across, and from the rafters it moves round the room. Escape cancels a drag. The sliders do the same from a keyboard, and a drag goes on from whatever they set while it lasts.
- **Twist** is a sideways flick as you let go. It sets how far the swing steps each time.
- **Air**, in the overture alone, makes the air thinner or thicker.
- While the watch is held, **chalk** shows the first 20 seconds of the trail.

Catching the watch or moving a slider starts the act again, with everyone awake. Your best time for each act and each request is kept in the browser, and **Set up my best** brings back its settings.

## The rules

The brief is SPEC.md. These rules fill in where it's silent:

- A *swing* is a whole trip there and back, measured from the watch's path. Its line runs through the middle, in the direction from one tip to the other. It counts if it reaches 7 cm along that line on both sides, and never strays from the line by more than a quarter of its length, so it's at most half as wide as it's long. A quarter turn after each tip, the watch also has to be at most half as far out as that tip.
- Where the path bends from one arm of the star into the next, the corner is no swing. Its second half can still begin one.
- An *arm* of the star goes by how far each half swing's tip is from the middle, whether or not that half counts. It's finished at a tip that's nearer than both the one before and the one after. That's known when the one after ends, and a swing that's counted just then belongs to the new arm. An arm's line is that of its counted swing with the greatest reach, the earliest on a tie. With no counted swing, it has no line.
- *Last step* is the turn between the latest two finished arms in a row that both have lines, and "–" until there are two. It's the shorter turn, since a line has two ends, so a step past 90° reads as a smaller one the other way.
- A swing runs *across someone's view* if its line is within 20° of square to the line from their seat to the middle.
- The fifth such swing puts them to sleep. They needn't be in a row, and drowsiness doesn't wear off.
- The chain is a spring that can be squeezed as well as stretched, so it never goes slack, and pushes on the watch at the top of a big bounce.
- An ovation needs the meter to say "In tune", in every act and the overture. Out of tune, a hard pull can still put everyone to sleep. The act then ends at that moment with "No applause", which sets no best time, earns no star and has no "On to" button. Best times from before this rule are kept.
- The curtain falls after 90 seconds, or 100 in Act III and 60 in Act IV. A win on the last tick is a win, and the critic's nap loses the act even if the others are asleep too.
- Out of tune, the advice after any loss is to tune the watch, even if it's the critic's nap. In tune, his nap says to try another direction.
- Before Act V, the advice at the curtain says that the swing "hardly stepped" only if Last step is under 10°. With no Last step yet, each counted swing has to be under 10° from the one before.
- With sound on, each counted swing rings its line's note once, and the chord rings once each time the number asleep rises. With it off, nothing starts to ring.
- On a phone that's on its side, and at least 568 pixels wide and 280 high, both of the stage's buttons show whole, inside the stage, uncovered and without scrolling. That holds in every act, with any hint or verdict up.
- If it's also at least half as wide again as it's high, the hint or the verdict stands beside the ring, and every face, the star and the score show too. On an upright phone, the verdict takes the score's place.
- A touch that scrolls the page changes no setting, and the act runs on. A finger sets a slider as it drags sideways, or when it lifts from a tap. While the page glides after a flick, a finger that lands taps no slider and doesn't catch the watch.
- The stage has room for the hypnotist's whole hand at every tuning, and the view doesn't move as the tuning changes.
- The view from the rafters is 60 cm across, so the very widest swings leave it for a moment.
- An act waits while its tab is hidden. A gap between frames counts as a quarter of a second at most, so below four frames a second the act slows down.

### The air

- The usual air takes about 0.8% of the energy each second. The overture's Air slider runs from 0.0% to 5.0% in steps of 0.1, and the drag is in proportion to it. At 0.0% the watch swings on undiminished until the verdict, and still never gains energy.
- The chalk, the trail, the chart and "Lost to air" follow it, and the meter doesn't. Dragging the watch leaves it alone, and so does cancelling a drag.
- It isn't saved. "Reset", a reload and coming back from another act each put it back to 0.8%.
- Acts I to V always have the usual air, so no best time depends on the slider.

### Act V

- The request is a star of 6, 8, 10 or 12 points, with that many volunteers. The act starts at 6 points whenever you come to it from another, with the overture's settings but no twist. Picking another request catches the watch and keeps the sliders. Picking the same one changes nothing, and "Reset" keeps the request.
- A finished arm is *clean* if it has a line, and the tip that finishes it is no farther from the middle than a third of the arm's greatest counted reach. That reach is to the nearest millimeter, and lines are to the nearest degree.
- A star has half as many *spokes* as points, which are evenly spaced lines through the middle.
- A *run* is one or more clean arms in a row, each within 5° of a different spoke. The first arm's line sets the spokes. Any arm may begin a run, even one inside another run. Exactly a third and exactly 5° both pass.
- The star *closes* when a run has filled every spoke, and the very next arm is clean and within 5° of the run's first line. It then stays closed for that try.
- The score counts the lines of the longest run that ends with the latest finished arm, until it says "Star closed". The rafters show that run's spokes, with the filled ones lit, and none if there's no run. From the moment that a star closes, they show its spokes, whatever comes after.
- While the watch is swinging, every spoke is filled and the star hasn't closed, a hint on the stage says that one more clean arm on the run's first line closes it. It names that line, whose spoke is broad and white in the rafters for as long as the hint shows.
- If the latest arm came straight after a run that had filled every spoke, the hint begins with how far it missed. That's the shorter turn between the arm and that earlier run's first line.
- The act goes on until everyone is asleep and the star is closed, in either order. That's an ovation in tune, and "No applause" out of tune.
- The curtain says whether the star closed, and then gives the first advice that applies: to tune the watch, to pull it down and aside if it never swung wide, what to do with a closed star, to pull so that an arm is clean if none was, or else the step to aim for.
- A closed star is told to change Direction only if turning all the counted swings by the same whole number of degrees would put everyone to sleep. Otherwise it's told to pull harder.
- Before the step to aim for come the smallest and largest steps that were taken, or the one size if they were all equal. Those are the turns between every two finished arms in a row that have lines, sized as Last step is, whichever way they went. Then comes how many finished arms weren't clean. Each is left out if there were none.

### Best times

- Each request has its own best time, and the picker marks those that are won. The bill stars Act V once all four are. The overture earns none.
- A best time keeps its seven settings. "Set up my best" puts them on the sliders with the watch held, and letting go then wins in exactly that time.
- On equal times, to the tenth of a second, the earlier settings stay. A time that has no settings has no button, until it's equalled or beaten.
- Saved settings that the act's sliders couldn't give count as none, and their time stays.
- A saved time of zero or less counts as none, for that act alone.

### Limits

- On a nearly square screen, such as 568 by 379, the verdict takes the score's place. Upright at 320 by 568, the longest hint comes close to the ring.
- "Try a harder pull" may be said of any pull, and needn't win.
- Phones have only been tried by emulation, in Chromium.

### Proved

The proofs are about the rules. That the page hands them the sliders' settings, and draws and words their answers rightly, is only tested. So is the physics: where a pull puts the watch, how gravity, the chain and the air move it, and the meter's reading.

- **The watch** moves once for each tick, and nothing else moves it before the verdict. It's measured after every move. The audience is shown each swing that's found, once, and no other.
- **The air** never changes during a try, and Acts I to V always have the usual air. That the overture gets the air you chose is only tested.
- **Swings.** One is counted exactly when two halves in a row pass the tests above, and no half counts twice. Its reach is half the way from tip to tip. A path has no swing if it keeps within 6.99 cm of the middle, or never comes in to half of its greatest distance. Turning a swing's line into degrees is only tested.
- **Sleep.** A volunteer's drowsiness is the number of counted swings that have crossed their view, and they sleep just when it reaches five. A swing within 45° of their own line of sight does nothing to them, and no swing wakes anyone. Each try starts with everyone wide awake, and nobody changes seats.
- **Arms.** Every half swing's tip is recorded. Finding the arms among those tips, with each one's line and reach, is only tested. So is handing the right arms to the next two rules, such as only the clean ones to the star.
- **Last step** is the shorter turn between the latest two arms in a row that have lines. There's none until there are two.
- **The star.** An arm is clean, and a star closes, exactly as the rules of Act V say. It never closes with a spoke missing, and never opens again. Its spokes are those of the first run to close, or until then of the longest run that ends with the latest arm. Counting the filled ones for the score is only tested.
- **The closing hint** is due just when the star is open and the latest run has filled every spoke. It names that run's first line, and if the very next arm is clean and on that line, it does close the star. It gives a miss just when the rule says, of just that size, which is always over 5°. That it goes with the verdict, and which spoke stands out, are only tested.
- **Verdicts.** It's an ovation exactly when the watch is in tune, everyone but the critic is asleep, he's awake, and in Act V the requested star is closed. The same out of tune is "No applause". It's the critic's nap exactly when he's asleep. Otherwise the curtain falls just as the time runs out. Any verdict stops the act.
- **The score** counts the sleepers other than the critic, and only Act III has one. Where the seats are, which is his, and how long each act lasts are only tested.
- **Best times.** Nothing but an ovation saves one. A new time replaces the old only if it's quicker, and brings its settings. An equal time brings them only if there were none. Other acts' times and settings are left alone, and a saved time of zero or less counts as none. No settings are offered without a time, in the overture, or with another weight for the heirloom.
  - That an ovation saves its own time and settings, and that they win in that time again, are only tested.
  - All of this needs saved text that can be read. If one time in it isn't a whole number, every act's best is lost.
- **Time.** A frame plays all of its time, up to a quarter of a second, and fast forward plays four times as much. What's short of a tick is carried over. That the page plays each frame once, and waits while it's hidden, is only tested.
- **The advice** is to tune the watch just when it's out of tune, and every loss then ends with those words. Otherwise, in any act, it says "never swung wide" just when no swing counted and the whole trail is within 7 cm of the middle. It says "too few swings" only if under five counted. It never asks for more twist after a single swing, or at full twist. Act V gives the first of its five that applies, and no other act gets its last three. It says to change Direction just when some turn of the counted swings would put everyone to sleep. Its range of steps has every step in it, and both ends were taken, and its count is that of the arms that weren't clean. The rest of the choice is only tested, and following the advice doesn't always win.
- **The meter** says "In tune" just for a reading from 1.98 to 2.02.

### Checked on every step

Left alone, the watch never gains energy. That's proved, but only because each step compares the energy before and after. A step that gains nothing is taken as it is. One that would gain, as rounding often makes it do with no air, is trimmed by at most a hundred-millionth of the watch's speed and of its distance from rest. If no trim is enough, the watch stays as it was.

Tests show that the check doesn't hold the watch back. In the usual air, the steps lose energy without it, for the first seconds of random pulls and for 100 seconds with the sliders at their ends. With no air, random pulls keep moving for 90 seconds, and keep 99.99% of their energy. Nor do the smallest and hardest pulls stick, at 0.0%, 0.1% or 5.0%. The formula for the energy is only tested, against the work done in the pull.

### Only tested

- The motion agrees with a separate, plain model of Newton's laws, in any air, and a full twist sends the watch round in a circle. In tune it trades bounce for sway and steps by even turns. Far out of tune a gentle pull stays a bounce, though a hard one doesn't.
- In real plays, each counted swing goes 7 cm each way along the line that's reported, and keeps near it.
- Last step and the clean arms agree with a plain model of their rules, all through the first 30 seconds of random plays.
- The hint's words agree with a plain model of its rule, at every second of four tries. So do the curtain's words on steps and clean arms, for random pulls.
- At each setting of Air, a bounce loses that share of its energy each second. The chart and "Lost to air" follow it.
- The trail's marks, and that the chalk is the start of the trail, in thin air and thick.
- Each act and each request can be won, and none but the overture wins as it starts. A hard pull can put the house to sleep untuned in Acts I to IV. The frame rate makes no difference to how it ends.
- After every event in the page's tests, what's played matches the bill and the sliders, the heirloom has its own weight, and a held watch's act is at its start. Those are the four `tested claim`s in theatre.stet.
- The controls, dragging and figures, including a control that's used in the middle of a drag, and a press on the verdict. An ovation saves its own time for its own act, and the quickest is kept, even when several tabs play at once.
- Random strokes of a finger on every slider change nothing if they scroll the page. Nor does a second finger during a scroll, or one that lands during a glide, which test/glide.mjs tries.
- Setting up a best and letting go wins in that time, after a reload, in another tab and after Air has been moved. Saved settings that are out of range or malformed count as none, and their time stays. The picker, its marks and the bill's stars.
- Each kind of hint and verdict is measured against the stage and its buttons on fifteen sideways touch screens, from 568 to 1100 wide and from 280 to 440 high. On the thirteen where it stands beside the ring, it keeps off the faces, the star and the score too. The bill and the requests fit, with every star, from 320 to 1280 across.
- Which notes and chords ring, and that none does while the sound is off.
- The trails, chalk, spokes, lamps, eyes and hand are read back from the canvases' pixels. The hand and the stools fit the stage at random tunings and sizes.

The tests hear each note that the page starts, through the port in speaker.stet. The browser's playing of those notes is run, but nothing listens to it.

## The code

| In site/src | |
|-|-|
| rules/ | The physics, the measuring of swings, the requested star, the audience, the acts, their pace and the advice. It has no vars or views, and all the proved claims but those on best times. |
| picture/ | The cameras, and the painting of the two canvases. |
| theatre.stet, dragging.stet, fingers.stet | The state, the frame loop and the pointer. |
| app.stet and the rest | The views, their wording and the sound. |

Of Stet's parts, the page uses the look, the icons and the dialog. It leaves extra/gestures, which pans and zooms a whole picture where this drags one thing in it, and widgets/toasts, since a verdict has to stay until the next try. It leaves widgets/shortcuts too, as its only key is Escape, and widgets/tabs, since a request has no panel of its own, and is picked as an act is.
