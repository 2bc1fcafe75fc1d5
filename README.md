# The Hypnotist's Stretchy Chain

This web page is a small game about a weight on a spring. A stage hypnotist has been sold an elastic watch chain. If you tune it so that the watch bounces twice for every swing, the bounce turns into a swing, goes back to a bounce, and returns in a new direction. The watch leaves a trail on the floor in the shape of a star, and a ring of volunteers follows it with their eyes until they nod off.

The page opens with an overture, which plays itself. In each of the five acts that follow, you get one pull of the watch to put the volunteers to sleep before time runs out.

## Run it, and win an act

The page is written in Stet, and needs Stet and Node 22.15 or later. Run this command in the project's folder, and open http://127.0.0.1:8080.

    stet run --watch

1. Choose Act I, "The Wrong Chain", at the top of the page.
2. Set Weight to 80 g, Chain length to 30.0 cm and Stiffness to 7.8 N/m. The arrow keys move a slider one notch at a time. The meter above the sliders now reads 2.00, and says "In tune".
3. Leave the other sliders as they are, and press "Let go".

After about 36 seconds, the page gives its verdict:

> **An ovation!** All 6 were asleep in 35.9 s.

## What is proved, and what is only tested

Stet proves a rule for every possible input, whereas a test only tries some inputs.

It is proved that a volunteer falls asleep on the fifth swing that they see go from side to side, that each verdict comes just when it's due, and that only an ovation saves a best time. It is proved that the watch never gains energy, but only because that's checked each time it moves.

The physics is only tested: where a pull puts the watch, how it moves, and what the meter reads. So is the page itself, which hands your settings to the rules, and draws, words and sounds their answers. Each group of rules below ends by saying which of them are proved. The rest are only tested.

    stet prove            # proves the rules
    stet test --scripts   # runs the tests, many of them in Chromium
    stet release          # does both, and writes the site to site/dist

## The rules

SPEC.md is the owner's brief, and these rules fill in where it's silent.

### The page and its controls

The *bill* is the list of acts at the top of the page. The *stage* is the main picture, and the *rafters* are a second view, from straight above. A *try* is one play of an act, from letting go until the verdict.

- Weight, Chain length and Stiffness make up the *tuning*. The meter gives the bounces for each swing, and the watch is *in tune* when it reads from 1.98 to 2.02.
- Down, Aside, Direction and Twist make up the *pull*. Twist is a sideways flick as you let go, and it sets how far round the room the swing moves each time that it returns.
- You can also pull the watch by dragging it. On the stage it moves down and across, and from the rafters it moves round the room. Escape cancels a drag. If a slider is set during a drag, the drag goes on from that setting.
- While the watch is held, *chalk* shows the first 20 seconds of the trail.
- Catching the watch or moving a slider starts the act again, with everyone wide awake. "Reset" also puts back the settings that the act starts with.
- A touch that scrolls the page changes no setting, and the act runs on. A finger sets a slider as it drags sideways, or when it lifts from a tap. While the page glides after a flick, a finger that lands taps no slider and doesn't catch the watch.

The range that's in tune is proved, and so is that each try starts with everyone wide awake. Four claims in theatre.stet, such as that what's played matches the sliders, are only tested, after every event in the page's tests.

### The watch, the air and time

- The chain is a spring that can be squeezed as well as stretched. So it never goes slack, and it pushes on the watch at the top of a big bounce.
- Left alone, the watch never gains energy.
- The *usual air* takes about 0.8% of the energy each second. Acts I to V always have it, so no best time depends on the air.
- The overture has an Air slider, which runs from 0.0% to 5.0% in steps of 0.1, and the air's drag is in proportion to it. At 0.0% the watch swings on undiminished until the verdict. The chalk, the trail, the energy chart and "Lost to air" follow the slider, but the meter doesn't.
- Air isn't saved, and isn't part of the pull that you drag or cancel. "Reset", a reload and coming back from another act each put it back to 0.8%.
- Time passes in *ticks*, 240 to a second, so the frame rate makes no difference to how a try ends. Fast forward plays four times as fast.
- An act waits while its tab is hidden. A gap between frames counts as a quarter of a second at most, so below four frames a second the act slows down.

It is proved that until the verdict the watch moves once for each tick and in no other way, that the air never changes during a try, and that Acts I to V have the usual air. It is proved that a frame plays all of its time, up to that limit, and carries over what's short of a tick. That the page plays each frame once is only tested.

The rule on energy is checked on every tick. A move that would gain energy, through rounding, is trimmed by at most a hundred-millionth of the watch's speed and of its distance from rest. If no trim is enough, the watch stays as it was. Tests show that the usual air needs no trim, that a pulled watch doesn't stick, and that with no air it keeps 99.99% of its energy for 90 seconds. The formula for the energy is only tested.

### Swings and sleep

Swings are measured from the watch's path, as seen from above. The *middle* is where the watch hangs at rest. A *half swing* is the path on one side of the middle, and its *tip* is its farthest point.

- A *swing* is two half swings in a row, which make a whole trip there and back. Its *line* runs through the middle, in the direction from one tip to the other, and its *reach* is half the way from tip to tip.
- A swing *counts* if it goes 7 cm along its line on both sides, and never strays from the line by more than a quarter of its length. A quarter turn after each tip, the watch also has to be at most half as far out as that tip.
- No half counts twice. Where the path bends at the middle from one line into another, the corner is no swing, though its second half can still begin one.
- A swing runs *across someone's view* if its line is within 20° of square to the line from their seat to the middle.
- A volunteer falls asleep on the fifth counted swing across their view. The five needn't be in a row, and drowsiness doesn't wear off.

These rules are proved, apart from turning a line into degrees. It is also proved that the path is measured after every tick, that the volunteers see each counted swing once and no other, and that nobody changes seats. So a swing within 45° of someone's line of sight does nothing to them, and a path that keeps within 6.99 cm of the middle, or never comes in to half of its greatest distance, has no swing.

### Arms and steps

Each time that the bounce turns into a swing, the tips move out and then back in. That draws one *arm* of the star.

- An arm is *finished* at a tip that's nearer the middle than both the one before and the one after, whether or not those halves count. That's known when the half after it ends, and a swing that's counted just then belongs to the new arm.
- An arm's line is that of its counted swing with the greatest reach, or the earliest on a tie. An arm with no counted swing has no line.
- A *step* is the turn between two finished arms in a row that both have lines. It's the shorter turn, since a line has two ends, so a step past 90° reads as a smaller one the other way.
- "Last step" shows the latest step, or "–" until there is one.

It is proved that every tip is recorded, and that Last step is right for the arms that are found. Finding the arms, with their lines and reaches, is only tested.

### The acts and their verdicts

| Act | Volunteers | Seconds |
|-|-|-|
| Overture | 10 | 90 |
| I, The Wrong Chain | 6 | 90 |
| II, The Heirloom | 10 | 90 |
| III, The Critic | 6, and a critic | 100 |
| IV, Full House | 14 | 60 |
| V, By Request | 6, 8, 10 or 12 | 90 |

In Act II the watch's weight can't be changed, and in Act III the critic has to stay awake. The *score*, on the stage, counts the sleepers other than the critic. An act is *done* when everyone but the critic is asleep, and in Act V a certain star is drawn too. The first of these verdicts that applies stops the act:

1. "The critic is snoring" comes when he falls asleep, even if the others are asleep too.
2. "An ovation!" comes when the act is done and the watch is in tune, even on the last tick. Only an ovation wins, and only it has an "On to" button for the next act.
3. "No applause" comes when the act is done and the watch is out of tune, as a hard pull can manage. That holds in the overture too.
4. "Curtain!" comes when the time runs out.

The verdicts and the count of sleepers are proved, and so is that only Act III has a critic. The acts' times, the fixed weight and where everyone sits are only tested. Tests show that every act can be won, and that only the overture wins as it starts.

### Act V's star

- You pick the *request*, which is a star of 6, 8, 10 or 12 points, with that many volunteers. The act starts at 6 points whenever you come to it from another, with the overture's settings but no twist. Picking another request catches the watch and keeps the sliders. Picking the same one changes nothing, and "Reset" keeps the request.
- A star has half as many *spokes* as points. They are evenly spaced lines through the middle.
- A finished arm is *clean* if it has a line, and the tip that finishes it is no farther from the middle than a third of the arm's greatest counted reach. That reach is to the nearest millimeter, and lines are to the nearest degree.
- A *run* is one or more clean arms in a row, each within 5° of a different spoke, which it *fills*. The first arm's line sets the spokes. Any arm may begin a run, even one inside another run. Exactly a third and exactly 5° both pass.
- The star *closes* when a run has filled every spoke, and the very next arm is clean and within 5° of the run's first line. It then counts as drawn for the rest of the try. It may close before or after everyone is asleep.
- Until then, the score counts the lines of the longest run that ends with the latest finished arm. The rafters show that run's spokes, with the filled ones lit, or none if there's no run. Once the star closes, the score says "Star closed", and the rafters keep its spokes, whatever comes after.
- While the watch is swinging, every spoke is filled and the star hasn't closed, a *hint* on the stage says that one more clean arm on the run's first line closes it. It names that line, whose spoke is broad and white in the rafters for as long as the hint shows.
- If the latest arm came straight after a run that had filled every spoke, the hint begins with how far it missed. That's the shorter turn between the arm and that earlier run's first line.

The rules for clean arms, runs, closing and the hint are proved, and a miss is always over 5°. It is only tested that the star is handed just the clean arms, that the score and the rafters show it rightly, and that the hint goes at the verdict.

### The advice

"No applause" says to tune the watch. The other two losses end with the first advice in this list that applies. In Act V, "Curtain!" first says whether the star closed.

1. If the watch is out of tune, it says to tune it.
2. If no swing counted and the whole trail is within 7 cm of the middle, it says that the watch "never swung wide", and to pull it down and aside.
3. In Act V, a closed star is told to change Direction if turning all the counted swings by the same whole number of degrees would put everyone to sleep. Otherwise it's told to try a harder pull.
4. In Act V, if no arm was clean, it says how to pull so that one is.
5. Otherwise Act V gives the step to aim for. Before that come the smallest and largest steps that were taken, whichever way they went, or the one size if they were all equal. Then comes how many finished arms weren't clean. Each is left out if there were none.
6. After the critic's nap, it says to try another direction.
7. If fewer than five swings counted, it says that there were too few.
8. If Twist is under 20% either way and Last step is under 10°, it says that the swing "hardly stepped", and asks for more twist. With no Last step yet, each counted swing has to be under 10° from the one before.
9. Otherwise it says to try another twist, or a wider pull.

The choice of the first six is proved, with the figures in the fifth, and every loss out of tune is proved to end with the words on tuning. It is proved that "too few" means fewer than five, and that more twist is never asked for after a single swing or at full twist. The rest of the choice is only tested.

### Best times

- The browser keeps your quickest ovation for each act, and for each of Act V's requests. The overture earns none.
- The bill stars an act that has a best time. Each request is marked as it's won, and the bill stars Act V once all four are.
- A best time keeps its tuning and its pull. "Set up my best" puts them on the sliders with the watch held, and letting go then wins in exactly that time.
- On equal times, to the tenth of a second, the earlier settings stay. A time that has no settings has no button, until it's equalled or beaten.
- Saved settings that the act's sliders couldn't give count as none, and their time stays. A saved time of zero or less counts as none, for that act alone.
- All of this needs saved text that can be read. If one time in it isn't a whole number, every act's best is lost.

It is proved that only an ovation saves a time, which time and settings are kept, and that other acts' are left alone. It is proved that a time of zero or less counts as none, and that no settings are offered without a time, in the overture, or with another weight for Act II. That an ovation saves its own time and settings, and that they win in that time again, are only tested.

### Pictures, phones and sound

- The stage has room for the hypnotist's whole hand at every tuning, and the view doesn't move as the tuning changes.
- The view from the rafters is 60 cm across, so the very widest swings leave it for a moment.
- On a phone that's on its side, and at least 568 pixels wide and 280 high, both of the stage's buttons show whole, inside the stage, uncovered and without scrolling. That holds in every act, with any hint or verdict up.
- If that phone is also at least half as wide again as it's high, the hint or the verdict stands beside the ring, and every face, the star and the score show too. On an upright phone, the verdict takes the score's place.
- With sound on, each counted swing rings its line's note once, and a chord rings once each time that the score's count of sleepers rises. With it off, nothing starts to ring.

None of this is proved. The tests read the pictures' pixels, measure the hints and verdicts on fifteen sideways screens, and hear each note that the page starts. Nothing listens to the browser playing those notes.

## Limits

- On a nearly square screen, such as 568 by 379, the verdict takes the score's place. Upright at 320 by 568, the longest hint comes close to the ring.
- "Try a harder pull" may be said of any pull, and needn't win. No other advice is sure to win either.
- Phones have only been tried by emulation, in Chromium.
- Stet's pages are experimental, and this one hasn't been tried in any other browser.

## The code

Most of the code is in site/src. The modules in rules/ have no state or views, and hold nearly all of the proofs. A module's tests are beside it, in the .tests file of the same name.

| Where | What it holds |
|-|-|
| rules/tuning, pull, ends, watch, pace | The settings and their ranges, the physics, and the ticks in a frame |
| rules/gauge, audience, arms, star | The swings, sleep, the arms and steps, and Act V's star with its hint |
| rules/acts, performance, advice, records | The acts, one try with its verdict, the advice, and which best times are kept |
| theatre, best_times | The stage's state and frame loop, and the browser's saved times |
| dragging, fingers | A pointer on the watch, and a finger on a slider |
| app, bill, controls, readouts, help | The views around the stage |
| footlights | The score, hints, verdict and buttons on the stage |
| canvases, picture/ | The painting of the stage and the rafters |
| wording, sound, speaker | The sentences and the notes |
| site/style.css, layouts.tests | The layouts, which screens get each, and their tests |
| helpers.tests, rules/plays.tests | The tests' ways of playing an act, on the page and off it |
| test/glide.mjs | The test of a finger that lands while the page glides |

Of Stet's ready-made parts, the page uses the look, the icons and the dialog. It leaves extra/gestures, which pans and zooms a whole picture where this drags one thing in it, and widgets/toasts, since a verdict has to stay until the next try. It leaves widgets/shortcuts too, as its only key is Escape, and widgets/tabs, since a request has no panel of its own, and is picked as an act is.
