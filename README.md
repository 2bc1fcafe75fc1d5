# The Hypnotist's Stretchy Chain

A stage hypnotist has been sold an elastic watch chain. Tune it until the watch bounces twice for every swing, and the bounce turns into a swing, goes back to a bounce, and returns in a new direction. The trail beneath it draws a star, and the ring of volunteers nods off.

It's a web page written in Stet. Stet's pages are experimental, and this one has only been tried in Chromium.

    stet run --watch    # serves it at http://127.0.0.1:8080, and needs Node 22.15 or later
    stet test           # runs the tests, many of them in Chromium
    stet prove          # proves the claims
    stet release        # writes the site to site/dist

## How to play

The overture plays itself. In each of the four acts that follow, put every volunteer to sleep with one pull before the curtain falls.

- **Tune** the weight, the chain's length and its stiffness until the meter reads 2.
- **Pull** the watch by dragging it. On the stage it moves down and across, and from the rafters it moves round the room. Escape cancels a drag. The sliders do the same from a keyboard.
- **Twist** is a sideways flick as you let go. It sets how far the swing steps each time.
- While the watch is held, **chalk** shows the first 20 seconds of the trail.

Catching the watch or moving a slider starts the act again, with everyone awake. Your best time for each act is kept in the browser.

## The rules

The brief is SPEC.md. Where it was silent, these were chosen:

- A *swing* is a whole trip there and back. It's measured from the watch's path, and counts if it reaches 7 cm on both sides and is at most half as wide as it's long.
- A swing runs *across someone's view* if its line is within 20° of square to the line from their seat to the middle.
- The fifth such swing puts them to sleep. They needn't be in a row, and drowsiness doesn't wear off.
- The chain is a spring that can be squeezed as well as stretched, so it never goes slack. The air takes about 0.8% of the energy each second.
- A hard pull can win any act far out of tune. In Act I, with the tuning untouched at 2.91, Down 12 cm and Aside 15 cm get an ovation in 25.2 s. Of 500 random pulls of at least 9 cm down and 12 cm aside, with the tuning untouched, 93% won Act I, 63% Act II, 14% Act III and 27% Act IV. Even 8 cm down and 5 cm aside wins Act I with full twist. No pull that was tried at 3 cm aside or less won an untuned act.

### Proved

- In a performance, a volunteer's drowsiness is exactly the number of measured swings that have crossed their view, up to five, and they're asleep just when that has reached five.
- Each swing that's measured is shown to the audience once, and no other is. Measuring them is only tested.
- A swing within 45° of someone's own line of sight does nothing to them, and no swing wakes anyone.
- The verdict is an ovation exactly when everyone but the critic is asleep, and he isn't. Once there's a verdict, the performance stops.

### Checked on every step

Left alone, the watch never gains energy. That's proved, but only because each step compares the energy before and after, and is dropped if it rose. Tests show that the steps lose energy without that check, for any watch that's visibly moving, so it doesn't hold the watch back. The formula for the energy is only tested.

### Only tested

- The motion agrees with a separate, plain model of Newton's laws. In tune it trades bounce for sway and steps by even turns, and far out of tune a gentle pull stays a bounce, though a hard one doesn't.
- A swing's line and reach, the star's steps, and the meter.
- Each act can be won, and none but the overture wins as it starts. The frame rate makes no difference.
- The controls, dragging, saved times and figures. The trails, chalk, lamps and eyes are read back from the canvases' pixels.

The tests turn the sound on, but nothing checks what's heard.

## The code

| In site/src | |
|-|-|
| rules/ | The physics, the measuring of swings, the audience and the acts. It has all the claims, and no vars or views. |
| picture/ | The cameras, and the painting of the two canvases. |
| theatre.stet, dragging.stet | The state, the frame loop and the pointer. |
| app.stet and the rest | The views, their wording and the sound. |

Of Stet's parts, the page uses the look, the icons and the dialog. It leaves extra/gestures, which pans and zooms a whole picture where this drags one thing in it, and widgets/toasts, since a verdict has to stay until the next try. It leaves widgets/shortcuts too, as its only key is Escape.
