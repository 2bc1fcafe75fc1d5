# Reviews

## 2027-01-09, at f86d016

One small bug, in the layout. None was found in the motion, the sleep, the verdicts or the best times that the page saves.

### What was tried

- Some 47,000 plays through the rules, built as a command. They covered every act and request, the sliders' ends, pulls of a millimeter, and Air from 0.0% to 5.0%. No step gained energy, no pulled watch stuck, and with no air each kept over 99.999% of its energy.
- The built page in Chromium, with a mouse and a finger: Escape in a drag, a drag off the canvas, two buttons at once, a grab after the verdict, a double click on "On to", and a whole act at 4×.
- Best times: setting one up twice, after a reload and after moving Air; two tabs winning the same request; full storage; and saved text that was cut short or edited.
- A held watch, an ovation and a curtain on 16 sizes of screen, from 568 by 260 to 1366 by 625.
- Six slips planted in a copy, to see which `stet prove` notices.

Sound wasn't listened to, and no other browser was tried.

### Bugs

1. **On a short sideways phone, Act V's buttons are off the screen.** This is minor, since scrolling reaches them.
   - *Input:* a touch screen of 640 by 280, which is about what a 640 by 360 phone has left under its browser's bars. Go to Act V.
   - *Right answer:* "Let go" and fast forward show whole. README.md says that on a phone that's on its side, "the stage's buttons show without scrolling".
   - *What it did:* "Let go" ran from 273 to 313 pixels down, so only its top 7 showed. Scrolled into sight, both buttons hung below the stage, and "Let go" covered part of the heading "Act V: By Request". It was cut off at 667 by 300 too. In a play with Aside 4.6 cm and Twist 46%, "Catch the watch" fitted until the closing hint came, and then lost its last 14 pixels. It fits at 568 by 320, at 720 by 280, and with a verdict up.

### For the owner to decide

Each of these was seen on the page. The first three follow the rules as they're written. Settings that aren't named are as the act starts, and a stiffness is its slider's own number.

1. **The closing hint can stay for a minute over a star that never closes.** In Act V, with 6 points, Aside 4.6 cm and Twist 46%, it shows from 29 s to the curtain, which says "The star didn't close." Eleven more clean arms come in that time. Each lands 6° to 9° from the first line, and a later arm then becomes the first. Nothing tells the player that, or marks which line is first.
2. **Act V's advice can be no help.**
   - With 12 points and Twist 21%, the curtain says "Aim for a step of 30°." while Last step reads 30°. The earlier steps were 28° and 29°.
   - With 8 points, 74 g, 24.5 cm, stiffness 91, Down 6.5 cm, Aside 2.1 cm and Twist 34%, it says "Change Direction to turn it." None of the 360 directions wins. For 7 of the 61 pulls with that advice that were tried, no turn of the star won, in steps of 2°.
3. **"The swing hardly stepped" can stand over a trail that's a wide cross.** In Act I, with 103 g, 25.3 cm, stiffness 126, Down 7.1 cm, Aside 0.8 cm, Direction 127° and Twist -1%, the swing steps 77° once, but Last step ends at 1°.
4. **One unreadable entry loses every act's best time, with no warning.** Save `{"tenths":{"wrong_chain":427,"critic":400,"heirloom":-0.5}}` under "records". Act I's time is gone from the page, and the next ovation saves a record without any of them. The old text is kept under "records.unread", which the page never offers. A time of `null`, `"settings":[]` and text that's cut short also hide the times. The page itself never wrote such text, so this isn't counted as a bug.

## 2027-01-09, a second look, at 70b17bc

No new bug was found. The code is the same as in the review above, so its findings stand.

### What was tried

All of it was on the built page in Chromium. Phones and tablets were emulated.

- Sound, measured at the page's audio output. The overture at 4× rang 14 notes for its 14 swings, and peaked at a third of full volume. It was silent with the sound off, and no missed note rang when it came back on.
- The keyboard: the tab order, and where the focus goes after the help and "On to". The buttons' names, as a screen reader gets them.
- The Back button, a reload, and a browser that refuses storage. With that, the page plays on, and says that it couldn't save.
- Verdicts on upright phones from 320 by 454, on tablets, on monitors up to 3440 across, zoomed in, with large text and with forced colors.
- A finger on the sliders, at 320 and 390 across, and turning the phone in the middle of a drag.
- Speed. It kept 60 frames a second at 1280 by 800, late in an act and while a slider moved. As a phone with a quarter of the processor, it kept 15 or more. Thirty more plays added 1 MB of memory, and no elements.
- The figures and the advice for odd pulls, such as none at all, or none aside. One that counts five swings in 4.5 s agreed with a separate model.
- `stet release`, which passes, and the overture on the site that it writes.

No real phone, screen reader or other browser was tried.

### Bugs

None.

### For the owner to decide

Each of these was seen on the page. Settings are given as in the review above.

1. **On a phone, scrolling from a slider loses the try and the setting.** On a touch screen of 390 by 664, play Act I with 80 g, 30.0 cm and stiffness 80, which wins at 35.9 s. At 30 s, with four asleep, swipe straight up to reach the rafters, starting on the right of Stiffness's track. The page scrolls, but Stiffness also jumps from 7.8 to 13.0 N/m, the meter goes from 2.00 to 2.45, and everyone wakes. Nothing takes that back. The tracks are half of the screen's width, and lie between the stage and the rafters. A bare slider jumps the same way in this browser, and moving one is meant to start the act again, so this isn't counted as a bug.
2. **Two more pieces of advice can point the wrong way.**
   - In Act V, with Aside 0.0 cm, the watch only bobs. The curtain says to pull it "only a little aside", which reads as less, where it needs more.
   - In Act III, with Down 12.0 cm, Aside 12.0 cm, Direction 90° and no twist, the critic's nap says "Try another direction". The meter reads 2.66, so no direction can win.
3. **A screen reader isn't given the bill's stars.** Once Act I is won, its button has the same name as before, and no description.
4. **Two pairs of stiffnesses look alike.** 78 and 79 both show as 7.7 N/m, and 131 and 132 as 12.9 N/m. So the figures on the page aren't always enough to repeat a play. "Set up my best" doesn't go by those figures.
