# Reviews

Nothing below is still open. The four bugs are fixed, and an old tab no longer saves unasked. The owner
settled the other questions as the page works, and README.md gives those rules and limits.

## 2027-01-08, at 10ec4e9

I played the built page in Chromium by mouse, keys and emulated touch: the ticket's six cases or near
variants, a dozen window sizes, the switch during Replay and in the past, reloads, Back, odd door
numbers, two tabs, and storage that's blocked or slow. A collapse rewound, replayed and reloaded with
every brick drawn where it had been. Through the rules alone, I played 100 doors at random with the
switch on, mixing whole and partial pulls, Rewind, the slider and saving. Nothing panicked, every wall
came to rest, and every save read back. I didn't try a real phone, another browser or the sound.

### Bugs, worst first

**1. A door that was rewound before the wall came to rest reopens in the present, and the switch then
takes the pots that Rewind had put back.**
- Input: on door 2, wiggle out 38, 34, 28, 33, 24 and 23, and turn the switch on. Press Rewind twice,
  which leaves 3 pots out and 2 marked. Wiggle out 18, and press Rewind at once, before the wall
  rests. There are still 3 out and 2 marked, and Replay is offered. Reload.
- Right: 3 out and 2 marked, with the pull of 18 still ahead. README.md says that opening a kept door
  takes its marked pots "unless it was left in the past", and that "the pulls that came after a Rewind
  are kept too". Both hold if the wall is left to rest before rewinding.
- Seen: 5 pots are out, the Oribe vase and Tenmoku bottle having gone with no press, and the slider is
  at its end.
- The pull is lost with the switch off too. On door 1, wiggle out 43, 45, 41 and 44, press Rewind
  while bricks are falling, and reload. Replay is disabled.

**2. On a small phone on its side, news that names several pots shrinks the picture.**
- Input: at 640 by 360 with touch, wiggle out the same six bricks on door 2, and turn the switch on.
- Right: the picture keeps its size and its place. README.md says that long news is set smaller or
  scrolls, "so as not to shrink the picture".
- Seen: the news takes three lines, and the picture goes from 346 by 230 pixels to 248 by 165. Brick
  70 moves down 32 pixels, which is over three courses. The picture jumps back under the finger as the
  next pull begins. In a window of 667 by 375, its height goes from 288 to 270. It held still at 740
  by 360 and 800 by 390.

### For the owner to decide

README.md gives each of these as a rule. I tried them, and each could cost someone their work.

- **An old tab can save over a newer one, with no warning.** With door 2 in two tabs, I pulled three
  more bricks in the second, and pressed Rewind once in the first. Reloading the second showed the
  first tab's wall, and the three pulls were gone. Should a Rewind in an old tab save at all?
- **Slow storage can cost a kept door.** I kept the browser's storage busy for 8 seconds during a
  reload. The door opened untouched, saying only that it "isn't being kept", and stayed so once
  storage was free. One pull then replaced a save that had 7 bricks and 6 pots out. Should a save
  that was never read be replaced?
- **Turning the switch on in the past forgets what came after, without asking.** After eight Rewinds
  on door 2, it took the five marked pots and dropped the later pull. Turning it off doesn't bring
  that back, and the help doesn't warn of it. Should a setting do that?

## 2027-01-08, at 0d50bff

The code is the same as in the review above, so its findings still stand. I played the built page in
Chromium where that review didn't: double clicks, the ending's card in 13 sizes of window, the
shortcuts with the focus in different places, a stylus, swipes, a hidden tab, taps with the processor
slowed up to 20 times, and four quick presses of New door in mid-fall followed by Back. The sound gave
a signal that never clipped in a collapse, though I couldn't listen to it. Through the rules alone, I
played up to 25 pulls on each of doors 1000 to 1899: at random, leaving most bricks 85% out, or
undermining the lowest courses. Nothing panicked, every wall rested within 25 seconds, and no brick
ended out of the picture. Touch and the stylus were emulated, and I tried no other browser.

### Bugs, worst first

**1. A second click on a button of the ending's card pulls the brick behind it, and can cost a kept
door.**
- Input: at 1280 by 800 with a mouse and the switch off, wiggle out 38, 34 and 28 on door 2, and 70 on
  door 3. On door 1, pull 76 down to 19 and take all twelve pots. Double-click the card's New door
  (I left 150 ms between the clicks), and then open door 2.
- Right: the new door is untouched, and door 2 has its three bricks out. Only a button was aimed at,
  and README.md says that the browser keeps the three doors where a brick was last pulled.
- Seen: the new door, 7722, had a pull in its history, and door 2 was laid afresh with no warning. The
  new door is random, and the second click pulled a brick on 2 of 12. The other was door 8832.
- Rewind needs no luck. On that finished door with the switch on, click the card's Rewind twice in the
  same spot, as anyone might who has read that it puts pots back "one at a time". Two pots should go
  back, or at least the first should stay back. Instead the first goes back, the second click pulls
  the brick behind, the pot is taken again and the card returns. That happened with 0.15, 0.5 and 1 second
  between the clicks. With the switch off, the second click draws brick 8 partly out, and Replay can
  no longer bring back the finish. A brick is also behind both buttons at 1024 by 768, 1366 by 768,
  1440 by 900 and 1920 by 1080.

**2. On an upright tablet, ordinary news moves the picture as a finger lands on a brick.**
- Input: at 834 by 1194 with touch and the switch off, wiggle out 38, 34 and 28 on door 2. Tap brick 50.
- Right: the picture stays where it is. The help says that a tap "changes nothing", and the owner
  has asked for the picture not to shift when a pot is looked at.
- Seen: the picture drops 10 pixels, about a third of a course, as the finger lands and the news stops
  saying "1 pot can come out". It jumps back as the finger lifts. It also drops after the first pull.
  This is like bug 2 above, but the news here is short and names no pot. The same pulls moved nothing
  at 1024 by 768, 900 by 700 or 844 by 390.

### For the owner to decide

The first three fit README.md's rules, and each lost pulls when I tried it.

- **Only showing an old tab can save over a newer one.** This needs no press, unlike the case above. On
  door 2, I wiggled out 38 and 34, and changed tabs before the wall rested. In the new tab I took out
  four more, and closed it. The old tab came into view, came to rest and saved, and the four were
  gone. Should a tab save a pull that's older than what is kept?
- **A swipe to scroll a phone's page is a pull.** At 390 by 800, I pulled three bricks on door 1,
  rewound two, and flicked up from brick 20 toward the panel, 200 pixels up and 12 across. The page
  didn't scroll, and both later pulls were forgotten. The picture fills most of that screen. Should
  a move that's nearly all vertical count as a wiggle?
- **A stylus's tap is a pull, where a finger's is a look.** On door 1, I pulled 76, 75 and 74, rewound
  them all, and tapped 76 with a pen for 80 ms. All three were forgotten. The help says that a tap
  "changes nothing". Should a pen count as a finger?
- **On small phones, the gauge hides a gold tag that the news says to choose.** After the steps of
  bug 2, it covers all of the Celadon beaker's tag at 568 by 320, and about two thirds at 320 by 568
  and 375 by 553. It stays after the finger lifts. Should it keep clear of the arch?
