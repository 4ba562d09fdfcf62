# Reviews

## 2027-01-08, at 10ec4e9

I played the built page in Chromium by mouse, keys and emulated touch: the ticket's six cases or near
variants, a dozen window sizes, the switch during Replay and in the past, reloads, Back, odd door
numbers, two tabs, and storage that's blocked or slow. A collapse rewound, replayed and reloaded with
every brick drawn where it had been. Through the rules alone, I played 100 doors at random with the
switch on, mixing whole and partial pulls, Rewind, the slider and saving. Nothing panicked, every wall
came to rest, and every save read back. I didn't try a real phone, another browser or the sound.

### Bugs, worst first

**1. A door that was rewound before the wall came to rest reopens in the present, and the switch then
takes the pots that Rewind had put back.**
- Input: on door 2, wiggle out 38, 34, 28, 33, 24 and 23, and turn the switch on. Press Rewind twice,
  which leaves 3 pots out and 2 marked. Wiggle out 18, and press Rewind at once, before the wall
  rests. There are still 3 out and 2 marked, and Replay is offered. Reload.
- Right: 3 out and 2 marked, with the pull of 18 still ahead. README.md says that opening a kept door
  takes its marked pots "unless it was left in the past", and that "the pulls that came after a Rewind
  are kept too". Both hold if the wall is left to rest before rewinding.
- Seen: 5 pots are out, the Oribe vase and Tenmoku bottle having gone with no press, and the slider is
  at its end.
- The pull is lost with the switch off too. On door 1, wiggle out 43, 45, 41 and 44, press Rewind
  while bricks are falling, and reload. Replay is disabled.

**2. On a small phone on its side, news that names several pots shrinks the picture.**
- Input: at 640 by 360 with touch, wiggle out the same six bricks on door 2, and turn the switch on.
- Right: the picture keeps its size and its place. README.md says that long news is set smaller or
  scrolls, "so as not to shrink the picture".
- Seen: the news takes three lines, and the picture goes from 346 by 230 pixels to 248 by 165. Brick
  70 moves down 32 pixels, which is over three courses. The picture jumps back under the finger as the
  next pull begins. In a window of 667 by 375, its height goes from 288 to 270. It held still at 740
  by 360 and 800 by 390.

### For the owner to decide

README.md gives each of these as a rule. I tried them, and each could cost someone their work.

- **An old tab can save over a newer one, with no warning.** With door 2 in two tabs, I pulled three
  more bricks in the second, and pressed Rewind once in the first. Reloading the second showed the
  first tab's wall, and the three pulls were gone. Should a Rewind in an old tab save at all?
- **Slow storage can cost a kept door.** I kept the browser's storage busy for 8 seconds during a
  reload. The door opened untouched, saying only that it "isn't being kept", and stayed so once
  storage was free. One pull then replaced a save that had 7 bricks and 6 pots out. Should a save
  that was never read be replaced?
- **Turning the switch on in the past forgets what came after, without asking.** After eight Rewinds
  on door 2, it took the five marked pots and dropped the later pull. Turning it off doesn't bring
  that back, and the help doesn't warn of it. Should a setting do that?
