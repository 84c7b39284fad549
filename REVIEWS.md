# Reviews

Bugs 1 to 5 below have since been fixed. The points for the owner are now README.md's known limits.

## 2027-01-09, at commit 1367f95

**Tried on the built page, in Chromium,** with a mouse, keys and an emulated touch screen: making,
winning, flipping and sharing; Flip's cases 2 and 6, and flipping back; F in dialogs and with Ctrl;
refused numbers; odd titles; two tabs on one draft; and about 20 damaged or hostile links. Forty
links to random wins, worked out apart from the page, all opened.

**Tried on the rules' files, built as a command:** 28,000 rolls in the eight, 6,000 in the eight
with drums added, and 26,000 in random made puzzles, with four shots at each jam. Nothing crossed
the sill outside the posts, and no pause held up anything that would have come through in six more
seconds. Sound, the dragging of outlines and other browsers weren't tried.

### Bugs

**1. On a touch screen, a typed number goes to the wrong piece, or is lost.**

- Input: in a new browser, 390 or 1180 wide with touch, tap "Make a puzzle". The King is chosen.
  Type 45 in Radius and, with no Enter, tap the Queen on the ramp.
- Right: the King's radius is 45 and the Queen's is still 57, since it was typed for the King. That's
  what happens with a mouse, or with a tap on the "Queen" button.
- Seen: **the Queen's radius is 45, and the King's is still 57.** It's saved, and nothing is said.
  With 200 in Across or 210 in Down, the same tap changes neither head, and the number is lost.

**2. In a made puzzle, a roll or a shot can go on for ever, though an arch is standing still.** It's
rare: 5 of the 26,000 rolls and 1 of their 44,000 shots had no outcome after a minute, and none in
the eight. The two drafts below keep to the limits, and were put into the page's storage.

- Input: the door at 286, a gap of 171 and 112 beach balls. "Try it", aim, and roll.

  | Piece | Radius | Place | Aim |
  |-|-|-|-|
  | Queen | 58 | (194, 320) | -24, 12 |
  | Moon | 37 | (251, 218) | -18, 29 |
  | Sun | 64 | (394, 228) | -54, 34 |
  | King | 38 | (502, 312) | -89, 44 |
  | Devil | 66 | (619, 222) | -65, 68 |
  | Jester | 43 | (681, 333) | -80, 66 |

- Right: a jam. Within ten seconds the Queen, Sun, Devil and Jester link the posts, hold back every
  beach ball, and are resting by the README's own measure.
- Seen: the page still says "Rolling…" after two and a half minutes, so the cannon can't be fired.
  Run on apart from the page, it's no nearer an outcome after 15 minutes, and no head has moved by a
  tenth of a unit.
- Input, for a shot: the door at 461, a gap of 163 and 111 beach balls. It jams. Fire at 17.

  | Piece | Radius | Place | Aim |
  |-|-|-|-|
  | Devil | 52 | (98, 233) | 60, 63 |
  | Sun | 66 | (212, 306) | 82, 41 |
  | Jester | 65 | (346, 256) | 56, 24 |
  | King | 57 | (467, 231) | 12, 21 |
  | Queen | 66 | (612, 280) | -53, 23 |
  | Moon | 40 | (740, 292) | -64, 39 |
  | Drum | 28 | (213, 196) | |

- Right: a miss, and "Shoot again", since the arch stands and nothing comes through.
- Seen: the page still says "Fired…" after two and a half minutes, and it's the same after 15 apart
  from the page. The player has to give up the arch and rebuild.

### For the owner to decide

- **A flip loses more wins than the README's figure suggests.** The ticket promises Share after any
  flip, and the README asks you to confirm an exception, at 42 of 613 wins near the eight's answers.
  In random made puzzles it was 256 of 1,937, or about one in eight. The page does say so, as with
  After You and a shot at 7.
- **A try that's left open in another tab can undo a flip's aims, and cost the win.** Win After You
  in tab A (King 52, 53, Queen -45, 29, a shot at -15), then Edit and "Try it". Flip in tab B, which
  offers Share. In A, nudge the King's push up and back: both heads' saved aims now face the wrong
  way. Win again in A: both tabs say "Win it, and you can share it", and flipping back doesn't help.
  The README says that such a try is "kept as it was played", but the page gives no warning.
- **A double click on the workshop's "Remove" takes two pieces,** with no undo. In a copy of The Grand
  Finale, both the Devil and the Queen go. The list of shared puzzles ignores such a second click.
- **Where a drum holds a beach ball back, Hint blames the arch.** In Flip's case 6, it searches for
  about 20 seconds and says "Rebuild the arch", though the cure is to move the drum.

## 2027-01-09, a second review, at commit 7a59689

This looked where the first didn't. The code hasn't changed since, so the bugs above are still open.

**Tried on the built page, in Chromium,** with a mouse, keys and an emulated touch screen: taps and
drags on heads, arrows and outlines; double clicks on Rebuild and Replay; each way of leaving a
refused number; keys with a slider or a list in focus; Back, Forward and a query string with a link;
going between a draft and its own shared puzzle; and windows of 320 by 568 and 844 by 390. Notes are
played during a roll and a shot, and none during a hint's search or with the sound off.

**Tried on the rules' files, built as a command:**

- 1,500 steady drags of an outline in made puzzles with drums. None of their 45,000 moves broke the
  README's rule, and 1,492 ended within 15 of a spot that some aim reaches.
- About 2,400 jams, misses and stuck rolls, each run on for a minute. Nothing more came through.
- Hint's search at about 9,800 jams in the eight. It always found a shot, in under five seconds at
  60 frames a second. At about 2,400 jams in made puzzles, its longest was 35 seconds.

Nobody listened to the sound, and a real phone and other browsers weren't tried.

### Bugs

**3. A tap or a drag on one head can take another, and overwrite that one's aim.**

- Input: in The Side Door, aim the Devil 90, 52, and choose the Frog. The tip of the Devil's arrow is
  now hidden behind the Queen. Tap or click the middle of the Queen's face, at (270, 230). Then drag
  from there to (380, 340).
- Right: the Queen is chosen and aimed, and the Devil keeps 90, 52. The README says that a tap on a
  head chooses it, and only the Queen shows at that spot.
- Seen: **the Devil is chosen, and the drag changes his aim to 68, 100,** which is saved. The Queen
  stays at 0, 30. It needs no sliders: from the first aims, drag the Devil's outline to (420, 470),
  and a tap on the Queen chooses him.

**4. A typed number that breaks a limit is dropped without a word, if the maker goes straight on.**

- Input: in a new browser, 390 wide with touch, tap "Make a puzzle". Type 140 in "Door's gap" and,
  with no Enter, tap "Try it".
- Right: the page says "The door's gap has to be 150 to 340", as it does after Enter. The README
  says that such a change isn't made, "and the page says which".
- Seen: **the try begins with the old gap of 190, and the message never shows.** Nor does it after a
  tap on "Queen", "Flip" or "+ Drum". With a mouse, it shows only while the button is held down, and
  not at all after a click on the Queen on the ramp. Across 500 for the King, which would overlap the
  Queen, goes the same way at "Try it".

**5. Most of a long arrow can't be tapped or dragged.**

- Input: in The Side Door, take three hints, which leaves the Frog chosen. Tap or click the middle of
  the Devil's arrow, at (220, 279), and press the Up key.
- Right: the Devil is chosen, and his push goes from 88 to 89. The README says that "a tap on a head,
  its arrow or its outline chooses it".
- Seen: the Frog stays chosen, and its push goes from 51 to 52. A drag from that spot does nothing.
  Only the arrow's tip, and a little way round it, answers.

### For the owner to decide

- **Hint takes Rebuild's place at the moment of a jam.** Roll After You (King 52, 53, Queen -45, 29),
  and click where Rebuild is just as the jam comes. That takes a hint, and the "No hints" star is
  gone until the next win.
- **After a character is picked from its list, F makes the head a Frog,** and doesn't flip. The list
  keeps the focus, and the browser takes the key as a first letter. Likewise S makes it the Sun.
- **A beach ball can balance on the very top of a drum, which spoils the win.** In a copy of After
  You, set 27 beach balls, and add a drum of radius 20 at (393, 170), right under a ball. King 52, 53
  and Queen -45, 29 with a shot at -15 is a miss at 26 / 27. The wide view does show the ball.
