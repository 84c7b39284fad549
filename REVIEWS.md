# Reviews

## 2027-01-09, at commit 1367f95

**Tried on the built page, in Chromium,** with a mouse, keys and an emulated touch screen: making,
winning, flipping and sharing; Flip's cases 2 and 6, and flipping back; F in dialogs and with Ctrl;
refused numbers; odd titles; two tabs on one draft; and about 20 damaged or hostile links. Forty
links to random wins, worked out apart from the page, all opened.

**Tried on the rules' files, built as a command:** 28,000 rolls in the eight, 6,000 in the eight
with drums added, and 26,000 in random made puzzles, with four shots at each jam. Nothing crossed
the sill outside the posts, and no pause held up anything that would have come through in six more
seconds. Sound, the dragging of outlines and other browsers weren't tried.

### Bugs

**1. On a touch screen, a typed number goes to the wrong piece, or is lost.**

- Input: in a new browser, 390 or 1180 wide with touch, tap "Make a puzzle". The King is chosen.
  Type 45 in Radius and, with no Enter, tap the Queen on the ramp.
- Right: the King's radius is 45 and the Queen's is still 57, since it was typed for the King. That's
  what happens with a mouse, or with a tap on the "Queen" button.
- Seen: **the Queen's radius is 45, and the King's is still 57.** It's saved, and nothing is said.
  With 200 in Across or 210 in Down, the same tap changes neither head, and the number is lost.

**2. In a made puzzle, a roll or a shot can go on for ever, though an arch is standing still.** It's
rare: 5 of the 26,000 rolls and 1 of their 44,000 shots had no outcome after a minute, and none in
the eight. The two drafts below keep to the limits, and were put into the page's storage.

- Input: the door at 286, a gap of 171 and 112 beach balls. "Try it", aim, and roll.

  | Piece | Radius | Place | Aim |
  |-|-|-|-|
  | Queen | 58 | (194, 320) | -24, 12 |
  | Moon | 37 | (251, 218) | -18, 29 |
  | Sun | 64 | (394, 228) | -54, 34 |
  | King | 38 | (502, 312) | -89, 44 |
  | Devil | 66 | (619, 222) | -65, 68 |
  | Jester | 43 | (681, 333) | -80, 66 |

- Right: a jam. Within ten seconds the Queen, Sun, Devil and Jester link the posts, hold back every
  beach ball, and are resting by the README's own measure.
- Seen: the page still says "Rolling…" after two and a half minutes, so the cannon can't be fired.
  Run on apart from the page, it's no nearer an outcome after 15 minutes, and no head has moved by a
  tenth of a unit.
- Input, for a shot: the door at 461, a gap of 163 and 111 beach balls. It jams. Fire at 17.

  | Piece | Radius | Place | Aim |
  |-|-|-|-|
  | Devil | 52 | (98, 233) | 60, 63 |
  | Sun | 66 | (212, 306) | 82, 41 |
  | Jester | 65 | (346, 256) | 56, 24 |
  | King | 57 | (467, 231) | 12, 21 |
  | Queen | 66 | (612, 280) | -53, 23 |
  | Moon | 40 | (740, 292) | -64, 39 |
  | Drum | 28 | (213, 196) | |

- Right: a miss, and "Shoot again", since the arch stands and nothing comes through.
- Seen: the page still says "Fired…" after two and a half minutes, and it's the same after 15 apart
  from the page. The player has to give up the arch and rebuild.

### For the owner to decide

- **A flip loses more wins than the README's figure suggests.** The ticket promises Share after any
  flip, and the README asks you to confirm an exception, at 42 of 613 wins near the eight's answers.
  In random made puzzles it was 256 of 1,937, or about one in eight. The page does say so, as with
  After You and a shot at 7.
- **A try that's left open in another tab can undo a flip's aims, and cost the win.** Win After You
  in tab A (King 52, 53, Queen -45, 29, a shot at -15), then Edit and "Try it". Flip in tab B, which
  offers Share. In A, nudge the King's push up and back: both heads' saved aims now face the wrong
  way. Win again in A: both tabs say "Win it, and you can share it", and flipping back doesn't help.
  The README says that such a try is "kept as it was played", but the page gives no warning.
- **A double click on the workshop's "Remove" takes two pieces,** with no undo. In a copy of The Grand
  Finale, both the Devil and the Queen go. The list of shared puzzles ignores such a second click.
- **Where a drum holds a beach ball back, Hint blames the arch.** In Flip's case 6, it searches for
  about 20 seconds and says "Rebuild the arch", though the cure is to move the drum.
