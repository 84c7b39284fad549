# Heads in the Doorway

The parade is over, and its huge round heads are being rolled down a ramp into storage. This is a
physics game of eight puzzles, and each has two halves.

1. **Jam the door.** Drag each head's arrow, or the dashed outline that shows where it will be when
   the gate opens. Then roll them all at once, so that they wedge into an arch and hold back the
   beach balls. Glowing lines show the load on each contact.
2. **Free them all.** Point the cannon, and fire one small ball at the spot that brings everything
   through. After a miss, the arch is put back just as it was.

A puzzle gives one star for clearing it, one for needing only one shot, and one for taking no hints.
Before the roll, a hint aims one head. At a jam, it plays shots out on a copy of your own arch until
one works, or tells you that none does. The browser keeps your stars. A mouse, a finger or the
keyboard will do, and "How to play" lists the keys.

It's written in Stet, whose pages are experimental. It has been tried only in Chromium.

    stet run --watch    # serves it at http://127.0.0.1:8080, and needs Node 22.15 or later
    stet test           # the page tests need Chromium
    stet prove
    stet release        # writes the site to site/dist

## The rules that it keeps

**A jam is declared only when a resting chain of touching heads links one doorpost to the other.**
Touching means a real overlap, with no allowance for a near miss. Resting means moving and turning
at under 2 units a second, where a head is about 100 wide.

- Proved: a round is never in its jammed phase without such a chain (round.stet, arch.stet).
- Only tested: that an arch is found whenever there is one, and the geometry that measures a
  distance or finds the nearest point of a post.

**Heads never stick by any means except contact and friction.** Nothing is glued, snapped into place
or put to sleep. The whole world does pause once it has settled, so that a shot can be tried again.

- Proved: surfaces that are apart exert no force, a contact never pulls, and its sliding and rolling
  friction stay within a fixed share of its push (contact.stet). A body that touches nothing gets no
  load (world.stet), and one that's still and has no load starts down the ramp (body.stet).
- Only tested: that those forces are applied in the right directions, that no touch is missed, that
  a heap never has more energy than it began with, and that each puzzle's known arch would go on
  standing if time ran on.

**Every ball that passes the door is counted exactly once.** A body is marked the first time that
its center crosses the sill, and a tally is the number of marked bodies. The small ball crosses from
the storeroom's side. Taking back a shot takes back what it counted.

- Proved: nothing is across the sill without its mark, a step marks only what it leaves across the
  sill, and a round never loses a mark or a ball. A puzzle is cleared only when every head and every
  beach ball has its mark (body.stet, world.stet, round.stet).
- Only tested: that nothing reaches the sill except between the posts, and the figures on the page.

It's also proved that recording a result never lowers your stars. That every puzzle can be solved is
tested, and so are the hints, the gestures and the keys, and a few pixels of the arrows, the glowing
lines, the sight and the crate. Which sounds are due is tested, but not how they sound.

## The code

It's all in site/src.

| Files | What they hold |
|-|-|
| body, wall, contact, pair, world | The physics, in fixed steps, so the same aims always play out alike |
| arch, round, session, spotter, progress | The rules of a jam, a round, a visit, a hint and the stars |
| ramp, puzzle, puzzles, aim, cannon | The pieces, and the eight puzzles |
| forecast, handle, load_lines, camera, cues | What's to be shown, grabbed or heard |
| game, pointer, keys, sound | The page's state, input and sound |
| app, stage, panel, controls, picker, banner, help, paint/ | The views, and the painting |

The page uses Stet's look, icons, dialog and shortcuts. No other ready-made part fits it.

Test a phase with `is`, and not `==`. In a page built by Stet 56, `phase == some(:cleared)` is also
true when the phase is `:jammed`.
