# Heads in the Doorway

This is a physics puzzle for a web browser. The parade is over, and its huge round heads are being
rolled down a ramp into storage. First you aim them so that they wedge into an arch across the door
and hold back a flood of beach balls, while glowing lines show the load on each contact. Then you
fire one small ball at the spot that brings everything through. There are eight puzzles, and a
workshop in which to make more and share them as links.

It's written in Stet, whose pages are experimental, and it needs no server of its own.

    stet run --watch    # serves it at http://127.0.0.1:8080, and needs Node 22.15 or later
    stet test           # runs the tests, which need Chromium
    stet prove          # proves the claims
    stet release        # writes the site to site/dist

## An example

In a new browser, the page opens at the first puzzle, After You.

1. Click "King". Slide Direction to 52° right, and Push to 53%.
2. Click "Queen". Slide Direction to 45° left, and Push to 29%.
3. Click "Roll". After about six seconds the banner says "Jammed!", and the page says "2 heads link
   the posts. Now point the cannon, and knock one of them out of line."
4. Slide Cannon to 15° left, and click "Fire". The banner says "All through!", and the page says
   "Every head and every beach ball is in storage." The tally is 2 / 2 heads, 54 / 54 beach balls
   and 1 / 1 small ball, and you have three stars.

From here on, left is negative, so those aims are 52, 53 and -45, 29, and the shot is at -15.
Lengths are in the units of a picture that's 800 across and 900 down, where a head is about 100
wide. A *round* is one roll and the shot that follows it, and a *tick* is a sixtieth of a second.
The *sill* is the line across the doorway, and a *drum* is a fixed obstacle on the ramp.

## What's proved

The proofs cover the game's rules and not the page, and they say nothing of a call that panics.

- **There's never a jam without a resting chain of touching heads from one doorpost to the other,**
  and a roll is never called stuck while one stands (arch.stet, round.stet).
- **Heads never stick except by contact and friction.** In each of a tick's twenty steps, a body
  moves just as its contacts, its weight and the ramp's slowing dictate, however slow it is. A
  contact acts only while its surfaces overlap, and pushes them straight apart. Its grip is at most
  0.8 of its push, and its drag on rolling at most a third. No wall but the gate ever changes, and
  firing moves nothing (body.stet, contact.stet, pair.stet, world.stet, round.stet).
- **Every ball that crosses the sill is counted exactly once,** and none is lost or made up. Only
  rebuilding or taking back a miss undoes a count, and taking it back restores the very round that
  was shot at. A shot wins just when every head and beach ball has been counted, and at a miss with
  every head through, the number of balls left is right (world.stet, round.stet, session.stet).
- **The world pauses only once it has [settled](#settling),** and once the wait is over, the outcome
  isn't put off (round.stet, standstill.stet).
- **A spot on a face gives that head,** however the others are aimed (head_handle.stet).
- **Where there's a drum, no move of a drag sends an outline farther from its spot.** That's checked
  on every move, and an aim that fails isn't taken. The drag changes no other head's aim, and the
  outlines are always the forecast for the aims that are set (session.stet).
- **No link passes its check if it breaks a limit or doesn't win in time,** with a shot that the
  cannon can turn to. The check gives up on no win that's undecided and has time left, and only a
  link that has passed brings in a new puzzle (limits.stet, referee.stet, collection.stet).
- **No change takes the draft outside the limits,** and a refused one changes nothing (draft.stet).
- **Share is offered just when [its rules](#sharing) allow.** Its link holds the draft and the last
  recorded win, which no edit but a flip alters, and it reads back as it was written (draft.stet).
- **A flip is never refused and changes only left and right,** and a second one gives back the very
  same draft, aims and link (design.stet, draft.stet).
- **Nothing that's done to one shared puzzle changes another.** A link for a known puzzle only puts
  it back on the list, and never changes its hints (collection.stet).
- **Your stars never go down.** While a puzzle stays open, each shot and hint is charged and never
  forgiven, and nothing takes back a win (progress.stet, collection.stet, session.stet).

## What's only tested

- **The page** is only tested: its controls, keys, clock, camera and figures, a few pixels of its
  painting, and what it saves. Which sounds are due is tested, but not how they sound.
- **The physics** finds every touch in the picture, measures distances to walls, and pushes and rubs
  as it should. The posts are at the door, the gate opens, nothing reaches the sill except between
  the posts, and a heap never has more energy than it began with.
- **A paused world would have stayed put.** No limit on speed can promise that, since a head could
  be all but balanced, so the tests run on past many jams, misses and stuck rolls. Arches that are
  known to tremble get their outcome, and trembling that dies away is waited for.
- **A tap, a drag or a typed number changes only the head or piece that it was meant for.**
- **A dragged outline follows the pointer.** A steady drag gets within 15 of at least nine in ten of
  the spots that random aims reach, a move tries at most 25 aims, and the forecast matches the roll.
- **Every link that Share gives opens the very puzzle that was won,** or its mirror image. That
  rests on the page recording the win that was played and opening the puzzle that was checked, and
  on a maker's numbers becoming the right heads and walls. No win of even a minute is known, so the
  time limit is tested with a clock that's set forward.
- **Making, trying or opening one puzzle never changes another's stars, aims, shots or hints.**
- **Each of the eight can be solved,** and a roll is given up once too few heads are left to span
  the door. The hints, the stars that a win earns and all other rules below are only tested too.

## The rules

### Playing

These hold for made puzzles too. A mouse, a finger or the keyboard will do, and "How to play" lists
the keys.

- **Aiming.** Drag a head's face, any part of its arrow that shows, or the dashed outline that shows
  where it will be when the gate opens. A tap on any of those chooses the head, and keeps its aim.
- **What a press takes.** A face comes first, then an arrow's tip, then the rest of an arrow, and
  then an outline, which is how they're painted. Of two tips or two arrows, the nearer wins. A press
  may miss a tip by 15 units where there's no face or arrow, and the rest of an arrow by as much on
  the bare ramp. In the workshop, the chosen piece's knob comes before a piece that it covers.
- **Outlines.** With no drum, a dragged outline is aimed as if the ramp were clear. With one, it
  allows for what it bounces off. After each move, its middle is within 15 units of the spot that
  it's being dragged to, or else no farther from it than if its aim had been left alone, since the
  last move or since the drag began.
- **A jam.** Touching means a real overlap, with no allowance for a near miss. Resting means moving,
  and turning at the rim, at under 2 units a second. It's a jam even if beach balls got through
  first, and they're counted like the rest.
- **Counting.** A body is counted the first time that its center crosses the sill. The small ball
  crosses from the storeroom's side, and a low arch can turn it back just short, so a win may show
  "Small ball 0 / 1".
- **A miss.** "Shoot again" takes the miss back. One with every head through shows the wide view,
  and says how many beach balls are still on the ramp, since a drum may hold them out of sight of
  the door. Any other miss keeps the close-up.
- **Hints.** Before the roll, a hint replaces one head's aim. At a jam, it plays shots out on a copy
  of your own arch until one works, or tells you that none does.
- **Stars.** A puzzle gives one star for clearing it, one for needing only one shot, and one for
  taking no hints. Shots and hints stay on the count through a rebuild, a reload or a visit to
  another puzzle, until a win starts the puzzle afresh.
- **Saving.** The browser keeps your stars, and your aims for each puzzle that you've begun. If two
  tabs have the same puzzle, the later change is kept. Unless the address holds a link, a reload
  opens the first of the eight that has no stars, even from the workshop.
- **Glowing lines.** A heavier load has a wider line, up to 60 heads' weight, and past that never a
  narrower one. The solid orange stripe is 14 units wide for five heads' weight, and never over 32,
  before the close-up enlarges it.
- **The storeroom.** In the wide view and the close-up alike, the shelves and the crate are whole
  and clear of the cannon and its line of fire, and the shelves' empty places are easy to see.

### Settling

The whole world pauses at a jam, at a miss and when the heads are stuck, so that a shot can be tried
again. It has to have been *settled* for half a second first, or for two seconds to be called stuck,
and a shot starts that count again. It's settled if no ball in the picture is moving at 25 units a
second or more, and the heads are calm or at a lasting standstill. Balls get that leeway because
they jostle behind a sound arch.

The heads are *calm* if none is moving or turning at 0.2 units a second or more. But one that's
wedged hard can tremble faster than that for ever, too finely to see. So it's a *lasting standstill*
if for twelve seconds no head strays by a tenth of a unit and no ball reaches 25. After the first
two of those, a copy of the world is played two minutes ahead. If the copy turns calm for half a
second, or anything in it passes the door, the wait starts again. So trembling that dies away is
waited for, and a link whose win came after such a wait opens.

### Making a puzzle

"Make a puzzle" opens the workshop. There's one draft, which the browser keeps. It begins as a copy
of the open puzzle, and after a question it can be replaced by a copy of any other. A copy brings no
answer and no win, even if it's of the same puzzle. A change that would break one of these limits
isn't made, and the page says which. They're inclusive, and the numbers are whole.

- The title has 1 to 30 characters, isn't blank, and is shown just as typed. A character is a
  Unicode code point, so 🎪 is one and a flag is two.
- The door's middle is at 280 to 520, and its gap is 150 to 340.
- There are 27 to 135 beach balls.
- There are 2 to 6 heads of radius 35 to 70, each a different one of the eight characters.
- There are up to 3 drums of radius 20 to 40.
- Each head and drum lies wholly within 20 to 780 across and 150 to 380 down. Two may touch, but not
  overlap.

**Pieces.** A new piece is as small as it may be, and goes where there's most room. Pieces are
played and compared from left to right, so the order in which they were added doesn't matter.

**Typing.** A number is taken at Enter or when its field is left. It goes to the piece that it was
typed for, before the next tap or drag does anything, and is dropped if another tab has removed that
head. If a title or a number is refused, the draft keeps the one that it had before the typing
began. The tap that ends the typing still does its job, and the page explains a refused number at
least until the next tap or key, even in a try or over a dialog. If that tap is refused too, the
page gives both reasons.

**Trying.** "Try it" plays the draft like any puzzle, and "Edit" goes back at any time. A draft
earns no stars, and Hint works there only at a jam. A head that's new or copied starts at 0, 30. It
keeps its aim through edits, a change of character and even a win, since its maker has no hints to
find the aim again by. "Replay" starts the aims afresh.

**Flipping.** "Flip", or the key F, mirrors the draft. Each piece's place across, and the door's
middle, becomes 800 less what it was, and each head's direction changes sides. The chosen piece
stays chosen, and any drag of a piece ends. The last win flips too, with its directions and its
shot, even while an edit has taken Share away. A flipped draft plays just as if it had been built
that way by hand.

### Sharing

"Share" shows a link, and can copy it. The link itself holds the puzzle, the winning aims and the
winning shot. It's offered, even after a reload, only while the draft is just as it was at its last
win, apart from its title and any flips. So undoing an edit, even the removal of a head, brings it
back. That win's roll and shot may take two minutes of play, leaving out misses and the wait at the
jam. A slower one takes Share away, and the page says so.

After a flip, the page gives the flipped win the check that a friend's page would, and says that
it's checking. If it passes, Share needs no new win, and its link holds the flipped aims. If not,
the page says to win again or to flip back, which brings the first link back.

**Opening a link.** The page first plays the link's win out, unseen and unheard, and says that it's
checking. Meanwhile the game can be played, and the check can be canceled. If the link is
unreadable, breaks a limit or doesn't win in time, the page says so, keeps nothing of it, and opens
as it would with no link. Otherwise the puzzle opens, and is listed by title after the eight, with
its own stars, aims, shots and hints. Its hints before the roll give the maker's winning aims. The
link stays in the address while its puzzle is open, so a reload checks it and comes back to it.
Opening a link never changes the draft.

Links that differ only in the maker's win are the same puzzle, and the first one's hints stay. Links
with different titles are different puzzles. "Remove" takes a shared puzzle off the list, and
opening its link brings it back just as it was.

## Known limits

- **It has been tried only in Chromium,** and touch only in Chromium's emulation of it.
- **A roll or a shot has no time limit.** It goes on until the world settles, and nothing promises
  that it will, though none is known that never ends. Of about 900 trembling ones that a search
  found, all but five ended within 30 seconds, and the slowest in about a minute.
- **An arch that trembled at 2 units a second would be called stuck,** since it wouldn't be resting.
  The most that's been seen is 1.8.
- **A hint's search is slow and jerky** on an arch that trembles after its shots.
- **A flip can lose a win.** The beach balls are stacked off center and aren't mirrored, and a last
  digit can decide whether an arch falls. It loses about one win in fifteen near the eight's
  answers, and one in eight in random puzzles. The example's aims with a shot at 7 are such a win.
- **A try that's under way in another tab isn't flipped,** and what's aimed or won there is kept as
  it was played. So with no warning, aiming there undoes the flip's aims, and winning there takes
  Share away from the flipped draft.
- **A double click on the workshop's "Remove" takes two pieces,** and there's no undo.
- **Hint blames the arch where a drum holds a beach ball back.** It says to rebuild the arch, though
  the cure is to move the drum.
- **Hint takes Rebuild's place at the moment of a jam,** so a click that's meant for Rebuild and
  comes a little late takes a hint, and costs a star.
- **The list of characters keeps the focus once one is picked,** and takes a key as a first letter.
  So F then makes the head a Frog and doesn't flip, and S makes it the Sun.
- **A beach ball can balance on the very top of a drum,** which spoils the win. With 27 beach balls
  and a drum of radius 20 at (393, 170), the example's shot is a miss at 26 / 27.
- **An outline that's dragged past a drum can fall short.** No aim reaches some spots, such as those
  in a drum's shadow. And each move tries only a few aims, so a quick flick can miss a spot that
  takes a narrow gap or a glancing bounce. The outline then goes to a place that it has found
  nearby, perhaps on the drum's other side. Moving the pointer about makes it look further.
- **What the browser has kept isn't played again.** It's checked against the limits when it's read,
  but its win is taken on trust.
- **A body that has rolled out of the bottom of the picture may pass through others.**

## The code

It's all in site/src. The files down to scout hold the rules, and the rest are the page.

| Files | What they hold |
|-|-|
| vector, body, wall, contact, pair, world | The physics, in fixed steps, so the same aims always play out alike |
| terms, laws | What the claims mean by touching, resting and a contact's load. None of it runs |
| arch, standstill, round, session, spotter | The rules of a jam, settling, a round, a visit and a hint |
| ramp, puzzle, puzzles, aim, cannon | The pieces, and the eight puzzles |
| design, limits, draft | A made puzzle, its limits, and the one that's being made |
| link, referee, collection | What a link holds, its check, and the shared puzzles |
| progress, attempt, place | The stars, a puzzle that has been begun, and where a player can be |
| forecast, load_lines, camera, cues | What's to be shown or heard |
| head_handle, piece_handle | What a press takes hold of, in play and in the workshop |
| scout | The search for a dragged outline's aim, where there's a drum |
| game, saves | Where the player is, and what the browser keeps for each place |
| play, clock, sound | The visit that's under way, the ticks that move it on, and its sounds |
| workshop, refusal | The draft as it's edited, and why a change was refused and when those words go |
| opening, vetting | The check of a link, a frame at a time |
| pointer, play_drag, workshop_drag, keys | The input |
| app, stage, panel, controls, picker, banner, workbench, share, help, paint/ | The views, and the painting |
| helpers.tests, pages.tests | What the tests share: puzzles, aims and rounds, and steps on the page |

A spec function, such as `is_arch`, `is_calm`, `is_in_place` or `is_within_limits`, repeats its rule
on purpose, and so does a test's model, such as `painted_at`. Keep each apart from the code that it
checks, or one slip would change both.

The page uses Stet's look, icons, dialog, shortcuts and toasts. A refusal isn't a toast, since it
comes and goes with each move of a drag, and mustn't catch the pointer. It doesn't use
extra/sortable, since pieces are dragged to places on a canvas and not into an order. No other
ready-made part fits.

Test a phase with `is`, and not `==`. In a page built by Stet 56, `phase == some(:cleared)` is also
true when the phase is `:jammed`.
