# Heads in the Doorway

The parade is over, and its huge round heads are being rolled down a ramp into storage. This is a
physics game of eight puzzles, with a workshop for making more. Each has two halves.

1. **Jam the door.** Drag each head's arrow, or the dashed outline that shows where it will be when
   the gate opens. Then roll them all at once, so that they wedge into an arch and hold back the
   beach balls. Glowing lines show the load on each contact.
2. **Free them all.** Point the cannon, and fire one small ball at the spot that brings everything
   through. After a miss, the arch is put back just as it was.

A puzzle gives one star for clearing it, one for needing only one shot, and one for taking no hints.
Before the roll, a hint aims one head. At a jam, it plays shots out on a copy of your own arch until
one works, or tells you that none does. A mouse, a finger or the keyboard will do, and "How to play"
lists the keys.

A tap on a head's face, on any part of its arrow that shows, or on its outline chooses it, and keeps
its aim. A drag from the arrow aims it as one from the face does. Where they overlap, a face comes
first, then an arrow's tip, then the rest of an arrow, and then an outline, which is how they're
stacked in the picture. Between two tips, or two arrows, the nearer wins. A press may miss a tip by
15 units where there's no face or arrow, and the rest of an arrow by as much on the bare ramp.

The browser keeps your stars, and your aims for each puzzle that you've begun. The shots and hints
that you've used stay on the count through a rebuild, a reload or a visit to another puzzle. If two
tabs have the same puzzle, the later change is kept.

It's written in Stet, whose pages are experimental. It has been tried only in Chromium.

    stet run --watch    # serves it at http://127.0.0.1:8080, and needs Node 22.15 or later
    stet test           # the page tests need Chromium
    stet prove
    stet release        # writes the site to site/dist

## The workshop

**Making.** "Make a puzzle" opens the workshop. There's one draft, which the browser keeps. It
begins as a copy of the open puzzle, and can be replaced by a copy of any other, after a question. A
copy brings no answer. A change that would break one of these limits isn't made, and the page says
which. They're inclusive, and the numbers are whole, in a picture that's 800 across and 900 down.

- The title has 1 to 30 characters, isn't blank, and is shown just as typed.
- The door's middle is at 280 to 520, and its gap is 150 to 340.
- There are 27 to 135 beach balls.
- There are 2 to 6 heads of radius 35 to 70, each a different one of the eight characters.
- There are up to 3 drums of radius 20 to 40.
- Each head and drum lies wholly within 20 to 780 across and 150 to 380 down. Two may touch, but not
  overlap.

**Typing.** A number is taken at Enter or when its field is left. It goes to the piece that it was
typed for, before the next tap or drag does anything. If it's refused, that tap still does its job,
and the page says why at least until the next tap or key, even in a try or over a dialog. If the tap
is refused too, the page gives both reasons. A number that's still being typed is dropped if another
tab removes its head.

**Trying.** "Try it" plays the draft like any puzzle, and "Edit" goes back at any time. Each head
keeps its aim through edits, and one that's new or copied starts at 0, 30, which is straight down
with a push of 30%. A draft earns no stars, and Hint works there only at a jam.

**Sharing.** "Share" is offered only while the draft, apart from its title and any flips, is just as
it was when its maker last won it, even after a reload. It shows a link, and can copy it. There's no
server, so the link itself holds the puzzle, the winning aims and the winning shot. A win whose roll
and shot together take over two minutes of play can't be shared, and the page says so.

**Flipping.** "Flip", or the key F, mirrors the draft about the middle of the picture. Each piece's
place across, and the door's middle, becomes 800 less what it was, and each head's direction changes
sides. Nothing else changes, and the chosen piece stays chosen. A flip is never refused, and a
second one gives back the same draft, aims and link. A flipped draft plays just as if it had been
built that way by hand. A flip ends any drag of a piece. A try that's under way in another tab isn't
flipped, and what's aimed or won there is kept as it was played.

The last win flips too, with its directions and its shot, even while an edit has taken Share away.
The page plays the flipped win out once, unseen, as a friend's page will, and says that it's
checking. Then Share is offered with no new win, even after a reload, and its link gives the flipped
aims as hints.

**Opening.** The page first plays a link's win out, unseen and unheard, and says that it's checking.
If the link is unreadable, breaks a limit, or doesn't win within those two minutes, the page says
so, keeps nothing of it, and opens as it would with no link. Otherwise the puzzle opens, and is
listed by title after the eight, with its own stars, aims, shots and hints. Hints before the roll
give the maker's winning aims. Links that differ only in the maker's win are the same puzzle, and
the first one's hints stay. "Remove" takes a shared puzzle off the list, and opening its link brings
it back just as it was. Opening a link never changes the draft.

The rules further down hold for made puzzles too. The owner has also settled these:

- **A draft keeps its aims after a win,** for the next edit, since its maker has no hints to find
  them again by. "Replay" starts it afresh, as a win does for any other puzzle.
- **The order in which pieces were added doesn't matter.** They're played from left to right, so
  putting a removed head back just as it was brings Share back. A head keeps its aim when it becomes
  another character. A new piece is as small as it may be, and goes where there's most room.
- **A title's characters are Unicode code points,** so 🎪 is one and a flag is two. If a title or a
  number is refused, the draft keeps the one that it had before the typing began. Links with
  different titles are different puzzles.
- **Only the last win counts,** so one that's too slow takes Share away. Replacing the draft forgets
  its win, even if the copy is the same puzzle. The two minutes leave out misses and the wait at a
  jam.
- **A flipped win that no longer wins isn't shared,** since a friend's page would refuse its link.
  The beach balls are stacked off center, and a last digit can decide whether an arch falls, so a
  mirror image doesn't play out just the same. In After You, King 52, 53 and Queen -45, 29 with a
  shot at 7 is one such win. The flip is made, and the page says to win it again or flip back, which
  brings the first link back.
- **A link stays in the address while its puzzle is open,** so a reload checks it and comes back to
  it. Any other reload opens the first of the eight that has no stars, even from the workshop. The
  game can be played during a check, and the check can be canceled.

## Rules of play

The owner has settled these, where the spec is silent.

- **A hint replaces one head's aim, and a win starts the puzzle afresh.** Shots and hints stay on
  the count until that win.
- **The small ball is counted only when its center crosses the sill.** A low arch can turn it back
  just short of that, so a win may show "Small ball 0 / 1".
- **It's a jam even if beach balls got through first,** and they're counted like the rest.
- **A miss with every head through shows the wide view,** and says how many beach balls are still on
  the ramp, since a drum may hold them out of sight of the door. Any other miss keeps the close-up.
- **On a puzzle with a drum, a dragged outline allows for what it bounces off.** After each move of
  the pointer, its middle is within 15 units of the spot that it's being dragged to, or else no
  farther from that spot than if its aim had been left alone, since the last move or since the drag
  began. With no drum, it's aimed as if the ramp were clear.

  It can fall short in two ways. No aim reaches some spots, such as those in a drum's shadow. And
  each move tries only a few aims, so it can miss a spot that takes a narrow gap or a glancing
  bounce, most often in one quick flick. Then it goes to a place that it has found nearby, which
  may be on a drum's other side. Moving the pointer about makes it look further.
- **A heavier load has a wider line,** up to 60 heads' weight, and past that never a narrower one.
  The solid orange stripe is 14 units wide for five heads' weight, and never over 32, before the
  close-up enlarges it.

In every puzzle, the storeroom's shelves and crate are whole, in the wide view and in the close-up,
and clear of the cannon and its line of fire. The empty places on the shelves are easy to see in
both.

## Known limits

The owner has left these as they are. REVIEWS.md has the steps for each.

- A flip loses about one win in fifteen near the eight's answers, and one in eight in random
  puzzles.
- A try that's left open in another tab can undo a flip's aims, and cost the win, with no warning.
- A double click on the workshop's "Remove" takes two pieces, and there's no undo.
- Where a drum holds a beach ball back, Hint says to rebuild the arch, and not to move the drum.
- Hint takes Rebuild's place at the moment of a jam, so a late click can cost a star.
- After a character is picked from its list, F makes the head a Frog, and S the Sun.
- A beach ball can balance on the very top of a drum, which spoils the win.

**A roll or a shot has no time limit.** It goes on for as long as a ball is moving at 25 units a
second, or a trembling head is creeping by a tenth of a unit in twelve seconds. None is known that
never ends. Of about 900 trembling ones that a search found, all but five ended within 30 seconds,
and the slowest in about a minute. An arch that trembled at 2 units a second wouldn't be resting,
and so would be called stuck, but the most that's been seen is 1.8. A hint's search is slow and
jerky on an arch that trembles after its shots.

## The rules that it keeps

The proofs cover the game's rules, and say nothing of a call that panics. They don't cover the page:
its controls, its clock, its painting and what it saves are only tested.

A *round* is one roll and the shot that follows it. A *tick* is a sixtieth of a second of play.

**A jam is declared only when a resting chain of touching heads links one doorpost to the other.**
Touching means a real overlap, with no allowance for a near miss. Resting means moving, and turning
at the rim, at under 2 units a second, where a head is about 100 wide.

- Proved: there's never a jam without such a chain, and a roll is never called stuck while one
  stands (round.stet, arch.stet, terms.stet). A chain isn't enough for a jam, since the world also
  has to settle, as described below.
- Only tested: that the doorposts are placed at the door, and the formula for a head's distance from
  a wall. So is the giving up of a roll once too few heads are left to span the door.

**Heads never stick by any means except contact and friction.** Nothing is glued, snapped into place
or put to sleep.

- Proved: in every step, each body moves just as its load, its weight and the ramp's slowing
  dictate, however slow it is (body.stet). Its load is the sum of the contacts that were found for
  it, and is nothing if it touches nothing. A contact acts only while its surfaces overlap, and
  pushes them straight apart. Its grip is at most 0.8 of its push, and its drag on rolling at most a
  third (contact.stet, pair.stet, laws.stet). Unless the world is paused, a tick is twenty such
  steps. No wall but the gate ever changes, and firing moves nothing (world.stet, round.stet).
- Only tested: that every touch within the picture is found, how hard a contact pushes, that
  friction acts against the sliding and rolling, that the gate opens, and that a heap never has more
  energy than it began with. A body that has rolled out of the bottom of the picture may pass
  through others.

**The whole world pauses only once it has settled, and a standstill gets its outcome.** It pauses at
a jam, at a miss and when the heads are stuck, so that a shot can be tried again. Settled means that
no ball in the picture is moving at 25 units a second or more, and that the heads are either calm or
at a lasting standstill. Balls get more leeway because they go on jostling behind a sound arch.

*Calm* means that no head is moving or turning at 0.2 units a second or more. But a head that's
wedged hard can tremble faster than that for ever, too finely to see. So it's a *lasting standstill*
if for twelve seconds no head strays by a tenth of a unit and no ball reaches 25. After the first
two of those, a copy of the world is played two minutes ahead. If the copy turns calm for half a
second, or anything in it passes the door, the wait starts again. So trembling that dies away is
waited for, and a link whose win came after such a wait still opens.

- Proved: the world was settled at the end of each tick for half a second before any pause, and for
  two seconds before a roll is called stuck. A shot starts that count again. Once the wait is over,
  the outcome isn't put off (round.stet). A standstill lasts only if the heads have kept their
  places for twelve seconds, and nothing passes the door in the copy's two minutes
  (standstill.stet).
- Only tested: that a standstill does come to count as lasting, on arches that are known to tremble,
  and that trembling which dies away is waited for. So is that a world which is calm would stay put
  if time ran on. No limit on speed can promise that, since a head could be all but balanced. The
  tests run five more seconds on each puzzle's known arch, on six others for each, on their misses
  and on a stuck roll. They also play shots after which an arch gives way very slowly, and roll 24
  made puzzles at random.
- Not promised: that everything comes to a standstill in the end, as "Known limits" explains.

**A tap, a drag or a typed number changes only the head or piece that it was meant for.**

- Proved: while the heads are being aimed, a spot that's on a face gives that head, however the
  others are aimed (handle.stet).
- Only tested: the turning of a pointer's place into a spot, what's done with the head, and which
  arrow or outline a spot gives. So is all of the workshop: its typed numbers, their refusals, and
  its presses, where the chosen piece's knob comes before a piece that it covers.

**Every ball that passes the door is counted exactly once.** A body is marked the first time that
its center crosses the sill, and a tally is the number of marked bodies. The small ball crosses from
the storeroom's side. Taking back a shot takes back what it counted.

- Proved: nothing is across the sill without its mark, and a step marks only what it leaves across
  the sill (body.stet, world.stet). A round always has just its puzzle's heads and beach balls, and
  one small ball once it's fired. Only taking back a shot or rebuilding undoes a count. Taking back
  a miss restores the very round that was shot at, with its counts. A shot clears the puzzle when
  every head and beach ball has been counted, and not otherwise. At a miss with every head through,
  the number of beach balls left on the ramp is right (round.stet, session.stet).
- Only tested: that nothing reaches the sill except between the posts, and the figures on the page.

**On a puzzle with a drum, a dragged outline never runs away from the pointer.**

- Proved: no move leaves the outline farther from its spot than it was just before. That's checked
  on every move, and an aim that fails the check isn't taken. A drag changes no other head's aim,
  and the outlines are always the forecast for the aims that are set (session.stet).
- Only tested: that the outline follows the pointer at all. A steady drag gets within 15 of at least
  nine in ten of the spots that random aims reach. So is the comparison with where the drag began,
  that a move tries at most 25 aims, that the forecast matches the roll, and the turning of a
  pointer's place into a spot.

**A heavier load never has a narrower line.** This is only tested: at each thousandth of a head's
weight up to 200, on random pairs of loads, and by measuring a few lines on the page.

**No link opens a puzzle that breaks a limit or can't be won.**

- Proved: a link passes its check only if it's within every limit, the cannon can turn to its shot,
  and its aims and shot clear its puzzle within two minutes, by the game's own rules. The limits are
  just those under "Making", and the check doesn't give up on a win that's undecided and has time
  left. Only a link that has passed can bring in a new puzzle (limits.stet, referee.stet,
  collection.stet). No change takes the draft outside the limits, and one that's refused changes
  nothing (draft.stet).
- Only tested: that the page opens the puzzle that was checked, that it names the right limit, and
  the turning of a maker's numbers into heads and walls, which the check and the game share. What
  the browser has kept is checked against the limits when it's read, but its win isn't played again.

**Every link that Share gives opens the very puzzle that its maker won,** or its mirror image after
a flip.

- Proved: Share is offered just when the draft matches its last recorded win, and that win took at
  most two minutes. After a flip, the flipped win also has to pass the check that a friend's page
  will give it. The link holds the draft and that win's aims and shot, and reads back just as it was
  written. No edit but a flip alters the win (draft.stet, link.stet, design.stet).
- Only tested: that the win that's recorded is the one that was played, and so that its link opens.
  So is that the page starts a flipped win's check, and keeps the verdict. No win of even a minute
  is known, so the two minutes are tested with a clock that's set forward.

**A flip is never refused, changes nothing but left and right, and is undone by another.**

- Proved: a flip mirrors the door, each piece, each aim and the last win, and keeps the title and
  every other number. The mirror image of a draft is within the limits, and two flips give back the
  very same draft, with its aims and its link (design.stet, draft.stet).
- Only tested: the button and the key, that the chosen piece stays chosen, that a flip ends a drag,
  and that a flipped draft plays like one built by hand.
- Not always so: that a flipped win still wins. The beach balls aren't mirrored, so a flip can take
  Share away, as "The workshop" explains.

**Making, trying or opening one puzzle never changes another's stars, aims, shots or hints.**

- Proved: keeping one shared puzzle's aims or stars, or removing it, changes no other shared puzzle.
  A link for a known puzzle only puts it back on the list, and no shared puzzle ever loses a star or
  has its hints changed (collection.stet).
- Only tested: which links count as the same puzzle, that the page saves what's done under the
  puzzle that's open, and that a draft's heads keep their aims. The eight, the shared puzzles and
  the draft are saved apart.

**Your stars never go down, and every shot and hint counts.**

- Proved: recording a result never lowers your stars. For as long as a puzzle stays open, each shot
  and each hint is charged and never forgiven, and nothing takes back a win or changes its stars
  (progress.stet, session.stet).
- Only tested: which stars a win earns, and what's kept between visits.

The rest is only tested: that each of the eight can be solved, the hints, the wide view at a miss,
the gestures and the keys, and a few pixels of the arrows, the glowing lines, the sight, the
shelves, their empty places and the crate. Which sounds are due is tested, but not how they sound.

## The code

It's all in site/src.

| Files | What they hold |
|-|-|
| body, wall, contact, pair, world | The physics, in fixed steps, so the same aims always play out alike |
| terms, laws | What the claims mean by touching, resting and a contact's load. None of it runs |
| arch, standstill, round, session, spotter | The rules of a jam, settling, a round, a visit and a hint |
| progress, attempt | What the browser keeps: the stars, and the puzzles that have been begun |
| ramp, puzzle, puzzles, aim, cannon | The pieces, and the eight puzzles |
| design, limits, draft | A made puzzle, its limits, and the one that's being made |
| link, referee, collection | What a link holds, its check, and the shared puzzles that the browser keeps |
| forecast, handle, grasp, load_lines, camera, cues | What's to be shown, grabbed or heard |
| scout | The search for a dragged outline's aim, where there's a drum |
| game, workshop, opening, vetting, pointer, keys, typing, sound | The page's state, input and sound |
| app, stage, panel, controls, picker, banner, workbench, share, help, paint/ | The views, and the painting |

The page uses Stet's look, icons, dialog, shortcuts and toasts. A broken limit isn't a toast, since
it comes and goes with each move of a drag, and mustn't catch the pointer. extra/sortable is left
because pieces are dragged to places on a canvas, and not into an order. No other ready-made part
fits.

Test a phase with `is`, and not `==`. In a page built by Stet 56, `phase == some(:cleared)` is also
true when the phase is `:jammed`.
