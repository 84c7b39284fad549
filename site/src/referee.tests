import codec
import json
import ./helpers { first_link, judged, largest, largest_aims, link_to, retitled, with_corner_drum }

test "a link that wins is let through just as it was written" {
  sent = each(
    first_link,
    retitled(first_link, `Grr, <b>"né"</b> & 50% #1?`),
    link_to(largest, largest_aims, -15),
  )

  expect judged(sent.fragment()).link == sent
}

test "a link that's cut off anywhere is unreadable" {
  whole = first_link.fragment()
  for size in 0..whole.size {
    expect judged(whole.first_bytes(size)) fails Fault.unreadable
  }
}

test "a link that doesn't win is refused" {
  sent = each(
    Link { ..first_link, shot: 0 },
    with_corner_drum(first_link),
    link_to(first_link.design, [Aim {}, Aim {}], -15),
  )

  expect judged(sent.fragment()) fails Fault.no_win
}

expect judged(retitled(first_link, "x".repeat(31)).fragment()) fails Fault.breaks(:title)

test "a shot that the cannon can't turn to is refused before anything is played" {
  side = each(-1, 1)
  expect Referee(Link { ..first_link, shot: 29 * side }.fragment()) succeeds
  expect Referee(Link { ..first_link, shot: 30 * side }.fragment()) fails Fault.no_win
}

fn by_hand(from: Str, to: Str) -> Text {
  text = json.encode(first_link)
  expect text.contains(from)
  "puzzle=" + codec.base64_url(text.replace(from, to))
}

test "a link that's made by hand is refused for a fraction, a stranger or an impossible aim" {
  (from, to) = each(
    (`"gap":190`, `"gap":190.5`),
    (`"x":150`, `"x":1e400`),
    (`"who":"king"`, `"who":"duke"`),
    (`["king",`, `["frog",`),
    (`"power":53`, `"power":101`),
    (`"shot":-15`, `"shot":-61`),
  )

  expect judged(by_hand(from, to)) fails Fault.unreadable
}

expect judged(by_hand(`"beach_balls":54`, `"beach_balls":-1`)) fails Fault.breaks(:beach_balls)

// No win that takes two minutes is known, so this one is given a late start.
fn wins_after(delay: Int) -> Bool {
  var referee = Referee { ..Referee(first_link.fragment()), ticks: delay }
  loop {
    if (referee.work() catch _ { return false }) is not none { return true }
  }
}

test "a win may take two minutes, and not a tick more" {
  var round = rolled(first_link)
  while round.phase is not :cleared { round = played_on(round, first_link.shot) }
  expect wins_after(7200 - round.ticks) and not wins_after(7201 - round.ticks)
}

test "whichever letter of a link is damaged, it's refused or else keeps to the limits" {
  whole = first_link.fragment()
  for at in 0..whole.size {
    for letter in ["A", "z", "5", "%"] {
      damaged = "{whole.first_bytes(at)}{letter}{whole[at + 1..]}"
      referee = Referee(damaged) catch _ { continue }
      expect broken_limit(referee.link.design) is none
    }
  }
}
