import ./helpers { answer }
import ./puzzles

fn listen(edit round: Round) -> List<Cue> {
  var heard = List<Cue>()
  for _ in 0..900 {
    before = Glimpse(round)
    round.tick()
    heard.append(cues_since(before, round))
  }

  heard
}

test "a jam and a win are each announced once, and the count ends at the last ball" {
  var round = Round(puzzles.all[0], answer(puzzles.all[0]))
  rolling = listen(edit round)
  expect rolling.any(cue => cue is :knock(_, _))
  expect rolling.filter(cue => cue is not :knock(_, _)) == [:jam]

  round.fire(-15)
  shooting = listen(edit round).filter(cue => cue is not :knock(_, _))
  expect shooting[shooting.size - 2..] == [:counted(54), :fanfare]
  expect shooting.count(cue => cue is not :counted(_)) == 1
}
