// What a puzzle is made of.
import json { Json }
import ./aim { Aim }
import ./body { Body }
import ./ramp { Door, Drum }
import ./vector { Vector }
import ./world { World }

pub table Character | title: Str {
  king              | "King"
  queen             | "Queen"
  jester            | "Jester"
  sun               | "Sun"
  moon              | "Moon"
  devil             | "Devil"
  cat               | "Cat"
  frog              | "Frog"
}

pub Character is Json

// A head, where it starts. `answer` is its part in one known way to make an arch, if any is.
pub data Head { who: Character, radius: F64, x: F64, y: F64, answer: Aim? }

pub fn Head.start(self) -> Vector { Vector { x: @x, y: @y } }

pub data Puzzle {
  title: Text,
  advice: Text,
  door: Door,
  heads: List<Head>,
  drums: List<Drum> = [],
  beach_balls: Size,
}

// The ramp at the moment that the heads are pushed off. A head's index is the same in both.
pub fn Puzzle.launch(self, aims: [Aim]) -> World {
  require aims.size == @heads.size

  var bodies = List<Body>()
  for i, head in @heads {
    bodies.push(Body(:head, head.radius, head.start(), velocity: aims[i].velocity()))
  }

  World(ramp.walls(@door, @drums), bodies)
}
