// Players for other tests to use.
import ./buses { Bus }
import ./game { Band, Game, Outcome }

// How late a tap can be and still hit its note.
pub type Wobble = Int where -120 <= it <= 120

// Hits the next note, `late` milliseconds after it.
pub fn hit(edit game: Game, late: Int = 0) -> Outcome {
  due = game.tendril?.due else panic("there's no rattle left")
  game.tap(due + late)
}

// A game in which the first `count` rattles were swallowed without a miss.
pub fn game_after(count: Int, late: Int = 0, bus: Bus = :school) -> Game {
  var game = Game(Band { bus }, 0)
  while game.band.songs.size < count { _ = hit(edit game, late: late) }
  game
}
