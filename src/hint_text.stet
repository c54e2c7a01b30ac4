// The wording of a hint.
import ./stack { Move }

// `remaining` is how many moves the shortest solution has, and `move` is the first of them.
pub fn hint_text(move: Move, remaining: Size) -> Text {
  "{remaining.with_noun("move", "moves")} to go. {advice(move)}"
}

fn advice(move: Move) -> Text {
  match move {
    :slide(_) => "Slide this layer with s."
    :flip(_) => "Flip this run with f."
    :reinsert(run, to) => {
      direction = if to > run.low { "up" } else { "down" }
      "Lift this run with r, carry it {direction} {(to - run.low).abs()} and drop it."
    }
  }
}
