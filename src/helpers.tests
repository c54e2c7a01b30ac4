// Lets tests write stacks as letters, from the seed up.
import ./stack { Lean, Move, Stack }

pub fn leans_of(word: Str) -> List<Lean> {
  List.filled_by(word.size - 1, at => {
    if ["AB", "BC", "CA"].has(word[at..at + 2]) { Lean.right } else { Lean.left }
  })
}

pub fn stack_of(word: Str) -> Stack {
  stack = Stack(leans_of(word))
  if letters(stack) != word { panic("{word} isn't a stack") }
  stack
}

pub fn letters(stack: Stack) -> Text {
  List.filled_by(stack.size(), layer => stack.position(layer).letter).join("")
}

// The mirror image has B and C exchanged.
pub fn with_mirror_image(word: Str) -> List<Text> {
  [word, word.replace("B", "_").replace("C", "B").replace("_", "C")]
}

fn opposite(lean: Lean) -> Lean {
  if lean is :left { :right } else { :left }
}

// A model that cuts and joins lists of leans, in which layer 1's comes first.
pub fn leans_after(leans: [Lean], move: Move) -> List<Lean> {
  match move {
    :slide(layer) => leans[..layer - 1] + [opposite(leans[layer - 1])] + leans[layer..]
    :flip(run) => {
      leans[..run.low] + leans[run.low..run.high].reversed().map(opposite) + leans[run.high..]
    }
    :reinsert(run, to) => {
      rest = leans[..run.low - 1] + leans[run.high..]
      rest[..to - 1] + leans[run.low - 1..run.high] + rest[to - 1..]
    }
  }
}
