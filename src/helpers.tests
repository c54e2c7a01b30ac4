// Lets tests write stacks as letters, from the seed up.
import ./stack { Lean, Stack }

pub fn stack_of(word: Str) -> Stack {
  stack = Stack(List.filled_by(word.size - 1, at => {
    if ["AB", "BC", "CA"].has(word[at..at + 2]) { Lean.right } else { Lean.left }
  }))

  if letters(stack) != word { panic("{word} isn't a stack") }
  stack
}

pub fn letters(stack: Stack) -> Text {
  List.filled_by(stack.size(), layer => stack.position(layer).letter).join("")
}

// The mirror image has B and C exchanged.
pub fn with_mirror_image(word: Str) -> List<Text> {
  [word, word.replace("B", "_").replace("C", "B").replace("_", "C")]
}
