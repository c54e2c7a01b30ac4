// What many tests share. They write a stack as its letters, from the seed up.
import codec
import ./stack { Lean, Move, Stack }

// Each level's par, and the length of its shortest solution. They're written out, and not read from
// levels.stet, so that a slip there fails a test.
pub const pars = [1, 2, 1, 1, 2, 2, 3, 3, 4, 4, 4, 5]
pub const shortest = [1, 2, 1, 1, 2, 2, 2, 3, 3, 3, 3, 4]

// The index of a level with few stacks. Its deals are the likeliest to affect each other, and it
// can be won by chance, and so without a hint.
pub type SmallLevel = Int where 0 <= it < 4

pub fn leans_of(word: Str) -> List<Lean> {
  List.filled_by(word.size - 1, at => {
    if ["AB", "BC", "CA"].has(word[at..at + 2]) { Lean.right } else { Lean.left }
  })
}

pub fn stack_of(word: Str) -> Stack {
  stack = Stack(leans_of(word))
  if letters(stack) != word { panic("{word} isn't a stack") }
  stack
}

pub fn letters(stack: Stack) -> Text {
  List.filled_by(stack.size(), layer => stack.position(layer).letter).join("")
}

// The mirror image has B and C exchanged.
pub fn with_mirror_image(word: Str) -> List<Text> {
  [word, word.replace("B", "_").replace("C", "B").replace("_", "C")]
}

fn opposite(lean: Lean) -> Lean {
  if lean is :left { :right } else { :left }
}

// A model that cuts and joins lists of leans, in which layer 1's comes first.
pub fn leans_after(leans: [Lean], move: Move) -> List<Lean> {
  match move {
    :slide(layer) => leans[..layer - 1] + [opposite(leans[layer - 1])] + leans[layer..]
    :flip(run) => {
      leans[..run.low] + leans[run.low..run.high].reversed().map(opposite) + leans[run.high..]
    }
    :reinsert(run, to) => {
      rest = leans[..run.low - 1] + leans[run.high..]
      rest[..to - 1] + leans[run.low - 1..run.high] + rest[to - 1..]
    }
  }
}

// The first version that saved wrote this after the keys "hsdsnsh".
const first_version_hex = """
  537461636b696e67204661756c747320736176650a836116731b0d62016c84340728313156b18961c177b20102a2
  02684e28ba8234077be761c177b204a2011e3d48000102030203040548000102030405060782df30b17142334363
  c020cdc0e9cac05eca8234077be761c177b207a2011e3d48000102030405060548000102030405060782df30b171
  42334363c020cdc0e9cac05eca0084340728313156b18961c177b20101a102684e28ba8234077be762c177b204c1
  77b201a3011e3dec0900fffeff0001000100ec0900fffefffefffefffe4900010001000100010082df30b1714232
  4862c020cdc0e9ca01e0e0e0e0e0e0e0e0e0e04c01000000000000000000000024555ab7
  """

pub fn first_version_save() -> List<u8> {
  codec.from_hex(first_version_hex.replace("\n", "")) else panic("it's hex")
}
