import codec
import ./app { App }
import ./attempt { Attempt }
import ./stack { Run, Stack }
import ./typing { type_keys }

// This has stars, a hint, a late deal and each kind of move.
fn sample() -> Progress {
  var app = App.new()
  _ = type_keys(edit app, "dddddhs\rsk kkkfrkk\r")
  app.progress()
}

test "a save gives back the progress, and no bytes are a new game" {
  progress = sample()
  expect progress.stars[0] == 1 and progress.attempts[1]?.moves.size == 3
  expect decode(encode(progress)) == progress
  expect decode("") == Progress()
}

// The first version that saved wrote this after the keys "hsdsnsh".
const first_version_save = """
  537461636b696e67204661756c747320736176650a836116731b0d62016c84340728313156b18961c177b20102a2
  02684e28ba8234077be761c177b204a2011e3d48000102030203040548000102030405060782df30b17142334363
  c020cdc0e9cac05eca8234077be761c177b207a2011e3d48000102030405060548000102030405060782df30b171
  42334363c020cdc0e9cac05eca0084340728313156b18961c177b20101a102684e28ba8234077be762c177b204c1
  77b201a3011e3dec0900fffeff0001000100ec0900fffefffefffefffe4900010001000100010082df30b1714232
  4862c020cdc0e9ca01e0e0e0e0e0e0e0e0e0e04c01000000000000000000000024555ab7
  """

test "a save from the first version opens, and is written back as it was" {
  saved = codec.from_hex(first_version_save.replace("\n", "")) else panic("it's hex")
  var app = App.new()
  _ = type_keys(edit app, "hsdsnsh")
  expect decode(saved) == app.progress() and encode(app.progress()) == saved
}

test "a save that's cut short, made longer or changed in any one byte is refused" {
  saved = encode(sample())
  for at in 0..saved.size {
    expect at == 0 or decode(saved[..at]) is none
    for bits in [u8(1), 0x80, 0xff] {
      var changed = copy saved
      changed[at] ^= bits
      expect decode(changed) is none
    }
  }

  expect decode(saved + [0]) is none and decode(saved + saved) is none
  expect decode("hello") is none and decode(header) is none and decode([0, 0, 0, 0]) is none
}

fn with_first_attempt(progress: Progress, attempt: Attempt) -> Progress {
  Progress { ..progress, attempts: [some(attempt)] + progress.attempts[1..] }
}

test "a forged save that can't be played is refused" {
  good = sample()
  [some(first), some(second), ..] = good.attempts else panic("two levels were opened")
  for forged in [
    Progress { ..good, level_index: 12 },
    Progress { ..good, stars: good.stars[1..] },
    Progress { ..good, attempts: good.attempts[..2] },
    with_first_attempt(good, second),
    with_first_attempt(good, Attempt { ..first, deal_number: Int.max_value() }),
    with_first_attempt(good, Attempt { ..first, moves: [:slide(8)] }),
    with_first_attempt(good, Attempt { ..first, moves: [:reinsert(Run { low: 1, high: 2 }, 7)] }),
  ] {
    expect decode(encode(forged)) is none
  }
}

// A wrong checksum would stop nearly any damage before it reached the rest of the reader.
test "a save with any one byte forged is refused, or else can be played" {
  set_time_limit(120s)
  saved = encode(sample())
  step = each(u8(1), 2, 0x7f, 0xff)
  for at in header.size..saved.size - checksum_size {
    var forged = copy saved[..saved.size - checksum_size]
    forged[at] = forged[at] +% step
    forged.put_be32(crc.crc32(0, forged))
    var app = App.resume(decode(forged) else continue)
    expect type_keys(edit app, "lluhsdpuhsd").contains("Your stack")
  }
}

// This is written as a Stack is, but can hold any numbers.
data ForgedStack is bytes.Bytes { offsets: List<Int> }

test "a forged stack is refused, however far apart its layers are" {
  expect bytes.try_decode<Stack>(bytes.encode(ForgedStack { offsets: [0, -1] })) is not none
  offsets: List<Int> = [
    0,
    each(0, 2, Int.min_value(), Int.max_value()),
    each(-1, 1, Int.min_value()),
  ]
  expect bytes.try_decode<Stack>(bytes.encode(ForgedStack { offsets })) is none
}
