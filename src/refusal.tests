// The saves and the command lines that the game won't start on.
import server/scenarios { becomes_true, read_file_bytes, run_command, start_command, write_file }
import ./machine {
  expect_shown, level_1, on_machine, press, quit, saved, screen_of, start, usual_save,
}

with scenarios

// Returns the one line that says why.
fn refusal() -> Text {
  before = read_file_bytes(usual_save)
  result = run_command("")
  expect result.exit_code == 1 and result.stdout.is_empty() and result.stderr.lines().size == 1
  expect result.stderr.contains(usual_save) and read_file_bytes(usual_save) == before
  result.stderr
}

test "a damaged save is refused and left as it was, and an empty one is a new game" {
  on_machine(() => {
    quit(start(), "nsk kkkf")
    whole = saved()
    var changed = copy whole
    changed[whole.size / 2] ^= 1
    for damaged in [copy whole[..whole.size / 2], changed, copy "hello".bytes] {
      write_file(usual_save, damaged)
      expect refusal().contains("damaged")
    }

    write_file(usual_save, "")
    expect_shown(screen_of(start()), "ABCACABC", level_1(moves: 0))
  })
}

test "a second game is refused on the same file, and not on another" {
  on_machine(() => {
    game = start()
    expect refusal().contains("in use")
    _ = press(game, "kkks")
    expect refusal().contains("in use")
    other = screen_of(start("--save {usual_save}2"))
    expect_shown(other, "ABCACABC", level_1(moves: 0))
  })
}

test "games that start while one is saving are all refused" {
  on_machine(() => {
    game = start()
    simulate(only: [], () => {
      game.type_text("sss")
      others = [start_command("", has_terminal: true), start_command("", has_terminal: true)]

      // The simulator may pause any of them for seconds at a file operation.
      for other in others { expect other.wait_for_exit(30s) == 1 }
      expect becomes_true(30s, () => screen_of(game).contains("Moves 3"))
    })

    expect_shown(press(game, ""), "ACABABCA", level_1(moves: 3))
  })
}

test "--help needs no terminal, and makes no save" {
  on_machine(() => {
    result = run_command("--help")
    expect result.exit_code == 0 and result.stdout.contains("--save FILE")
    expect read_file_bytes(usual_save) is none
  })
}

test "a wrong command line is refused in one line, and makes no save" {
  on_machine(() => {
    result = run_command(each("--bogus", "--save", "extra"))
    expect result.exit_code == 2 and result.stdout.is_empty() and result.stderr.lines().size == 1
    expect read_file_bytes(usual_save) is none
  })
}
