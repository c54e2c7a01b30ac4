import system { FakeEnv }
import server/scenarios { read_file_bytes }
import ./machine {
  expect_not_saved, expect_solved, has_warned, on_machine, press, quit, screen_of, start,
  usual_save,
}
import ./main

test "the save is where the option or the variables say" with scenarios {
  on_machine(() => {
    places = [
      ("", usual_save),
      ("XDG_STATE_HOME=", usual_save),
      ("XDG_STATE_HOME=/state", "/state/stacking-faults/progress"),
      ("XDG_STATE_HOME=/state --save new/bob", "new/bob"),
      ("--save bob", "bob"),
    ]

    (arguments, path) = places[each(0..places.size)]
    quit(start(arguments), "s")
    for (_, other) in places {
      expect (read_file_bytes(other) is not none) == (other == path)
    }

    expect screen_of(start(arguments)).contains("Moves 1")
  })
}

test "a relative XDG_STATE_HOME counts as unset" with scenarios {
  on_machine(() => {
    value = each("rel", "./rel", "../rel", ".", "~/rel")
    quit(start("XDG_STATE_HOME={value}"), "kkks")
    expect read_file_bytes("{value}/stacking-faults/progress") is none
    expect_solved(screen_of(start()))
  })
}

test "with a relative XDG_STATE_HOME and no home folder, the game is played without saving"
    with scenarios {
  scenarios.run(main.main, autostart: false, () => {
    game = start("XDG_STATE_HOME=rel")
    expect_not_saved(press(game, "kkks"), "ABCABCAB", 1)
    quit(game)
    expect has_warned(game) and read_file_bytes("rel/stacking-faults/progress") is none
  })
}

test "whatever XDG_STATE_HOME is, the save doesn't depend on the working folder" (
  text: Text,
  is_absolute: Bool,
) with Env = FakeEnv.new() {
  value = if is_absolute { "/{text}" } else { text }
  if value.has('\0') { return }  // No variable can hold one.
  Env.vars = Map.of_pairs([("HOME", "/home/ann"), ("XDG_STATE_HOME", value)])
  path = find(none) else panic("there's a home folder")
  expect path.display().starts_with("/")
  if not value.starts_with("/") {
    expect path.display() == "/home/ann/.local/state/stacking-faults/progress"
  }
}
