// What a player finds on starting the game again.
import server/scenarios { becomes_true }
import ./machine {
  expect_shown, expect_solved, level_1, level_2, on_machine, press, quit, saved, screen_of, start,
}
import ./screen as seen

with scenarios

test "a solved level reopens solved, and keeps its stars when it's undone" {
  on_machine(() => {
    quit(start(), "kkks")
    game = start()
    expect_solved(screen_of(game))
    expect screen_of(game).contains("Solved in 1 move")
    quit(game, "u")
    expect_shown(screen_of(start()), "ABCACABC", level_1(moves: 0, stars: 3))
  })
}

test "however the game ends, it reopens on the same level with every move to undo" {
  on_machine(() => {
    ending = start()
    shown = press(ending, "nsk kkkfnp")
    expect_shown(shown, "ABACBACAC", level_2(moves: 2))
    match each(0..6) {
      0 => ending.type_text("q")
      1 => ending.type_text("\x03")
      2 => ending.signal(:hup)
      3 => ending.signal(:term)
      4 => ending.signal(:kill)
      else => scenarios.power_loss()
    }

    scenarios.wait(1s)
    game = start()
    expect screen_of(game) == shown and seen.stack_panel(shown).cursor == 1
    expect_shown(press(game, "u"), "ABABCACAC", level_2(moves: 1))
    expect_shown(press(game, "u"), "ACBCABABA", level_2(moves: 0))
  })
}

test "a carried run isn't saved, even where it would win" {
  on_machine(() => {
    game = start()
    carried = press(game, "nnnkkk krkkk")
    expect seen.stack_panel(carried).letters == "ACABACABAC" and press(game, "l\x1b") == carried
    quit(game)
    screen = screen_of(start())
    expect_shown(screen, "ACABCBACAC", "4/12 Lanthanum (4H) ☆☆☆ Moves 0 Par 1 ★ 0/36")
    expect seen.stack_panel(screen).held.is_empty()
  })
}

test "a hint that was shown counts after a kill" {
  on_machine(() => {
    killed = start()
    killed.type_text("h")
    expect becomes_true(1s, () => screen_of(killed).contains("1 move to go"))
    killed.signal(:kill)
    game = start()
    expect press(game, "kkks").contains("★☆☆ Solved")
    expect seen.stack_panel(press(game, "d")).letters == "ABCABCAC"
    expect press(game, "\x1b[Hs").contains("★★★ Solved")
  })
}

test "after a reopening, dealing goes on from where it was" {
  on_machine(() => {
    quit(start(), "dddn")
    game = start()
    expect_shown(press(game, "p"), "ACABCABC", level_1(moves: 0, deal: 4))
    expect_shown(press(game, "d"), "ABCBCABC", level_1(moves: 0, deal: 5))
  })
}

test "however the game ends, a new deal can still be taken back, with its hint" {
  on_machine(() => {
    ending = start()
    expect press(ending, "hsddddddn").contains("2/12")
    match each(0..3) {
      0 => ending.type_text("q")
      1 => ending.signal(:kill)
      else => scenarios.power_loss()
    }

    scenarios.wait(1s)
    game = start()
    expect press(game, "p").contains("deal 7")
    returned = press(game, "u")
    expect_shown(returned, "ABCABCAB", level_1(moves: 1, stars: 1))
    expect returned.contains("★☆☆ Solved")
    quit(game)
    expect_shown(press(start(), "d"), "ABCABCAC", level_1(moves: 0, stars: 1, deal: 2))
  })
}

test "a chance to take back a deal that has ended doesn't return with the game" {
  on_machine(() => {
    quit(start(), each("sdsu", "sdh"))
    screen = press(start(), "u")
    expect_shown(screen, "ABCABCAC", level_1(moves: 0, deal: 2))
    expect screen.contains("no move to take back")
  })
}

test "a save with a hint, moves and a deal to take back has the bytes that it always had" {
  on_machine(() => {
    quit(start(), "hsdnsk kkkf")
    expect saved().size == 349 and saved().ends_with([0x82, 0x89, 0x92, 0x3d])
    game = start()
    expect_shown(screen_of(game), "ABACBACAC", level_2(moves: 2, total: 1))
    returned = press(game, "pu")
    expect_shown(returned, "ABCABCAB", level_1(moves: 1, stars: 1))
    expect seen.message(returned) == "★☆☆ Solved in 1 move, on par. Try a new deal without hints."
  })
}
