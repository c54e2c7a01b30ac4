// Saving on a disk that's slow, fails or can't be written.
import server/scenarios
import ./machine {
  expect_shown, expect_solved, level_2, on_machine, press, quit, screen_of, set_mode, start,
}

with scenarios

test "a game that can't save says so until a change is saved" {
  on_machine(() => {
    set_mode("locked", 0o555)
    game = start("--save locked/save")
    expect screen_of(game).contains("Not saved")
    expect press(game, "kkks").contains(each("★★★ Solved in 1 move", "Not saved"))
    set_mode("locked", 0o755)
    heading = level_2(moves: 0, total: 3)
    expect_shown(press(game, "\r"), "ACBCABABA", heading)
    quit(game)
    expect_shown(screen_of(start("--save locked/save")), "ACBCABABA", heading)
  })
}

test "a save that fails later on is tried again on quitting" {
  on_machine(() => {
    game = start("--save locked/save")
    set_mode("locked", 0o555)
    expect press(game, "kkks").contains("Not saved")
    can_save = each(true, false)
    if can_save { set_mode("locked", 0o755) }
    game.type_text(each("q", "\x03"))
    expect game.wait_for_exit(5s) is not none
    expect game.terminal_output().contains("wasn't saved") == not can_save
    expect screen_of(start("--save locked/save"))
      .contains(if can_save { "★ 3/36" } else { "★ 0/36" })
  })
}

test "whatever fails, the save opens again with all that the screen showed as saved" {
  set_time_limit(120s)
  on_machine(() => {
    game = start()
    _ = press(game, "kkks\r")
    simulate(() => {
      game.type_text("s")
      scenarios.wait(1s)
    })

    shown = screen_of(game)
    scenarios.power_loss()
    reopened = screen_of(start())
    expect reopened.contains("2/12") and reopened.contains("★ 3/36")
    if shown.contains("Moves 1") and not shown.contains("Not saved") {
      expect reopened.contains("Moves 1")
    }
  })
}

test "a signal in the middle of a slow save loses nothing" {
  on_machine(() => {
    game = start()
    scenarios.set_disk_fault(:slow(200ms))
    game.type_text("kkks")
    scenarios.wait(each(50ms, 150ms, 250ms, 350ms))
    game.signal(each(:hup, :term))
    expect game.wait_for_exit(10s) is not none
    scenarios.set_disk_fault(:ok)
    expect_solved(screen_of(start()))
  })
}
