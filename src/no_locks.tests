// Two games that share a save on a disk with no locks, where the second isn't refused.
import sim
import server/scenarios { HostProcess }
import ./machine {
  expect_not_saved, expect_shown, expect_solved, has_warned, level_1, on_machine, press, quit,
  save_opens_as, saved, screen_of, set_locks, start,
}
import ./screen as seen

with scenarios

// Only the loser may give the warning. Returns the screen of the next game.
fn quit_and_reopen(winner: HostProcess, loser: HostProcess) -> Text {
  quit(winner)
  quit(loser)
  expect has_warned(loser) and not has_warned(winner)
  screen_of(start())
}

test "with no locks, the first game to save a change keeps the file, though it started later" {
  on_machine(() => {
    set_locks(false)
    earlier = start()
    _ = press(earlier, "sksks")
    later = start()
    expect_shown(screen_of(later), "ACBACABC", level_1(moves: 3))
    _ = press(later, "x")
    expect_not_saved(press(earlier, "u"), "ACBCBCAB", 2)
    reopened = quit_and_reopen(later, earlier)
    expect_shown(reopened, "ABCACABC", level_1(moves: 0))
  })
}

test "with no locks, a game that undoes back to what the other last saved can lose the file to it" {
  on_machine(() => {
    set_locks(false)
    (first, second) = (start(), start())
    _ = press(first, "s")
    expect_not_saved(press(second, "ks"), "ABABABCA", 1)
    _ = press(first, "u")
    expect_shown(press(second, "ks"), "ABACBCAB", level_1(moves: 2))
    expect_not_saved(press(first, "s"), "ACABABCA", 1)
    expect_shown(quit_and_reopen(second, first), "ABACBCAB", level_1(moves: 2))
  })
}

test "with no locks, a game with a slow disk doesn't save over one that was quicker" {
  on_machine(() => {
    set_locks(false)
    (quick, slow) = (start(), start())
    _ = press(quick, "kkk")
    scenarios.set_disk_fault(:slow(500ms))
    slow.type_text("n")
    scenarios.wait(100ms)
    scenarios.set_disk_fault(:ok)
    expect_solved(press(quick, "s"))
    expect_not_saved(press(slow, ""), "ACBCABABA", 0)
    expect_solved(quit_and_reopen(quick, slow))
  })
}

test "with no locks, the first of two slow saves keeps the file, however soon the second begins" {
  on_machine(() => {
    set_locks(false)
    (earlier, later) = (start(), start())
    (first, second) = each((earlier, later), (later, earlier))
    scenarios.set_disk_fault(:slow(500ms))
    first.type_text("kkks")

    // A simulated rename takes 2 ms, and anything closer than that is the same instant.
    scenarios.wait(each(10ms, 250ms, 499ms, 750ms, 1250ms))

    // Even a game that has made the same move has lost the file.
    second.type_text(each("d", "kkks"))
    scenarios.wait(2s)
    scenarios.set_disk_fault(:ok)
    expect screen_of(second).contains("Not saved") and press(second, "u").contains("Not saved")
    expect_solved(screen_of(first))
    expect_solved(quit_and_reopen(first, second))
  })
}

test "with no locks, however two saves overlap, one is kept and the other game says so" {
  set_time_limit(120s)
  on_machine(() => {
    set_locks(false)
    (dealer, slider) = (start(), start())
    scenarios.set_disk_fault(:slow(500ms))
    simulate(only: [], () => {
      sim.set_max_delay(100ms)
      dealer.type_text("d")
      slider.type_text("kkks")
      scenarios.wait(10s)
    })

    scenarios.set_disk_fault(:ok)
    (winner, loser) = if save_opens_as(screen_of(dealer)) {
      (dealer, slider)
    } else {
      (slider, dealer)
    }

    kept = saved()
    expect press(loser, "n").contains("Not saved") and saved() == kept
    shown = screen_of(winner)
    expect not shown.contains("Not saved")
    expect seen.heading(quit_and_reopen(winner, loser)) == seen.heading(shown)
  })
}
