// These tests play whole games on a simulated machine, whose disk they share.
import file_details
import sim
import extra/tui
import server/scenarios {
  HostProcess, becomes_true, main_host, read_file_bytes, remove_file, run_command, start_command,
  write_file,
}
import ./app { App }
import ./helpers { first_version_save }
import ./main
import ./screen as seen
import ./typing { type_keys }

const usual_folder = "/home/ann/.local/state/stacking-faults"
const usual_save = "/home/ann/.local/state/stacking-faults/progress"

fn on_machine(scene: fn()) {
  scenarios.run(main.main, autostart: false, settings: ["HOME=/home/ann"], scene)
}

fn screen_of(game: HostProcess) -> Text {
  var pane = tui.Pane.new(80, 24, 0)
  _ = pane.push(game.terminal_output().bytes)
  pane.frame(0).text()
}

fn start(arguments: Str = "") -> HostProcess {
  game = start_command(arguments, has_terminal: true)
  expect becomes_true(1s, () => screen_of(game).contains("Your stack"))
  game
}

// Returns the screen once the layers have come to rest.
fn press(game: HostProcess, typed: Str) -> Text {
  game.type_text(typed)
  scenarios.wait(1s)
  screen_of(game)
}

fn quit(game: HostProcess, typed: Str = "") {
  game.type_text(typed + "q")
  expect game.wait_for_exit(5s) == 0
}

fn expect_shown(screen: Str, stack: Str, heading: Str) {
  expect seen.stack_panel(screen).letters == stack and seen.heading(screen) == heading
  expect not screen.contains("Not saved")
}

test "a solved level reopens solved, and keeps its stars when it's undone" with scenarios {
  on_machine(() => {
    quit(start(), "kkks")
    game = start()
    expect_shown(screen_of(game), "ABCABCAB", "1/12 One fault (3C) ★★★ Moves 1 Par 1 ★ 3/36")
    expect screen_of(game).contains("Solved in 1 move")
    quit(game, "u")
    expect_shown(screen_of(start()), "ABCACABC", "1/12 One fault (3C) ★★★ Moves 0 Par 1 ★ 3/36")
  })
}

test "however the game ends, it reopens on the same level with every move to undo" with scenarios {
  on_machine(() => {
    ending = start()
    shown = press(ending, "nsk kkkfnp")
    expect_shown(shown, "ABACBACAC", "2/12 Zinc (2H) ☆☆☆ Moves 2 Par 2 ★ 0/36")
    match each(0..6) {
      0 => ending.type_text("q")
      1 => ending.type_text("\x03")
      2 => ending.signal(:hup)
      3 => ending.signal(:term)
      4 => ending.signal(:kill)
      else => scenarios.power_loss()
    }

    scenarios.wait(1s)
    game = start()
    expect screen_of(game) == shown and seen.stack_panel(shown).cursor == 1
    expect_shown(press(game, "u"), "ABABCACAC", "2/12 Zinc (2H) ☆☆☆ Moves 1 Par 2 ★ 0/36")
    expect_shown(press(game, "u"), "ACBCABABA", "2/12 Zinc (2H) ☆☆☆ Moves 0 Par 2 ★ 0/36")
  })
}

test "dealing goes on from where it was" with scenarios {
  on_machine(() => {
    quit(start(), "dddn")
    game = start()
    expect_shown(
      press(game, "p"),
      "ACABCABC",
      "1/12 One fault (3C), deal 4 ☆☆☆ Moves 0 Par 1 ★ 0/36",
    )
    expect_shown(
      press(game, "d"),
      "ABCBCABC",
      "1/12 One fault (3C), deal 5 ☆☆☆ Moves 0 Par 1 ★ 0/36",
    )
  })
}

test "however the game ends, a new deal can still be taken back, with its hint" with scenarios {
  on_machine(() => {
    ending = start()
    expect press(ending, "hsddddddn").contains("2/12")
    match each(0..3) {
      0 => ending.type_text("q")
      1 => ending.signal(:kill)
      else => scenarios.power_loss()
    }

    scenarios.wait(1s)
    game = start()
    expect press(game, "p").contains("deal 7")
    returned = press(game, "u")
    expect_shown(returned, "ABCABCAB", "1/12 One fault (3C) ★☆☆ Moves 1 Par 1 ★ 1/36")
    expect returned.contains("★☆☆ Solved")
    quit(game)
    expect_shown(
      press(start(), "d"),
      "ABCABCAC",
      "1/12 One fault (3C), deal 2 ★☆☆ Moves 0 Par 1 ★ 1/36",
    )
  })
}

test "a chance to take back a deal that has ended doesn't return with the game" with scenarios {
  on_machine(() => {
    quit(start(), each("sdsu", "sdh"))
    screen = press(start(), "u")
    expect_shown(screen, "ABCABCAC", "1/12 One fault (3C), deal 2 ☆☆☆ Moves 0 Par 1 ★ 0/36")
    expect screen.contains("no move to take back")
  })
}

test "a hint that was shown counts after a kill" with scenarios {
  on_machine(() => {
    killed = start()
    killed.type_text("h")
    expect becomes_true(1s, () => screen_of(killed).contains("1 move to go"))
    killed.signal(:kill)
    game = start()
    expect press(game, "kkks").contains("★☆☆ Solved")
    expect seen.stack_panel(press(game, "d")).letters == "ABCABCAC"
    expect press(game, "\x1b[Hs").contains("★★★ Solved")
  })
}

test "a carried run isn't saved, even where it would win" with scenarios {
  on_machine(() => {
    game = start()
    carried = press(game, "nnnkkk krkkk")
    expect seen.stack_panel(carried).letters == "ACABACABAC" and press(game, "l\x1b") == carried
    quit(game)
    screen = screen_of(start())
    expect_shown(screen, "ACABCBACAC", "4/12 Lanthanum (4H) ☆☆☆ Moves 0 Par 1 ★ 0/36")
    expect seen.stack_panel(screen).held.is_empty()
  })
}

test "the save is where the option or the variables say" with scenarios {
  on_machine(() => {
    places = [
      ("", usual_save),
      ("XDG_STATE_HOME=", usual_save),
      ("XDG_STATE_HOME=/state", "/state/stacking-faults/progress"),
      ("XDG_STATE_HOME=/state --save new/bob", "new/bob"),
      ("--save bob", "bob"),
    ]

    (arguments, path) = places[each(0..places.size)]
    quit(start(arguments), "s")
    for (_, other) in places {
      expect (read_file_bytes(other) is not none) == (other == path)
    }

    expect screen_of(start(arguments)).contains("Moves 1")
  })
}

test "a relative XDG_STATE_HOME counts as unset" with scenarios {
  on_machine(() => {
    value = each("rel", "./rel", "../rel", ".", "~/rel")
    quit(start("XDG_STATE_HOME={value}"), "kkks")
    expect read_file_bytes("{value}/stacking-faults/progress") is none
    expect_shown(screen_of(start()), "ABCABCAB", solved_heading)
  })
}

test "with that and no home folder, the game is played without saving" with scenarios {
  scenarios.run(main.main, autostart: false, () => {
    game = start("XDG_STATE_HOME=rel")
    expect_not_saved(press(game, "kkks"), "ABCABCAB", 1)
    quit(game)
    expect has_warned(game) and read_file_bytes("rel/stacking-faults/progress") is none
  })
}

// Returns the one line that says why.
fn refusal() -> Text {
  before = read_file_bytes(usual_save)
  result = run_command("")
  expect result.exit_code == 1 and result.stdout.is_empty() and result.stderr.lines().size == 1
  expect result.stderr.contains(usual_save) and read_file_bytes(usual_save) == before
  result.stderr
}

test "a damaged save is refused and left as it was, and an empty one is a new game" with scenarios {
  on_machine(() => {
    quit(start(), "nsk kkkf")
    saved = read_file_bytes(usual_save) else panic("there's no save")
    var changed = copy saved
    changed[saved.size / 2] ^= 1
    for damaged in [copy saved[..saved.size / 2], changed, copy "hello".bytes] {
      write_file(usual_save, damaged)
      expect refusal().contains("damaged")
    }

    write_file(usual_save, "")
    expect_shown(screen_of(start()), "ABCACABC", "1/12 One fault (3C) ☆☆☆ Moves 0 Par 1 ★ 0/36")
  })
}

test "a second game is refused on the same file, and not on another" with scenarios {
  on_machine(() => {
    game = start()
    expect refusal().contains("in use")
    _ = press(game, "kkks")
    expect refusal().contains("in use")
    other = screen_of(start("--save {usual_save}2"))
    expect_shown(other, "ABCACABC", "1/12 One fault (3C) ☆☆☆ Moves 0 Par 1 ★ 0/36")
  })
}

test "games that start while one is saving are all refused" with scenarios {
  on_machine(() => {
    game = start()
    simulate(only: [], () => {
      game.type_text("sss")
      others = [start_command("", has_terminal: true), start_command("", has_terminal: true)]

      // The simulator may pause any of them for seconds at a file operation.
      for other in others { expect other.wait_for_exit(30s) == 1 }
      expect becomes_true(30s, () => screen_of(game).contains("Moves 3"))
    })

    expect_shown(press(game, ""), "ACABABCA", "1/12 One fault (3C) ☆☆☆ Moves 3 Par 1 ★ 0/36")
  })
}

fn set_mode(folder: Path, mode: Int) {
  main_host().run_function(() => {
    io.make_folders(folder)
    file_details.chmod(folder, mode)
  })
}

test "a game that can't save says so until a change is saved" with scenarios {
  on_machine(() => {
    set_mode("locked", 0o555)
    game = start("--save locked/save")
    expect screen_of(game).contains("Not saved")
    expect press(game, "kkks").contains(each("★★★ Solved in 1 move", "Not saved"))
    set_mode("locked", 0o755)
    heading = "2/12 Zinc (2H) ☆☆☆ Moves 0 Par 2 ★ 3/36"
    expect_shown(press(game, "\r"), "ACBCABABA", heading)
    quit(game)
    expect_shown(screen_of(start("--save locked/save")), "ACBCABABA", heading)
  })
}

test "a save that fails later on is tried again on quitting" with scenarios {
  on_machine(() => {
    game = start("--save locked/save")
    set_mode("locked", 0o555)
    expect press(game, "kkks").contains("Not saved")
    can_save = each(true, false)
    if can_save { set_mode("locked", 0o755) }
    game.type_text(each("q", "\x03"))
    expect game.wait_for_exit(5s) is not none
    expect game.terminal_output().contains("wasn't saved") == not can_save
    expect screen_of(start("--save locked/save"))
      .contains(if can_save { "★ 3/36" } else { "★ 0/36" })
  })
}

test "a save from the first version isn't taken for another game's when it's replaced by a copy"
    with scenarios {
  on_machine(() => {
    set_mode("locked", 0o755)
    write_file("locked/save", first_version_save())
    set_mode("locked", 0o555)
    game = start("--save locked/save")
    expect screen_of(game).contains("Not saved")
    set_mode("locked", 0o755)
    main_host().run_function(() => io.save("locked/save", first_version_save()))
    expect_shown(press(game, "u"), "ACBCABABA", "2/12 Zinc (2H) ☆☆☆ Moves 0 Par 2 ★ 1/36")
  })
}

test "whatever fails, the save opens again with all that the screen showed as saved"
    with scenarios {
  set_time_limit(120s)
  on_machine(() => {
    game = start()
    _ = press(game, "kkks\r")
    simulate(() => {
      game.type_text("s")
      scenarios.wait(1s)
    })

    shown = screen_of(game)
    scenarios.power_loss()
    reopened = screen_of(start())
    expect reopened.contains("2/12") and reopened.contains("★ 3/36")
    if shown.contains("Moves 1") and not shown.contains("Not saved") {
      expect reopened.contains("Moves 1")
    }
  })
}

test "a signal in the middle of a slow save loses nothing" with scenarios {
  on_machine(() => {
    game = start()
    scenarios.set_disk_fault(:slow(200ms))
    game.type_text("kkks")
    scenarios.wait(each(50ms, 150ms, 250ms, 350ms))
    game.signal(each(:hup, :term))
    expect game.wait_for_exit(10s) is not none
    scenarios.set_disk_fault(:ok)
    expect_shown(screen_of(start()), "ABCABCAB", "1/12 One fault (3C) ★★★ Moves 1 Par 1 ★ 3/36")
  })
}

fn saved() -> List<u8> { read_file_bytes(usual_save) else panic("there's no save") }

// As `cp` does, this changes the file that's there.
fn overwrite_save(contents: [u8]) {
  main_host().run_function(() => {
    io.make_folders(usual_folder)
    file = io.open_to_write(usual_save)
    file.resize(0)
    file.write_at(0, contents)
  })
}

// As `mv` does, this puts another file in its place.
fn rename_over_save(contents: [u8]) {
  main_host().run_function(() => {
    io.make_folders(usual_folder)
    io.save("/home/ann/copy", contents)
    io.rename("/home/ann/copy", usual_save)
  })
}

fn expect_not_saved(screen: Str, stack: Str, moves: Int) {
  expect seen.stack_panel(screen).letters == stack and screen.contains("Moves {moves} ")
  expect screen.contains("Not saved")
}

fn has_warned(game: HostProcess) -> Bool {
  game.terminal_output().contains("your progress wasn't saved")
}

const solved_heading = "1/12 One fault (3C) ★★★ Moves 1 Par 1 ★ 3/36"

// Earns three stars, and moves that save away.
fn make_backup() -> List<u8> {
  quit(start(), "kkks")
  backup = saved()
  remove_file(usual_save)
  backup
}

test "a backup that's copied over the save is left alone" with scenarios {
  on_machine(() => {
    backup = make_backup()
    game = start()
    _ = press(game, "s")
    overwrite_save(backup)
    expect_not_saved(press(game, "ks"), "ACBCBCAB", 2)
    quit(game)
    expect has_warned(game) and saved() == backup
    expect_shown(screen_of(start()), "ABCABCAB", solved_heading)
  })
}

test "so is what isn't a save, and saving works again once it's deleted" with scenarios {
  on_machine(() => {
    game = start()
    _ = press(game, "s")
    overwrite_save("hello")
    expect_not_saved(press(game, "ks"), "ACBCBCAB", 2)
    expect saved() == "hello".bytes
    remove_file(usual_save)
    heading = "1/12 One fault (3C) ☆☆☆ Moves 1 Par 1 ★ 0/36"
    expect_shown(press(game, "u"), "ACABABCA", heading)
    quit(game)
    expect not has_warned(game)
    expect_shown(screen_of(start()), "ACABABCA", heading)
  })
}

// Whether a game that opened the save now would show the same stack, count and stars.
fn save_opens_as(screen: Str) -> Bool {
  progress = save_format.decode(read_file_bytes(usual_save) else []) else return false
  var app = App.resume(progress)
  opened = type_keys(edit app, "")
  seen.heading(opened) == seen.heading(screen)
    and seen.stack_panel(opened).letters == seen.stack_panel(screen).letters
}

// What another program may do to the save.
type Meddling = overwrite(Contents) | rename_over(Contents) | remove | remove_folder
type Contents = backup | text | damaged | cut_short | extended | empty | unchanged

fn meddlings() -> List<Meddling> {
  var all: List<Meddling> = [:remove, :remove_folder]
  for contents in Contents.all { all.append([:overwrite(contents), :rename_over(contents)]) }
  all
}

// `last` is what the game last saved.
fn Contents.bytes(self, last: [u8]) -> List<u8> {
  match self {
    :backup => first_version_save()
    :text => copy "hello".bytes
    :damaged => concat([last[..last.size - 1], [last[last.size - 1] ^ 1]])
    :cut_short => copy last[..last.size - 1]
    :extended => concat([last, "\n"])
    :empty => []
    :unchanged => copy last
  }
}

fn Meddling.apply(self, last: [u8]) {
  match self {
    :overwrite(contents) => overwrite_save(contents.bytes(last))
    :rename_over(contents) => rename_over_save(contents.bytes(last))
    :remove => remove_file(usual_save)
    :remove_folder => main_host().run_function(() => io.remove_tree(usual_folder))
  }
}

// What the save holds, unless it's missing, empty or as the game last saved it.
fn foreign_contents(last: [u8]) -> List<u8>? {
  contents = try read_file_bytes(usual_save)
  if contents.is_empty() or contents == last { none } else { contents }
}

fn set_locks(has_locks: Bool) {
  main_host().edit_disk((edit disk) => disk.has_flock = has_locks)
}

test "whatever is done to the save, a change is saved unless that would overwrite something else"
    with scenarios {
  set_time_limit(120s)
  on_machine(() => {
    set_locks(each(true, false))
    first = each(meddlings())
    game = start()
    var last = saved()

    // Each kind follows each other, with a change after both. A deal is quicker to draw than a
    // move.
    for meddling in meddlings().flat_map(second => [first, second]) {
      meddling.apply(last)
      foreign = foreign_contents(last)
      screen = press(game, "d")
      expect screen.contains("Not saved") == (foreign is not none)
      if foreign is some(contents) {
        expect saved() == contents
      } else {
        expect save_opens_as(screen)
        last = saved()
      }
    }
  })
}

test "quitting writes a missing or emptied save again" with scenarios {
  on_machine(() => {
    game = start()
    _ = press(game, "kkks")
    each(Meddling.remove, :overwrite(:empty), :remove_folder).apply(saved())
    (key, exit_code) = each(("q", 0), ("\x03", 130))
    game.type_text(key)
    expect game.wait_for_exit(5s) == exit_code and not has_warned(game)
    expect_shown(screen_of(start()), "ABCABCAB", solved_heading)
  })
}

test "quitting straight after a backup is restored gives the warning" with scenarios {
  on_machine(() => {
    backup = make_backup()
    game = start()
    _ = press(game, "s")
    if each(true, false) { overwrite_save(backup) } else { rename_over_save(backup) }
    quit(game)
    expect has_warned(game) and saved() == backup
    expect_shown(screen_of(start()), "ABCABCAB", solved_heading)
  })
}

test "whatever is done to the save, quitting leaves the progress in it or gives the warning"
    with scenarios {
  set_time_limit(120s)
  on_machine(() => {
    set_locks(each(true, false))
    game = start()
    screen = press(game, "d")
    last = saved()
    each(meddlings()).apply(last)
    foreign = foreign_contents(last)
    is_intact = read_file_bytes(usual_save) == last
    can_write = each(true, false)
    if not can_write { set_mode(usual_folder, 0o555) }
    quit(game)
    expect save_opens_as(screen) == (is_intact or (foreign is none and can_write))
    expect has_warned(game) == not save_opens_as(screen)
    if foreign is some(contents) { expect saved() == contents }
  })
}

// Only the loser may give the warning. Returns the screen of the next game.
fn quit_and_reopen(winner: HostProcess, loser: HostProcess) -> Text {
  quit(winner)
  quit(loser)
  expect has_warned(loser) and not has_warned(winner)
  screen_of(start())
}

test "with no locks, a game with a slow disk doesn't save over one that was quicker"
    with scenarios {
  on_machine(() => {
    set_locks(false)
    (quick, slow) = (start(), start())
    _ = press(quick, "kkk")
    scenarios.set_disk_fault(:slow(500ms))
    slow.type_text("n")
    scenarios.wait(100ms)
    scenarios.set_disk_fault(:ok)
    expect_shown(press(quick, "s"), "ABCABCAB", solved_heading)
    expect_not_saved(press(slow, ""), "ACBCABABA", 0)
    expect_shown(quit_and_reopen(quick, slow), "ABCABCAB", solved_heading)
  })
}

test "with no locks, the first game to save a change keeps the file, though it started later"
    with scenarios {
  on_machine(() => {
    set_locks(false)
    earlier = start()
    _ = press(earlier, "sksks")
    later = start()
    expect_shown(screen_of(later), "ACBACABC", "1/12 One fault (3C) ☆☆☆ Moves 3 Par 1 ★ 0/36")
    _ = press(later, "x")
    expect_not_saved(press(earlier, "u"), "ACBCBCAB", 2)
    reopened = quit_and_reopen(later, earlier)
    expect_shown(reopened, "ABCACABC", "1/12 One fault (3C) ☆☆☆ Moves 0 Par 1 ★ 0/36")
  })
}

test "whatever is done to the save while the disk is slow, the game neither overwrites it nor misses it"
    with scenarios {
  set_time_limit(120s)
  on_machine(() => {
    set_locks(each(true, false))
    game = start()
    screen = press(game, "d")
    last = saved()

    // Quitting now takes three syncs: of the missing file's name, the new file, and its name.
    remove_file(usual_save)
    scenarios.set_disk_fault(:slow(500ms))
    game.type_text("q")
    scenarios.wait(each(250ms, 750ms, 1250ms))
    expect game.exit_code() is none
    scenarios.set_disk_fault(:ok)
    each(meddlings()).apply(last)
    foreign = foreign_contents(last)
    expect game.wait_for_exit(5s) == 0
    expect has_warned(game) == not save_opens_as(screen)
    if foreign is some(contents) { expect saved() == contents }
  })
}

test "with no locks, the first of two slow saves keeps the file, however soon the second begins"
    with scenarios {
  on_machine(() => {
    set_locks(false)
    (earlier, later) = (start(), start())
    (first, second) = each((earlier, later), (later, earlier))
    scenarios.set_disk_fault(:slow(500ms))
    first.type_text("kkks")

    // A simulated rename takes 2 ms, and anything closer than that is the same instant.
    scenarios.wait(each(10ms, 250ms, 499ms, 750ms, 1250ms))

    // Even a game that has made the same move has lost the file.
    second.type_text(each("d", "kkks"))
    scenarios.wait(2s)
    scenarios.set_disk_fault(:ok)
    expect screen_of(second).contains("Not saved") and press(second, "u").contains("Not saved")
    expect_shown(screen_of(first), "ABCABCAB", solved_heading)
    expect_shown(quit_and_reopen(first, second), "ABCABCAB", solved_heading)
  })
}

test "with no locks, however two saves overlap, one is kept and the other game says so"
    with scenarios {
  set_time_limit(120s)
  on_machine(() => {
    set_locks(false)
    (dealer, slider) = (start(), start())
    scenarios.set_disk_fault(:slow(500ms))
    simulate(only: [], () => {
      sim.set_max_delay(100ms)
      dealer.type_text("d")
      slider.type_text("kkks")
      scenarios.wait(10s)
    })

    scenarios.set_disk_fault(:ok)
    (winner, loser) = if save_opens_as(screen_of(dealer)) {
      (dealer, slider)
    } else {
      (slider, dealer)
    }

    kept = saved()
    expect press(loser, "n").contains("Not saved") and saved() == kept
    shown = screen_of(winner)
    expect not shown.contains("Not saved")
    expect seen.heading(quit_and_reopen(winner, loser)) == seen.heading(shown)
  })
}
