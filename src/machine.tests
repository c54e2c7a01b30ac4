// Lets tests play whole games on a simulated machine, whose disk they share.
import file_details
import io
import extra/tui
import server/scenarios { HostProcess, becomes_true, main_host, read_file_bytes, start_command }
import ./app { App }
import ./main
import ./save_format
import ./screen as seen
import ./typing { type_keys }

pub const usual_folder = "/home/ann/.local/state/stacking-faults"
pub const usual_save = "/home/ann/.local/state/stacking-faults/progress"

pub fn on_machine(scene: fn()) {
  scenarios.run(main.main, autostart: false, settings: ["HOME=/home/ann"], scene)
}

pub fn screen_of(game: HostProcess) -> Text {
  var pane = tui.Pane.new(80, 24, 0)
  _ = pane.push(game.terminal_output().bytes)
  pane.frame(0).text()
}

pub fn start(arguments: Str = "") -> HostProcess {
  game = start_command(arguments, has_terminal: true)
  expect becomes_true(1s, () => screen_of(game).contains("Your stack"))
  game
}

// Returns the screen once the layers have come to rest.
pub fn press(game: HostProcess, typed: Str) -> Text {
  game.type_text(typed)
  scenarios.wait(1s)
  screen_of(game)
}

pub fn quit(game: HostProcess, typed: Str = "") {
  game.type_text(typed + "q")
  expect game.wait_for_exit(5s) == 0
}

pub fn has_warned(game: HostProcess) -> Bool {
  game.terminal_output().contains("your progress wasn't saved")
}

pub fn saved() -> List<u8> { read_file_bytes(usual_save) else panic("there's no save") }

// Whether a game that opened the save now would show the same stack, count and stars.
pub fn save_opens_as(screen: Str) -> Bool {
  progress = save_format.decode(read_file_bytes(usual_save) else []) else return false
  var app = App.resume(progress)
  opened = type_keys(edit app, "")
  seen.heading(opened) == seen.heading(screen)
    and seen.stack_panel(opened).letters == seen.stack_panel(screen).letters
}

pub fn set_mode(folder: Path, mode: Int) {
  main_host().run_function(() => {
    io.make_folders(folder)
    file_details.chmod(folder, mode)
  })
}

pub fn set_locks(has_locks: Bool) {
  main_host().edit_disk((edit disk) => disk.has_flock = has_locks)
}

// The heading on level 1, while no other level has a star.
pub fn level_1(moves: Int, stars: Int = 0, deal: Int = 1) -> Text {
  which = if deal == 1 { "" } else { ", deal {deal}" }
  earned = "★".repeat(stars) + "☆".repeat(3 - stars)
  "1/12 One fault (3C){which} {earned} Moves {moves} Par 1 ★ {stars}/36"
}

// The heading on level 2's first deal, while that level has no star.
pub fn level_2(moves: Int, total: Int = 0) -> Text {
  "2/12 Zinc (2H) ☆☆☆ Moves {moves} Par 2 ★ {total}/36"
}

pub fn expect_shown(screen: Str, stack: Str, heading: Str) {
  expect seen.stack_panel(screen).letters == stack and seen.heading(screen) == heading
  expect not screen.contains("Not saved")
}

// The first puzzle, as the keys "kkks" leave it.
pub fn expect_solved(screen: Str) {
  expect_shown(screen, "ABCABCAB", level_1(moves: 1, stars: 3))
}

pub fn expect_not_saved(screen: Str, stack: Str, moves: Int) {
  expect seen.stack_panel(screen).letters == stack and screen.contains("Moves {moves} ")
  expect screen.contains("Not saved")
}
