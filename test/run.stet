// Types into the built program, PROGRAM, on a terminal of its own, and checks what it draws.
//
// Keep this to what needs real time, real locks or the real limits. Test whole screens with a
// ui.Session.
import exec
import net
import settings
import tasks
import extra/tui

// Plays the program's output on `screen`, which is a terminal emulator, until that shows `text`.
fn wait_for(terminal: net.Conn, edit screen: tui.Pane, text: Str) {
  while not screen.frame(0).text().contains(text) {
    output = tasks.limit_waits(10s, () => terminal.next()) catch _ { none }
    _ = screen.push(output else panic("it didn't show {text}, but {screen.frame(0).text()}"))
  }
}

fn program() -> exec.Command { settings.program("PROGRAM") else panic("PROGRAM isn't set") }

fn program_path() -> Setting { settings.text("PROGRAM") else panic("PROGRAM isn't set") }

// This keeps the save in the script's folder, and away from the real one.
fn variables() -> List<exec.EnvVar> {
  here = exec.output("pwd", timeout: 10s)
  [exec.any_env("XDG_STATE_HOME", "{here.trim()}/state")]
}

type Player { child: exec.Child, screen: tui.Pane }

// Waits until the game shows `expected`.
fn Player.start(command: exec.Command, expected: Str) -> Player {
  options = exec.Start {
    input: :terminal,
    output: :terminal,
    rows: 24,
    columns: 80,
    input_permit: exec.any_input(),
    settings: variables(),
  }

  :started(child) = take exec.start(command, options) else panic("it didn't start")
  var player = Player { child, screen: tui.Pane.new(80, 24, 0) }
  player.press("", expected)
  player
}

fn Player.press(edit self, keys: Str, expected: Str) {
  terminal = Exec.stream(@child, :input) else panic("it has no terminal")
  terminal.add(keys.bytes)
  wait_for(terminal, edit @screen, expected)
}

// A screen is drawn from the top, so its line of keys shows that all of it has arrived.
fn Player.close_list(edit self) {
  @press("", "Enter open it")
  @press("l", "u undo")
}

fn Player.expect_stack(self, expected: Str) {
  panel = @screen.frame(0).text().lines().reversed().filter_map(line => line.split_text("│").get(1))
  letters =
    panel.join("").char_list().filter(char => char is 'A'..='C').map(char => "{char}").join("")
  if letters != expected { panic("the stack is {letters}, and not {expected}") }
}

fn Player.quit(self) {
  terminal = Exec.stream(@child, :input) else panic("it has no terminal")
  terminal.add("q".bytes)

  // Read to the end, since it can't end while the terminal's buffer is full.
  while tasks.limit_waits(10s, () => terminal.next()) is not none {}
  if not exec.wait_for_end(@child) is :exited(0) { panic("it didn't end cleanly") }
}

// How long a game takes to start and show this.
fn time_to_reopen(expected: Str) -> Duration {
  began = Clock.monotonic()
  player = Player.start(program(), expected)
  taken = Clock.monotonic() - began
  player.quit()
  taken
}

fn expect_second_game_refused() {
  second = exec.run(program(), exec.Start { settings: variables() }, timeout: 10s)
  if second.code() != 1 or not second.error.contains("in use") { panic("a second game got in") }
}

// Leaves the save with three stars, on the last level, whose first deal is hinted.
fn play_until_killed() {
  var player = Player.start(program(), "Moves 0")
  player.press("kkks", "Solved in 1 move")

  // The last level has the tallest stack, and takes the longest to deal.
  player.press("ph", "4 moves to go")
  _ = Exec.signal(player.child, :kill, false)
  _ = exec.wait_for_end(player.child)
}

// Goes on from that hinted deal to deal 3000.
fn deal_while_others_start() {
  var player = Player.start(program(), "12/12")
  player.press("l", "not started, hinted")
  player.press("l" + "d".repeat(19), "(21R), deal 20 ")
  for number in 40..=3000 by 20 {
    // The second game starts while the first is saving.
    player.press("d".repeat(20), "")
    expect_second_game_refused()
    player.press("", "(21R), deal {number} ")
  }

  player.quit()
}

fn deal_again_and_go_back(edit player: Player) {
  player.expect_stack("ABABABACACBCBCBCABC")
  player.press("dl", "deal 3001 ")
  player.close_list()
  player.expect_stack("ABCACACACABABABACBC")

  // All those deals count as one, though the game was started again in between.
  player.press("ul", "not started, hinted")
  player.close_list()
  player.expect_stack("ABCBCBCBCBCACBCBACA")
}

// The limits in package.stet have to let it make these folders. Leaves three stars in that save.
fn save_in_new_folders() {
  for (keys, expected) in [("kkks", "Solved in 1 move"), ("", "★ 3/36")] {
    var player = Player.start("{program_path()} --save new/folder/save", "1/12")
    player.press(keys, expected)
    player.quit()
  }
}

// They also have to let it make them again on quitting.
fn quit_after_folders_are_deleted() {
  player = Player.start("{program_path()} --save new/folder/save", "★ 3/36")
  if exec.run("rm -r new", timeout: 10s).code() != 0 { panic("the folder is still there") }
  player.quit()
  Player.start("{program_path()} --save new/folder/save", "★ 3/36").quit()
}

fn save_by_way_of_a_parent_folder() {
  player = Player.start("{program_path()} --save new/folder/../save", "q quit")
  if player.screen.frame(0).text().contains("Not saved") { panic("a path with .. wasn't saved") }
  player.quit()
}

// Each story starts from the saves that those before it left.
fn main() {
  play_until_killed()
  early = time_to_reopen("★ 3/36")
  deal_while_others_start()
  late = time_to_reopen("deal 3000 ")

  // Dealing from the first would take dozens of times as long.
  if late > early * 3 + 1s { panic("deal 1 opened in {early}, but deal 3000 took {late}") }

  // This game keeps the usual save locked until the end, so the games with `--save` also show that
  // two people can play at once.
  var usual = Player.start(program(), "q quit")
  deal_again_and_go_back(edit usual)
  save_in_new_folders()
  quit_after_folders_are_deleted()
  save_by_way_of_a_parent_folder()
  usual.quit()
}
