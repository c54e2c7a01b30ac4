// Lets the scripts type into the built program, PROGRAM, on a terminal of its own, and check what
// it draws.
//
// Keep the scripts to what needs real time, real files or the real limits. Test whole screens with
// a ui.Session.
import exec
import net
import settings
import tasks
import extra/tui

// Plays the program's output on `screen`, which is a terminal emulator, until that shows `text`.
fn wait_for(terminal: net.Conn, edit screen: tui.Pane, text: Str) {
  while not screen.frame(0).text().contains(text) {
    output = tasks.limit_waits(10s, () => terminal.next()) catch _ { none }
    _ = screen.push(output else panic("it didn't show {text}, but {screen.frame(0).text()}"))
  }
}

pub fn program() -> exec.Command { settings.program("PROGRAM") else panic("PROGRAM isn't set") }

pub fn program_path() -> Setting { settings.text("PROGRAM") else panic("PROGRAM isn't set") }

pub fn expect_success(command: exec.Command) { _ = exec.output(command, timeout: 10s) }

// This keeps the save in the script's folder, and away from the real one.
pub fn variables() -> List<exec.EnvVar> {
  here = exec.output("pwd", timeout: 10s)
  [exec.any_env("XDG_STATE_HOME", "{here.trim()}/state")]
}

pub type Player { pub child: exec.Child, screen: tui.Pane }

// Waits until the game shows `expected`.
pub fn Player.start(command: exec.Command, expected: Str) -> Player {
  options = exec.Start {
    input: :terminal,
    output: :terminal,
    error: :terminal,
    rows: 24,
    columns: 80,
    input_permit: exec.any_input(),
    settings: variables(),
  }

  :started(child) = take exec.start(command, options) else panic("it didn't start")
  var player = Player { child, screen: tui.Pane.new(80, 24, 0) }
  player.press("", expected)
  player
}

pub fn Player.press(edit self, keys: Str, expected: Str) {
  terminal = Exec.stream(@child, :input) else panic("it has no terminal")
  terminal.add(keys.bytes)
  wait_for(terminal, edit @screen, expected)
}

// A screen is drawn from the top, so its line of keys shows that all of it has arrived.
pub fn Player.close_list(edit self) {
  @press("", "Enter open it")
  @press("l", "u undo")
}

pub fn Player.wait_for_whole_screen(edit self) {
  @press("l", "")
  @close_list()
}

pub fn Player.expect_stack(self, expected: Str) {
  panel = @screen.frame(0).text().lines().reversed().filter_map(line => line.split_text("│").get(1))
  letters =
    panel.join("").char_list().filter(char => char is 'A'..='C').map(char => "{char}").join("")
  if letters != expected { panic("the stack is {letters}, and not {expected}") }
}

pub fn Player.expect_saved(self, expected: Bool) {
  screen = @screen.frame(0).text()
  if screen.contains("Not saved") == expected { panic("it's wrong about saving: {screen}") }
}

pub fn Player.quit(self, expects_warning: Bool = false) {
  terminal = Exec.stream(@child, :input) else panic("it has no terminal")
  terminal.add("q".bytes)

  // Read to the end, since it can't end while the terminal's buffer is full.
  var output = List<u8>()
  while tasks.limit_waits(10s, () => terminal.next()) is some(more) { output.extend(more) }
  if not exec.wait_for_end(@child) is :exited(0) { panic("it didn't end cleanly") }
  if output.contains("your progress wasn't saved") != expects_warning {
    panic("it ended with {output.utf8_lossy()}")
  }
}
