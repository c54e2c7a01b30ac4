// Gives the built program saves that have odd names, or aren't files.
import exec
import ./playing { Player, expect_success, program_path }

fn play_by_way_of_a_missing_folder() {
  var player = Player.start("{program_path()} --save a/../s", "q quit")
  player.press("s", "Moves 1")
  player.wait_for_whole_screen()
  player.expect_stack("ACABABCA")
  player.expect_saved(false)
  player.quit(expects_warning: true)
  expect_success("test ! -e a -a ! -e s")
}

fn save_under_a_tilde() {
  Player.start("{program_path()} --save=~/x", "q quit").quit()
  expect_success("test -s ./~/x")
}

// Reading a named pipe would wait forever.
fn start_on_a_pipe() {
  expect_success("mkfifo pipe")
  refused = exec.run("{program_path()} --save pipe", timeout: 10s)
  if refused.code() != 1
      or refused.error.count(byte => byte == '\n') != 1
      or not refused.error.contains("can't read the save") {
    panic("a pipe wasn't refused in one line")
  }
}

fn replace_the_save_with_a_pipe(moves_again: Bool) {
  var player = Player.start("{program_path()} --save replaced", "q quit")
  player.press("s", "Moves 1")
  expect_success("rm replaced")
  expect_success("mkfifo replaced")
  if moves_again {
    player.press("ks", "Moves 2")
    player.wait_for_whole_screen()
    player.expect_stack("ACBCBCAB")
    player.expect_saved(false)
  }

  player.quit(expects_warning: true)
  expect_success("test -p replaced")
  expect_success("rm replaced")
}

fn main() {
  play_by_way_of_a_missing_folder()
  save_under_a_tilde()
  start_on_a_pipe()
  replace_the_save_with_a_pipe(moves_again: true)
  replace_the_save_with_a_pipe(moves_again: false)
}
