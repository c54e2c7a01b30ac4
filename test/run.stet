// Kills the built program, starts others beside it, and deals a level 3,000 times.
import exec
import ./playing { Player, expect_success, program, program_path, variables }

// How long a game takes to start and show this.
fn time_to_reopen(expected: Str) -> Duration {
  began = Clock.monotonic()
  player = Player.start(program(), expected)
  taken = Clock.monotonic() - began
  player.quit()
  taken
}

fn expect_second_game_refused() {
  second = exec.run(program(), exec.Start { settings: variables() }, timeout: 10s)
  if second.code() != 1 or not second.error.contains("in use") { panic("a second game got in") }
}

// Leaves the save with three stars, on the last level, whose first deal is hinted.
fn play_until_killed() {
  var player = Player.start(program(), "Moves 0")
  player.press("kkks", "Solved in 1 move")

  // The last level has the tallest stack, and takes the longest to deal.
  player.press("ph", "4 moves to go")
  _ = Exec.signal(player.child, :kill, false)
  _ = exec.wait_for_end(player.child)
}

// Goes on from that hinted deal to deal 3000.
fn deal_while_others_start() {
  var player = Player.start(program(), "12/12")
  player.press("l", "not started, hinted")
  player.press("l" + "d".repeat(19), "(21R), deal 20 ")
  for number in 40..=3000 by 20 {
    // The second game starts while the first is saving.
    player.press("d".repeat(20), "")
    expect_second_game_refused()
    player.press("", "(21R), deal {number} ")
  }

  player.quit()
}

fn deal_again_and_go_back(edit player: Player) {
  player.expect_stack("ABABABACACBCBCBCABC")
  player.press("dl", "deal 3001 ")
  player.close_list()
  player.expect_stack("ABCACACACABABABACBC")

  // All those deals count as one, though the game was started again in between.
  player.press("ul", "not started, hinted")
  player.close_list()
  player.expect_stack("ABCBCBCBCBCACBCBACA")
}

// The limits in package.stet have to let it make these folders. Leaves three stars in that save.
fn save_in_new_folders() {
  for (keys, expected) in [("kkks", "Solved in 1 move"), ("", "★ 3/36")] {
    var player = Player.start("{program_path()} --save new/folder/save", "1/12")
    player.press(keys, expected)
    player.quit()
  }
}

// They also have to let it make them again on quitting.
fn quit_after_folders_are_deleted() {
  player = Player.start("{program_path()} --save new/folder/save", "★ 3/36")
  expect_success("rm -r new")
  player.quit()
  Player.start("{program_path()} --save new/folder/save", "★ 3/36").quit()
}

fn save_by_way_of_a_parent_folder() {
  player = Player.start("{program_path()} --save new/folder/../save", "q quit")
  player.expect_saved(true)
  player.quit()
}

// Each story starts from the saves that those before it left.
fn main() {
  play_until_killed()
  early = time_to_reopen("★ 3/36")
  deal_while_others_start()
  late = time_to_reopen("deal 3000 ")

  // Dealing from the first would take dozens of times as long.
  if late > early * 3 + 1s { panic("deal 1 opened in {early}, but deal 3000 took {late}") }

  // This game keeps the usual save locked until the end, so the games with `--save` also show that
  // two people can play at once.
  var usual = Player.start(program(), "q quit")
  deal_again_and_go_back(edit usual)
  save_in_new_folders()
  quit_after_folders_are_deleted()
  save_by_way_of_a_parent_folder()
  usual.quit()
}
