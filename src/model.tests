// Plays a plain model of the game beside the program, and compares the screen after every key.
import random
import ./app { App }
import ./helpers { SmallLevel, leans_after, leans_of, pars, shortest }
import ./levels { levels }
import ./save_format
import ./screen as seen
import ./stack { Lean, Move, Run }
import ./typing { Press, Presses, keys_for_hint, type_keys }

type Model {
  level: Int,
  deal: Int = 1,
  // The deal's stack, and the one after each move that's counted. It's empty until that's seen.
  history: List<List<Lean>> = [],
  cursor: Int = 1,
  anchor: Int? = none,
  carried: Run? = none,
  stars: List<Int> = List.filled(12, 0),
  hinted: Set<(Int, Int)> = Set(),
  // The stack that each level and deal number started from when it was first seen.
  starts: Map<(Int, Int), Text> = Map(),
  // The deal and the history of each level that has been left.
  left: Map<Int, (Int, List<List<Lean>>)> = Map(),
  // The same for each level whose new deal can still be taken back.
  dropped: Map<Int, (Int, List<List<Lean>>)> = Map(),
}

fn spelled(leans: [Lean], alphabet: Str = "ABC") -> Text {
  var word = copy alphabet[..1], at = 0
  for lean in leans {
    at = (at + if lean is :right { 1 } else { 2 }) % 3
    word.add(alphabet[at..at + 1])
  }

  word
}

fn Model.leans(self) -> List<Lean> { @history[@history.size - 1] }

fn Model.is_won(self) -> Bool {
  crystal = levels[@level].target.letters().repeat(12)
  ["ABC", "ACB", "BAC", "BCA", "CAB", "CBA"].any(
    names => crystal.contains(spelled(@leans(), names))
  )
}

fn Model.run(self) -> Run {
  if @carried is some(run) {
    return Run { low: @cursor, high: @cursor + run.high - run.low }
  }

  other_end = @anchor else @cursor
  Run { low: min(@cursor, other_end), high: max(@cursor, other_end) }
}

fn Model.press(edit self, press: Press) {
  match press {
    :deal => {
      if not @dropped.has(@level) { @dropped[@level] = (@deal, @history) }
      @begin(@level, @deal + 1)
    }
    :undo if @dropped.has(@level) => {
      (deal, history) = @dropped.swap_remove(@level) else panic("it's there")
      @begin(@level, deal)
      @history = history
    }
    :next => @go_to((@level + 1) % 12)
    :previous => @go_to((@level + 11) % 12)
    :reopen => @go_to(@level)
    :enter if @is_won() => @press(:next)
    :escape | :undo | :restart => {
      (@cursor, @anchor, @carried) = (@carried?.low else @cursor, none, none)
      if press is :undo { @history.truncate(max(@history.size - 1, 1)) }
      if press is :restart { @history.truncate(1) }
    }
    else => if not @is_won() { @press_unsolved(press) }
  }
}

fn Model.begin(edit self, level: Int, deal: Int) {
  self = Model {
    level,
    deal,
    stars: @stars,
    hinted: @hinted,
    starts: @starts,
    left: @left,
    dropped: @dropped,
  }
}

fn Model.go_to(edit self, level: Int) {
  @left[@level] = (@deal, @history)
  (deal, history) = copy @left.get_or_insert(level, (1, []))
  @begin(level, deal)
  @history = history
}

fn Model.press_unsolved(edit self, press: Press) {
  run = @run()
  highest = @leans().size - if @carried is none { 0 } else { run.high - run.low }
  match (press, copy @carried) {
    (:up, _) => @cursor = min(@cursor + 1, highest)
    (:down, _) => @cursor = max(@cursor - 1, 1)
    (:top, _) => @cursor = highest
    (:bottom, _) => @cursor = 1
    (:enter | :space | :lift, some(lifted)) => @play(:reinsert(lifted, @cursor))
    (:space, none) => @anchor = if @anchor is none { some(@cursor) } else { none }
    (:slide, none) => @play(:slide(run.low))
    (:left, none) if @leans()[run.low - 1] is :right => @play(:slide(run.low))
    (:right, none) if @leans()[run.low - 1] is :left => @play(:slide(run.low))
    (:flip, none) if run.high > run.low => @play(:flip(run))
    (:lift, none) => (@cursor, @anchor, @carried) = (run.low, none, some(run))
    else => {}
  }
}

fn Model.play(edit self, move: Move) {
  (@anchor, @carried) = (none, none)
  after = leans_after(@leans(), move)
  if after != @leans() {
    @history.push(after)
    _ = @dropped.swap_remove(@level)
  }

  if not @is_won() { return }

  count = @history.size - 1
  bonus = [pars[@level], shortest[@level]].count(limit => count <= limit)
  @stars[@level] = max(@stars[@level], if @hinted.has((@level, @deal)) { 1 } else { 1 + bonus })
}

// The model has no dealer or solver, so it takes a new stack or a hinted run from the screen.
fn Model.learn(edit self, press: Press?, panel: seen.Panel) {
  if @history.is_empty() {
    @history = [leans_of(@starts.get_or_insert((@level, @deal), panel.letters))]
    expect not @is_won()
  } else if press == :hint and @carried is none and not @is_won() {
    @hinted.add((@level, @deal))
    _ = @dropped.swap_remove(@level)
    (@cursor, @anchor) = (panel.cursor else panic("the hint has no cursor"), panel.held.last())
  }
}

fn Model.expect_shown(self, screen: Str) {
  (level, run, panel) = (levels[@level], @run(), seen.stack_panel(screen))
  leans = if @carried is some(lifted) {
    leans_after(@leans(), :reinsert(lifted, @cursor))
  } else {
    @leans()
  }

  held_count = if @anchor is none and @carried is none { 0 } else { run.high - run.low + 1 }
  expect panel.letters == spelled(leans)
  expect panel.held == List.filled_by(held_count, at => run.low + at)
  expect panel.cursor == if @is_won() { none } else { some(@cursor) }
  expect screen.contains("Solved in") == @is_won()
  seen.expect_true_side_views(screen)

  deal = if @deal == 1 { "" } else { ", deal {@deal}" }
  stars = "★".repeat(@stars[@level]) + "☆".repeat(3 - @stars[@level])
  expect seen.heading(screen)
    == "{@level + 1}/12 {level.title} ({level.target.name}){deal} {stars}"
      + " Moves {@history.size - 1} Par {pars[@level]} ★ {@stars.sum()}/36"
}

type Lockstep { app: App, model: Model, screen: Text = "" }

fn Lockstep.new(level: Int) -> Lockstep {
  var both = Lockstep { app: App.new(), model: Model { level } }
  both.app.change_level(level)
  both.press(none)
  both
}

fn Lockstep.press(edit self, press: Press?) {
  @screen = type_keys(edit @app, press?.typed else "")
  if press == :reopen {
    saved = save_format.encode(@app.progress())
    @app = App.resume(save_format.decode(saved) else panic("the save was refused"))
    @screen = type_keys(edit @app, "")
  }

  if press is some(pressed) { @model.press(pressed) }
  @model.learn(press, seen.stack_panel(@screen))
  @model.expect_shown(@screen)
  if press == :deal {
    expect seen.message(@screen) == "Press u to go back to deal {@model.dropped[@model.level].0}."
  }
}

// Random keys alone would hardly ever win, so this does what a hint says.
fn Lockstep.follow_hint(edit self) {
  @press(:hint)
  if not @screen.contains("to go") { return }
  var keys = keys_for_hint(@screen)
  while Press.all.first_where(press => keys.starts_with(press.typed)) is some(press) {
    @press(press)
    keys = keys.trim_prefix(press.typed)
  }
}

test "a long game on each level agrees with the model" {
  set_time_limit(120s)
  level = each(0..levels.size)
  var both = Lockstep(level), rng = random.new(level)
  for _ in 0..400 {
    press = rng.choice(Press.all) else panic("there are keys")

    // A change of puzzle is rare, so that an attempt has time to get somewhere.
    if press is :deal | :next | :previous | :restart | :reopen and rng.below(6) > 0 { continue }
    if press is :hint and rng.below(3) > 0 { both.follow_hint() } else { both.press(press) }
  }
}

test "a game that's full of new deals and undos agrees with the model" {
  set_time_limit(120s)
  level = each(0..4)
  presses: List<Press> = [
    :deal,
    :deal,
    :deal,
    :undo,
    :undo,
    :undo,
    :slide,
    :up,
    :lift,
    :restart,
    :hint,
    :reopen,
  ]
  var both = Lockstep(level), rng = random.new(level)
  for _ in 0..300 {
    press = rng.choice(presses) else panic("there are keys")
    if press is :hint and rng.below(2) > 0 { both.follow_hint() } else { both.press(press) }
  }
}

test "any keys agree with the model" (level: SmallLevel, presses: Presses) {
  set_time_limit(120s)
  var both = Lockstep(level)
  for press in presses { both.press(press) }
}
