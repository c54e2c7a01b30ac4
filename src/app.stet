// The state of the interface, and what the player can do to it.
import ./stack { Stack }

pub type App { pub readonly stack: Stack }

pub fn App.new() -> App {
  App { stack: Stack([:right, :right, :left, :right, :right]) }
}
