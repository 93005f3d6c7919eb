// The keys that tests type, as a terminal sends them.
import ../crossing { Move }

pub const up = "\x1b[A"
pub const down = "\x1b[B"
pub const right = "\x1b[C"
pub const left = "\x1b[D"
pub const escape = "\x1b"

pub table key_for(move: Move) -> Str {
  :step         => right
  :wait         => up
  :crouch       => down
  :lean_back    => "b"
  :lean_forward => "f"
  :tighten      => "t"
}

// The arrow that picks a neighboring spire on the map.
pub fn key_toward(from: Int, to: Int) -> Str {
  match to - from {
    1 => right
    -1 => left
    4 => down
    else => up
  }
}

// From the map, these rig a firm line. At the start of range 1, that makes it 08:44.
pub const rig_east = right + "\r\r"

// From the start of range 1's line east, these find the book on Anvil in nine turns.
pub const walk_to_anvil = right.repeat(6) + up + right.repeat(2)

// From Anvil, to and fro.
pub fn rides(count: Size) -> Text {
  List.filled_by(count, ride => if ride % 2 == 0 { left + "\r" } else { right + "\r" }).join("")
}

// On a still line, she leans on nothing and climbs back. Each time takes 46 minutes.
pub fn falls(count: Size) -> Text { "b ".repeat(count) }

// No day has light for so many, and the keys that are left over do nothing at the ending.
pub const fall_until_night = falls(20)
