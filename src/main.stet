import ./huddle

fn main() -> u8 {
  for turn in 0..huddle.turns { Console.print("{huddle.warmth(huddle.you, turn)}") }
  0
}
