// What you're told about the storm itself.
import ./huddle { Turn, Warmth }

pub table name(warmth: Warmth) -> Str {
  :wind     => "The windward edge"
  :shoulder => "The shoulder of the huddle"
  :middle   => "The warm middle"
}

pub table whereabouts(warmth: Warmth) -> Str {
  :wind     => "out in the wind"
  :shoulder => "on the shoulder"
  :middle   => "in the middle"
}

pub fn at(turn: Turn) -> Str { passages[turn] }

pub const clearing = "The wind stops, and everyone leans for a moment on nothing. There are stars right down to the ice. The huddle loosens into nine fathers, and the last of the frost goes out of their heads."

// One for each turn. They follow your path round the huddle, which is the same in every storm.
const passages: List<Text> = [
  "It has been dark for five weeks and blowing for two days. Nine fathers stand pressed together on the sea ice, each with an egg on his feet. One of them is you.",
  "Somebody sighs, and it passes through everyone, and the whole huddle moves one step. You carry your egg along on your toes.",
  "Shuffle. Steam rises off nine backs. From in here the storm sounds like somebody else's problem.",
  "Shuffle. There is a thread of cold along your spine. The other file is coming in from the wind, white with frost.",
  "Shuffle, and the back that was sheltering you isn't there. The wind takes all but a few words of anything you say.",
  "Shuffle. You are the very front of the huddle, with nobody beside you and eight fathers behind. It is your turn to be the wall.",
  "Shuffle. You have turned the corner. It's no warmer, but it is the way in.",
  "Shuffle. Somebody steps between you and the wind, without a word. Your feet begin to hurt, which is good.",
  "Shuffle. Warmth closes over you like water. You had forgotten that you had a neck.",
  "Shuffle. That is once round. The wind veers, a few fathers trade places, and the faces start to be ones you know.",
  "Shuffle. Somebody is snoring. Somebody else is agreeing with him.",
  "Shuffle. Something in your egg turns over and settles, like a sleeper finding the cool side.",
  "Shuffle. The edge again, soon. You know what it is now, which doesn't help.",
  "Shuffle. The storm has been saving its worst. The snow goes by like gravel.",
  "Shuffle. The very front, alone. There's nothing between you and the Pole but weather.",
  "Shuffle. Between two gusts there is, for the first time, a gap.",
  "Shuffle. The ice slides off your back in one piece, the shape of you. The wind has dropped a tone.",
  "Shuffle. The middle, once more. Overhead the snow is thinning, and everyone is too warm to mention it.",
]

expect passages.size == huddle.turns
