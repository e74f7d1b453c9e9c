// Who stands where, and beside whom, at each turn of the storm.
//
// The nine places make a loop, and everyone moves on by one at each shuffle. One file walks in from
// the wind while the other walks out, so each father passes every other once in a lap.
//
//                 1   2   3   4
//     wind >>  0
//                 8   7   6   5

pub const size = 9
pub const laps = 2
pub const turns = size * laps

// A father is known by the place where he began.
pub type Father = Int where 0 <= it < size
pub type Place = Int where 0 <= it < size
pub type Turn = Int where 0 <= it < turns

pub const you: Father = 4

pub type Warmth = wind | shoulder | middle

pub table warmth_of(place: Place) -> Warmth {
  0 or 1 or 8 => :wind
  2 or 7      => :shoulder
  else        => :middle
}

// Two pairs trade places for the second lap. Otherwise you would meet the same two fathers in the
// wind both times, and never hear more than three words from them.
table second_start(father: Father) -> Place {
  2    => 3
  3    => 2
  6    => 7
  7    => 6
  else => father
}

pub fn place(father: Father, turn: Turn) -> Place {
  start = if turn < size { father } else { second_start(father) }
  (start + turn) % size
}

pub fn warmth(father: Father, turn: Turn) -> Warmth { warmth_of(place(father, turn)) }

pub fn father_at(spot: Place, turn: Turn) -> Father {
  claim place(result, turn) == spot

  start = (spot + turns - turn) % size
  if turn < size { start } else { second_start(start) }
}

// Returns none for the father at the very front, who stands alone.
pub fn neighbour(father: Father, turn: Turn) -> Father? {
  claim (result is none) == (place(father, turn) == 0)
  claim if result is some(other) { are_side_by_side(father, other, turn) }

  spot = place(father, turn)
  if spot == 0 { none } else { father_at(size - spot, turn) }
}

// Returns the first turn after this one in which they stand side by side, if the storm has one.
pub fn next_meeting(one: Father, other: Father, turn: Turn) -> Turn? {
  claim if result is some(first) { first > turn and are_side_by_side(one, other, first) }
  claim every later in turn + 1..(result else turns) { not are_side_by_side(one, other, later) }

  for later in turn + 1..turns {
    if neighbour(one, later) == other { return later }
  }

  none
}

pub spec fn are_side_by_side(one: Father, other: Father, turn: Turn) -> Bool {
  place(one, turn) + place(other, turn) == size
}

// Nobody shares a place.
claim every one: Father, other: Father, turn: Turn {
  if one != other { place(one, turn) != place(other, turn) }
}

// Neighbours feel the same weather.
claim every one: Father, other: Father, turn: Turn {
  if are_side_by_side(one, other, turn) { warmth(one, turn) == warmth(other, turn) }
}

// Nobody is left in the wind for more than three turns running.
claim every father: Father, turn: Turn {
  if turn + 3 < turns {
    any later in turn..=turn + 3 { warmth(father, later) != :wind }
  }
}

// Counts the turns before `until` that a father spends in this weather.
spec fn turns_spent(father: Father, weather: Warmth, until: Int) -> Int {
  if not 0 < until <= turns { return 0 }
  turns_spent(father, weather, until - 1) + if warmth(father, until - 1) == weather { 1 } else { 0 }
}

// Over the storm everyone, including you, has eight turns in the middle and six in the wind.
pub proof fn turns_are_fair(father: Father) {
  claim turns_spent(father, :middle, turns) == 8 by {
    unfold turns_spent(father, :middle, turns) 19
  }

  claim turns_spent(father, :wind, turns) == 6 by { unfold turns_spent(father, :wind, turns) 19 }
}

// This is the weather that the plan gives a father, from the first turn up to this one.
pub spec fn follows_plan(father: Father, felt: [Warmth], turn: Turn) -> Bool {
  felt.size == turn + 1 and every at in 0..=turn { felt[at] == warmth(father, at) }
}

// Eight turns in the middle and six in the wind, and never more than three of those running.
pub spec fn is_fair(felt: [Warmth]) -> Bool {
  felt.count(each => each is :middle) == 8
    and felt.count(each => each is :wind) == 6
    and every at in 3..felt.size {
      any near in at - 3..=at { felt[near] is not :wind }
    }
}

pub proof fn whole_plan_is_fair(father: Father, felt: [Warmth]) {
  require follows_plan(father, felt, turns - 1)
  claim is_fair(felt)

  turns_are_fair(father)
  prove every until in 0..=turns {
    felt[..until].count(each => each is :middle) == turns_spent(father, :middle, until)
  }

  prove every until in 0..=turns {
    felt[..until].count(each => each is :wind) == turns_spent(father, :wind, until)
  }
}

test "you meet each father once in a lap, and at least once out of the wind" {
  other = each(0..size)
  if other == you { return }
  var meetings = List<Turn>()
  for turn in 0..turns {
    if neighbour(you, turn) == other { meetings.push(turn) }
  }

  expect meetings.size == 2 and meetings[0] < size <= meetings[1]
  expect meetings.any(turn => warmth(you, turn) != :wind)
}

expect warmth(you, 0) == :middle and warmth(you, turns - 1) == :middle
