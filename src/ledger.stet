// The record of who told what to whom. Every rumour is an entry here.
import ./cast { Penguin }
import ./huddle { Father, Turn }
import ./thaw
import ./wind
import ./words { Word, Wording }

// `source` is the entry in which the teller heard it. It's none if these are his own words.
pub data Telling { turn: Turn, teller: Father, hearer: Father, wording: Wording, source: Size? }

pub type Ledger { pub readonly tellings: List<Telling> = [] }
  // Everything was told to a real neighbour.
  claim every telling in @tellings {
    huddle.are_side_by_side(telling.teller, telling.hearer, telling.turn)
  }
  // Whatever was passed on had first been told to the one who passed it on.
  claim every at, telling in @tellings {
    if telling.source is some(source) { source < at and leads_to(@tellings[source], telling) }
  }
  // In the wind a penguin only gasps, three words at most.
  claim every telling in @tellings {
    has_breath_for(telling.teller, telling.turn, telling.wording)
  }
  // The past is never rewritten.
  claim every method {
    @tellings.size >= (old @tellings).size and @tellings[..(old @tellings).size] == old @tellings
  }

spec fn has_breath_for(teller: Father, turn: Turn, wording: Wording) -> Bool {
  teller == huddle.you or huddle.warmth(teller, turn) is not :wind or wind.is_gasp(wording)
}

spec fn leads_to(earlier: Telling, later: Telling) -> Bool {
  earlier.hearer == later.teller
    and earlier.turn <= later.turn
    and is_retelling(earlier.wording, later.wording)
}

// It's word for word what was heard, or it has been worn or mended, and has no word that's new
// unless a penguin supplied it.
pub spec fn is_retelling(heard: Wording, told: Wording) -> Bool {
  told == heard
    or (words.are_drawn_from(told.words, heard.words) and (wind.is_gasp(told) or is_mended(told)))
}

spec fn is_mended(wording: Wording) -> Bool {
  any penguin: Penguin, kept: List<Word> { thaw.is_mending(penguin, kept, wording) }
}

pub fn Ledger.new() -> Ledger { Ledger {} }

// Records a father's own words to whoever is beside him, and returns the entry.
pub fn Ledger.say(edit self, teller: Father, turn: Turn, take wording: Wording) -> Size {
  require huddle.neighbour(teller, turn) is not none
  proved require has_breath_for(teller, turn, wording)
  claim result == (old @tellings).size and @tellings.size == result + 1
  claim @tellings[result] == Telling {
    turn,
    teller,
    hearer: @tellings[result].hearer,
    wording: old wording,
    source: none,
  }

  hearer = huddle.neighbour(teller, turn) else panic("he has a neighbour")
  @tellings.push(Telling { turn, teller, hearer, wording, source: none })
  @tellings.size - 1
}

// Records that a father passed on what he heard in `source`, and returns the new entry.
pub fn Ledger.pass_on(
  edit self,
  teller: Father,
  source: Size,
  turn: Turn,
  take wording: Wording,
) -> Size {
  require source < @tellings.size and @tellings[source].hearer == teller
  require @tellings[source].turn <= turn and huddle.neighbour(teller, turn) is not none
  proved require is_retelling(@tellings[source].wording, wording)
  proved require has_breath_for(teller, turn, wording)
  claim result == (old @tellings).size and @tellings.size == result + 1
  claim @tellings[result]
    == Telling { turn, teller, hearer: @tellings[result].hearer, wording: old wording, source }

  hearer = huddle.neighbour(teller, turn) else panic("he has a neighbour")
  @tellings.push(Telling { turn, teller, hearer, wording, source })
  @tellings.size - 1
}

// Follows an entry back to where it began. The latest telling comes first.
pub fn Ledger.trail(self, entry: Size) -> List<Telling> {
  require entry < @tellings.size
  claim terminates
  claim result.size > 0 and result[0] == @tellings[entry] and result[result.size - 1].source is none
  claim every step in result {
    @tellings.has(step) and huddle.are_side_by_side(step.teller, step.hearer, step.turn)
  }

  claim every at in 1..result.size { leads_to(result[at], result[at - 1]) }
  claim is_retelling(result[result.size - 1].wording, result[0].wording)

  var steps: List<Telling> = [@tellings[entry]], at = entry
  while @tellings[at].source is some(source) {
    decreases at
    invariant steps[0] == @tellings[entry] and steps[steps.size - 1] == @tellings[at]
    invariant is_retelling(@tellings[at].wording, @tellings[entry].wording)

    steps.push(@tellings[source])
    at = source
  }

  steps
}

test "a trail leads back through each teller" {
  var ledger = Ledger()
  said = ledger.say(huddle.you, 0, words.parse("I miss my sister"))
  _ = ledger.say(5, 0, words.parse("Nice egg"))
  passed = ledger.pass_on(5, said, 1, words.parse("Miss. Sister."))
  expect ledger.trail(passed).map(step => "{step.teller}>{step.hearer} {step.wording.text}")
    == ["5>2 Miss. Sister.", "4>5 I miss my sister"]
}
