// The storm as you live it: lines go in, and lines come out.
import random { Rng }
import ./cast { Penguin }
import ./huddle { Father, Turn, Warmth, you }
import ./intent { Intent, SmallTalk, Tone }
import ./ledger { Ledger, Telling }
import ./mind { Memory, Mind }
import ./phrase
import ./scenery
import ./storm { Storm }
import ./voices { Voice }
import ./wind
import ./words { Word, Wording }
import ./worries { Worry }

part arrivals
part bearings
part chat
part clearing
part comfort
part corrections
part promises
part rumours
part saying_back
part sending
part small_talk

pub const remarks_per_turn = 3

pub type Line =
  | heading(Text)
  | narration(Text)
  | speech(speaker: Text, text: Text)
  | pause
  | aside(Text)  // It's about the game, and not part of the story.

// Your time beside one penguin.
data Meeting {
  neighbour: Father,
  remarks: Int = 0,
  rumours_told: Int = 0,
  has_shared_worry: Bool = false,
  is_on_rumour: Bool = false,  // A rumour or a message is the subject, so "no" is about that.
  disputed: Memory? = none,    // what he's waiting to hear your version of
}

type Stage = storm | last_words | over

pub type Game {
  storm: Storm,
  rng: Rng,
  meeting: Meeting,
  met: Set<Father> = Set(),
  confided: Map<Father, Int> = Map(),
  relieved: Set<Father> = Set(),       // those you comforted after they had confessed
  relieving: Set<Size> = Set(),        // the messages that brought some of them that relief
  heard: List<Memory> = [],            // the rumours and messages told to you, oldest first
  times_used: Map<Text, Int> = Map(),  // for each written line
  lines: List<Line> = [],              // not yet shown
  murmured: List<Memory> = [],         // the rumours that have been told to eggs
  stage: Stage = :storm,
}
  claim @meeting.neighbour != you and 0 <= @meeting.remarks < remarks_per_turn
  // The father who talks to you is the one who really stands beside you.
  claim if huddle.neighbour(you, @storm.turn) is some(father) { @meeting.neighbour == father }
  // However you play, the storm lasts until everyone has had all his turns.
  claim @stage is :storm or @storm.is_last_turn()
  // The rumours that you can ask about, or correct, are ones that the ledger has you being told.
  claim every rumour in @heard {
    storm.was_told(@storm.ledger.tellings, you, rumour, @storm.turn)
  }
  // What has happened stays there until it's shown.
  claim every method except [take_lines] { (old @lines).is_prefix_of(@lines) }
  // Nothing is said to you in the wind without `speak` counting its words.
  claim every method { is_short_of_breath(old self, self) }
  // Nothing that you type, and nothing that the storm does, takes a kindness from anyone.
  claim every method { storm.keeps_kindness(old @storm, @storm) }

const help = [
  "Type anything to say it to the father beside you. An empty line keeps you quiet.",
  "You can ask him what he's heard, what's wrong, or who told him. You can correct him, or comfort him. If he doesn't follow, begin the line with /who, /correct or /comfort.",
  "Ask \"What did I tell you?\" and he'll say back the latest news that he had from you.",
  "He'll carry a message to another father. Say \"Tell Pell it wasn't his fault\", or type /tell NAME WORDS. The wind may get at it on the way.",
  "/look shows who is where, /shuffle moves on, /quit sleeps out the storm, and /help says this again.",
]

pub fn Game.new(seed: Int) -> Game {
  claim result.stage is :storm and result.storm.turn == 0 and result.meeting.remarks == 0
  claim shows_turn(result.lines, 0)

  neighbour = huddle.neighbour(you, 0) else panic("you begin in the middle")
  var game = Game {
    storm: Storm(seed),
    rng: random.stream(seed, 1),
    meeting: Meeting { neighbour },
  }

  game.show_help()
  game.arrive()
  game
}

pub fn Game.is_over(self) -> Bool { @stage is :over }

// Returns what has happened since the last call.
pub fn Game.take_lines(edit self) -> List<Line> {
  claim result == old @lines and identical(self, Game { ..old self, lines: [] })

  replace(edit @lines, [])
}

pub fn Game.respond(edit self, typed: Str) {
  require not @is_over()

  // Whatever goes into the ledger as your own words is this line.
  claim before Ledger.say(_, teller, _, wording) {
    teller != you
      or (old @stage is :storm and wording == intent.said_to((old self).penguin(), typed).1)
  }

  // So is whatever he keeps as your kindness, unless a message brings it.
  claim before Storm.comfort(_, _, kind_words) {
    (meant, said) = intent.said_to((old self).penguin(), typed)
    meant is :comfort and kind_words == as_kindness(said.text)
  }

  // A message is only sent when you give him one that isn't an insult, and is for the father that
  // you named.
  claim before Storm.send(sender, recipient, is_kind, _) {
    intent.said_to((old self).penguin(), typed).0 is :message(named, tone)
      and sender.mind(recipient).penguin == named
      and tone is not :insulting
      and is_kind == (tone is :kind)
  }

  // A line that gives him a message neither starts a rumour nor corrects one.
  claim before Storm.say(_, _) {
    intent.said_to((old self).penguin(), typed).0 is not :message(_, _)
  }

  claim before Storm.correct(_, _, _) {
    intent.said_to((old self).penguin(), typed).0 is not :message(_, _)
  }

  // Comfort only goes into the ledger if it names something of yours.
  claim before Ledger.say(_, teller, _, _) {
    (meant, said) = intent.said_to((old self).penguin(), typed)
    teller != you or meant is not :comfort or said.names_something_of_yours()
  }

  // Small talk never goes into the ledger, and nor does asking what you told him. Nor does a
  // question about his worry or another father, unless it's the version that he asked for, as "It
  // was Pell, wasn't it?" would be.
  claim before Ledger.say(_, teller, _, _) {
    (meant, said) = intent.said_to((old self).penguin(), typed)
    is_version = old @meeting.disputed is not none and not intent.opens_as_question(said.gist())
    teller != you or match meant {
      :small_talk(_) | :ask_what_you_said => false
      :question => is_version or not is_private((old self).penguin(), said)
      else => true
    }
  }

  // If he takes it as comfort, and it's the first that you've given him, he keeps your words.
  claim if old @stage is :storm
      and intent.said_to((old self).penguin(), typed) returns (:comfort, said) {
    father = old @meeting.neighbour
    @storm.mind(father).kindness == ((old @storm).mind(father).kindness else as_kindness(said.text))
  }

  // If he takes it as an insult or a message, nobody has gained a kindness or lost one, unless a
  // shuffle has followed and a kind message has arrived.
  claim if old @stage is :storm
      and intent.said_to((old self).penguin(), typed) returns (
        :small_talk(:insult) | :message(_, _),
        _,
      ) {
    storm.only_messages_comfort(old @storm, @storm)
  }

  // If you ask what you told him, he says it back, and nobody's memory changes until the shuffle.
  claim if old @stage is :storm
      and intent.said_to((old self).penguin(), typed) returns (:ask_what_you_said, _) {
    Game.say_back returned _
      and Storm.drop_version never called
      and (old @meeting.remarks == 2
        or (says_back_news(old self, self) and leaves_minds_alone(old self, self)))
  }

  // Whenever a shuffle brings you to a father whom you've comforted, he brings it up.
  claim if @stage is :storm and @storm.turn != old @storm.turn {
    brings_up_kindness(old self, self)
  }

  // Unless you go to sleep, you're shown every turn, and each lasts as long as any other.
  claim if old @stage is :storm and intent.said_to((old self).penguin(), typed) returns (meant, _) {
    match meant {
      :quit => @is_over()
      :shuffle => moves_on(old self, self)
      :help | :look | :unknown_command | :incomplete_message => stays(old self, self, remarks: 0)
      _ if old @meeting.remarks < 2 and @meeting.disputed is none =>
        stays(old self, self, remarks: 1)
      _ => (old @meeting.remarks == 2 and moves_on(old self, self))
        or (@meeting.disputed is not none and stays(old self, self, remarks: 0))
    }
  }

  // He waits for your version for one line only, so that can't hold up the huddle.
  claim if old @stage is :storm
      and old @meeting.disputed is not none
      and intent.said_to((old self).penguin(), typed) returns (meant, _) {
    meant is :help | :look | :unknown_command | :incomplete_message | :quit | :shuffle
      or @meeting.disputed is none
  }

  // However the storm ends, each father murmurs one thing, and after that nobody speaks.
  claim if old @stage is :storm {
    @stage is :storm or shows_ending(old self, self)
  } else {
    @stage is not :storm and is_silent(old self, self)
  }

  // Your last words are for your egg, which has no name yet.
  (meant, said) = if @stage is :last_words {
    (intent.of(typed), words.parse(intent.spoken(typed)))
  } else {
    intent.said_to(@penguin(), typed)
  }

  // If he asked for your version and you turn to something else, he lets it go.
  if changes_subject(meant, said) { @meeting.disputed = none }
  match meant {
    :help => return @show_help()
    :look => return @look_round()
    :unknown_command => return @lines.push(:aside("That isn't a command. /help lists them."))
    :incomplete_message => return @hint_at_telling()
    :quit => return @finish()
    _ if @stage is :last_words => return @close(said.text)
    :shuffle => return @shuffle()
    :small_talk(:wonder) if @meeting.disputed is some(rumour) => @drop_rumour(rumour)
    _ if @meeting.disputed is some(rumour) => @accept_correction(rumour, said)
    :silence => @keep_quiet()
    :ask_news => @give_news(said)
    :ask_source => @name_source(said)
    :ask_trouble => @share_worry()
    :ask_what_you_said => @say_back()
    :comfort => {
      @hear_comfort(said)
      @answer_as_well(said)
    }
    :message(recipient, tone) => @send_word(recipient, tone, said)
    :correction => @hear_correction(said)
    :doubt => @hear_doubt(said)
    :small_talk(topic) => @make_small_talk(topic)
    :question if is_private(@penguin(), said) => @answer(said)
    :question => @hear_remark(said, is_question: true)
    :remark => @hear_remark(said)
  }

  prove if old @meeting.disputed is not none { @meeting.disputed is none }
  prove if meant is :small_talk(:insult) | :message(_, _) {
    every father in storm.penguins {
      @storm.mind(father).kindness == (old @storm).mind(father).kindness
    }
  }

  // If he has asked for your version, the shuffle waits for it.
  if @meeting.disputed is not none { return }
  if @meeting.remarks + 1 == remarks_per_turn { @shuffle() } else { @meeting.remarks += 1 }
}

fn Game.show_help(edit self) {
  claim is_silent(old self, self)

  for line in help { @lines.push(:aside(line)) }
}

fn Game.shuffle(edit self) {
  proved require @stage is :storm
  claim before Ledger.say(_, teller, _, _) { teller != you }
  claim moves_on(old self, self)
  claim starts_no_dispute(old self, self)
  claim storm.only_messages_comfort(old @storm, @storm)
  claim if @stage is :storm {
    brings_up_kindness(old self, self)
  } else {
    shows_ending(old self, self)
  }

  if @storm.is_last_turn() { return @clear_up() }
  @next_turn()
  if huddle.neighbour(you, @storm.turn) is none {
    @show_scene("alone")
    @stand_alone()
    @next_turn()
  }

  @arrive()
}

// Every turn begins here, whether or not you're awake for it.
fn Game.next_turn(edit self) {
  claim storm.only_messages_comfort(old @storm, @storm)

  @storm.shuffle()
  if huddle.neighbour(you, @storm.turn) is some(neighbour) { @meeting = Meeting { neighbour } }
  @relieve_by_message()
}

fn Game.arrive(edit self) {
  claim shows_turn(lines_since(old self, self), @storm.turn)
  claim brings_up_kindness(old self, self)

  @show_scene("beside {@penguin().title}")
  @greet()
  @met.add(@meeting.neighbour)
}

fn Game.show_scene(edit self, company: Str) {
  claim shows_turn(lines_since(old self, self), @storm.turn)

  @lines.push(:heading("{scenery.name(@warmth())}, {company}"))
  @narrate(scenery.at(@storm.turn))
}

fn Game.warmth(self) -> Warmth { @storm.warmth(you) }
fn Game.penguin(self) -> Penguin { @storm.mind(@meeting.neighbour).penguin }
fn Game.voice(self) -> Voice { voices.of(@penguin()) }
fn Game.narrate(edit self, text: Str) { @lines.push(:narration(text)) }

// All that your neighbour says goes through here.
fn Game.speak(edit self, text: Str) {
  if @warmth() is :wind and text.words().count() > wind.breath {
    panic("a penguin in the wind has breath for three words")
  }

  @lines.push(:speech(@penguin().title, text))
}

// Chooses among the lines that have been used least, so that nobody repeats himself early.
fn Game.pick(edit self, choices: [Text]) -> Text {
  fewest = choices.map(line => @times_used.get(line) else 0).min()
  fresh = choices.filter(line => (@times_used.get(line) else 0) == fewest)
  line = @rng.choice(fresh) else panic("there's a line for every occasion")
  @times_used.increment(line)
  line
}
