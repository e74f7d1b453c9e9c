// What each penguin is privately anxious about, and how he takes being comforted.
import ./cast { Penguin }

pub data Worry {
  stages: List<Text>,  // a hint, then something closer, and last the confession
  gasp: Text,          // the same, in the wind
  thanks: List<Text>,  // for comfort before he has confessed
  relief: Text,        // for comfort after
  remembers: Text,     // when you meet again. <words> is what you said.
  afterwards: Text,    // what you see when the storm clears, if he had that relief
}

pub fn of(penguin: Penguin) -> Worry {
  match penguin {
    :osk => osk
    :barnaby => barnaby
    :pell => pell
    :fitch => fitch
    :wick => wick
    :mungo => mungo
    :ansel => ansel
    :quill => quill
  }
}

const osk = Worry {
  stages: [
    "You didn't pass anyone on the walk in, did you? About my height. No. I only ask everybody.",
    "The gap's for my brother. We always stand together. He's been held up since March.",
    "I saw it happen. I was on the ice and he was in the water, and I saw. I just thought, if I kept his place, it needn't have happened yet.",
  ],
  gasp: "Brother. Still. Out.",
  thanks: [
    "That's kind. I'd forgotten that this side of me could be warm.",
    "Thank you. You stand a bit like he does.",
  ],
  relief: "...You could stand in the gap, if you wanted. Just till the next shuffle. It's a good place. It's hardly been used.",
  remembers: "It's you. You said, \"<words>\" I had that with me at the very front, and I didn't look out to sea once.",
  afterwards: "Somebody has drifted into the gap beside him, and he lets it happen.",
}

const barnaby = Worry {
  stages: [
    "Do your feet ever point towards the sea on their own? Mine have started to.",
    "I've enough fat left for nineteen days. She's due back in twenty-five. I keep doing it again in case it's the sum.",
    "Last night I woke up six steps from the huddle. I'd put the egg down, quite gently, and I was walking to the sea. I came back. But I'd put it down.",
  ],
  gasp: "Mustn't. Walk. Off.",
  thanks: ["Oh. That's very nearly as good as a meal.", "You're a dear. I shall make that last."],
  relief: "I did come back, didn't I? Six steps there and six steps back. I'd only been counting the first six.",
  remembers: "It's you! \"<words>\" I've been living on that. A nibble every shuffle, and there's still some left.",
  afterwards: "He has turned his feet to face inland.",
}

const pell = Worry {
  stages: [
    "How often does yours knock? Roughly. I'm only collecting figures.",
    "Mine used to knock every two hundred breaths. It has been somewhat longer than that.",
    "Nine days. It hasn't moved in nine days. That's the only number I have really been counting. The rest are to keep it company.",
  ],
  gasp: "Egg's. Too. Quiet.",
  thanks: [
    "I don't know which column that goes in. I'll keep it loose.",
    "That makes two kindnesses. It's becoming a trend.",
  ],
  relief: "I stopped. Did you notice? While you were saying that, I wasn't counting anything. I've no idea how long it took.",
  remembers: "You said, \"<words>\" I have been over it three hundred and six times, and it comes out the same every time.",
  afterwards: "Something under him knocks twice. He doesn't write it down anywhere.",
}

const fitch = Worry {
  stages: [
    "People do ask why the scar's on my back. It's a tactical matter. You weren't going to ask? Good.",
    "There were two of us in the water that day, as it happens. I generally leave him out. For length.",
    "I didn't fight it. I hid under the ice, and it took the other fellow. He had a brother. I stand next to that brother every nine shuffles, and I tell him about my medal.",
  ],
  gasp: "Frightened. Always. Was.",
  thanks: [
    "No need for that. None at all. You might say it again, though, I didn't quite catch it.",
    "Hrm. Snow in my eye. Carry on.",
  ],
  relief: "You're still standing there. I told you, and you're still standing there. Perhaps I could tell Osk. In the spring. If you were nearby.",
  remembers: "Lieutenant. You once said to me, \"<words>\" I've had a number of honours, but that's the one I actually got.",
  afterwards: "Then he sets off towards Osk, an inch at a time, with no speech prepared.",
}

const wick = Worry {
  stages: [
    "How long can an egg be on the ice, would you say? If a friend of mine wanted to know.",
    "It was when she passed it over. My friend's feet weren't ready. Nobody told him there'd be a bit where it rolls.",
    "It's me. I'm the friend. I dropped it, for two whole seconds, and she'd already turned to go, and I waved.",
  ],
  gasp: "Dropped. It. Once.",
  thanks: [
    "Really? Oh. Nobody's said that. I think I just breathed out for the first time since May.",
    "Thank you. Sorry. Thank you.",
  ],
  relief: "I did pick it up again. I've been picking it up ever since, sort of. Is that all it is? Is that what everyone's doing?",
  remembers: "It's you! You said, \"<words>\" I say it to the egg now. I do your voice.",
  afterwards: "It is nearly a minute before he checks again.",
}

const mungo = Worry {
  stages: [
    "Don't look at my egg. It's a perfectly good egg. It's just on the grey side.",
    "She didn't come to the ice this year. Nineteen years, and then didn't. So how have I got an egg, you're thinking. Mind your business.",
    "It's a stone. I know it's a stone, I picked it out myself. But they don't let you in the huddle to be lonely, and I didn't know where else to stand.",
  ],
  gasp: "Only. A. Stone.",
  thanks: [
    "I didn't ask for that. ...I didn't say take it back.",
    "Soft, your generation. Stay where you are.",
  ],
  relief: "Hm. Well. I suppose I keep the wind off somebody. ...It's a good stone, you know. It's got a little white line round it.",
  remembers: "Oh, it's you. \"<words>\" Sentimental rubbish. I've thought of nothing else.",
  afterwards: "Wick has come over to ask him something about feet, and he is explaining it.",
}

const ansel = Worry {
  stages: [
    "You don't happen to know what comes after la la la, la la? It's only a little thing I'm working on.",
    "It's her call, that tune. It's how I'm to find her among six thousand. There are seven notes in it. I've been giving you five.",
    "I've lost the end. I sang it so often that I wore it out. She'll come up the ice calling, and I shall stand there with her child, thinking, what a lovely voice.",
  ],
  gasp: "Forgot. Her. Song.",
  thanks: [
    "Oh. You said that quite plainly, and it worked. I must try that.",
    "No, don't. I shall cry, and it'll freeze.",
  ],
  relief: "Perhaps I only need the five. I could sing those, and stop, and whoever finishes it... oh. Oh, that's how it's meant to work, isn't it?",
  remembers: "That voice! You said, \"<words>\" I've set it to music. It's the one thing I'm sure of the end of.",
  afterwards: "He hums five notes, and leaves room for two.",
}

const quill = Worry {
  stages: [
    "Can you read? No. It's only that the band is on the side I can't see.",
    "They held me for four minutes, and one of them said 'there you go, buddy'. That was three years ago. I've stayed where they could find me.",
    "Last autumn I saw a bird with a band just like mine. And then another. Dozens. I don't think I was chosen. I think I was nearest.",
  ],
  gasp: "Not. Coming. Back.",
  thanks: [
    "What a curious sensation. Like being picked up, but staying where I am.",
    "I can't account for that. Please don't explain it.",
  ],
  relief: "You're only beside me because you were nearest. And yet it counts. Oh, that's a much better theory.",
  remembers: "You came back! They never do. You said, \"<words>\" I've decided that's what it says on the band.",
  afterwards: "He goes on looking at it. It's the nearest thing, and it will do.",
}

test "a worry can be gasped in three words, and has three stages" {
  worry = of(each(Penguin.all))
  expect worry.gasp.words().count() <= 3 and worry.stages.size == 3
}

test "each of them has one place for your words when you meet again, and no other slot" {
  remembers = of(each(Penguin.all)).remembers
  expect remembers.contains("\"<words>\"") and remembers.count("<") == 1
}
