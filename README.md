# Pass It Round the Huddle

Chat with eight penguin fathers shuffling through a blizzard, and hear your own words come back
later, worn down by the wind and mended in the warm.

    stet build
    tmp/main              # a new storm
    tmp/main --seed 69    # the same storm again, if you say the same things

In that storm, tell Wick "I miss my sister's kitchen", and type `/shuffle` seven times:

    Osk: I wouldn't repeat this, only it's been on my mind. Somebody's sister is missing at sea,
      and we have all been saving her a place.

## Playing
Type a line to say it to the father beside you. Everyone shuffles after three lines, and the storm
clears after two laps, which is about fifty lines. Each father has something on his mind, and
tells it sooner to someone who has been kind.

| To | Say something like | Or type |
|-|-|-|
| trace a rumour | Who told you that? | `/who` |
| correct it | No, she's in Leeds. | `/correct WORDS` |
| comfort him | It wasn't your fault. | `/comfort WORDS` |
| draw him out | What's wrong? Any news? | |
| keep quiet | (an empty line) | |
| see who is where | | `/look` |
| move on | | `/shuffle` |
| sleep until the storm clears | | `/quit`, or Ctrl-D |

A father's own name only addresses him, so he takes the line as he would without it. Alone it counts
as "Hello", and after a command as no words. You're still quoted as you typed it. Each of the other
seven names means that father, however you type it, so "wick" and "quill" are always penguins.

Comfort stays with the father you gave it to. It's passed on only when it names something after "my"
or "our", as "I'm sorry, my dog died too" does. He can't tell a possession from an endearment, so
"my friend" counts as something of yours.

The penguins go by phrases and a small English vocabulary, and guess at the rest. They will
sometimes take you the wrong way, and the commands are there for when it matters.

## What's proved, and what's tested
- **Rumours.** It's proved that each entry in the ledger of tellings traces back, through fathers
  who stood side by side and in the order of time, to somebody's own words. That a teller had been
  told what he passes on is checked on every call. That each rumour you're shown is in the ledger,
  and that its words are ones that were said or that a penguin added as he thawed, is only tested.
- **Fair turns.** It's proved that the plan of the huddle gives everyone, including you, eight turns
  in the middle and six in the wind, never more than three running, and a place of his own. That
  the game goes through every turn of the plan is only tested.
- **Comfort.** It's proved that a comforted penguin keeps your first kind words, whatever he hears
  and whatever the weather. Recognising comfort, his bringing it up, and which comfort is passed on
  are only tested.
- **Names.** It's proved that reading past a father's name leaves the text to be quoted as you typed
  it: the whole line if it has no "/", and otherwise no more than a beginning is cut off. That this
  text is what gets printed, that his name changes nothing else, and how the other fathers are
  spoken of, are only tested, partly by generated games.
- **The wind.** It's proved that wearing a memory down leaves one to three of its telling words, and
  loses none that he cares more about than one he keeps. Finding those words, how much he cares for
  each, and mending are only tested. That he says three words at most in the wind is checked on
  every line that he says to you, and tested for what he says to the others.
- **The ending.** It's proved that the rumour or kindness that a penguin chooses for his egg is one
  that he holds. That each of them then murmurs it is only tested.

## Where things are
All in src/: `huddle` says who stands where, `words`, `names` and `lexicon` read a remark, `wind`
wears it down and `thaw` mends it. `mind`, `ledger` and `storm` carry the rumours about. `game` and
its parts are the conversation, and `intent` guesses what you mean. The penguins are written in
`cast`, `voices`, `pasts` and `worries`, which give away their secrets.
