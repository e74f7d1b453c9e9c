# Pass It Round the Huddle

Chat with eight penguin fathers shuffling through a blizzard, and hear your own words come back
later, worn down by the wind and mended in the warm.

    stet build
    tmp/main              # a new storm
    tmp/main --seed 69    # the same storm again, if you say the same things

In that storm, tell Wick "I miss my sister's kitchen", and type `/shuffle` seven times:

    Osk: I wouldn't repeat this, only it's been on my mind. Somebody's sister is missing at sea,
      and we have all been saving her a place.

## Playing
Type a line to say it to the father beside you. Everyone shuffles after three lines, and the storm
clears after two laps, which is about fifty lines. Each father has something on his mind, and
tells it sooner to someone who has been kind.

| To | Say something like | Or type |
|-|-|-|
| trace a rumour | Who told you that? Who told you about my dog? | `/who`, `/who dog` |
| hear your latest news back | What did I tell you? Do you remember what I said? | |
| correct it | No, she's in Leeds. | `/correct WORDS` |
| comfort him | It wasn't your fault. | `/comfort WORDS` |
| draw him out | What's wrong? Any news? | |
| send word to another father | Tell Osk it wasn't his fault. | `/tell NAME WORDS` |
| keep quiet | (an empty line) | |
| see who is where | | `/look` |
| move on | | `/shuffle` |
| sleep until the storm clears | | `/quit`, or Ctrl-D |

A father's own name only addresses him, so he takes the line as he would without it. Alone it counts
as "Hello", and after a command as no words. You're still quoted as you typed it. Each of the other
seven names means that father, however you type it, so "wick" and "quill" are always penguins.
Where his name stands between two commas, he has to guess whether it parts two clauses. "I'm not,
Wick, a happy man" keeps a comma, and so loses its "not".

Comfort stays with the father you gave it to. It's passed on only when it names something after "my"
or "our", as "I'm sorry, my dog died too" does. He can't tell a possession from an endearment, so
"my friend" counts as something of yours.

### Asking what you told him
Ask "What did I tell you?", "What did I say?", "Do you remember what I told you?" or "Do you
remember what I said?", with or without "just" after "I". Capitals, punctuation and his own name
make no difference, but one more word does. With `--seed 69`, say "I miss my sister's kitchen", and
then ask:

    Wick: You told me, "I miss my sister's kitchen."

He says back the latest news that you told him yourself, as the wind has left it, or says that he
has had none. News is any line that he would pass on as a rumour, including a correction of one. He
passes over any that he has given up, or that a correction has replaced. You can then ask who told
him, or correct him.

### Sending word
"Tell NAME", "Please tell NAME" or `/tell NAME` gives your neighbour a message for one of the other
seven. With `--seed 69`, say "Tell Pell it wasn't his fault" to Wick, and type `/shuffle` ten times:

    Pell: You said, "it wasn't his fault." I have been over it three hundred and six times, and it
      comes out the same every time.
    Pell: Ansel brought me one item from you, and I have entered it. "it wasn't his fault." Your
      very words.

After each shuffle its holder delivers it, hands it to a neighbour who will get there sooner, or
keeps it. The wind wears it on the way, and one with no telling words is lost there. A kind message
that the wind never touched comforts the father it's for, and relieves him if he has confessed.
Nobody will carry an insult, and a message never becomes a rumour.

He brings it up when you next meet out of the wind, and you can then ask who told him, or correct
him. The ending shows what became of each message.

### What they guess at
The penguins go by phrases and a small English vocabulary, and guess at the rest. They will
sometimes take you the wrong way, and the commands are there for when it matters.

- **Verbs.** They have a list of about 130 irregular verbs, and a rarer one may still come back as a
  non-word. The commonest, such as "went", "took" and "bit", are small words and are dropped, and
  "slept", "woke" and "fought" come back as "asleep", "awake" and "quarrelling". After "a", "the" or
  "my", a word such as "spoke" is a noun, but in "my bike spoke" it's taken for a verb.
- **Names.** An unknown word with a capital that opens a line or a clause is a name if a verb that
  they know comes straight after it, other than "are" or "were". So "Moths eat wool" is about
  somebody called Moths, and "Sally never calls" still loses Sally. They have a list of everyday
  adverbs, which are never names, and one of about 30 nouns such as "butterfly". Any other unknown
  word that ends in "ly", and isn't a name, is dropped.
- **Cruelty.** A kind phrase that's itself denied is an insult, as in "I don't care about you". So
  is "I hope you", "I hope your egg", "You'll be a" or "You're doing", when the clause goes on to
  one of about 50 plainly bad words that isn't denied. Other cruelty in kind words, such as "I hope
  you never find him" or "I hope your brother dies", still passes for comfort. `/comfort` always
  comforts.
- **Messages.** A message is kind, or an insult, if it would be so said to his face, with "he",
  "him" and "his" read as "you" and "your". So it has all the limits of those guesses, and they take
  every "he" for the father it's for. "Tell Osk my dog bit me and I hate him" is refused, and "I'm
  sure he's fine" isn't kind, because "I'm sure you're fine" isn't. His name isn't read as "you", so
  "Tell Osk I hate Osk" is carried. No command makes a message kind.
- **Subjects.** When you ask who told him, a subject follows "about", or comes straight after
  `/who`. If none of its telling words is in a rumour or a message that he has told you, he says
  so. "Who said my dog died?" names no subject, so he may answer it with his last rumour.

## What's proved, and what's tested
The proofs begin once the game has read your line. Cleaning up what you type, guessing what you
mean, and picking out its telling words (those that can survive the wind, such as "sister" but not
"my") are only tested. So a rule below about comfort, an insult, a question or a message holds for
the lines that he takes that way, and REVIEWS.md has plain lines that he takes wrongly.

Printing is only tested too, and so is that the game never crashes. The proofs cover the game's
methods, which are all that main calls. They wouldn't stop main from changing the game by a new
function that isn't a method.

- **Rumours.** It's proved that every telling traces back, through fathers who stood side by side
  and in the order of time, to a line that you typed or to a penguin's own slip. A penguin only
  passes on what he holds, and only holds what he was told. It goes on word for word, or worn, or
  mended, and any new telling word in it is marked as one that a penguin supplied. When he confides
  a rumour to you, he says it as he holds it. That no rumour reaches you any other way, that your
  remarks do get round, and that your corrections replace them are only tested.
- **Asking who told him.** It's proved that if you name a subject, he only traces a rumour or a
  message in which he finds a word of it. Finding those words, and all that he then says of who told
  him and whether it has changed, are only tested.
- **Asking what you told him.** It's proved that asking starts no rumour, and that his answering
  changes no father's memories or kindness. His answer has in it the latest rumour that he still
  holds and had straight from you, or says that there's none. It's only tested that he holds your
  news until it's given up or corrected, that his answer has no other news in it, and that he's
  right to call it your words or to say "just now".
- **Carrying a message.** It's proved that a message is with one father, who was told it, and is
  never handed to you. After each shuffle its holder hands it to the father beside him, just when
  that's the one it's for, or one who will meet him sooner. It's only lost if the wind has left it
  no words. Once it's lost or has arrived, it never moves again. Sending one starts and corrects no
  rumour, and it never becomes one. It's only tested that a message he agrees to carry does set out,
  and that it's worn in each spell of wind. So are the relief that it brings, what's said of it,
  correcting it, and its part of the ending.
- **Kind messages.** It's proved that a message comforts only the father it's for, and only if it
  was kind and the wind never wore it. When such a message arrives, he keeps it in the words that
  you sent, unless he has a kindness already.
- **Small talk.** It's proved that small talk is never passed on. Nor is a question that names
  another father, or has a word that's dear to this one, such as "brother" to Osk. The exception is
  when you give it as your version of a rumour, as in "It was Pell, wasn't it?" That "What's
  wrong?", "Any news?" and "Who told you?" aren't passed on is only tested.
- **Fair turns.** It's proved that everyone, including you, has a place of his own, eight turns in
  the middle, and six in the wind, with never more than three of those six running. Each penguin
  goes through the weather of every turn, and the storm can't end before the last. Unless you sleep,
  you're shown every turn. A turn beside a father lasts three remarks or until `/shuffle`, with one
  line more each time that he asks for your version of a rumour.
- **Comfort.** It's proved that a father keeps the first comfort that you give him, unless a kind
  message came first. He keeps that kindness whatever happens afterwards, and whenever you come
  beside him again he quotes it, or in the wind says "You. Were. Kind." Comfort with no "my" or
  "our" in it starts no rumour. That he alone keeps it, and which comfort with a "my" is passed on,
  are only tested.
- **Insults.** It's proved that an insult gives no father a kindness, takes none away, and isn't
  passed on or carried.
- **Your words.** It's proved that what's kept as your words or your kindness is the line as you
  typed it, except that a command or a message loses its beginning, and a bare `/comfort` is "There,
  there." It's only tested that no more than that is cut off, that you're quoted rightly in a trail,
  that his name changes nothing else, and that the other fathers are spoken of by name.
- **The wind.** It's proved that the wind leaves a rumour all its telling words if it has one or
  two, two if it has three, and three if it has more. They're the ones that he cares most about, the
  earlier in a tie, in the order that he heard them. In the wind all his rumours are worn, and out
  of it none is. He mends each from two memories of his own, and keeps the words that were left. How
  much he cares for each word, and that the mended sentence really says them, are only tested.
- **Three words.** It's proved that a penguin in the wind tells another three telling words at most.
  That each is printed as a single word is only tested. What he says to you there is checked on
  every line, and the game would stop at a fourth word.
- **The ending.** It's proved that, whether you stay awake or not, the storm's clearing is followed
  by exactly one murmur from each father, and nobody speaks after that. It's your kindness to him
  or a rumour that he holds, or his own slip if he holds none. Who murmurs which is only tested.

## Where things are
All in src/: `huddle` says who stands where, `words`, its parts and `lexicon` read a remark, `wind`
wears it down and `thaw` mends it. `mind`, `ledger` and `storm` carry the rumours about, and
`message` and `carrying` your messages. `game` and its parts are the conversation, and `intent`,
`cruelty` and `errands` guess what you mean. The penguins are written in `cast`, `voices`, `pasts`
and `worries`, which give away their secrets. The main claims are below the types `Ledger`,
`Message`, `Storm` and `Game`, and on `Storm.shuffle` and `Game.respond`, whose terms are in
`carrying` and `promises`.
