# Notes

## Rules that must always hold
1. Every rumour traces back, through fathers who really stood side by side, to something that was
   really said.
2. Everyone, including me, gets the same time in the middle, and nobody is left in the wind.
3. A penguin I have comforted remembers it when we meet again, whatever the wind has done to him.
4. A penguin in the wind never says more than three words at a time.
5. The wind leaves a penguin only the words he cares about most, and he mends the rest from his own
   memories, around those words.
6. When the storm clears, each father murmurs one thing to his egg, and it's a thing he remembers.
   His own slip counts as one.
7. Calling a father by his name never changes what he makes of the rest of my line. The limit is
   his name between two commas, where he guesses whether it parts two clauses. "I'm not, Wick, a
   happy man" keeps a comma, and so loses its "not".
8. Whatever is quoted back as my words, or a father calls my words, is what I typed.
9. Comfort with no "my" or "our" in it never starts a rumour.
10. A line that he takes as an insult is never remembered as kindness, and never takes an earlier
    kindness away.
11. When I ask who told him about something, any trail that he gives is of a rumour with that thing
    in it.

## Other rules
- The storm lasts two laps of the huddle, so that you meet every father twice.
- You may type what you like in the wind, but the father beside you keeps three words of it at most.
- You always begin and end in the middle. The seed decides which penguin stands where.
- Once in each lap you're alone at the very front, and that turn passes without a prompt.
- A memory is worn once for each spell in the wind, and mended on the first turn out of it.
- Words joined by one hyphen are one word. Two hyphens are a dash, and an emoji isn't a word.
- The wind drops a "not", so a thing that you denied may come back as true.
- Small talk, and questions about his worry or another father, aren't passed on.
- Comfort still counts when the line also asks what's wrong, and he answers that too. Beside "who
  told you?", "any news?" or "that's not true" it has to be about him, so "I'm sorry, that's wrong"
  only corrects him. A line that comforts him never corrects him.
- One cruel clause makes the whole line an insult, whatever comfort, question or correction is
  beside it.
- "It won't be okay" is a kind phrase denied, and so an insult. "I don't understand", "I'm not sure"
  and bad news of your own, such as "I won't be okay" or "My dad will never come back", aren't.
- In comfort, "my dear" and "my poor little one" name nothing, and so aren't passed on.
- The punctuation that sets off his name goes with it. Of two commas round it one stays, unless they
  interrupt a phrase, as in "I'm not, Wick, happy". A command may follow his name.
- A name inside a longer word, such as "wicked", "quills" or "pell-mell", isn't a name.
- Another father's name is news, as anyone's is, so "Hello, Pell" is passed on if you say it to Wick.
- A rumour about a father may reach him, and he passes it on as if it were about somebody else.
- Each penguin lets slip one thing of his own, which goes round like any rumour, even back to him.
- One telling word of a subject is enough, even if a penguin supplied it. He traces the rumour with
  the most of them, and the latest in a tie. "That rumour" is no subject, and nor is what comfort is
  about, as in "I'm sorry about your egg. Who told you that?"
- Asked about a rumour that he had straight from you, he says where and when you told him, and
  admits it if it has changed since.
- A correction is a new thing said, so its trail begins with you. It replaces the old version in
  each penguin that it reaches, and is worn by the wind like anything else.
- A bare "no" makes him ask for your version, and doesn't count towards the shuffle. If you have
  none, or only exclaim, he stops telling that version. Comfort, other small talk or a line that
  opens as a question changes the subject, and he keeps the rumour.
- A comforted penguin quotes the first kind thing you said. In the wind he shelters you instead.
- At most three fathers murmur your kindness to their eggs, and the rest murmur rumours. No two
  murmur the same kindness, even with other capitals or punctuation, or each one's name in it.
- A father who holds no rumour, and isn't one of those three, murmurs the thing that he let slip.
- If you leave early, the remaining turns and their gossip still happen, and you see the ending.
- Lines are wrapped only in a terminal. Elsewhere what you typed is printed too, after "> ".
- Nothing is saved between storms.
