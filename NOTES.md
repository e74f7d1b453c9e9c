# Notes

## Rules that must always hold
1. Every rumour traces back, through fathers who really stood side by side, to something that was
   really said.
2. Everyone, including me, gets the same time in the middle, and nobody is left in the wind.
3. A penguin I have comforted remembers it when we meet again, whatever the wind has done to him.
4. A penguin in the wind never says more than three words at a time.
5. The wind leaves a penguin only the words he cares about most, and he mends the rest from his own
   memories, around those words. The exception is a message that has reached the father it's for,
   which is safe from later winds.
6. When the storm clears, each father murmurs one thing to his egg, and it's a thing he remembers.
   His own slip counts as one.
7. Calling a father by his name never changes what he makes of the rest of my line. The limit is
   his name between two commas, where he guesses whether it parts two clauses. "I'm not, Wick, a
   happy man" keeps a comma, and so loses its "not".
8. Whatever is quoted back as my words, or a father calls my words, is what I typed.
9. Comfort with no "my" or "our" in it never starts a rumour.
10. A line that he takes as an insult is never remembered as kindness, and never takes an earlier
    kindness away.
11. When I ask who told him about something, any trail that he gives is of a rumour or a message
    with that thing in it.
12. A message is with one father at a time, passes only between fathers standing side by side, and
    is delivered once at most, to the father I named.
13. A message comforts nobody but the father it's for, and only if it reached him just as I typed
    it.
14. A message never becomes a rumour.
15. Asking what I told him starts no rumour, and changes nothing that any father remembers.
16. He never answers that with news that I only told to another father.

## Other rules
- The storm lasts two laps of the huddle, so that you meet every father twice.
- You may type what you like in the wind, but the father beside you keeps three words of it at most.
- You always begin and end in the middle. The seed decides which penguin stands where.
- Once in each lap you're alone at the very front, and that turn passes without a prompt.
- A memory is worn once for each spell in the wind, and mended on the first turn out of it.
- Words joined by one hyphen are one word. Two hyphens are a dash, and an emoji isn't a word.
- The wind drops a "not", so a thing that you denied may come back as true.
- Small talk, and questions about his worry or another father, aren't passed on.
- Comfort still counts when the line also asks what's wrong, and he answers that too. Beside "who
  told you?", "any news?" or "that's not true" it has to be about him, so "I'm sorry, that's wrong"
  only corrects him. A line that comforts him never corrects him.
- One cruel clause makes the whole line an insult, whatever comfort, question or correction is
  beside it.
- "It won't be okay" is a kind phrase denied, and so an insult. "I don't understand", "I'm not sure"
  and bad news of your own, such as "I won't be okay" or "My dad will never come back", aren't.
- In comfort, "my dear" and "my poor little one" name nothing, and so aren't passed on.
- The punctuation that sets off his name goes with it. Of two commas round it one stays, unless they
  interrupt a phrase, as in "I'm not, Wick, happy". A command may follow his name.
- A name inside a longer word, such as "wicked", "quills" or "pell-mell", isn't a name.
- Another father's name is news, as anyone's is, so "Hello, Pell" is passed on if you say it to
  Wick.
- A rumour about a father may reach him, and he passes it on as if it were about somebody else.
- Each penguin lets slip one thing of his own, which goes round like any rumour, even back to him.
- One telling word of a subject is enough, even if a penguin supplied it. He traces the rumour with
  the most of them, and the latest in a tie. "That rumour" is no subject, and nor is what comfort is
  about, as in "I'm sorry about your egg. Who told you that?"
- Asked about a rumour that he had straight from you, he says where and when you told him, and
  admits it if it has changed since. With no shuffle since, it was "just now", even in the wind.
- Asked in the wind what you told him, he gasps the scraps, and points to you as their source.
- Comfort or a question that he passes on is news. A message isn't, nor is your correction of one.
- A correction only replaces your news once it has reached him. If you gave it to another father,
  he says back neither version.
- Asking what you told him counts as a remark and changes the subject, even if he has no news.
- Hearing your own words said back doesn't make any father less keen to tell you what became of
  them. A version that he has mended counts as hearing the story, as it would if he confided it.
- A correction is a new thing said, so its trail begins with you. It replaces the old version in
  each penguin that it reaches, and is worn by the wind like anything else.
- A bare "no" makes him ask for your version, and doesn't count towards the shuffle. If you have
  none, or only exclaim, he stops telling that version. Comfort, a message, other small talk or a
  line that opens as a question changes the subject, and he keeps the rumour.
- A comforted penguin quotes the first kind thing that he had from you, to his face or by message.
  In the wind he shelters you instead.
- At most three fathers murmur your kindness to their eggs, and the rest murmur rumours. No two
  murmur the same kindness, even with other capitals or punctuation, or each one's name in it.
- A father who holds no rumour, and isn't one of those three, murmurs the thing that he let slip.
- A message is the rest of the line, less the punctuation after the name and, without `/tell`, an
  opening "that". A quotation mark, bracket or asterisk that opens the message is kept. "Tell Osk's
  brother" names nobody, and an emoji or the carrier's name alone is no words.
- "Tell Wick Pell is sad", said to Wick, is a message for Pell, who is sent "is sad". So is
  `/tell Wick Pell is sad`.
- The carrier's name inside a message is quoted with it, but isn't one of its telling words.
- A message, or an insult that he refuses to carry, counts as a remark and changes the subject. A
  `/tell` that only gets a hint does neither. Once the storm has cleared, `/tell` only gets a hint.
- After each shuffle a message is worn or mended, and then moves once at most. A father who won't
  stand beside the one it's for again hands it to any neighbour who will, other than you.
- A message given in the wind is worn at once, and lost at once if it has no telling words.
- A kind message that the wind has touched comforts nobody, even if it still reads the same.
- A message only brings relief if he had confessed by the time that it arrived. He speaks his relief
  straight after he brings that message up.
- He brings up each message once, when you're next beside him out of the wind, in the order that
  they arrived and then the order sent. That replaces his opening rumour or question.
- Correcting a message only sets him right. It gives no kindness, takes none away, and isn't shown
  in the ending. Denying a word of any message that he has just brought up corrects it.
- The words that you find when you're alone at the front don't come from your messages.
- The ending lists your messages last, in the order sent, with each telling up to the delivery.
- If you leave early, the remaining turns, their gossip and their messages still happen, and you see
  the ending.
- Lines are wrapped only in a terminal. Elsewhere what you typed is printed too, after "> ".
- Nothing is saved between storms.
