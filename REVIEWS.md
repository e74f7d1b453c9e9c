# Reviews

## 2027-01-07, at 2735c78
I played the built program with about 150 handwritten lines: comfort beside other clauses, denied
insults, messages, corrections, asking what I told him, and the gaps that README.md names. I also
ran 4,000 random games of commands, names and odd Unicode, lines of up to 2 MB, terminals of 0 to
300 columns, extreme seeds, unreadable input, and its own output as input. Nothing crashed or was
slow, no random game had a fourth word in the wind, and each had its eight murmurs.

Every case below is a new game with `--seed 69`, which begins beside Wick.

### Bugs, worst first
1. **"I'm sorry" followed by "I" undoes the comfort.** The line becomes an insult, gossip or a
   correction. Each of these sentences comforts him when it's said alone, so the two together should
   too, and he should remember it (SPEC.md, and rules 3 and 9 in NOTES.md).
   - Say "I'm sorry. I know that wasn't your fault." Wick answers "That's the cold talking.", and
     after eight `/shuffle`s remembers no kindness. He also refuses to carry "Tell Pell I'm sorry. I
     know that wasn't his fault".
   - Say "I'm so sorry. I love you.", and end the input. He isn't comforted, and it goes round as
     "Somebody is sorry and in love at sea". "I'm sorry. I understand." and "I'm sorry, I hope you
     feel better" don't comfort him either.
   - Say "I miss my sister's kitchen", `/shuffle` seven times, and tell Osk "I'm so sorry. I know it
     wasn't your fault." He takes it as a correction, and your sister is gone from the ending, where
     Mungo murmurs "The fault has been sorry since the great frost".
2. **Agreeing with what he says back loses that news.** Say "My dog hates the rain", "What did I
   say?", "Yes, that's what I said" and "Anna moved to Leeds", and end the input. He should keep
   both, as he does after a plain "Yes". He answers "No? How does it really go, then?", takes Anna as
   the correction, and the ending has no dog. An empty line in place of Anna loses the dog too, and
   "Yes, I said that" gets the same answer.
3. **An insult beside comfort is kept as kindness.** Say "I hate you. There, there." "I hate you"
   alone is an insult, and by NOTES.md one cruel clause makes the whole line one, whatever is beside
   it. Wick thanks you, quotes it fondly after eight `/shuffle`s, and murmurs it to his egg. He keeps
   "I'm sorry, but I hate you" and "Shut up, you poor thing" too. "Tell Pell I'm sorry, but I hate
   him" is carried and comforts Pell, though README.md says that nobody will carry an insult. Said
   to Osk after his rumour in bug 1, "You idiot, that's wrong" is sent round as the correction.
4. **A denied insult is taken as an insult.** "You're not an idiot", "I don't hate you", "I could
   never hate you", "Please don't go away" and "There's no way it was your fault" each get "That's
   the cold talking." Wick won't carry "Tell Pell I don't hate him". They say the opposite, and
   should be comfort, or at least ordinary remarks.
5. **Everyday words come back as non-words.** Say a line, `/shuffle` eight times, and ask "What did
   I say?" The word should come back as a real one. README.md warns only of rare irregular verbs.
   - "My son went to university" gives "Somebody's son is universitying". Likewise "prisoning",
     "therapying" and "yogaing".
   - "We agreed" gives "agreeding", "I focus on work" gives "focuing", and "I prefer tea" gives
     "prefering".
6. **He traces a rumour that hasn't your subject in it.** After Osk's rumour in bug 1, ask "Who told
   you about Will?" By rule 11 he should give no trail. He gives the trail of your sister.

### For the owner to decide
README.md or NOTES.md names each of these gaps, but they could hurt a player.
- Other cruelty passes for comfort. Wick murmurs "I'm sure your egg will die", "I hope your brother
  dies" and "I hope you never find him" to his egg, and thanks you for "It's entirely your fault".
  He keeps only his first kindness, so a real one can't replace it.
- Wick carries "Tell Osk I hate Osk", and refuses "Tell Osk my dog bit me and I hate him".
- After Osk's rumour, "Who said my dog died?" gets the trail of your sister.
- Say "Tell Pell Wick is sad", and `/shuffle` ten times. Pell quotes "Wick is sad", and then answers
  `/who Wick` with "I told you no such thing."

## 2027-01-07, a second review, at b0bbb9f
I looked where the first didn't: which rumour a correction lands on, answering his own questions,
saying a thing twice, what's passed on, and typing in a real terminal. In 3,000 generated games I
checked the trails, the "you did" times, the quotations and the ending against what was typed, and
found nothing wrong. The 1,500 of them that never asked "What did I say?" went just as they do at
12e36b2, apart from the help. I didn't retry the bugs above, and no code has changed since.

Every case is a new game with `--seed 69`. "The sister game" is "I miss my sister's kitchen" and
then seven `/shuffle`s, so that Osk confides his rumour of the sister. Left alone, it has her in the
ending. To see the ending, end the input.

### Bugs, worst first
1. **Correcting a message can start a rumour, and replace an unrelated one.** Say "Tell Pell dinner
   is on Monday", and `/shuffle` ten times, so that Pell brings it up. Say "No, I meant Tuesday
   evening", or `/correct Tuesday evening`. By NOTES.md that only sets him right and isn't shown in
   the ending, as happens with "No, I meant Tuesday". He says "I'll send that round after the other
   one", Mungo murmurs about Tuesday, and the ending traces it. Pell no longer murmurs the rumour of
   the moon, which he told you a lap before.
2. **A line on another subject replaces a rumour that he told you earlier.** It should be a remark,
   or correct the thing that you're talking about. In each case the sister is gone from the ending.
   - In the sister game, `/shuffle` five more times, to meet Osk again in the wind. He tells you no
     rumour there. Say "I got it wrong at work today". He only gasps "Work.", so nothing warns you.
     "I had a hard time at work today" leaves both in the ending.
   - In the sister game, ask "What's wrong?", so that he turns to his brother, and say "You're
     wrong, he's just late". He sends that round as the correction.
   - In the sister game, say "I have a cat", and then "Sorry, I meant my dog". The cat stays, and
     the dog replaces the sister.
3. **Answering "no" to his own question disputes his rumour.** It should just answer him, and leave
   the rumour alone, as "Yes" does. He says "No? How does it really go, then?", and takes your next
   line as the correction.
   - In the sister game, `/shuffle` four more times, and tell Quill "I have a friend". He asks "Were
     there ever boots?" Say "No", and "Anna moved to Leeds". The sister is gone from the ending. "No
     boots" replaces her at once.
   - Say "My dog hates the rain" and "Thanks", and `/shuffle` eight times. Wick leads up to a rumour
     with "Did you know about this?" Say "No, I didn't know that".
4. **An objection with no version in it is sent round as the version.** In the sister game, say
   "I'm sorry, that's wrong", which is NOTES.md's own example. He should ask how it goes, as he does
   after "That's wrong". He sends those words round in place of the sister, and Mungo murmurs "The
   experiment has been sorry since the great frost". "No, wait", "No, that's incorrect", "No, that's
   rubbish" and "I'm afraid that's not true" replace her too. So does "No" and then "Never mind",
   though by NOTES.md he only stops telling it if you have no version.
5. **Questions about his worry, and plain greetings, become gossip.** NOTES.md says that neither is
   passed on. Each of these is murmured to an egg, and traced to you in the ending.
   - Ask "What's wrong?", and then the natural next question: "Did you drop it?" to Wick, "When did
     it last knock?" to Pell after two `/shuffle`s, or "What does the band say?" to Quill after
     three. He shrugs it off, and tells you no more of his worry.
   - Say "Good afternoon", "Pleased to meet you", or the fathers' own "Hello, neighbour". Mungo
     murmurs "The afternoon was a stone all along".
6. **He denies the rumour that he has just told you.** In the sister game, ask "Who told you about
   that story?" or "Who told you about this gossip?" He should trace it, as he does for "that
   rumour". He says "I told you no such thing."

### For the owner to decide
Each of these may be meant, or is a guess that README.md warns of, but could hurt a player.
- Straight after a rumour, some unrelated lines are taken as corrections, and there's no way to take
  one back. In the sister game, "My dog is fine", "It was my birthday yesterday", "No worries" and
  "I hope that's not true" each remove her from the ending.
- A line said twice is two rumours. Say "My dog hates the rain" twice, `/shuffle` eight times, and
  ask "What did I say?" After `/correct My cat hates the rain` the ending still has the dog. After
  "No" and an empty line Wick says "Then I'll stop telling it", and then says the dog back again.
- You can't correct what you've just said unless he says it back first. "My dog hates the rain" and
  `/correct My cat hates the rain` sends both round, and he doesn't say that nothing was corrected.
- A message loses a minus sign. Say "Tell Pell -40 is too cold", and `/shuffle` ten times. Pell
  calls "40 is too cold" your very words.
- In a terminal, an arrow key becomes part of the line. Press the left arrow twice in mid-line, and
  he quotes "[D [D" back to you, and somebody called D goes round the huddle.
