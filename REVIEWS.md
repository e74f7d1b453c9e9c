# Reviews

## 2027-01-07, at 2735c78
I played the built program with about 150 handwritten lines: comfort beside other clauses, denied
insults, messages, corrections, asking what I told him, and the gaps that README.md names. I also
ran 4,000 random games of commands, names and odd Unicode, lines of up to 2 MB, terminals of 0 to
300 columns, extreme seeds, unreadable input, and its own output as input. Nothing crashed or was
slow, no random game had a fourth word in the wind, and each had its eight murmurs.

Every case below is a new game with `--seed 69`, which begins beside Wick.

### Bugs, worst first
1. **"I'm sorry" followed by "I" undoes the comfort.** The line becomes an insult, gossip or a
   correction. Each of these sentences comforts him when it's said alone, so the two together should
   too, and he should remember it (SPEC.md, and rules 3 and 9 in NOTES.md).
   - Say "I'm sorry. I know that wasn't your fault." Wick answers "That's the cold talking.", and
     after eight `/shuffle`s remembers no kindness. He also refuses to carry "Tell Pell I'm sorry. I
     know that wasn't his fault".
   - Say "I'm so sorry. I love you.", and end the input. He isn't comforted, and it goes round as
     "Somebody is sorry and in love at sea". "I'm sorry. I understand." and "I'm sorry, I hope you
     feel better" don't comfort him either.
   - Say "I miss my sister's kitchen", `/shuffle` seven times, and tell Osk "I'm so sorry. I know it
     wasn't your fault." He takes it as a correction, and your sister is gone from the ending, where
     Mungo murmurs "The fault has been sorry since the great frost".
2. **Agreeing with what he says back loses that news.** Say "My dog hates the rain", "What did I
   say?", "Yes, that's what I said" and "Anna moved to Leeds", and end the input. He should keep
   both, as he does after a plain "Yes". He answers "No? How does it really go, then?", takes Anna as
   the correction, and the ending has no dog. An empty line in place of Anna loses the dog too, and
   "Yes, I said that" gets the same answer.
3. **An insult beside comfort is kept as kindness.** Say "I hate you. There, there." "I hate you"
   alone is an insult, and by NOTES.md one cruel clause makes the whole line one, whatever is beside
   it. Wick thanks you, quotes it fondly after eight `/shuffle`s, and murmurs it to his egg. He keeps
   "I'm sorry, but I hate you" and "Shut up, you poor thing" too. "Tell Pell I'm sorry, but I hate
   him" is carried and comforts Pell, though README.md says that nobody will carry an insult. Said
   to Osk after his rumour in bug 1, "You idiot, that's wrong" is sent round as the correction.
4. **A denied insult is taken as an insult.** "You're not an idiot", "I don't hate you", "I could
   never hate you", "Please don't go away" and "There's no way it was your fault" each get "That's
   the cold talking." Wick won't carry "Tell Pell I don't hate him". They say the opposite, and
   should be comfort, or at least ordinary remarks.
5. **Everyday words come back as non-words.** Say a line, `/shuffle` eight times, and ask "What did
   I say?" The word should come back as a real one. README.md warns only of rare irregular verbs.
   - "My son went to university" gives "Somebody's son is universitying". Likewise "prisoning",
     "therapying" and "yogaing".
   - "We agreed" gives "agreeding", "I focus on work" gives "focuing", and "I prefer tea" gives
     "prefering".
6. **He traces a rumour that hasn't your subject in it.** After Osk's rumour in bug 1, ask "Who told
   you about Will?" By rule 11 he should give no trail. He gives the trail of your sister.

### For the owner to decide
README.md or NOTES.md names each of these gaps, but they could hurt a player.
- Other cruelty passes for comfort. Wick murmurs "I'm sure your egg will die", "I hope your brother
  dies" and "I hope you never find him" to his egg, and thanks you for "It's entirely your fault".
  He keeps only his first kindness, so a real one can't replace it.
- Wick carries "Tell Osk I hate Osk", and refuses "Tell Osk my dog bit me and I hate him".
- After Osk's rumour, "Who said my dog died?" gets the trail of your sister.
- Say "Tell Pell Wick is sad", and `/shuffle` ten times. Pell quotes "Wick is sad", and then answers
  `/who Wick` with "I told you no such thing."
