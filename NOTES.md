# Notes

## Open questions
- The spec doesn't say how long the storm is. It lasts two laps of the huddle, so that you meet
  every father twice.
- Is the player held to three words in the wind too? Here you may type what you like, but the
  father beside you keeps three words of it at most.

## Rules that must always hold
1. Every rumour traces back, through fathers who really stood side by side, to something that was
   really said.
2. Everyone, including me, gets the same time in the middle, and nobody is left in the wind.
3. A penguin I have comforted remembers it when we meet again, whatever the wind has done to him.
4. A penguin in the wind never says more than three words at a time.
5. The wind leaves a penguin only the words he cares about most, and he mends the rest from his own
   memories, around those words.
6. When the storm clears, each father murmurs one thing to his egg, and it's a thing he remembers.
