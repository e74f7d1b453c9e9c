#!/bin/sh
# Plays the built program, $PROGRAM, in an empty folder.
set -e

expect_text() {
  grep -qF -- "$1" out || { echo "expected '$1' in:"; cut -c 1-200 out; exit 1; }
}

# A whole storm, in which one remark comes back changed and one kindness is remembered.
{
  echo "I miss my sister's kitchen"
  echo "There, there."
  seq 46 | sed 's/.*//'
  echo "Hello, egg"
} | "$PROGRAM" --seed 1 > out
expect_text "Somebody's sister"
expect_text '"There, there."'
expect_text "It keeps every word."

# The input may end at once, or hold bytes that aren't text.
"$PROGRAM" < /dev/null > out
expect_text "The storm clears"
printf 'my \377\033[2J\000dog' | "$PROGRAM" > out
if grep -q "$(printf '\033')" out; then echo "an escape got through"; exit 1; fi

# Every remark of the storm is a line of 20,000 different words.
seq 20000 | sed 's/^/fish/' | tr '\n' ' ' > line
for _ in $(seq 49); do cat line; echo; done | "$PROGRAM" --seed 1 > out
expect_text "It keeps every word."

# A line may call him by name 100,000 times.
{ seq 100000 | sed 's/.*/my, Wick, dog/' | tr '\n' ' '; echo; } | "$PROGRAM" --seed 69 > out
expect_text "Somebody's dog"

# Cruelty may come after 50,000 denials, and a subject may have 20,000 words.
{ seq 50000 | sed 's/.*/I do not think it will be/' | tr '\n' ' '; echo "I hope you die"; } |
  "$PROGRAM" --seed 69 > out
expect_text "That's the cold talking."
{ echo "I miss my sister"; seq 7 | sed 's,.*,/shuffle,'; printf '/who '; cat line; echo; } |
  "$PROGRAM" --seed 69 > out
expect_text "Osk: I told you no such thing."

# He says back a line of 20,000 words as often as he's asked, all through the storm.
for _ in $(seq 16); do cat line; printf '\nWhat did I say?\nWhat did I say?\n'; done |
  "$PROGRAM" --seed 69 > out
expect_text 'Wick: You told me, "fish1 fish2 '
expect_text 'fish20000."'
expect_text "The storm clears"

# The message in README.md goes as it's shown there.
{ echo "Tell Pell it wasn't his fault"; seq 10 | sed 's,.*,/shuffle,'; } | "$PROGRAM" --seed 69 > out
expect_text "Pell: You said, \"it wasn't his fault.\" I have been over it three hundred and six times"
expect_text "Pell: Ansel brought me one item from you, and I have entered it. \"it wasn't his fault.\""

# Every remark of the storm is a message of 20,000 words. One for your neighbour only gets a hint.
for _ in $(seq 30); do
  for name in Ansel Osk; do printf '/tell %s ' "$name"; cat line; echo; done
done | "$PROGRAM" --seed 69 > out
expect_text "Ansel: Wick brought me a few bars from you"
expect_text "The huddle has broken up"

# A message may come after 100,000 calls of the carrier's name, and speak of "him" as often.
{ seq 100000 | sed 's/.*/Wick--/' | tr -d '\n'; printf 'tell Pell '
  seq 100000 | sed 's/.*/I love him,/' | tr '\n' ' '; echo; } | "$PROGRAM" --seed 69 > out
expect_text "Pell: I love him, I love him,"
