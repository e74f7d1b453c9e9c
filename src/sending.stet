// Giving him a message, and learning what became of it.
part of game

fn Game.send_word(edit self, recipient: Penguin, tone: Tone, said: Wording) {
  @meeting.is_on_rumour = false
  if tone is :insulting {
    if @warmth() is :wind { return @speak("Won't. Carry. That.") }
    return @speak("No, I won't carry that to {recipient.title}. He's cold enough as it is.")
  }

  @storm.send(@storm.father_of(recipient), tone is :kind, said)
  if @warmth() is :wind { return @speak("For {recipient.title}. Right.") }
  @speak(phrase.fill(@voice().agrees, [("who", recipient.title)]))
}

fn Game.hint_at_telling(edit self) {
  @lines.push(
    :aside(
      if @stage is :storm {
        "To send word, type /tell, the name of a father who isn't beside you, and then your message."
      } else {
        "The huddle has broken up, and there's nobody to carry a message."
      }
    )
  )
}

fn Game.show_messages(edit self) {
  claim is_silent(old self, self) and identical(@storm, old @storm)

  if @storm.messages.is_empty() { return }
  @lines.push(:heading("The word you sent"))
  for at, sent in copy @storm.messages {
    if at > 0 { @lines.push(:pause) }
    @show_steps(@steps_to(sent.memory))
    @narrate(match sent.fate {
      :arrived(_) => "It arrived."
      :lost => "It was lost in the wind, on its way to {@name(sent.recipient)}."
      :carried =>
        "{@name(sent.holder)} still has it, and is keeping it for {@name(sent.recipient)}."
    })
  }
}
