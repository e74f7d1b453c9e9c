// Whether a rumour has in it the thing that you ask about. A subject may be one word with no
// capital, so nothing here goes by a word's company, as `parse` does.
part of words

// The telling words of a subject, in lower case.
pub fn subject_words(text: Str) -> List<Text> {
  split(text).map(typed => token(typed)).filter(this => can_tell(this)).map(this => this.lower)
}

fn can_tell(this: Token) -> Bool {
  if this.ending == "t" or this.lower == "like" or lexicon.is_small(this.lower) { return false }
  not (this.lower.ends_with("ly") and lexicon.is_adverb(this.lower))
    or lexicon.look_up(this.lower) is not none
}

// How many of a subject's words it has in some form, whoever supplied them.
pub fn Wording.count_of(self, subject: [Text]) -> Size {
  said = Set.of(subject_words(@gist()).flat_map(word => senses(word)))
  subject.count(word => senses(word).any(sense => said.has(sense)))
}

// Two words are the same if they share one of these, as "fed" and "feeding" do.
fn senses(word: Str) -> List<Text> {
  if lexicon.look_up(word) is some(entry) and not lexicon.is_also_name(word) {
    return [word, entry.form]
  }

  var found: List<Text> = [word]
  if looks_plural(word) { found.push(word.trim_suffix("s")) }
  if lexicon.irregular_verb(word) is some(verb) {
    found.push(verb.form)
  } else if lexicon.is_verb(word) or word.size > 4 {
    found.push(with_ing(word))
  }

  found
}
