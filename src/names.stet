// The fathers' names, and how a line reads without the name of the one it's said to.
part of words

fn father_named(word: Str) -> Penguin? { Penguin.from_name(token(word).lower) }

// Returns what comes before, between and after the mentions of this father.
fn split_at_name(text: Str, father: Penguin) -> List<Str> {
  var pieces = List<Str>(), start = 0, rest = text
  while not rest.is_empty() {
    from_word = unicode.split_prefix_where(rest, c => not is_in_word(c)).1
    (word, after) = unicode.split_prefix_where(from_word, c => is_in_word(c))
    rest = after
    if father_named(trimmed(word)) != father { continue }
    pieces.push(text[start..text.size - from_word.size])
    start = text.size - after.size
  }

  pieces.push(text[start..])
  pieces
}

// Returns a line as it would be without this father's name, or the punctuation that sets it off.
pub fn without_name(line: Str, father: Penguin) -> Text {
  pieces = split_at_name(plainly_spelled(line), father)
  if pieces.size == 1 { return line }

  // `gaps` has the spaces and punctuation on each side of the names since the last word.
  var kept = "", gaps = List<Str>()
  for at, piece in pieces {
    (lead, rest) = unicode.split_prefix_where(piece, c => is_gap(c))
    (body, trail) = unicode.split_suffix_where(rest, c => is_gap(c))
    gaps.push(lead)
    if body.is_empty() { continue }
    kept.add(if at == 0 { lead } else { closed_gap(kept, gaps, body) })
    kept.add(body)
    if at == pieces.size - 1 { return kept + trail }
    gaps = [trail]
  }

  if kept.is_empty() { return kept }

  // "Pizza, Wick?" is still a question, and so is "Pizza? Wick."
  own = gaps[0].cut_last(' ').0.trim_suffix(",")
  kept + (if has_stop(own) { own } else { gaps[1..].first_where(gap => has_stop(gap)) else own })
}

fn is_gap(c: Char) -> Bool { c.is_space() or unicode.category(c).label.starts_with("P") }
fn has_stop(gap: Str) -> Bool { gap.chars.any(c => c is '.' | '!' | '?') }

// What stands between two words, once a name has gone from between them.
fn closed_gap(before: Str, gaps: [Str], after: Str) -> Text {
  if before.is_empty() { return gaps[gaps.size - 1].cut_last(' ').1 else "" }
  if gaps.first_where(gap => has_stop(gap)) is some(gap) { return gap }
  breaks = gaps.filter(gap => gap.chars.any(c => ends_clause(c)))
  if breaks.is_empty() or (breaks.size > 1 and runs_on(before, after)) { " " } else { breaks[0] }
}

// Whether a phrase is only interrupted, as in "I'm not, Wick, very happy".
fn runs_on(before: Str, after: Str) -> Bool {
  next = split(after)
      .map(word => token(word).lower)
      .first_where(word => not lexicon.is_padding(word))
    else return false
  not lexicon.is_small(next) and is_unfinished(before)
}

// Whether a text ends in a word such as "not" or "my", or in one of those and then padding.
fn is_unfinished(text: Str) -> Bool {
  var rest = text
  loop {
    (earlier, word) = unicode.split_suffix_where(rest, c => is_in_word(c))
    last = token(word)
    leads_on = last.ending == "t" or cue_after(last.lower) is not some(:anything)
    if not lexicon.is_padding(last.lower) { return leads_on }

    // An "at" leads on if it comes last, but not in "at all".
    if leads_on and rest.size == text.size { return true }
    rest = earlier.trim_end()
  }
}
