// The eight other fathers, and what each one cares about.
import ./lexicon { Kind }
import ./words { Word }

// Osk's brother went fishing, and didn't come back.
// Barnaby is so hungry that he fears he'll walk off and leave his egg.
// Pell counts things, so as not to think about how long it is since his egg last moved.
// Fitch is famous for fighting a leopard seal. He hid from it.
// Wick has never had an egg before, and nobody saw him drop it.
// Mungo is the oldest. What he has on his feet is a stone, and he knows it.
// Ansel sings all day, because he has forgotten how his mate's call ends.
// Quill was once picked up and given a numbered band, and wants to know what it meant.
pub table Penguin | title: Str | favourite: Kind | dear_words: Str {
  osk             | "Osk"      | :person         | "missing lost waiting gone sea brother sister boat home place"
  barnaby         | "Barnaby"  | :food           | "hungry starving kitchen eating cooking baking stove table"
  pell            | "Pell"     | :time           | "number clock money rent late work job quiet waiting asleep"
  fitch           | "Fitch"    | :creature       | "afraid scared brave hiding quarrelling angry winning boss king"
  wick            | "Wick"     | :feeling        | "egg baby child broken falling sorry father dad mother crack"
  mungo           | "Mungo"    | :thing          | "old stone tired cold alone lonely winter house grandmother"
  ansel           | "Ansel"    | :feeling        | "love song singing music voice dancing forgotten wife husband"
  quill           | "Quill"    | :place          | "star moon sky flying light book computer phone number dreaming"
}

// What he lets slip to a neighbour, early in the storm. It goes round like any other rumour.
pub table slip(penguin: Penguin) -> Str {
  :osk     => "My brother is only late, that's all."
  :barnaby => "I dreamed that my egg was a squid."
  :pell    => "My chick has been very quiet."
  :fitch   => "That seal was terrified of me."
  :wick    => "Can an egg be just a little broken?"
  :mungo   => "A stone can be warm too."
  :ansel   => "I think I've forgotten my wife's song."
  :quill   => "Somebody on the moon knows my number."
}

table weight(kind: Kind) -> Int {
  :person                   => 6
  :creature or :feeling     => 5
  :food or :place or :thing => 4
  :time or :state           => 3
}

// How tightly he holds a word. It's never negative. What he was first told counts for more than
// what another penguin added, so that a rumour stays recognisable as it travels.
pub fn Penguin.care_for(self, word: Word) -> Int {
  if word.is_denied { return 0 }
  var care = weight(word.meaning.kind)
  if word.meaning.kind == @favourite { care += 2 }
  if @holds_dear(word) { care += 4 }
  if word.is_borrowed { care -= 3 }
  care
}

pub fn Penguin.holds_dear(self, word: Word) -> Bool {
  @dear_words.words().any(dear => dear == word.meaning.form or dear == word.spelling)
}
