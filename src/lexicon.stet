// The English that the penguins know. They guess at the rest, in words.stet.

pub type Kind = person | creature | food | place | time | thing | feeling | state
pub type Mood = plain | heavy | glad

pub table Pronoun | subject: Str | object: Str {
  she             | "she"        | "her"
  he              | "he"         | "him"
  they            | "they"       | "them"
  it              | "it"         | "it"
}

// `form` is how the word goes into a mended rumour. A feeling or a state has to follow "is".
pub data Entry { kind: Kind, form: Text, mood: Mood = :plain, pronoun: Pronoun = :it }

const women = """
  sister mother mum mom mummy mama daughter wife aunt auntie niece grandmother grandma granny gran
  nan girlfriend girl woman lady queen
  """
const men = """
  brother father dad daddy papa son husband uncle nephew grandfather grandpa grandad boyfriend boy
  man king
  """
const other_people = """
  friend partner mate cousin parent family child children kid baby twin neighbour neighbor boss
  teacher doctor nurse dentist landlord colleague student stranger people men women roommate
  flatmate manager captain sailor scientist
  """
const creatures = """
  dog puppy cat kitten horse rabbit bird crow owl duck hen goat sheep cow pig fox wolf bear mouse
  mice spider bee hamster tortoise whale seal orca shark skua petrel penguin chick egg
  """
const foods = """
  soup bread toast butter cheese cake pie biscuit cookie chocolate tea coffee milk wine beer rice
  noodles pasta pizza curry stew dumpling pancake sandwich apple banana peach plum lemon onion
  garlic potato tomato jam honey chips fish krill squid herring breakfast lunch dinner supper food
  """
const places = """
  home house kitchen garden bedroom attic room flat apartment porch office work school college
  hospital church library shop market pub cafe station airport city town village street road bridge
  park farm field forest woods hill mountain valley river lake sea ocean beach shore harbour island
  desert sky cave
  """
const times = """
  morning evening night dawn spring summer autumn winter week weekend month year birthday wedding
  funeral holiday childhood deadline exam
  """
const things = """
  ice snow wind rain storm blizzard sun moon star fire light water stone tree flower song music
  piano guitar voice name story letter book photograph ring key door window bed table chair kettle
  stove lamp clock coat hat shoe sock feet hand heart hair car bike bicycle boat ship train phone
  computer radio money rent job secret promise string ceiling building meeting wing number
  """

// These are things too. Any other word that ends in "ly" is taken for an adverb, or a name.
const nouns_in_ly = """
  butterfly dragonfly firefly mayfly housefly horsefly greenfly damselfly belly underbelly jelly
  lolly telly welly brolly dolly doily lily holly gully folly bully rally tally ally assembly supply
  reply anomaly monopoly melancholy
  """

// In these three lists, "a/b=c" says that the words a and b both go into a rumour as c.
const heavy_feelings = """
  miss/misses/missed/missing=missing lose/loses/losing/lost=lost die/dies/died/dead/death=gone gone
  dying forget/forgets/forgot/forgotten=forgotten cry/cries/cried/crying/tears=crying
  break/breaks/broke/broken=broken afraid/fear/fears=afraid scared frightened terrified
  worry/worries/worried=worried anxious nervous sad unhappy miserable lonely alone homesick tired
  exhausted stressed sick/ill=ill hurt/hurts/pain=hurt cold freezing hungry starving angry furious
  hate/hates/hated=hated sorry/regret=sorry ashamed jealous bored grieving depressed
  argue/argued/fight/fought=quarrelling fail/failed=failing divorced fired terrible awful horrible upset
  """
const glad_feelings = """
  love/loves/loved/adore=in_love like/likes/liked/enjoy/enjoyed=well_liked happy glad proud excited
  hope/hopes/hoped/hoping=hoping laugh/laughs/laughed/laughing=laughing smile/smiled=smiling warm
  safe brave beautiful lovely wonderful lucky marry/married=married win/wins/won=winning delicious
  """
const states = """
  wait/waits/waited=waiting sing/sings/sang/sung=singing dance/dances/danced=dancing
  sleep/sleeps/slept/asleep=asleep sleepy wake/woke/awake=awake dream/dreams/dreamed/dreamt=dreaming
  swim/swims/swam=swimming run/runs/ran=running walk/walks/walked=walking fly/flies/flew=flying
  fall/falls/fell/fallen=falling eat/eats/ate/eaten=eating drink/drinks/drank=drinking
  cook/cooks/cooked=cooking bake/bakes/baked=baking read/reads=reading write/writes/wrote=writing
  play/plays/played=playing drive/drives/drove=driving ride/rides/rode=riding sit/sits/sat=sitting
  stand/stands/stood=standing live/lives/lived=living grow/grows/grew=growing
  hide/hides/hid/hidden=hiding leave/leaves/left=leaving move/moves/moved=moving
  call/calls/called=calling teach/teaches/taught=teaching learn/learns/learnt=learning
  find/finds/found=found steal/steals/stole/stolen=stolen buy/buys/bought=bought sell/sold=sold
  build/builds/built=built catch/catches/caught=caught need/needs/needed=needed
  remember/remembers/remembered=remembered burn/burns/burnt=burning smell/smells=smelling
  old young new big small little tiny huge tall long loud quiet slow fast late early hot wet dry
  dark bright red blue green yellow black white rich poor busy strange funny silly clever stupid
  bad empty heavy soft sweet alive real hard easy difficult weird odd pretty ugly crazy mad calm
  lazy messy noisy dirty cheap expensive strong weak deep high low short full free far fresh wild
  gentle grumpy nasty perfect important different interesting boring annoying pregnant cute fun
  purple pink brown grey gray golden fat thin ready
  """

// These take "-ing" in the usual way.
const plain_verbs = """
  listen hang hold stay stop start begin finish help open close shut turn push pull carry bring send
  meet visit travel climb jump throw kick bite bark scream shout whisper speak explain study clean
  wash fix mend paint draw knit sew pay spend owe save wear watch wonder decide change follow arrive
  return breathe shiver snore sneeze cough complain pretend lie kiss hug touch feed choose
  understand agree share borrow lend count drop hatch melt freeze blow shine sink float wander
  """

// The forms of irregular verbs that the lists above don't give, written as `states` are. They're
// kept apart, because "a spoke" is a noun and "Drew" is a name.
const irregular_verbs = """
  arise/arises/arose/arisen=arising beat/beats=beating beaten become/becomes/became=becoming
  begin/begins/began/begun=beginning bend/bends/bent=bending bet/bets=betting
  bind/binds/bound=binding bitten bleed/bleeds/bled=bleeding blew/blown=blowing bore/borne=bearing
  breed/breeds/bred=breeding brought=bringing burst/bursts=bursting cast/casts=casting
  chose=choosing chosen cling/clings/clung=clinging cost/costs=costing creep/creeps/crept=creeping
  cut/cuts=cutting deal/deals/dealt=dealing dig/digs/dug=digging drew=drawing drawn driven drunk
  fed=feeding fights=fighting flee/flees/fled=fleeing fling/flings/flung=flinging flown=flying
  forbid/forbids/forbade=forbidding forbidden forgive/forgives/forgave=forgiving forgiven
  froze=freezing frozen gotten=getting grind/grinds/ground=grinding grown=growing hears=hearing
  held=holding hit/hits=hitting hung=hanging kneel/kneels/knelt=kneeling known lain=lying
  lay/lays/laid=laying lead/leads/led=leading lean/leans/leant=leaning leap/leaps/leapt=leaping
  lent=lending lied=lying lit=lighting met=meeting mistake/mistakes/mistook=mistaking
  overhear/overhears/overheard=overhearing paid=paying quit/quits=quitting rang/rung=ringing
  ridden=riding rise/rises/rose/risen=rising sank=sinking sunk seek/seeks/sought=seeking
  sells=selling sent=sending set/sets=setting sewed/sewn=sewing shake/shakes/shook=shaking shaken
  shed/sheds=shedding shone=shining shoot/shoots/shot=shooting show/shows/showed/shown=showing
  shrink/shrinks/shrank/shrunk=shrinking slide/slides/slid=sliding smelt=smelling
  speed/speeds/sped=speeding spell/spells/spelt=spelling spent=spending spill/spills/spilt=spilling
  spin/spins/spun=spinning spit/spits/spat=spitting split/splits=splitting
  spoil/spoils/spoilt=spoiling spoke/spoken=speaking sprang/sprung=springing
  spread/spreads=spreading stick/sticks=sticking stuck sting/stings/stung=stinging
  stink/stinks/stank/stunk=stinking strike/strikes/struck=striking swear/swears/swore/sworn=swearing
  sweep/sweeps/swept=sweeping swing/swings/swung=swinging swum=swimming tear/tore=tearing torn
  threw=throwing thrown tread/treads/trod/trodden=treading understood=understanding
  wakes/woken=waking weave/weaves/wove=weaving woven weep/weeps/wept=weeping wore=wearing worn
  wound=winding written
  """

// Of those, these are more often nouns, as in "the garden shed".
const usual_nouns = "deal ground lead mistake shed show speed spell stick swing wound"

// The lists above have these beside a verb, or as a verb that they seldom are.
const seldom_verbs = "dead death afraid sick ill pain sorry asleep awake like"

// The verbs that are small words, or nouns. Like `plain_verbs`, they take the usual endings.
const other_verbs = """
  go went get got make made take took come came give gave put keep kept let say said tell told ask
  talk know knew think thought mean meant see saw look hear heard feel felt seem want wish use try
  happen guess suppose believe sound thank work ring reply
  """

// "Are" and "were" aren't here, since no one person's name comes before them.
const auxiliaries = """
  is was has had does did can cannot could will would shall should may might must ought isnt wasnt
  hasnt hadnt doesnt didnt cant couldnt wont wouldnt shant shouldnt mustnt
  """

// These are never names, even in "Finally got home". A few of them are adjectives.
const adverbs = """
  absolutely accidentally actually admittedly amazingly angrily annoyingly apparently badly barely
  basically bravely briefly calmly carefully certainly chilly clearly completely constantly
  currently daily deeply definitely deliberately desperately early easily entirely especially
  essentially eventually evidently exactly extremely fairly finally firstly foolishly fortunately
  frankly frequently freshly friendly fully funnily generally gently genuinely gladly gradually
  happily hardly highly honestly hopefully ideally immediately incredibly initially instantly
  ironically kindly lastly lately likely literally loudly luckily mainly merely miraculously monthly
  mostly naturally nearly newly nightly normally obviously occasionally oddly officially originally
  partly perfectly personally politely poorly possibly practically precisely presumably previously
  probably promptly properly proudly quickly quietly randomly rarely really recently regularly
  reluctantly repeatedly sadly safely scarcely secondly secretly seriously silently simply sincerely
  slightly slowly smelly softly sorely strangely strongly stupidly successfully suddenly supposedly
  surely surprisingly technically terribly thankfully thoroughly totally tragically truly typically
  ultimately unexpectedly unfortunately unluckily urgently utterly weekly weirdly
  """

// With a capital these are names, though they're known as other words. "James" would be "jam".
const also_names = "drew rose lily holly dolly ally james"

// These are names, but not of people.
const calendar = """
  Monday Tuesday Wednesday Thursday Friday Saturday Sunday January February March April June July
  August September October November December Christmas Easter
  """
const languages = "English French Spanish German Italian Chinese Japanese Russian Arabic Welsh"

// Words that carry nothing through the wind.
const small_words = """
  a an the this that these those my our your his her its their some any every each no another other
  i we you he she it they me us him them mine ours yours hers theirs myself yourself himself herself
  itself ourselves themselves somebody someone something somewhere anybody anyone anything nobody
  nothing everybody everyone everything who whom whose what which when where why how whatever
  am is are was were be been being do does did done doing have has had having can cannot could will
  would shall should may might must ought im ive dont doesnt didnt cant wont isnt wasnt thats whats
  youre shes hes theyre and or but so if because as than then though although while until since of
  in on at to from with without by for about into onto over under up down out off through across
  around round near behind between after before against along away back here there not never always
  often sometimes usually ever once twice again still just only even also too very quite rather much
  many more most less few lot lots bit all both either enough almost already yet now soon ago today
  tonight tomorrow yesterday day days time times last next first same own such way kind sort thing
  things stuff one two three four five six seven eight nine ten hundred yes yeah yep nope oh ah um
  hm hmm ha haha lol ok okay alright well please thanks thank hello hi hey bye goodbye maybe perhaps
  go goes went going gonna get gets got getting make makes made making take takes took taken taking
  come comes came coming give gives gave given put puts keep keeps kept let lets say says said
  saying tell tells told telling ask asked talk talking know knows knew think thinks thought
  thinking mean means meant see sees saw seen look looks looked hear heard feel feels felt feeling
  seem seems want wants wanted wanna wish use used try tried trying happen happened guess suppose
  believe sounds good fine nice great best better favourite favorite right wrong true sure else
  whole anyway anymore instead together named correction misheard mistaken mixed nonsense nah
  wow ooh aw aww ugh oops ouch brr brrr huh eh er erm mm mmm gosh goodness phew yay omg goodnight
  cheers cool dear several whether unless during toward towards inside outside above below upon
  """

// The small words that can stand between "my" and its noun.
const small_qualifiers = """
  own dear good fine nice great kind best better favourite favorite true right only other same whole
  first last next very many few one two three four five six seven eight nine ten hundred and
  """

// The words that can pad out a phrase, as in "not at all happy" or "my very own kitchen".
const padding_words = "very so too quite really even ever always at all own been feel feeling"

const small = Set.of(small_words.words().map(word => "{word}"))
const qualifiers = Set.of(small_qualifiers.words().map(word => "{word}"))
const verbs = Set.of(plain_verbs.words().map(word => "{word}"))
const entries = all_entries()
const irregulars = all_irregulars()
const listed_verbs = all_listed_verbs()

fn all_listed_verbs() -> Set<Text> {
  var listed = Set.of(irregulars.keys())
  for verb in "{plain_verbs} {other_verbs}".words() { listed.add(verb) }

  // Among the feelings and states, it's the verbs that have an "=".
  for item in "{heavy_feelings} {glad_feelings} {states}".words() {
    (spellings, some(_)) = item.cut('=') else continue
    for spelling in spellings.split('/') {
      if not seldom_verbs.words().has(spelling) { listed.add(spelling) }
    }
  }

  listed
}

fn all_irregulars() -> Map<Text, Entry> {
  var known = Map<Text, Entry>()
  add(edit known, irregular_verbs, :state)
  known
}

fn all_entries() -> Map<Text, Entry> {
  var known = Map<Text, Entry>()
  add(edit known, women, :person, pronoun: :she)
  add(edit known, men, :person, pronoun: :he)
  add(edit known, other_people, :person, pronoun: :they)
  add(edit known, creatures, :creature)
  add(edit known, foods, :food)
  add(edit known, places, :place)
  add(edit known, times, :time)
  add(edit known, things, :thing)
  add(edit known, nouns_in_ly, :thing)
  add(edit known, heavy_feelings, :feeling, mood: :heavy)
  add(edit known, glad_feelings, :feeling, mood: :glad)
  add(edit known, states, :state)
  for name in calendar.words() {
    known[name.lower_ascii()] = Entry { kind: :time, form: name }
  }

  for name in languages.words() {
    known[name.lower_ascii()] = Entry { kind: :thing, form: name }
  }

  known
}

fn add(
  edit known: Map<Text, Entry>,
  list: Str,
  kind: Kind,
  mood: Mood = :plain,
  pronoun: Pronoun = :it,
) {
  for item in list.words() {
    (spellings, form) = item.cut('=')
    for spelling in spellings.split('/') {
      known[spelling] = Entry { kind, form: (form else spelling).replace("_", " "), mood, pronoun }
    }
  }
}

pub fn is_small(word: Str) -> Bool { small.has(word) }
pub fn is_padding(word: Str) -> Bool { padding_words.words().has(word) }

// Whether a word only describes the noun after it. "Dream" and "cooking" can be nouns themselves.
pub fn is_qualifier(word: Str) -> Bool {
  entry = entries.get(word) else return qualifiers.has(word)
  not entry.kind.is_noun() and entry.form == word and not word.ends_with("ing")
}

pub fn is_verb(word: Str) -> Bool { verbs.has(word) or verbs.has(word.trim_suffix("s")) }
pub fn irregular_verb(word: Str) -> Entry? { irregulars.get(word) }
pub fn is_usually_noun(word: Str) -> Bool { usual_nouns.words().has(word.trim_suffix("s")) }
pub fn is_adverb(word: Str) -> Bool { adverbs.words().has(word) }
pub fn is_also_name(word: Str) -> Bool { also_names.words().has(word) }

// Whether it's any form of a verb in any of the lists.
pub fn is_known_verb(word: Str) -> Bool {
  if listed_verbs.has(word) or auxiliaries.words().has(word) { return true }
  for (ending, replaced) in verb_endings {
    stem = word.strip_suffix(ending) else continue
    if listed_verbs.has("{stem}{replaced}") { return true }

    last = stem.last_bytes(1)
    if stem.ends_with(last.repeat(2)) and listed_verbs.has(stem.trim_suffix(last)) { return true }
  }

  false
}

const verb_endings = [
  ("s", ""),
  ("es", ""),
  ("ies", "y"),
  ("ed", ""),
  ("ed", "e"),
  ("ied", "y"),
  ("ing", ""),
  ("ing", "e"),
]

// Takes a word in lower case. The plural of a noun finds the noun.
pub fn look_up(word: Str) -> Entry? {
  if entries.get(word) is some(entry) { return entry }
  for (ending, singular) in [("s", ""), ("es", ""), ("ies", "y")] {
    stem = word.strip_suffix(ending) else continue
    if entries.get("{stem}{singular}") is some(entry) and entry.kind.is_noun() { return entry }
  }

  none
}

pub fn Kind.is_noun(self) -> Bool { self is not (:feeling | :state) }

expect look_up("babies")?.form == "baby" and look_up("peaches")?.kind == :food
expect look_up("loved")?.form == "in love" and look_up("mortgage") is none
