// Each penguin's own memories, with gaps where the words of a rumour can go.
//
// <who> is whoever the rumour is about, and <she>, <her>, <is>, <was> and <has> agree with it.
// <state> is a word such as "missing", and <other> is any other noun that he kept. A word in
// [brackets] becomes part of the rumour, and the next penguin may keep it through the wind.
import ./cast { Penguin }

// A mended rumour is a scene or a fate, and then one of the other three.
pub data Past {
  scenes: List<Text>,   // for when he kept a feeling or a state
  fates: List<Text>,    // for when he didn't
  endings: List<Text>,  // for when he kept no other noun
  company: List<Text>,  // for when he kept one
  haunts: List<Text>,   // for when that's a place
}

pub fn of(penguin: Penguin) -> Past {
  match penguin {
    :osk => osk
    :barnaby => barnaby
    :pell => pell
    :fitch => fitch
    :wick => wick
    :mungo => mungo
    :ansel => ansel
    :quill => quill
  }
}

const osk = Past {
  scenes: [
    "<who> <is> <state> at [sea]",
    "<who> <was> last seen <state>, out where the [ice] ends",
    "<who> <is> still <state>, somewhere past the [breakers]",
  ],
  fates: [
    "<who> went out with the [tide] and never said how long for",
    "<who> dived first, to see if the [water] was safe",
    "<who> <was> right behind us all the way to the [shore], and then just wasn't",
  ],
  endings: [
    "and we have all been saving <her> a place",
    "and every shape on the [horizon] is <her> for a moment",
    "and somebody's [brother] still catches one fish too many, in case",
  ],
  company: [
    "and all that washed back was <other>",
    "and nobody has had the heart to tell <other>",
    "and <other> won't come away from the water's [edge]",
  ],
  haunts: [
    "and they keep a [lookout] from <other>",
    "and <she> only wanted to get back to <other>",
  ],
}

const barnaby = Past {
  scenes: [
    "<who> <is> <state> in the middle of a mile of [krill]",
    "<who> <has> been <state> ever since a bad [squid]",
    "<who> <is> <state> and won't so much as look at a [herring]",
  ],
  fates: [
    "<who> turned out to be mostly [fish]",
    "<who> walked off one night towards a smell of [squid]",
    "<who> once got through a whole [shoal] at one sitting",
  ],
  endings: [
    "and nobody blames <her>, at sixty days without [supper]",
    "and <she> never even brought any back",
    "and they say <she> came home as round as the [moon]",
  ],
  company: [
    "and somebody ate <other>, but only a corner",
    "and <she> would swap <other> for one [sardine], and hate to have done it",
    "and there was <other> for [pudding]",
  ],
  haunts: [
    "and you can smell the [dinner] from <other>",
    "and there's said to be an endless [breakfast] just behind <other>",
  ],
}

const pell = Past {
  scenes: [
    "<who> <has> been <state> for exactly forty-one [nights]",
    "<who> <is> <state> on every third [morning], without fail",
    "<who> <was> counted twice, and came out <state> both times",
  ],
  fates: [
    "<who> used to knock twice every [evening], and has gone [quiet]",
    "<who> <is> nine days [late]",
    "<who> <was> left out of the [count] by mistake",
  ],
  endings: [
    "which is still within the normal range",
    "and the [numbers] haven't come right since",
    "and somebody listens for <her> eleven times an [hour]",
  ],
  company: [
    "and if you take away <other> there's nothing left over",
    "and the same thing happened to <other>, two [winters] apart to the day",
    "and somebody is [waiting] up with <other> until it's settled",
  ],
  haunts: [
    "and it's ninety thousand [steps] from there to <other>",
    "and <she> should have reached <other> by [dawn]",
  ],
}

const fitch = Past {
  scenes: [
    "<who> fought a leopard [seal] while <state>",
    "<who> <was> <state> for three days inside an [orca]",
    "<who> <is> only pretending to be <state>, to fool the [skuas]",
  ],
  fates: [
    "<who> saw off eleven [seals] with one look",
    "<who> <was> made [king] of the ice shelf, for valour",
    "<who> lay behind a lump of [ice] until the screaming stopped",
  ],
  endings: [
    "and anyone who says <she> hid is a [liar]",
    "and everybody cheered, and <she> felt sick",
    "and <she> got a magnificent [scar], on the back, as it happens",
  ],
  company: [
    "armed with nothing but <other>",
    "and <she> could have gone back for <other>, but there wasn't time, there really wasn't",
    "and the [glory] ought to have gone to <other>",
  ],
  haunts: [
    "and no [seal] has dared go near <other> since",
    "and then <she> made an orderly [retreat] to <other>",
  ],
}

const wick = Past {
  scenes: [
    "<who> <is> <state> because somebody looked away for one [second]",
    "<who> hatched out <state>",
    "<who> <is> a bit <state>, but only on one side, where it doesn't show",
  ],
  fates: [
    "<who> rolled off somebody's [feet], hardly any distance",
    "<who> <has> a very small [crack], or it might be a hair",
    "<who> <was> handed to somebody much too [young] to be trusted",
  ],
  endings: [
    "and that can happen to anybody, can't it",
    "and <she> might still turn out perfectly all right",
    "and nobody has told the [mother] yet",
  ],
  company: [
    "and the only one who saw was <other>",
    "and now they won't let <her> hold <other>",
    "and somebody keeps saying [sorry] to <other>",
  ],
  haunts: [
    "and it's all [downhill] from there to <other>",
    "and they should never have let <her> so near <other>",
  ],
}

const mungo = Past {
  scenes: [
    "<who> <has> been <state> since the great [frost]",
    "<who> <was> <state> long before you were laid",
    "<who> stayed <state> so long that <she> turned to [stone]",
  ],
  fates: [
    "<who> <was> a [stone] all along",
    "<who> sat out nineteen [winters] on the same spot",
    "<who> <was> carried about for a year by some [old] fool",
  ],
  endings: [
    "and everyone has had the [manners] not to mention it",
    "and if you hold <her> long enough you'd swear <she> felt [warm]",
    "and you didn't hear <her> complaining",
  ],
  company: [
    "and <she> kept <other> [warm] anyway, knowing nothing would come of it",
    "and <she> outlasted <other>, which is no [prize]",
    "and in those days we had to make do with <other>",
  ],
  haunts: [
    "and that was when <other> was all [glacier]",
    "and there's a dent near <other> the exact shape of <her>",
  ],
}

const ansel = Past {
  scenes: [
    "<who> <is> <state> under the southern [lights]",
    "<who> <has> been <state> ever since hearing one particular [song]",
    "<who> stood <state> among ten thousand [voices]",
  ],
  fates: [
    "<who> sang so well that the [moon] came up early",
    "<who> bowed to a perfect [stranger] and was married by morning",
    "<who> came home and called and called, and got the last [note] wrong",
  ],
  endings: [
    "and somebody who loves <her> walked straight past",
    "and nobody can remember how the [tune] ends",
    "and on still nights you can hear <her> [singing] the low part",
  ],
  company: [
    "and it was all for [love] of <other>",
    "and now <she> can only sing to <other>",
    "and <she> eloped with <other> at the [thaw]",
  ],
  haunts: [
    "and the [echo] is still going round <other>",
    "and <she> promised to be [waiting] near <other>",
  ],
}

const quill = Past {
  scenes: [
    "<who> <is> <state> on the far side of the [moon]",
    "<who> <was> weighed by the Tall Ones and found to be <state>",
    "<who> <is> <state> as part of an [experiment]",
  ],
  fates: [
    "<who> <was> lifted into the [sky] in a canvas bag",
    "<who> <was> given a [number], and put back facing the wrong way",
    "<who> very nearly [flew]",
  ],
  endings: [
    "and it's all written down in a yellow [book]",
    "and that is why the [stars] go round",
    "and they said they'd come back for <her>, or that's how it sounded",
  ],
  company: [
    "and the Tall Ones left <other> behind as a [sign]",
    "which proves that <other> must be a kind of [star]",
    "and <she> can pick up [signals] from <other>",
  ],
  haunts: [
    "and at night there are [lights] moving over <other>",
    "which is how we know the [world] stops at <other>",
  ],
}
