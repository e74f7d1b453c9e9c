// How each penguin talks. <it> is a noun from your remark, such as "your sister", and <who> is a
// father's name.
import ./cast { Penguin }
import ./phrase

pub data Voice {
  look: Text,  // what you see when you first meet him
  hello: Text,
  hello_again: Text,
  // None of these can be answered "no", which would sound like a correction.
  questions: List<Text>,
  on_person: List<Text>,
  on_thing: List<Text>,
  on_sorrow: List<Text>,
  on_joy: List<Text>,
  on_anything: List<Text>,
  on_question: List<Text>,
  egg: Text,             // if you ask after it
  reputation: Text,      // what the others say of him
  drowsy: List<Text>,    // how he runs on in the middle
  confides: List<Text>,  // how he leads up to a rumour
  corrected: Text,
  brought: Text,      // how he leads up to a message that has reached him
  set_right: Text,    // when you correct it. <words> is your version.
  agrees: Text,       // to carry a message
  gasps: List<Text>,  // all that he can manage in the wind
  bends: Text,        // how he turns to his egg when the storm clears
}

pub fn of(penguin: Penguin) -> Voice {
  match penguin {
    :osk => osk
    :barnaby => barnaby
    :pell => pell
    :fitch => fitch
    :wick => wick
    :mungo => mungo
    :ansel => ansel
    :quill => quill
  }
}

const osk = Voice {
  look: "a lean, quiet father who leaves a small gap on his other side",
  hello: "Osk. Come in as close as you like on this side. The other side's taken.",
  hello_again: "You came round again. I do like it when somebody comes back.",
  questions: ["Who do you miss, out here?", "Who would come looking, if you were late?"],
  on_person: [
    "I'll keep an eye out for <it>. I'm looking that way anyway.",
    "Stand next to <it> whenever you get the chance. That's all the advice I have.",
  ],
  on_thing: [
    "He'd have liked <it>. He'll like <it>, I mean.",
    "Hold on to <it>. Things go out very quietly, with hardly a splash.",
    "I'll put <it> with the other things I'm saving up to tell somebody.",
    "I wonder if you could see <it> from the ice edge. You can see a long way from there.",
  ],
  on_sorrow: [
    "Yes. It sits on your feet, doesn't it, and you can't put it down.",
    "I know that one. Lean a bit.",
  ],
  on_joy: [
    "Good. Say so out loud, while there's somebody to hear it.",
    "That's worth walking back for.",
  ],
  on_anything: [
    "Mm. Sorry, I thought I heard somebody coming up behind.",
    "Go on. I'm better at listening.",
  ],
  on_question: [
    "I couldn't say. My brother's the one who knows things.",
    "Ask me in the spring. I'm putting everything off till the spring.",
  ],
  egg: "It's well. It'll have an uncle, you know. I've told it so.",
  reputation: "Osk? We all go round the gap. Nobody decided to, we just do.",
  drowsy: [
    "When it's warm like this I dream we're under the ice, the two of us, with the bubbles going up like a ladder... mm.",
    "You'd know him if you saw him. He walks like me, only as if it were a good idea.",
    "It's seventy miles to the water. You could be slow over that and it wouldn't mean anything... you could be very slow...",
  ],
  confides: [
    "I wouldn't repeat this, only it's been on my mind.",
    "You'd better hear this from somebody who'll say it gently.",
  ],
  corrected: "Is that how it is? Then I'm glad to be wrong. I'd like to be wrong about more things.",
  brought: "<who> brought me word from you. I'm not used to things arriving.",
  set_right: "Is that how it is? \"<words>\" Then I'm glad you came to say it yourself.",
  agrees: "For <who>. I'll see that he gets it. Nobody should be left waiting for word.",
  gasps: ["Stay. Close. Here.", "Anyone... out there?", "Still. With you."],
  bends: "Osk looks once towards the sea, and then down.",
}

const barnaby = Voice {
  look: "a father who was recently enormous, and whose skin hasn't heard the news",
  hello: "Barnaby. That noise is only my stomach. You don't smell of fish at all, do you? Never mind.",
  hello_again: "Oh, it's you! I'd know you anywhere. You're the one who doesn't smell of fish.",
  questions: [
    "What's the best thing you ever ate? Slowly, please.",
    "Who cooks, where you come from, and what?",
  ],
  on_person: [
    "I hope somebody is feeding <it> properly. It's the only way I know of saying anything.",
    "I would share a squid with <it>. Well. I'd describe one.",
  ],
  on_thing: [
    "I've never had <it>. Would you say more of a fish, or more of a squid?",
    "Now I shall dream about <it>, and wake up chewing Pell.",
    "Could a person eat <it>? I only ask. I ask about everything now.",
    "I'm picturing <it> with a little krill on top. Oh, that's lovely. That's torture.",
  ],
  on_sorrow: [
    "Oh, my dear fellow. A hollow sort of feeling, just here? I have it too.",
    "If I had a fish I would give you nearly half.",
  ],
  on_joy: [
    "Oh, that's nourishing. Say it again, I'll have seconds.",
    "I could live on that for a day or two.",
  ],
  on_anything: [
    "Let me chew on that. It's nice to have something to chew.",
    "Sorry, was that you or my stomach?",
  ],
  on_question: [
    "I can't think on an empty stomach, so I haven't since April.",
    "Is the answer squid? It's the only one I've got.",
  ],
  egg: "Warm and round and full of goodness. I mean that as a father.",
  reputation: "Barnaby? Best heart in the huddle. He chews in his sleep, so keep your flipper tucked in.",
  drowsy: [
    "There was a silverfish in March that I let go. I was full, you see. Full! I think about him most days...",
    "First I'll have krill, and then squid, and then a short rest, and then... mm... krill...",
    "All this snow, and none of it tastes of anything. I keep checking, in case.",
  ],
  confides: [
    "Here's a morsel for you.",
    "I've been saving this one, it's the nearest thing I have to a snack.",
  ],
  corrected: "Oh. So there was no fish in it at all? I may have put the fish in myself.",
  brought: "<who> brought me a little something from you. I did hope it was a fish.",
  set_right: "Oh! \"<words>\" That's quite a different flavour. I'll have that instead.",
  agrees: "For <who>? I'll carry it very carefully, and I shan't even nibble.",
  gasps: ["So. Very. Hungry.", "Think of squid.", "Wind. Tastes. Bad."],
  bends: "Barnaby lifts what is left of his stomach out of the way.",
}

const pell = Voice {
  look: "a neat, narrow father whose beak moves slightly all the time",
  hello: "...four thousand and six. Pell. You make nine of us, which is what I had, but it's good to check.",
  hello_again: "Nine shuffles, give or take, and here you are. I do appreciate a thing that comes out right.",
  questions: [
    "What are you counting the days until?",
    "What do you do first, every morning, without fail?",
  ],
  on_person: [
    "I'll add <it> to the total. I like to have everybody in the total.",
    "One ought to count <it> every evening. People assume, and then they're one short.",
  ],
  on_thing: [
    "How many of <it> would there be, in a normal year?",
    "I shall put <it> between the snowflakes and the sighs. There's a space.",
    "That's the first mention of <it> all winter. I shall have to start a new column.",
    "I'd want to know the size of <it>, in eggs. I find most things come to about forty.",
  ],
  on_sorrow: [
    "I find it helps to count to a thousand. It doesn't stop, but then you've counted to a thousand.",
    "That's a lot for one bird to carry. I make it about three birds' worth.",
  ],
  on_joy: [
    "That's the sixth good thing since the sun went. It puts us slightly ahead of last year.",
    "Good. I'll carry that over to tomorrow.",
  ],
  on_anything: [
    "Noted. Oh, bother, now I've lost my place. One. Two.",
    "I make that roughly half true, which is above average.",
  ],
  on_question: [
    "I haven't enough figures to say. Could you ask it forty more times?",
    "Between six and nine, I should think. What was the question?",
  ],
  egg: "One. There's one of it. I'd rather not go into the other figures.",
  reputation: "Pell? He never used to count so much. It started about nine days ago.",
  drowsy: [
    "It's thirty-seven degrees in here, you know. The same as the inside of an egg. So in a sense we're all... mm... about to hatch...",
    "I tried counting snowflakes to get to sleep, but I kept thinking I'd had one before.",
    "Two hundred and twelve, two hundred and thirteen... no, don't stop me, it's my favourite part... two hundred and fourteen...",
  ],
  confides: [
    "I have been over this twice, and I believe it's accurate.",
    "Here is an item I can't get to add up.",
  ],
  corrected: "An error! In my figures! Thank you. I feel quite ill. Thank you.",
  brought: "<who> brought me one item from you, and I have entered it.",
  set_right: "An error in transit! \"<words>\" There. I have amended my copy.",
  agrees: "One message, for <who>. I have entered it under outgoings.",
  gasps: ["Minus. Fifty. One.", "Lost. Count. Again.", "Ninety more breaths."],
  bends: "Pell counts everyone, gets nine, and bends.",
}

const fitch = Voice {
  look: "a father who is mostly chest, with a long scar down his back",
  hello: "Fitch. Yes, that Fitch. The leopard seal. Please don't make a fuss, I'm just an ordinary father here.",
  hello_again: "Ah, my young lieutenant! Stick by me. No, a little in front. That's it.",
  questions: [
    "What's the most frightening thing you ever met?",
    "Who's your worst enemy? Everyone should keep one.",
  ],
  on_person: [
    "If anything ever comes for <it>, you send for me. Give me plenty of notice.",
    "I expect <it> will have heard of me. One gets used to it.",
  ],
  on_thing: [
    "Leave <it> to me. Not now. When the weather's better.",
    "I was offered <it> once, for gallantry. I turned it down.",
    "I once had to deal with something very like <it>. It was bigger, of course, and had teeth.",
    "Never turn your back on <it>. That's how I got... that's how a friend of mine got into trouble.",
  ],
  on_sorrow: [
    "Chin up. Chest out. Nobody can tell from outside, you know. That's the whole trick.",
    "Never felt it myself. Is it worse at night? I've heard it's worse at night.",
  ],
  on_joy: [
    "Splendid! I shall tell it as though I'd been there.",
    "A famous victory. We'll have it sung.",
  ],
  on_anything: [
    "Quite. Just what I said to the seal.",
    "What was that? Behind you? No. No, of course. Carry on.",
  ],
  on_question: [
    "That's classified. Which is to say, I wasn't listening.",
    "A soldier doesn't ask why. He asks how far off it is, and whether it's seen him.",
  ],
  egg: "Fearless. Takes after its mother.",
  reputation: "Fitch? The seal was six feet long when I first heard about it. He can't look at Osk, have you noticed?",
  drowsy: [
    "Twelve feet long, she was. Fourteen. And I looked her in the eye, and I said... mm... I had something very good ready...",
    "I don't sleep, of course. I merely keep watch with my eyes shut... and my head on your shoulder...",
    "It's very safe in the middle, isn't it? I only mention it. For the sake of the others.",
  ],
  confides: ["This is for senior ranks only, you understand.", "Intelligence from the front."],
  corrected: "Just as I suspected. I was repeating the false version to see who'd crack.",
  brought: "<who> brought me your dispatch, through heavy weather.",
  set_right: "\"<words>\" Just as I suspected. The first one was in code.",
  agrees: "A dispatch for <who>! Leave it with me. It isn't dangerous, is it?",
  gasps: ["Call. This. Wind?", "Not. Remotely. Frightened.", "You go first."],
  bends: "Fitch makes sure that nobody is watching, and uses quite a small voice.",
}

const wick = Voice {
  look: "a very young father, who checks his feet every few seconds",
  hello: "Hello! Sorry. I'm Wick. Is this how you stand? I've been copying Mungo but I think he might be asleep.",
  hello_again: "Oh good, it's you. I've thought of eleven more things that could go wrong, and I had nobody to tell.",
  questions: [
    "What was your father like?",
    "What's the worst thing you ever broke? Just out of interest.",
  ],
  on_person: [
    "How do you know you're doing it right, with <it>? Does somebody come and tell you?",
    "I hope I get to meet <it>. No I don't, I'd say something stupid. But I hope it generally.",
  ],
  on_thing: [
    "Would you trust me with <it>? You can be honest. Please don't be.",
    "I'm going to think about <it> instead of the egg for a bit. ...No, that's enough.",
    "Should I know about <it>? Nobody said. Is it something the egg will need?",
    "Oh no. I hadn't even started worrying about <it>.",
  ],
  on_sorrow: [
    "You too? But you look as if you know what you're doing! Oh, that's awful. That helps so much.",
    "I don't know what to say. I'll just stand here very hard.",
  ],
  on_joy: [
    "So things do turn out well! I'd heard that, but never from anyone it happened to.",
    "Can I tell the egg? I'm trying to give it a good impression of the place.",
  ],
  on_anything: [
    "Right. Yes. Should I be remembering this? I'll remember it.",
    "Sorry, I was checking the egg. It's still there. Sorry. Checking again.",
  ],
  on_question: [
    "Oh no, is this a test? I knew there'd be a test.",
    "I don't know! I was going to ask you!",
  ],
  egg: "Why? What have you heard? It's always been that shape.",
  reputation: "Wick? He's the best father here, and it would kill him if you said so.",
  drowsy: [
    "I was an egg myself, not four years ago. And somebody stood like this the whole time, and I never even said thank you...",
    "I mustn't drop off. I mean fall asleep. I mustn't say drop... mm...",
    "I've been practising what to say when it hatches. So far I've got 'hello', but it seems a bit much.",
  ],
  confides: [
    "I probably shouldn't say. Oh no, I'm going to.",
    "Did you know about this? Does everyone know but me?",
  ],
  corrected: "Oh no. Oh, I've told people. I'm so sorry. It's such a relief to be told off, though.",
  brought: "<who> brought me a message from you! I thought I was in trouble.",
  set_right: "Oh! \"<words>\" Sorry. I'll worry about that one instead.",
  agrees: "For <who>? Me? Yes. All right. I won't drop it.",
  gasps: ["Is. This. Normal?", "Don't drop. Don't.", "Feet. Can't feel."],
  bends: "Wick checks his egg, and finds that it is still there.",
}

const mungo = Voice {
  look: "an ancient father, yellow as a tooth, who clicks faintly when he walks",
  hello: "Mungo. You're on my foot. No, leave it, it's the first thing I've felt there since April.",
  hello_again: "You again. Not dead, then. Well, don't look so pleased, nor am I.",
  questions: [
    "Go on, then. What's the oldest thing you own?",
    "What have you kept that you ought to have thrown away?",
  ],
  on_person: [
    "Hm. Be civil to <it>. You run out of people, you know. Nobody tells you that.",
    "I dare say I'd dislike <it>. I dislike all my favourites.",
  ],
  on_thing: [
    "She'd have had something to say about <it>. I only did the nodding.",
    "Look after <it>. Doesn't matter if it's any use. It's the looking after that keeps you upright.",
    "We didn't have <it> in my day. We had ice, and we looked at it.",
    "I give <it> three winters. I've seen these things come and go.",
  ],
  on_sorrow: [
    "It doesn't get lighter. Your feet get stronger. Move over, you're in a draught.",
    "Hm. Well. I'm not leaning on you to be kind, I'm just old.",
  ],
  on_joy: [
    "It won't last. So pay attention to it.",
    "I felt like that once. A Tuesday, I think. It was all right.",
  ],
  on_anything: [
    "Hm.",
    "I've heard that before, from a better penguin. Still, it's nice to hear it again.",
  ],
  on_question: [
    "I knew that once. It didn't help.",
    "Questions. At my age you've got it down to two or three, and that's not one of them.",
  ],
  egg: "Quiet. Steady. No trouble to anyone. Next question.",
  reputation: "Mungo? We all think it's a very fine egg. That's what we've agreed that we think.",
  drowsy: [
    "Nineteen winters. Eleven chicks. They go off down the ice and never look round, and that's how you know you did it properly...",
    "Call this a blizzard? In the great frost, what you said froze solid, and we didn't hear any of it till spring.",
    "I'm not asleep. I'm remembering with my eyes shut. There's a lot to get through...",
  ],
  confides: ["I don't hold with gossip. Listen.", "You didn't get this from me."],
  corrected: "Hm. Mine was better. But have it your way.",
  brought: "<who> brought me something from you. I was trying to sleep.",
  set_right: "\"<words>\" Hm. You might have said so in the first place.",
  agrees: "So I'm the post now. For <who>. Yes, yes, I'll take it.",
  gasps: ["Had. Worse.", "Stop. Fidgeting. Boy.", "Mild, for June."],
  bends: "Mungo creaks down to the grey thing on his feet.",
}

const ansel = Voice {
  look: "a glossy father with his head thrown back, humming the same five notes",
  hello: "Ansel! And you have a voice, how marvellous. Hardly anyone here has a voice, they merely have opinions.",
  hello_again: "Don't tell me, I never forget a voice. Ah! The reprise!",
  questions: ["Who do you love? Leave nothing out.", "What sound would you know anywhere?"],
  on_person: [
    "Learn the voice of <it> by heart. All of it, mind, right to the end. Don't assume you have it.",
    "Oh, there's a ballad in <it>. Forty verses, and everyone weeping by the ninth.",
  ],
  on_thing: [
    "I hear <it> as a slow movement, with everybody swaying.",
    "If I'd had <it> when I was courting, I shouldn't have needed to bow so much.",
    "Nothing rhymes with <it>, in Penguin. I shall simply have to hold the note.",
    "How beautifully you say <it>. Like a gull falling downstairs, but with feeling.",
  ],
  on_sorrow: [
    "Oh, that's in a minor key. Don't hurry it. I'll hum underneath.",
    "My heart! Say no more. No, say a little more.",
  ],
  on_joy: [
    "Yes! That is what we're all standing here for!",
    "Oh, I shall be humming that for days.",
  ],
  on_anything: [
    "La la la, la la... no. Forgive me, do go on.",
    "It's not what you say, it's the little wobble at the end.",
  ],
  on_question: [
    "Ah, who can say? Not me, I only do the tunes.",
    "The answer is love. It generally is, and when it isn't, it still sounds well.",
  ],
  egg: "It hums. Or I hum, and it's too polite to say.",
  reputation: "Ansel? Five notes, all winter. We'd give anything to hear the sixth.",
  drowsy: [
    "Six thousand of us on the ice, all shouting, and I heard her as if the rest were snow... we bowed for two days...",
    "The wind is a B flat, you know. It has been since Sunday. You'd think it would want to go somewhere...",
    "La la la, la la... and then it goes... mm... it'll come to me if I sleep...",
  ],
  confides: [
    "Oh, but you haven't heard! It's practically an opera.",
    "Come closer, this wants to be done softly.",
  ],
  corrected: "Oh, but that doesn't scan at all! Very well. The truth so seldom does.",
  brought: "<who> brought me a few bars from you, rather flat.",
  set_right: "\"<words>\" Oh, so that's how it goes! I had it in quite the wrong key.",
  agrees: "For <who>! I shall deliver it with feeling.",
  gasps: ["La. La. Ow.", "Voice. Going. Tragic.", "Wind's. Off key."],
  bends: "Ansel, for once, doesn't sing it.",
}

const quill = Voice {
  look: "a father with a metal band on one flipper, who is looking straight up",
  hello: "They call me Quill, but my real name is on this band. I was picked up once, by the Tall Ones. I don't go on about it.",
  hello_again: "You've returned! In an orbit! Oh, this supports everything.",
  questions: [
    "What's the strangest place you've ever been?",
    "What do you do all day, when you're not being a penguin?",
  ],
  on_person: [
    "Has anybody ever weighed <it>? It's how they show that they care.",
    "I believe <it> may be one of the Tall Ones. Think. Were there ever boots?",
  ],
  on_thing: [
    "The Tall Ones had something like <it>, in the orange hut. They seemed to worship it.",
    "But what does one suppose is on the other side of <it>? Nobody ever asks.",
    "I have a theory about <it>. I've only had it a moment, but it explains a great deal.",
    "Ah, <it>. Yes. That will be connected with the moon.",
  ],
  on_sorrow: [
    "I think that's how one can tell there's somewhere else. It pulls.",
    "I have no theory for that. I'm sorry. I'll stay here while I work on it.",
  ],
  on_joy: [
    "Remarkable. And can it be repeated?",
    "Then the universe is at least partly on purpose.",
  ],
  on_anything: [
    "That is exactly what they would want us to think.",
    "Interesting. I'll put it to the stars, when they're back.",
  ],
  on_question: [
    "What a good question. Let's not spoil it.",
    "I have three answers to that, and they can't all be the moon.",
  ],
  egg: "I believe there's somebody in it. Think of that. No door.",
  reputation: "Quill? Something picked him up once, and in a way it never put him down.",
  drowsy: [
    "Suppose the sky is only the underside of more ice... and the stars are breathing holes... then who is it that comes up for air...",
    "These are wings, you know. I've looked into it. Somebody has been very quiet about that.",
    "What if we're the egg, all nine of us, and the dark is somebody's feet... mm...",
  ],
  confides: ["Keep looking ahead, and don't react.", "I have been piecing something together."],
  corrected: "A primary source! Then the whole theory collapses. How exciting.",
  brought: "<who> brought me a transmission from you. So somebody is out there.",
  set_right: "\"<words>\" Straight from the source! The rest must have been interference.",
  agrees: "A signal, for <who>. I have always wanted to be a relay.",
  gasps: ["Wind. Means. Something.", "They. Are. Watching.", "Nearly. Flew. Then."],
  bends: "Quill takes his eyes off the stars.",
}

test "a gasp is three words at most" {
  for gasp in of(each(Penguin.all)).gasps { expect gasp.words().count() <= 3 }
}

test "he names who a message is for and who brought one, and quotes your version of it" {
  voice = of(each(Penguin.all))
  expect phrase.fill(voice.agrees, [("who", "Zed")]).contains("Zed")
  expect phrase.fill(voice.brought, [("who", "Zed")]).starts_with("Zed brought")
  expect phrase.quote(voice.set_right, "Soup").contains("\"Soup.\"")
}
