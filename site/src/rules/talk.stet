// What the two of them say.
import ./news { Event }
import ./ride { Ride }

pub table Speaker | label: Str {
  child           | "Pip"
  grandpa         | "Grandpa"
}

// An urgent remark cuts in on the last one. Any other is dropped unless there's a pause for it.
pub data Remark { speaker: Speaker, words: Text, is_urgent: Bool = false }

pub const opening = Remark { speaker: :child, words: "Push me over\nthe moon, Grandpa!" }

const chatter: List<(Speaker, Text)> = [
  (:grandpa, "I only have small\npushes, mind."),
  (:child, "Higher!"),
  (:grandpa, "Little and often\ndoes it."),
  (:child, "I can see\nour house!"),
  (:grandpa, "Hush, you’ll wake\nthe baker."),
  (:child, "The sky smells\nof blueberries!"),
  (:grandpa, "Oof. That one\nwas my knee."),
  (:child, "Is the moon\nticklish?"),
  (:grandpa, "Your mother went\nround it twice."),
  (:child, "My socks are\ncoming off!"),
  (:grandpa, "Gran has left\nthe light on."),
  (:child, "I’m not even\na bit sleepy."),
]

// While she sits on the moon, he asks and she answers.
const moon_chat: List<(Text, Text)> = [
  ("What can you see\nfrom up there?", "Our house! And\nGran’s slippers!"),
  ("Is it made\nof cheese?", "No. It’s more\nlike a biscuit."),
  ("Just look at\nwhat you drew.", "I used every\nsingle pen!"),
  ("All that, from\nlittle pushes.", "They were very\ngood pushes."),
  ("Are you warm\nenough, Pip?", "Yes. The moon\nis toasty."),
  ("Take your time.\nI’ll be right here.", "Just one more\nwave, then."),
]

fn urgent(speaker: Speaker, words: Str) -> Remark { Remark { speaker, words, is_urgent: true } }

pub fn remark_on(event: Event, go: Ride) -> Remark? {
  match event {
    :pushed if go.grandpa.pushes % 2 == 1 => {
      (speaker, words) = chatter[go.grandpa.pushes / 2 % chatter.size]
      Remark { speaker, words }
    }
    :pushed => none
    :caught(:moon) => Remark { speaker: :child, words: "Wake up, moon!" }
    :caught(_) => Remark { speaker: :child, words: "I caught a star!" }
    :went_slack => Remark { speaker: :child, words: "Ooh, my tummy!" }
    :bumped(_) => Remark { speaker: :child, words: "Boing!" }
    :went_over(:moon, 1) => urgent(:grandpa, "There she goes!")
    :went_over(_, 1) => urgent(:child, "Wheee!")
    :went_over(_, _) => none
    :sat_down(1, _) => urgent(:child, "Hello down there!\nYou’re ever so small!")
    :sat_down(_, _) => urgent(:child, "Round and round!\nDid you see me?")
    :chatted(lines_before) => {
      (his, hers) = moon_chat[lines_before / 2 % moon_chat.size]
      if lines_before % 2 == 0 { urgent(:grandpa, his) } else { urgent(:child, hers) }
    }
    :let_go(:called) if go.has_sat => urgent(:child, "Catch me!")
    :let_go(:called) => urgent(:grandpa, "Umbrella up, Pip.\nI’ve got you.")
    :let_go(:stranded) => urgent(:grandpa, "I can’t reach you.\nDown you come.")
    :let_go(:out_of_ink) => urgent(:grandpa, "The pens are dry.\nDown you come.")
    :let_go(:bedtime) => urgent(:grandpa, "Bedtime, Pip.\nDown you come.")
    :came_home => urgent(:child, if go.has_sat { "Once more,\nGrandpa?" } else { "Again! Again!" })
  }
}
