// Reads back what the program printed, knowing nothing of the game's insides.

pub data Speech { speaker: Text, text: Text }

// A heading, and all that follows it up to the next one.
pub data Scene {
  title: Text,
  typed: List<Text> = [],
  speeches: List<Speech> = [],
  greeting: Text = "",  // what's said before you type anything
  narration: List<Text> = [],
}

pub fn Scene.neighbour(self) -> Str? { @title.cut_text(", beside ").1 }
pub fn Scene.is_windy(self) -> Bool { @title.starts_with("The windward edge") }

pub fn scenes_of(printed: Str) -> List<Scene> {
  var scenes = List<Scene>()
  for line in printed.lines() {
    if line.strip_prefix("  ~ ") is some(title) {
      scenes.push(Scene { title: title.trim_suffix(" ~") })
      continue
    }

    if scenes.is_empty() or line.is_empty() { continue }
    edit scene = scenes[scenes.size - 1]
    if line.strip_prefix("> ") is some(typed) {
      scene.typed.push(typed)
    } else if line.strip_prefix("    ") is some(speech) {
      (speaker, some(text)) = speech.cut_text(": ") else panic("a speech names its speaker")
      scene.speeches.push(Speech { speaker, text })
      if scene.typed.is_empty() { scene.greeting.add(text) }
    } else {
      scene.narration.push(line.trim_start())
    }
  }

  scenes
}
