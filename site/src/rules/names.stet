// Names for new strains. The player can change them later.
import unicode

const given_names: List<Text> = [
  "Agatha", "Barnaby", "Clemency", "Digby", "Edith", "Fergus", "Griselda", "Horace", "Isolde",
  "Jasper", "Keziah", "Lionel", "Mabel", "Norbert", "Ottilie", "Percy", "Queenie", "Rufus",
  "Sybil", "Tobias", "Ursula", "Vernon", "Winifred", "Xavier", "Yolande", "Zebedee",
]

// A name has to fit under its portrait in the album.
pub const longest = 14

pub fn first_free(taken: [Text]) -> Text {
  readings = Set.of(taken.map(name => reading(name)))
  var count = 0
  loop {
    name = candidate(count)
    if not readings.has(reading(name)) { return name }
    count += 1
  }
}

// Once the alphabet is used up, it starts again with "Agatha (2)".
fn candidate(count: Int) -> Text {
  (name, round) = (given_names[count % given_names.size], count / given_names.size + 1)
  if round == 1 { name } else { "{name} ({round})" }
}

// Why a strain can't have this name, or none if it can.
pub fn objection(name: Str, taken: [Text]) -> Text? {
  if reading(name).is_empty() { return "A strain needs a name." }
  if name.char_count() > longest { return "A name can have up to {longest} letters." }
  if taken.any(other => reading(other) == reading(name)) {
    return "There's already a strain called {name}."
  }

  none
}

// What's left of a name without its case, its spacing and any characters that don't show.
fn reading(name: Str) -> Text {
  var visible = ""
  for letter in name.chars {
    if not unicode.is_default_ignorable(letter) { visible.push_char(letter) }
  }

  unicode.name_key(unicode.words(visible).join(" "))
}

expect first_free(["Barn", "AGATHA"]) == "Barnaby"
expect first_free(given_names) == "Agatha (2)"
expect objection("Éa", ["éa"]) == "There's already a strain called Éa."
expect objection("é".repeat(14), []) is none
expect objection("é".repeat(15), []) == "A name can have up to 14 letters."
