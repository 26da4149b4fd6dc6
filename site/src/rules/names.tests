// Ways of typing a name that make no difference to how it reads.
type Disguise = capitals | loose_accents | more_space | hard_space | invisible(u8)

fn disguised(name: Str, disguise: Disguise) -> Text {
  match disguise {
    :capitals => unicode.upper(name)
    :loose_accents => unicode.nfd(name)
    :more_space => name.replace(" ", "  ")
    :hard_space => name.replace(" ", "\u{a0}")
    :invisible(which) => {
      mark = ["\u{200b}", "\u{ad}", "\u{2060}", "\u{200e}"][which % 4]
      mark + name.replace(" ", " {mark} ")
    }
  }
}

test "no disguise makes a name free, or makes it another's" (first: Disguise, second: Disguise) {
  typed = disguised(disguised("é b", first), second)
  expect objection(typed, ["é b"]) == "There's already a strain called {typed}."
  expect objection("é b", [typed]) == "There's already a strain called é b."
  expect objection(typed, ["e b", "éb", "é c"]) is none
  expect objection(disguised(disguised("", first), second), []) == "A strain needs a name."
}
