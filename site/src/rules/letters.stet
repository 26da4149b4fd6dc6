// Neighbors write to ask for inks. A letter is answered as soon as the album has what it asks for.
import ./album { Album }
import ./goals { Goal }
import ./inks { Shade }
import ./wording

pub type Wish = generation(Int) | ink(Goal) | every_shade

pub data Letter { key sender: Text, words: Text, wish: Wish }

pub const all: List<Letter> = [
  Letter {
    sender: "Aunt Maud",
    words: "Ink from a mushroom? Raise some yourself and I'll believe it.",
    wish: :generation(1),
  },
  Letter {
    sender: "The postmistress",
    words: "All my complaints deserve to be written in green.",
    wish: :ink(Goal { shade: :verdigris }),
  },
  Letter {
    sender: "The jeweler",
    words: "Have you anything that drips like a necklace?",
    wish: :ink(Goal { pattern: :pearls }),
  },
  Letter {
    sender: "The schoolmaster",
    words: "Forty essays to mark, and not a drop of red left.",
    wish: :ink(Goal { shade: :crimson }),
  },
  Letter {
    sender: "The herald",
    words: "I only use ink that knows its great-grandparents.",
    wish: :generation(3),
  },
  Letter {
    sender: "The jam maker",
    words: "My labels should look like plums, and like spring.",
    wish: :ink(Goal { shade: :damson, pattern: :catkins }),
  },
  Letter {
    sender: "The astronomer",
    words: "For my atlas I need a clear blue, full of stars.",
    wish: :ink(Goal { shade: :cobalt, pattern: :starburst }),
  },
  Letter {
    sender: "The bride",
    words: "The invitations must be gold, and as fine as my veil.",
    wish: :ink(Goal { shade: :gold, pattern: :lace }),
  },
  Letter {
    sender: "The museum",
    words: "We have cleared a shelf with room for ten bottles.",
    wish: :every_shade,
  },
]

pub fn Wish.describe(self) -> Text {
  match self {
    :generation(1) => "Any strain of your own"
    :generation(count) => "A strain {count} generations from the wild"
    :ink(goal) => "{goal.title()} ({wording.goal_recipe(goal)})"
    :every_shade => "All ten shades"
  }
}

// The strain whose arrival answered the letter.
pub fn Letter.answer(self, album: Album) -> Size? {
  match @wish {
    :generation(count) => album.strains.find_where(strain => strain.generation >= count)
    :ink(goal) => first_to_meet(goal, album)
    :every_shade => {
      firsts = Shade.all.filter_map(shade => first_of(shade, album))
      if firsts.size == Shade.all.size { firsts.max() } else { none }
    }
  }
}

// What to breed toward for this letter, if it asks for looks that the album lacks.
pub fn Letter.goal(self, album: Album) -> Goal? {
  if @answer(album) is not none { return none }
  match @wish {
    :generation(_) => none
    :ink(goal) => goal
    :every_shade => Goal { shade: try Shade.all.first_where(it => first_of(it, album) is none) }
  }
}

fn first_to_meet(goal: Goal, album: Album) -> Size? {
  album.strains.find_where(strain => goal.is_met_by(strain.ink()))
}

pub fn first_of(shade: Shade, album: Album) -> Size? { first_to_meet(Goal { shade }, album) }

pub fn unanswered(album: Album) -> List<Letter> {
  all.filter(letter => letter.answer(album) is none)
}
