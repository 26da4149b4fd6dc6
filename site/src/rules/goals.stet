// What the player is breeding toward.
import json { Json }
import ./genes { Couple, Deal, Drip, Genome, Looks, Pigment }
import ./inks { Ink, Pattern, Shade }

// An ink, or a shade alone, or a pattern alone.
pub data Goal { shade: Shade? = none, pattern: Pattern? = none }
  where shade is not none or pattern is not none

pub Goal is Json

pub fn Goal.is_met_by(self, ink: Ink) -> Bool {
  (@shade is none or @shade == ink.shade) and (@pattern is none or @pattern == ink.pattern)
}

pub fn Goal.title(self) -> Text {
  [@shade.map(it => Text(it.title)), @pattern.map(it => Text(it.title))]
    .filter_map(it => it)
    .join(" ")
}

// Looks that are being searched for, such as one half of a goal. A part that's none can be
// anything.
pub data Wanted { pigment: Pigment? = none, drip: Drip? = none }

pub fn Wanted.matches(self, looks: Looks) -> Bool {
  (@pigment is none or @pigment == looks.pigment) and (@drip is none or @drip == looks.drip)
}

// How many in four of a strain's spores have these looks, on average. It's 0 if it doesn't shed
// them.
pub fn Wanted.in_four(self, ink: Ink) -> Int {
  claim result is 0 | 1 | 2 | 4

  [ink.shade.first, ink.shade.second].count(pigment => @pigment is none or @pigment == pigment)
    * [ink.pattern.first, ink.pattern.second].count(drip => @drip is none or @drip == drip)
}

// What a strain's parents have to look like, for it to shed these looks.
pub fn Wanted.ingredients(self) -> Halves {
  Halves { first: Wanted { pigment: @pigment }, second: Wanted { drip: @drip } }
}

// What two parents have to look like.
pub data Halves { first: Wanted, second: Wanted }

pub fn Halves.fit(self, one: Looks, other: Looks) -> Bool {
  (@first.matches(one) and @second.matches(other))
    or (@first.matches(other) and @second.matches(one))
}

// The two ways to split a goal. They come to the same unless it has two pigments and two drips.
pub fn Goal.splits(self) -> [Halves; 2] {
  (pigment, other_pigment) = (@shade?.first, @shade?.second)
  (drip, other_drip) = (@pattern?.first, @pattern?.second)
  [
    Halves {
      first: Wanted { pigment, drip },
      second: Wanted { pigment: other_pigment, drip: other_drip },
    },
    Halves {
      first: Wanted { pigment, drip: other_drip },
      second: Wanted { pigment: other_pigment, drip },
    },
  ]
}

// Two spores fit one of a goal's splits exactly when their ink would meet it.
pub proof fn splits_give_goal(goal: Goal, one: Looks, other: Looks) {
  claim (goal.splits()[0].fit(one, other) or goal.splits()[1].fit(one, other))
    == goal.is_met_by(inks.ink_of(one, other))
}

// Two spores' strain sheds a half exactly when they have its ingredients, or one has it already.
pub proof fn ingredients_give_half(half: Wanted, one: Looks, other: Looks) {
  claim (half.ingredients().fit(one, other) or half.matches(one) or half.matches(other))
    == (half.in_four(inks.ink_of(one, other)) > 0)
}

// Taking spores is never in vain: a strain that sheds some looks can give them in a spore that
// fruits with any partner at all.
pub proof fn taking_can_help(couple: Couple, hope: Wanted, partner: Genome) {
  require hope.in_four(inks.ink_of(couple.first.looks(), couple.second.looks())) > 0
  claim any deal: Deal {
    hope.matches(couple.shed(deal)[0].looks()) and genes.can_fruit(couple.shed(deal)[0], partner)
  }

  first = couple.first
  lucky = Deal {
    mating_a: if first.mating_a != partner.mating_a { :front } else { :back },
    mating_b: if first.mating_b != partner.mating_b { :front } else { :back },
    pigment: if hope.pigment == first.pigment { :front } else { :back },
    drip: if hope.drip == first.drip { :front } else { :back },
  }

  prove hope.matches(couple.shed(lucky)[0].looks())
    and genes.can_fruit(couple.shed(lucky)[0], partner)
}
