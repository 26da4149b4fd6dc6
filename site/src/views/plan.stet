// The goal, and the matchmaker's plan for it.
import ../game/game
import ../rules/garden { Vacancy }
import ../rules/matchmaker { Listing, Pair, Source, Step }
import ../rules/wording
import ./bench { turn_to_dish }
import ./chart { turn_to_chart }
import ./strain { TakeSpores }
import ./verdicts { VerdictMark }

pub view Matchmaker() {
  goal = game.goal else return
  plan = game.plan else return

  <section id="plan" class="plan" aria-label="Plan" tabindex="-1">
    <header>
      <h2>"Goal: {goal.title()}"</h2>
      if plan.lists_pairs() { <NextPair/> }
      <button class="small ghost" on.click={turn_to_chart()}>"Change"</button>
      <button class="small ghost" aria-label="Drop the goal" on.click={game.set_goal(none)}>
        "Drop"
      </button>
    </header>
    match plan {
      :reached(id) => {
        strain = game.album.strains[id]
        <p><b>"Reached"</b> " by {strain.name}, whose ink is {strain.ink().title()}."</p>
      }
      :steps(steps) => {
        for index, step in steps key index { <Advice step={step}/> }
        if steps.is_empty() { <p>"No strain in the album has what that would take."</p> }
      }
    }
  </section>
}

// This follows every tick, so it's kept apart from the plan, which takes longer to work out.
view NextPair() {
  live vacancy = game.garden.vacancy()

  <span class="next" aria-live="polite">
    if @vacancy is some(Vacancy { place, needs_clearing }) {
      "Next pair: dish {place + 1}"
      if needs_clearing { ", which will be cleared" }
    } else {
      "No dish is free"
    }
  </span>
}

view Advice(step: Step) {
  <div class="step">
    <p>
      if step.parent is some(half) {
        <b>"Breed a parent first."</b> " No strain sheds {wording.looks(half)}. "
      }
      match step.action {
        :sow(listing) => <PairTotal listing={listing} is_for_parent={step.parent is not none}/>
        :take_spores(source) => <Hope source={source}/>
      }
    </p>
    match step.action {
      :sow(listing) => <ol>
        for pair in listing.shown key (pair.one, pair.other) { <Candidate pair={pair}/> }
      </ol>
      :take_spores(source) => <Taking strain={source.strain}/>
    }
  </div>
}

view PairTotal(listing: Listing, is_for_parent: Bool) {
  total = listing.total.with_noun("pair", "pairs")

  if is_for_parent {
    "{total} could give one that does."
  } else {
    <b>"Sow."</b> " {total} could give it."
  }
  if listing.total > listing.shown.size { " Here are the first {listing.shown.size}." }
}

view Hope(source: Source) {
  <b>"Take spores"</b> " from {game.album.strains[source.strain].name}, "
  "hoping for {wording.looks(source.hope)}: {source.in_four} in four on average."
}

view Taking(strain: Size) {
  name = game.album.strains[strain].name

  <div class="row">
    <TakeSpores class="small" strain={strain}/>
    // An unlucky set leaves the advice as it was, so this shows that the press did something.
    <small aria-live="polite">
      "{game.album.spores_taken_from(strain)} from {name} in the tray"
    </small>
  </div>
}

view Candidate(pair: Pair) {
  live names = wording.pair(pair.one, pair.other, game.album)
  live places = game.garden.places_of(pair.one, pair.other)

  <li>
    <h3>{@names}</h3>
    <small class="ink">{pair.ink.title()}</small>
    <small class="notes">
      if pair.is_sure {
        <b class="certain"><VerdictMark verdict={:sure}/>"sure"</b>
      }
      for place in @places { <span>"dish {place + 1}"</span> }
    </small>
    <button
      class="small"
      aria-label="Sow {@names}"
      on.click={if game.sow_pair(pair.one, pair.other) is some(place) { turn_to_dish(place) }}
    >
      "Sow"
    </button>
  </li>
}
