import ../game
import ../rules/genes { Drip, Pigment }
import ../rules/goals { Wanted }
import ./spore { Spore }
import ./verdicts { VerdictMark }

// Every spore, in its set of sisters, with the newest set first.
pub view Tray() {
  var wanted = Wanted {}
  live shown = List
    .filled_by(game.album.set_count(), set => Size(set))
    .filter(set => [0, 1, 2, 3].any(place => @wanted.matches(game.album.looks_of(4 * set + place))))

  // Neither a search nor the list's scrolling should hide a new set, so both start afresh.
  task show_new_set {
    restart on game.album.set_count()

    @wanted = Wanted {}
  }

  <section class="tray" aria-label="Spore tray" tabindex="-1">
    <div class="search">
      <h2>"Spore tray"</h2>
      <select aria-label="Pigment" value={edit @wanted.pigment}>
        <option value="">"any pigment"</option>
        for pigment in Pigment.all { <option value={pigment.name}>{pigment.name}</option> }
      </select>
      <select aria-label="Drip" value={edit @wanted.drip}>
        <option value="">"any drip"</option>
        for drip in Drip.all { <option value={drip.name}>{drip.name}</option> }
      </select>
    </div>
    <ul key={game.album.set_count()}>
      for set in @shown.reversed() { <Sisters set={set} wanted={@wanted}/> }
    </ul>
    if @shown.is_empty() {
      <p>
        "No spore has those looks yet. Take some from a strain that has both. "
        <button class="link" on.click={@wanted = Wanted {}}>"Show them all"</button>
      </p>
    }
  </section>
}

view Sisters(set: Size, wanted: Wanted) {
  source = game.album.source_of(4 * set)
  strain = game.album.strains[source]

  <li>
    <header>
      <h3>"{strain.name} " <small>{strain.ink().title()}</small></h3>
      <button
        class="plain more"
        aria-label="Take 4 more from {strain.name}"
        on.click={game.take_spores(source)}
      >
        "+4"
      </button>
    </header>
    <div class="sisters">
      for spore in 4 * set..4 * set + 4 { <SporeButton spore={spore} wanted={wanted}/> }
    </div>
  </li>
}

view SporeButton(spore: Size, wanted: Wanted) {
  looks = game.album.looks_of(spore)

  <button
    class="plain spore"
    class.unwanted={not wanted.matches(looks)}
    aria-label={game.album.spore_name(spore)}
    aria-describedby="traits-{spore}"
    aria-pressed={game.picked == spore}
    on.click={game.pick(spore)}
  >
    <Spore pigment={looks.pigment} drip={looks.drip}/>
    <b>"{game.album.spore_number(spore)}"</b>
    <small id="traits-{spore}">"{looks.pigment.name} {looks.drip.name}"</small>
    if game.picked is some(picked) and picked != spore {
      <span class="verdict"><VerdictMark verdict={game.notebook.verdict(picked, spore)}/></span>
    }
  </button>
}
