import ../game
import ./spore { Spore }
import ./verdicts { VerdictMark }

// Every spore, in its set of sisters, with the newest set first.
pub view Tray() {
  <section class="tray" aria-label="Spore tray">
    <h2>"Spore tray"</h2>
    <ul>
      for set in reverse 0..game.album.sets.size { <Sisters set={set}/> }
    </ul>
  </section>
}

view Sisters(set: Size) {
  source = game.album.sets[set].strain
  strain = game.album.strains[source]

  <li>
    <header>
      <h3>"{strain.name} " <small>{strain.ink().title()}</small></h3>
      <button
        class="plain more"
        aria-label="Take 4 more from {strain.name}"
        on.click={game.take_spores(source)}
      >
        "+4"
      </button>
    </header>
    <div class="sisters">
      for spore in 4 * set..4 * set + 4 { <SporeButton spore={spore}/> }
    </div>
  </li>
}

view SporeButton(spore: Size) {
  genome = game.album.genome(spore)

  <button
    class="plain spore"
    aria-label={game.album.spore_name(spore)}
    aria-describedby="traits-{spore}"
    aria-pressed={game.picked == spore}
    on.click={game.pick(spore)}
  >
    <Spore pigment={genome.pigment} drip={genome.drip}/>
    <b>"{game.album.spore_number(spore)}"</b>
    <small id="traits-{spore}">"{genome.pigment.name} {genome.drip.name}"</small>
    if game.picked is some(picked) and picked != spore {
      <span class="verdict"><VerdictMark verdict={game.notebook.verdict(picked, spore)}/></span>
    }
  </button>
}
