import ../game/game
import ../rules/album { spores_in }
import ../rules/genes { Drip, Pigment }
import ../rules/goals { Wanted }
import ./spore { Spore }
import ./verdicts { VerdictMark }

// Every spore, in its set of sisters.
pub view Tray() {
  var wanted = Wanted {}

  // The sets that +4 has taken here, each with the search that it shows in whatever its looks.
  var taken = Map<Size, Wanted>()
  live newest_from_elsewhere = game.tray.filter(set => not @taken.has(set)).max()
  live shown = game.tray.filter(set => @taken.get(set) == @wanted or has_match(set, @wanted))

  fn take_more(set: Size) {
    if game.take_more(set) is some(new_set) { @taken[new_set] = @wanted }
  }

  <section class="tray" aria-label="Spore tray" tabindex="-1">
    <div class="search">
      <h2>"Spore tray"</h2>
      <select aria-label="Pigment" value={edit @wanted.pigment}>
        <option value="">"any pigment"</option>
        for pigment in Pigment.all { <option value={pigment.name}>{pigment.name}</option> }
      </select>
      <select aria-label="Drip" value={edit @wanted.drip}>
        <option value="">"any drip"</option>
        for drip in Drip.all { <option value={drip.name}>{drip.name}</option> }
      </select>
    </div>
    // Nothing should hide a set from elsewhere, so each brings a new list, which starts at its top
    // and with no search.
    <ul key={@newest_from_elsewhere} on.mount={@wanted = Wanted {}}>
      // A card belongs to its place and not its set, so that the focus stays on the spot too.
      for place, set in @shown key place {
        <Sisters set={set} wanted={@wanted} on.more={take_more(set)}/>
      }
    </ul>
    if @shown.is_empty() {
      <p>
        "No spore has those looks yet. Take some from a strain that has both. "
        <button class="link" on.click={@wanted = Wanted {}}>"Show them all"</button>
      </p>
    }
  </section>
}

fn has_match(set: Size, wanted: Wanted) -> Bool {
  spores_in(set).any(spore => wanted.matches(game.album.looks_of(spore)))
}

view Sisters(set: Size, wanted: Wanted, on.more) {
  strain = game.album.strains[game.album.source_of_set(set)]

  <li>
    <h3>"{strain.name} " <small>{strain.ink().title()}</small></h3>
    <div class="sisters">
      for spore in spores_in(set) { <SporeButton spore={spore} wanted={wanted}/> }
    </div>
    <button class="plain more" aria-label="Take 4 more from {strain.name}" on.click={on.more()}>
      "+4"
    </button>
  </li>
}

view SporeButton(spore: Size, wanted: Wanted) {
  looks = game.album.looks_of(spore)

  <button
    class="plain spore"
    class.unwanted={not wanted.matches(looks)}
    aria-label={game.album.spore_name(spore)}
    aria-describedby="traits-{spore}"
    aria-pressed={game.picked == spore}
    on.click={game.pick(spore)}
  >
    <Spore pigment={looks.pigment} drip={looks.drip}/>
    <b>"{game.album.spore_number(spore)}"</b>
    <small id="traits-{spore}">"{looks.pigment.name} {looks.drip.name}"</small>
    if game.picked is some(picked) and picked != spore {
      <span class="verdict"><VerdictMark verdict={game.notebook.verdict(picked, spore)}/></span>
    }
  </button>
}
