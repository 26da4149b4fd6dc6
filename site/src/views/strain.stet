import icons { Icon }
import widgets/dialog
import ../element_ids
import ../game/game
import ../paint/portrait
import ../rules/letters
import ../rules/wording
import ./picture { Picture }

// One strain's portrait, with where it came from and a way to breed from it.
pub view StrainCard(id: Size, has_focus: Bool = false) {
  strain = game.album.strains.get(id) else return
  ink = strain.ink()
  spores = game.album.spores_taken_from(id)

  <article class="strain">
    <Picture
      width="750"
      height="750"
      aria-label="Portrait of {strain.name}"
      subject={(id, ink)}
      on.paint={portrait.paint(value, ink, id)}
    />
    <h3>{strain.name}</h3>
    <p class="ink">{ink.title()}</p>
    <p>{wording.recipe(ink)}</p>
    <p>
      if strain.parents is some((one, other)) {
        <span id={element_ids.parents_of(id)}>{wording.pair(one, other, game.album)}</span>
        ", day {strain.day}"
      } else {
        "Found growing wild"
      }
    </p>
    for letter in letters.all.filter(letter => letter.answer(game.album) == id) {
      <p class="thanks"><Icon name={icons.mail_check}/>" {letter.sender} is delighted"</p>
    }
    <TakeSpores strain={id} autofocus={has_focus}/>
    <p aria-live="polite">
      if spores == 0 { "None in the tray yet" } else { "{spores} in the tray" }
    </p>
  </article>
}

pub view TakeSpores(strain: Size, ...button) {
  <button
    aria-label="Take four spores from {game.album.strains[strain].name}"
    on.click={game.take_spores(strain)}
    ...
  >
    <Icon name={icons.pipette}/>"Take four spores"
  </button>
}

pub view Morning() {
  <dialog.Dialog class="morning" aria-label="New ink" on.close={game.greet_morning()}>
    <h2>
      "Good morning. The night left {game.newcomers.size.with_noun("new strain", "new strains")}."
    </h2>
    <div class="newcomers">
      // The first card takes the focus, or it would start on their box once that can scroll.
      for index, id in game.newcomers key id { <StrainCard id={id} has_focus={index == 0}/> }
    </div>
    <button class="primary" on.click={game.greet_morning()}>"Back to the bench"</button>
  </dialog.Dialog>
}
