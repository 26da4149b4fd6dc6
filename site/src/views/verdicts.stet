// The notebook's page on the spore that's in hand.
import icons { Icon }
import ../game/game
import ../rules/notebook { Verdict }
import ../rules/wording

pub view Verdicts() {
  <section class="notebook" aria-label="Notebook">
    if game.picked is some(spore) {
      <h2>"Notebook " <small>"on {game.album.spore_name(spore)}"</small></h2>
      <Partners key={spore} spore={spore}/>
    } else {
      <h2>"Notebook"</h2>
      <p>
        "Every spore hides two mating genes, A and B. Two colonies fruit only if both differ. "
        "Pick a spore to see what your results say about it."
      </p>
    }
  </section>
}

pub view VerdictMark(verdict: Verdict) {
  if verdict.is_ruled_out {
    <span class="mark ruled-out"><Icon name={icons.x}/></span>
  } else if verdict == :sure {
    <span class="mark sure"><Icon name={icons.heart}/></span>
  }
}

view Partners(spore: Size) {
  var asked: Size? = none
  live partners = game.notebook.partners(spore, game.album.spore_count())

  <Group title="Sure to fruit" spore={spore} others={@partners.sure} asked={edit @asked}/>
  <Group title="Ruled out" spore={spore} others={@partners.ruled_out} asked={edit @asked}/>
  <p class="tally">
    if @partners.sure.is_empty() and @partners.ruled_out.is_empty() {
      "Nothing is settled yet. Sow it beside another spore, and watch where they meet."
    } else {
      "{@partners.open.size.with_noun("pairing", "pairings")} still open. Choose a name for the reason."
    }
  </p>
}

view Group(title: Str, spore: Size, others: [Size], edit asked: Size?) {
  if others.is_empty() { return }
  <div role="group" aria-label={title}>
    <h3>{title}</h3>
    <div class="names">
      for other in others {
        name = game.album.spore_name(other)
        <button
          class="plain partner"
          aria-label="Why {name}?"
          aria-pressed={@asked == other}
          on.click={@asked = if @asked == other { none } else { other }}
        >
          <VerdictMark verdict={game.notebook.verdict(spore, other)}/>
          {name}
        </button>
      }
    </div>
  </div>
  if @asked is some(other) and others.has(other) { <Reason one={spore} other={other}/> }
}

view Reason(one: Size, other: Size) {
  live cited = notebook.evidence(game.album.set_count(), game.results, one, other)
  live is_direct = @cited.any(seen => seen.is_between(one, other))

  <ol class="reason" aria-live="polite">
    for index, seen in @cited key index { <li>{wording.recount(seen, game.album)}</li> }
    if not @is_direct {
      <li>
        "So {game.album.spore_name(one)} and {game.album.spore_name(other)} "
        "{wording.conclusion(game.notebook.verdict(one, other))}. "
        <small>"Remember that four sisters split each gene two and two."</small>
      </li>
    }
  </ol>
}
