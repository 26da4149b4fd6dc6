// The letters that ask for inks, and the shelf of shades that have been found.
import icons { Icon }
import ../game/game
import ../paint/bottle
import ../rules/goals { Goal }
import ../rules/inks { Shade }
import ../rules/letters { Letter }
import ../rules/wording
import ./picture { Picture }

live waiting = letters.unanswered(game.album)

pub view NextLetter() {
  <section class="letter" aria-label="Next letter">
    <Icon name={icons.mail}/>
    if @waiting.first() is some(letter) {
      <p>
        "{letter.sender} writes: " <q>{letter.words}</q> " " <b>{letter.wish.describe()}</b>
        <GoalButton letter={letter}/>
      </p>
    } else {
      <p>
        <b>"Every letter is answered."</b>
        " The whole village writes in your ink, and the straw is yours to play with."
      </p>
    }
  </section>
}

pub view Letters() {
  <section class="letters">
    <h2>
      "Letters " <small>"{letters.all.size - @waiting.size} of {letters.all.size} answered"</small>
    </h2>
    <ul>
      for letter in letters.all { <Entry letter={letter}/> }
    </ul>
  </section>
}

view Entry(letter: Letter) {
  live answer = letter.answer(game.album)

  <li class.answered={@answer is not none}>
    <Icon name={if @answer is none { icons.mail } else { icons.check }}/>
    <p>
      <b>{letter.wish.describe()}</b>
      if @answer is some(strain) {
        <small>"{letter.sender} has a bottle of {game.album.strains[strain].name}."</small>
      } else {
        <small>"{letter.sender}: " <q>{letter.words}</q></small>
      }
      <GoalButton letter={letter}/>
    </p>
  </li>
}

view GoalButton(letter: Letter) {
  goal = letter.goal(game.album) else return

  <button class="small" aria-pressed={game.goal == goal} on.click={plan_for(goal)}>
    "Plan for {goal.title()}"
  </button>
}

// On a phone, the bench's letter is a long way below its plan.
fn plan_for(goal: Goal) {
  game.set_goal(goal)
  if game.screen == :bench { Window.scroll_into_view("plan") }
}

pub view Shelf() {
  live found = Shade.all.filter(shade => letters.first_of(shade, game.album) is not none)

  <section class="shelf">
    <h2>"Ink shelf " <small>"{@found.size} of {Shade.all.size} shades"</small></h2>
    <ul>
      for shade in Shade.all {
        is_full = @found.has(shade)
        <li>
          <Picture
            width="120"
            height="120"
            aria-label={if is_full { "A full bottle" } else { "An empty bottle" }}
            subject={is_full}
            on.paint={bottle.paint(value, if is_full { shade } else { none })}
          />
          <b>{shade.title}</b>
          <small>{wording.shade_recipe(shade)}</small>
        </li>
      }
    </ul>
  </section>
}
