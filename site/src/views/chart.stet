// Every ink, with a row for each shade and a column for each pattern. The headings are goals too.
import widgets/list_keys
import ../game/game
import ../paint/portrait
import ../rules/goals { Goal }
import ../rules/inks { Ink, Pattern, Shade }
import ./picture { Picture }

// The headings are in row 0 and column 0, and their corner is empty.
data Cell { row: Size, column: Size }

fn Cell.id(self) -> HtmlName { "chart-{@row}-{@column}" }

fn Cell.goal(self) -> Goal {
  Goal {
    shade: if @row > 0 { Shade.all[@row - 1] } else { none },
    pattern: if @column > 0 { Pattern.all[@column - 1] } else { none },
  }
}

// Where a key goes from here, if it's one that moves.
fn Cell.after(self, key: Str) -> Cell? {
  if list_keys.move_for(key, :row) is some(move) {
    column = list_keys.item_after(move, @column, Pattern.all.size + 1, :stop, it => it + @row > 0)
    return Cell { ..self, column: try column }
  }

  move = try list_keys.move_for(key, :column)
  row = list_keys.item_after(move, @row, Shade.all.size + 1, :stop, it => it + @column > 0)
  Cell { ..self, row: try row }
}

// The chart is under the family tree, which can be very long.
pub fn turn_to_chart() {
  game.turn_to(:album)
  Window.focus("chart")
  Window.scroll_to("chart")
}

// The page goes back to its top first, so that the dishes show with the plan.
fn turn_to_plan() {
  game.turn_to(:bench)
  Window.scroll_to("screens")
  Window.focus("plan")
}

pub view Chart() {
  // Tab stops only at this cell, and the arrow keys reach the rest.
  var current = Cell { row: 1, column: 1 }
  live found = Set.of(game.album.inks())

  <section id="chart" class="chart" aria-label="Ink chart" tabindex="-1">
    <h2>
      "Ink chart " <small>"{@found.size} of {Shade.all.size * Pattern.all.size} found"</small>
    </h2>
    <table role="grid" aria-label="Inks, by shade and pattern">
      <thead>
        <tr>
          <td></td>
          for across, pattern in Pattern.all key across {
            <th scope="col">
              <Choice cell={Cell { row: 0, column: across + 1 }} current={edit @current}>
                <span>{pattern.title}</span>
              </Choice>
            </th>
          }
        </tr>
      </thead>
      <tbody>
        for down, shade in Shade.all key down {
          <tr>
            <th scope="row">
              <Choice cell={Cell { row: down + 1, column: 0 }} current={edit @current}>
                {shade.title}
              </Choice>
            </th>
            for across, pattern in Pattern.all key across {
              ink = Ink { shade, pattern }
              <td>
                <Choice cell={Cell { row: down + 1, column: across + 1 }} current={edit @current}>
                  <Swatch ink={ink} is_found={@found.has(ink)}/>
                </Choice>
              </td>
            }
          </tr>
        }
      </tbody>
    </table>
    <div class="row">
      <p role="status">
        if game.goal is some(goal) {
          "Your goal is " <b>{goal.title()}</b> "."
        } else {
          "Choose an ink, a shade or a pattern as your goal."
        }
      </p>
      if game.goal is not none {
        <button class="small primary" on.click={turn_to_plan()}>"See the plan"</button>
        <button class="small ghost" on.click={game.set_goal(none)}>"Drop the goal"</button>
      }
    </div>
  </section>
}

view Choice(cell: Cell, edit current: Cell, children: view()) {
  <button
    id={cell.id()}
    class="plain choice"
    tabindex={if @current == cell { 0 } else { -1 }}
    aria-pressed={game.goal == cell.goal()}
    on.focus={@current = cell}
    on.click={game.set_goal(cell.goal())}
    on.keydown={
      next = cell.after(event.key) else return
      event.prevent_default()
      Window.focus(next.id())
    }
  >
    children()
  </button>
}

view Swatch(ink: Ink, is_found: Bool) {
  if is_found {
    <Picture
      width="144"
      height="144"
      aria-label="{ink.title()}, found"
      subject={ink}
      on.paint={portrait.paint_swatch(value, ink)}
    />
  } else {
    <span class="sr-only">{ink.title()}</span>
  }
}
