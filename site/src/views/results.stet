// Everything that the notebook goes by: how to read a meeting, and each one that has been seen.
import fields
import extra/data_table { DataTable }
import ../game/game
import ../paint/specimen
import ../rules/genes { Reaction }
import ../rules/wording
import ./picture { Picture }

data Row { number: Int, day: Int, pair: Text, sight: Text, meaning: Text, strain: Text }

Row is fields.Fields

table explanation(reaction: Reaction) -> Str {
  :joined  => "The threads knit into a golden seam, and caps rise from it."
  :thinned => "The threads starve, and leave a bare brown band."
  :walled  => "The threads stop dead at a dark, rusty line."
  :mingled => "The threads pass through each other, and nothing comes of it."
}

pub view Results() {
  <div class="results">
    <h2>"How to read a dish"</h2>
    <p>
      "Every spore has a version of two hidden mating genes, A and B, and two colonies fruit only if both differ. "
      "Spores come in sets of four sisters. For each gene, two sisters take after one parent and two after the other. "
      "The notebook works from those facts and your results, and from nothing else."
    </p>
    <ul>
      for reaction in Reaction.all {
        <li>
          <Picture
            width="480"
            height="240"
            aria-label="Two colonies that {wording.sight(reaction)}"
            subject={reaction}
            on.paint={specimen.paint(value, reaction)}
          />
          <h3>"They {wording.sight(reaction)}: " <i>{wording.meaning(reaction)}</i></h3>
          <p>{explanation(reaction)}</p>
        </li>
      }
    </ul>
    <h2>"What you have seen"</h2>
    if game.results.is_empty() {
      <p>"You haven't seen any colonies meet yet. Sow two spores in a dish, and mist it."</p>
    } else {
      <Meetings/>
    }
  </div>
}

view Meetings() {
  live columns = [
    data_table.column("number", "No.", numeric: true, searchable: false),
    data_table.column("pair", "Pair"),
    data_table.column("sight", "What they did", filter: true),
    data_table.column("meaning", "What it shows"),
    data_table.column("strain", "Their strain"),
    data_table.column("day", "Day", numeric: true, searchable: false),
  ]
  live rows = List.filled_by(game.results.size, index => row_for(index))
  live table = data_table.table(@rows, row => "{row.number}", @columns, default_sort: "-number")

  <DataTable table={@table} label="Meetings"/>
}

fn row_for(index: Size) -> Row {
  seen = game.results[index]
  Row {
    number: index + 1,
    day: seen.day,
    pair: wording.pair(seen.one, seen.other, game.album),
    sight: wording.sight(seen.reaction),
    meaning: wording.meaning(seen.reaction),
    strain: game.album.child_of(seen.one, seen.other).map(id => game.album.strains[id].name)
      else "",
  }
}
