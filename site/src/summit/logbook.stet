// The whole ride with the leaves off, and what each rider earned by it.
import fields
import extra/data_table
import ../rules/cards { weigh }
import ../rules/game { Game }
import ../rules/rider { Rider }
import ../rules/road { place_name }
import ../story { francs, recount, roadside_price, summit_price }

pub data Entry { village: Text, yours: Int, theirs: Int, total: Int, limit: Int, outcome: Text }
pub Entry is fields.Fields

fn entries(game: Game, rival: Str) -> List<Entry> {
  List.filled_by(game.climbs.size, stop => {
    climb = game.climbs[stop]
    Entry {
      village: place_name(stop),
      yours: weigh(climb.mine),
      theirs: weigh(climb.theirs),
      total: climb.total(),
      limit: climb.limit,
      outcome: recount(climb.outcome, rival),
    }
  })
}

fn kilos_column(field: Str, label: Str) -> data_table.Column {
  data_table.column(field, label, sortable: false, numeric: true)
}

pub view Logbook(game: Game, rival: Str) {
  live columns = [
    data_table.column("village", "Above", sortable: false),
    kilos_column("yours", "You"),
    kilos_column("theirs", rival),
    kilos_column("total", "Total"),
    kilos_column("limit", "Limit"),
    data_table.column("outcome", "Result", sortable: false),
  ]
  live slopes = data_table.table(entries(game, rival), entry => entry.village, @columns)

  <section id="logbook" class="logbook">
    <div class="takings">
      <h3>"The day's takings"</h3>
      <Takings name="You" rider={game.you}/>
      <Takings name={rival} rider={game.rival}/>
    </div>
    <div>
      <h3>"Under the leaves, in kilos"</h3>
      <data_table.Table table={@slopes} label="The loads on each slope" cards={false}/>
    </div>
  </section>
}

view Takings(name: Str, rider: Rider) {
  live sold = weigh(rider.sold)

  <p>
    <b>"{name}: {francs(rider.kilos() * summit_price + @sold * roadside_price)}"</b>
    <span>"{rider.kilos()} kg at the summit, at {summit_price.with_commas()} a kilo"</span>
    <span>"{@sold} kg at the roadside, at {roadside_price} a kilo"</span>
  </p>
}
