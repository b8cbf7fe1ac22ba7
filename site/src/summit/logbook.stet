// The whole ride with the leaves off, and what each rider earned by it.
import fields
import extra/data_table
import ../rules/cards { weigh }
import ../rules/game { Game, Side }
import ../rules/road { place_name }
import ../rules/wager { stake, winnings }
import ../story { francs, recount, roadside_price, summit_price }

pub data Entry { village: Text, yours: Int, theirs: Int, total: Int, limit: Int, outcome: Text }
pub Entry is fields.Fields

fn entries(game: Game, rival: Str) -> List<Entry> {
  List.filled_by(game.climbs.size, stop => {
    climb = game.climbs[stop]
    Entry {
      village: place_name(stop),
      yours: weigh(climb.mine),
      theirs: weigh(climb.theirs),
      total: climb.total(),
      limit: climb.limit,
      outcome: recount(climb.outcome, rival),
    }
  })
}

pub data WagerEntry { village: Text, bunch: Text, wrap: Text, called: Text, winner: Text }
pub WagerEntry is fields.Fields

fn wager_entries(game: Game, rival: Str) -> List<WagerEntry> {
  List.filled_by(game.wagers.size, stop => {
    wager = game.wagers[stop]
    whose = if wager.owner == :you { "Your" } else { "{rival}'s" }
    WagerEntry {
      village: place_name(stop),
      bunch: "{whose} {wager.bundle.bunch} kg",
      wrap: "{wager.bundle.wrap.name}, {if wager.bundle.is_bluff() { "a bluff" } else { "honest" }}",
      called: if wager.is_called { "Yes" } else { "No" },
      winner: match wager.winner() {
        some(:you) => "You"
        some(:rival) => rival
        none => "Nobody"
      },
    }
  })
}

fn kilos_column(field: Str, label: Str) -> data_table.Column {
  data_table.column(field, label, sortable: false, numeric: true)
}

pub view Logbook(game: Game, rival: Str) {
  live columns = [
    data_table.column("village", "Above", sortable: false),
    kilos_column("yours", "You"),
    kilos_column("theirs", rival),
    kilos_column("total", "Total"),
    kilos_column("limit", "Limit"),
    data_table.column("outcome", "Result", sortable: false),
  ]
  live slopes = data_table.table(entries(game, rival), entry => entry.village, @columns)

  <section id="logbook" class="logbook">
    <div class="takings">
      <h3>"The day's takings"</h3>
      <Takings name="You" game={game} side={:you}/>
      <Takings name={rival} game={game} side={:rival}/>
    </div>
    <div class="slopes">
      <h3>"Under the leaves, in kilos"</h3>
      <data_table.Table table={@slopes} label="The loads on each slope" cards={false}/>
    </div>
    if game.has_wagers { <Wagers game={game} rival={rival}/> }
  </section>
}

view Wagers(game: Game, rival: Str) {
  live columns = [
    data_table.column("village", "At", sortable: false),
    data_table.column("bunch", "First bunch", sortable: false),
    data_table.column("wrap", "Wrap", sortable: false),
    data_table.column("called", "Called", sortable: false),
    data_table.column("winner", "Won by", sortable: false),
  ]
  live wagers = data_table.table(wager_entries(game, rival), entry => entry.village, @columns)

  <div class="wagers">
    <h3>"The wagers, at {stake} kg each"</h3>
    <data_table.Table table={@wagers} label="The wager at each village" cards={false}/>
  </div>
}

view Takings(name: Str, game: Game, side: Side) {
  live kilos = game.market_kilos(side)
  live sold = weigh(game.rider(side).sold)

  <p>
    <b>"{name}: {francs(@kilos * summit_price + @sold * roadside_price)}"</b>
    <span>"{@kilos} kg at the summit, at {summit_price.with_commas()} a kilo"</span>
    if game.has_wagers {
      <small>
        "{game.rider(side).kilos()} carried, {winnings(game.wagers, side)} won and "
        "{winnings(game.wagers, side.other())} lost in wagers"
      </small>
    }
    <span>"{@sold} kg at the roadside, at {roadside_price} a kilo"</span>
  </p>
}
