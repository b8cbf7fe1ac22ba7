// Does the player's sums: what the rival may be carrying, and what each weight would mean.
import ../ride
import ../rules/cards { deck, weigh }
import ../rules/climb { Climb }
import ../rules/deduce { forecast, loads_ahead, loads_now, unseen }
import ../rules/road { Outcome }
import ../story { exact_spans }

fn describe(outcome: Outcome, rival: Str) -> Text {
  match outcome {
    :pulled => "Lorry pulls"
    :i_push => "You push"
    :they_push => "{rival} pushes"
    :both_push => "Both push"
  }
}

pub view Forecast() {
  <section class="forecast" aria-label="What {ride.rival_name} may be hiding">
    if ride.picked is some(bunch) {
      <p>
        "You'd carry " <b>"{ride.sight.me.kilos() + bunch} kg"</b>
        " of the {ride.sight.limit()}. If {ride.rival_name} has…"
      </p>
      <ul class="bands">
        for band in forecast(ride.sight, bunch) key band.outcome {
          <Band loads={band.loads} data-outcome={band.outcome.name}>
            {describe(band.outcome, ride.rival_name)}
          </Band>
        }
      </ul>
    } else if ride.phase == :choosing {
      <p>"The next limit is {ride.sight.limit()} kg. {ride.rival_name} may bring…"</p>
      <ul class="bands">
        <Band loads={loads_ahead(ride.sight)}>"Pick a bunch to see who would push"</Band>
      </ul>
    } else if ride.phase is :groaning | :pushing and ride.falter is some(climb) {
      <WeighIn climb={climb}/>
    } else {
      <p>"From all you've seen, {ride.rival_name} carries…"</p>
      <ul class="bands">
        <Band loads={loads_now(ride.sight)}>
          wrapped = ride.sight.them.covers.count(cover => cover is :leaves(_))
          "{wrapped.with_noun("bunch", "bunches")} under leaves"
        </Band>
      </ul>
    }
    <CardCount/>
  </section>
}

// There's a pip for each weight that's still possible.
view Band(loads: List<Int>, children: view(), ...li) {
  <li style.flex-grow={loads.size} ...>
    <span class="pips" aria-hidden="true">
      for load in loads { <i title="{load} kg"></i> }
    </span>
    <b>{exact_spans(loads)}</b>
    <span class="meaning">children()</span>
  </li>
}

// The two loads end to end, with a mark where the limit falls.
view WeighIn(climb: Climb) {
  <p>"Together you were " <b>"{climb.total() - climb.limit} kg"</b> " over the limit."</p>
  <div class="weigh-in">
    <div class="bar" style.--your-share={F64(weigh(climb.mine)) / F64(climb.total())}>
      <span>"You " <b>"{weigh(climb.mine)}"</b></span>
      <span>"{ride.rival_name} " <b>"{weigh(climb.theirs)}"</b></span>
    </div>
    <span class="mark" style.width="{100.0 * F64(climb.limit) / F64(climb.total())}%">
      "Limit {climb.limit}"
    </span>
  </div>
}

view CardCount() {
  live left = unseen(ride.sight.them)

  <p class="count">
    <span>"Not seen yet"</span>
    for bunch in deck {
      <span class="mini" class.seen={not @left.has(bunch)} aria-hidden={not @left.has(bunch)}>
        "{bunch}"
      </span>
    }
  </p>
}
