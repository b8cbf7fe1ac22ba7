// The seven road cards, face up.
import ../ride
import ../rules/road { Grade, place_name }
import ../story { recount }

table profile(grade: Grade) -> Literal {
  :gentle => "M2 24V21Q30 20 58 15V24Z"
  :steady => "M2 24V22Q30 19 58 8V24Z"
  :steep  => "M2 24V22Q22 22 30 13T58 1V24Z"
}

pub view RoadCards() {
  <ol class="road" aria-label="The most that the lorry can pull on each slope">
    for stop, slope in ride.sight.road key stop {
      outcome = ride.outcomes.get(stop)
      <li
        class={slope.grade.name}
        data-outcome={outcome?.name}
        aria-current={if stop == ride.slope_number { "step" } else { "false" }}
      >
        <span class="village">{place_name(stop)}</span>
        <svg viewBox="0 0 60 26" aria-hidden="true"><path d={profile(slope.grade)}/></svg>
        <b class="limit">"{slope.limit}" <small>" kg"</small></b>
        <span class="remark">
          if outcome is some(past) { {recount(past, ride.rival_name)} } else { {slope.grade.label} }
        </span>
      </li>
    }
  </ol>
}
