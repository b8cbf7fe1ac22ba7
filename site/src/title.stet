// The first screen, where the player picks a rival.
import ./art/convoy { Convoy, Follower }
import ./art/haulier { Portrait }
import ./art/hill { Hill }
import ./memories
import ./people { person_of, reputation }
import ./record
import ./ride
import ./rules/rival { Rival }
import ./story

const esperance = Follower {
  person: :esperance,
  load: [
    :bare(50), :bare(40), :bare(45), :bare(35), :bare(30), :wrapped(:tucked, none),
    :wrapped(:heaped, none),
  ],
}

const deo = Follower {
  person: :deo,
  load: [
    :bare(45), :bare(50), :bare(35), :bare(40), :wrapped(:heaped, none), :wrapped(:heaped, none),
  ],
}

pub view Title() {
  <div class="spread">
    <div class="drawing framed parked">
      <Hill
        progress={0.0}
        grade={:steady}
        label="Two cyclists with towers of bananas hold the back of a lorry, on a green hill."
      >
        <Convoy you={esperance} rival={deo} sacks={7} has_tags={false}/>
      </Hill>
    </div>
    <div class="welcome">
      <h1><span>"Two Bicycles,"</span> " One Lorry"</h1>
      <p>
        "You are Espérance, a banana haulier in the hills of Burundi. Bring "
        <b>"the biggest load"</b>
        " to the summit, but be "
        <b>"the lighter rider"</b>
        " whenever the lorry falters."
      </p>
      for rival in Rival.all { <Invitation rival={rival}/> }
    </div>
  </div>
}

view Invitation(rival: Rival) {
  live person = person_of(rival)

  <button
    class="big"
    aria-label="Ride with {@person.called}"
    aria-describedby="about-{rival.name}"
    on.click={ride.start(rival)}
  >
    <Portrait person={@person}/>
    <span>
      <b>"Ride with {@person.called}"</b>
      <small id="about-{rival.name}">
        {reputation(rival)}
        if record.against(rival) is some(tally) {
          <span class="tally">"You've won {tally.won} of {tally.ridden}."</span>
        }
        if story.recollection(memories.of(rival)) is some(words) {
          <span class="memory">{words}</span>
        }
      </small>
    </span>
  </button>
}
