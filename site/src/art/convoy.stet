// The lorry with both riders behind it.
import ../people { Person }
import ../rules/cards { Bunch }
import ./bananas { Layer }
import ./haulier { Haulier }
import ./lorry { Lorry }

// A rider who has let go is `selling` their best bunch at the roadside.
pub data Follower { person: Person, load: List<Layer>, selling: Bunch? = none }

fn Follower.is_pushing(self) -> Bool { @selling is not none }

pub view Convoy(
  you: Follower,
  rival: Follower,
  sacks: Int,
  is_straining: Bool = false,
  has_tags: Bool = true,
) {
  <g class="convoy" class.parted={you.is_pushing() or rival.is_pushing()}>
    <g class="rival" class.dropped={rival.is_pushing()}>
      <Riding follower={rival} has_tags={has_tags}/>
    </g>
    <g class="lorry"><Lorry sacks={sacks} is_straining={is_straining}/></g>
    <g class="you" class.dropped={you.is_pushing()}><Riding follower={you} has_tags={has_tags}/></g>
  </g>
}

view Riding(follower: Follower, has_tags: Bool) {
  <Haulier
    person={follower.person}
    pose={if follower.is_pushing() { :pushing } else { :towed }}
    load={follower.load}
    has_tags={has_tags}
    load_scale={1.12}
  />
  if follower.selling is some(bunch) { <Basket bunch={bunch}/> }
}

view Basket(bunch: Bunch) {
  <g class="basket" transform="translate(170 70) rotate(6)">
    <use href="#bunch" transform="translate(0 -44) rotate(-70) scale(0.85)"/>
    <path d="M-66 -38H66L52 8H-52Z"/>
    <text y="-7">"{bunch} sold"</text>
  </g>
}
