// Where a haulier's joints are in each pose. The origin is on the ground, below the pedals.
import ./crayon { Point, at }

pub type Pose = towed | pushing | standing | waving

// An arm or a leg, from the shoulder or the hip outward.
pub data Limb { root: Point, joint: Point, end: Point }

// `lean` is how far the back tilts forward, in degrees.
pub data Skeleton {
  hip: Point,
  lean: Int,
  far_arm: Limb,
  near_arm: Limb,
  far_leg: Limb,
  near_leg: Limb,
}

fn limb(root: Point, joint: Point, end: Point) -> Limb { Limb { root, joint, end } }

// Where a rider's hand holds the lorry.
pub const grip = at(90.0, -214.0)

const towed = Skeleton {
  hip: at(-26.0, -148.0),
  lean: 18,
  far_arm: limb(at(8.0, -208.0), at(50.0, -204.0), grip),
  near_arm: limb(at(-14.0, -212.0), at(4.0, -176.0), at(40.0, -155.0)),
  far_leg: limb(at(-22.0, -148.0), at(4.0, -100.0), at(-28.0, -50.0)),
  near_leg: limb(at(-28.0, -148.0), at(24.0, -118.0), at(17.0, -59.0)),
}

const pushing = Skeleton {
  hip: at(-24.0, -108.0),
  lean: 26,
  far_arm: limb(at(16.0, -164.0), at(40.0, -142.0), at(64.0, -150.0)),
  near_arm: limb(at(-4.0, -170.0), at(6.0, -138.0), at(41.0, -153.0)),
  far_leg: limb(at(-20.0, -108.0), at(12.0, -60.0), at(14.0, -2.0)),
  near_leg: limb(at(-27.0, -108.0), at(-36.0, -52.0), at(-70.0, -4.0)),
}

const standing = Skeleton {
  hip: at(0.0, -116.0),
  lean: 0,
  far_arm: limb(at(17.0, -181.0), at(34.0, -148.0), at(63.0, -152.0)),
  near_arm: limb(at(-17.0, -181.0), at(-42.0, -150.0), at(-19.0, -126.0)),
  far_leg: limb(at(7.0, -114.0), at(15.0, -56.0), at(17.0, 2.0)),
  near_leg: limb(at(-7.0, -114.0), at(-11.0, -55.0), at(-16.0, 4.0)),
}

pub fn Pose.skeleton(self) -> Skeleton {
  match self {
    :towed => towed
    :pushing => pushing
    :standing => standing
    :waving => Skeleton {
      ..standing,
      near_arm: limb(at(-17.0, -182.0), at(-45.0, -208.0), at(-46.0, -248.0)),
    }
  }
}
