// Draws the parent, who is calm throughout. The origin is on the ground, between their feet.
import markup
import random
import ./dice
import ./svg { Pixel, ink, outlined, pen, xy }

type Hair = short | bun | bob | thinning

pub type Parent { skin: Text, hair: Hair, hair_color: Text, sweater: Text }

const trousers = "#4d6178"

pub fn Parent.new(seed: u64) -> Parent {
  var rng = random.stream(seed, 2)
  Parent {
    skin: dice.pick(edit rng, ["#f6d5b8", "#e8b890", "#c98f62", "#a56f4a"]),
    hair: dice.pick(edit rng, Hair.all),
    hair_color: dice.pick(edit rng, ["#e9e9e6", "#b4b8bb", "#85807c"]),
    sweater: dice.pick(edit rng, ["#f1e6cc", "#c4d8c8", "#d9d4e6", "#ecd2cb"]),
  }
}

fn limb(joints: [Pixel], color: Str, width: F64) -> Html {
  Html.join([svg.line(joints, pen(ink, width + 2.6)), svg.line(joints, pen(color, width))])
}

// The head is about 30 pixels wide, around the origin. `turn` slides the face to the right.
fn Parent.head(self, turn: F64) -> List<Html> {
  parted = "M-14 1C-19-24 19-24 14 1Q11-8 3-11Q-5-6-14 1Z"
  (behind, in_front) = match @hair {
    :short => ("", "M-14 0C-20-25 20-25 14 0L11-9Q0-6-10-10Z")
    :bun => ("M-7-15a8 8 0 1 1 14 0z", parted[..])
    :bob => ("M-17 14C-26-28 26-28 17 14Z", parted[..])
    :thinning => ("", "M-14 2Q-18-9-9-13Q-10-4-14 2ZM14 2Q18-9 9-13Q10-4 14 2Z")
  }

  [
    svg.path(behind, outlined(@hair_color)),
    svg.path("M-13.5 0C-15-22 15-22 13.5 0C13 21-13 21-13.5 0Z", outlined(@skin)),
    svg.path(in_front, outlined(@hair_color)),
    svg.placed(xy(turn, 0.0), [
      svg.path(
        "M-8 0q2.5 2.5 5 0M3 0q2.5 2.5 5 0M0.5 3l1 3h-2M-3.5 9.5q3.5 2.2 7 0",
        pen(ink, 1.2),
      ),
    ]),
  ]
}

// From the front, about 200 pixels tall, with both hands under whatever is `held`.
pub fn Parent.holding(self, held: [Html]) -> List<Html> {
  var legs = List<Html>(), arms = List<Html>(), hands = List<Html>()
  for side in [-1.0, 1.0] {
    legs.push(limb([xy(9.0 * side, -4.0), xy(17.0 * side, -3.0)], ink, 5.0))
    arms.push(
      limb(
        [xy(21.0 * side, -150.0), xy(30.0 * side, -116.0), xy(17.0 * side, -107.0)],
        @sweater,
        10.0,
      )
    )
    hands.push(limb([xy(14.0 * side, -108.0), xy(6.0 * side, -106.0)], @skin, 7.0))
  }

  body: List<Html> = [
    svg.path("M-20-98H20L17-7H3L0-76L-3-7H-17Z", outlined(trousers)),
    svg.path("M-21-92V-155L-6-161H6L21-155V-92Z", outlined(@sweater)),
    svg.path("M-5-170V-161Q0-152 5-161V-170Z", outlined(@skin)),
    svg.placed(xy(1.0, -179.0), @head(0.0), degrees: 6.0),
  ]
  legs + body + arms + [svg.placed(xy(0.0, -126.0), held, scale: 0.85)] + hands
}

// A pose that faces right. Each leg is a knee and an ankle, and `hand` is the one that reaches.
pub data Pose { hip: Pixel, shoulder: Pixel, hand: Pixel, legs: [(Pixel, Pixel); 2] }

pub const climbing = Pose {
  hip: xy(-5.0, -45.0),
  shoulder: xy(6.0, -73.0),
  hand: xy(42.0, -82.0),
  legs: [(xy(14.0, -39.0), xy(7.0, -19.0)), (xy(-1.0, -24.0), xy(0.0, -3.0))],
}

pub const leaning = Pose {
  hip: xy(0.0, -48.0),
  shoulder: xy(11.0, -76.0),
  hand: xy(46.0, -62.0),
  legs: [(xy(-6.0, -25.0), xy(-14.0, -3.0)), (xy(9.0, -26.0), xy(9.0, -3.0))],
}

pub const kneeling = Pose {
  hip: xy(-4.0, -28.0),
  shoulder: xy(18.0, -48.0),
  hand: xy(46.0, -20.0),
  legs: [(xy(18.0, -25.0), xy(15.0, -3.0)), (xy(-1.0, -5.0), xy(-25.0, -5.0))],
}

// From the side, about 105 pixels tall when upright.
pub fn Parent.reaching(self, pose: Pose) -> List<Html> {
  Pose { hip, shoulder, hand, legs } = pose
  var parts = List<Html>()
  for (knee, ankle) in legs {
    is_kneeling = knee.y == ankle.y
    toe = if is_kneeling { ankle.plus(-10.0, 3.0) } else { ankle.plus(9.0, 2.0) }
    parts += [limb([hip, knee, ankle], trousers, 9.0), limb([ankle.plus(-2.0, 2.0), toe], ink, 3.0)]
  }

  elbow = xy((shoulder.x + hand.x) / 2.0, (shoulder.y + hand.y) / 2.0 + 5.0)
  parts + [
    limb([hip.plus(1.0, -3.0), shoulder], @sweater, 17.0),
    svg.placed(shoulder.plus(6.0, -16.0), @head(3.5), scale: 0.68, degrees: 10.0),
    limb([shoulder, elbow, hand], @sweater, 6.5),
    svg.circle(hand.plus(2.0, 0.0), 4.2, outlined(@skin, 1.2)),
  ]
}
