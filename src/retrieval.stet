// Draws the parent getting one thing back, in a frame that's 178 by 150 with its ground at y = 140.
import markup
import ./fixtures { bark, dark_leaf, glass, stone, water }
import ./garden { Fixture }
import ./parent { Parent }
import ./pictograms
import ./plan { Find }
import ./svg { flat, ink, outlined, pen, white, xy }

pub fn draw(find: Find, finder: Parent) -> List<Html> {
  var parts = side_view(find.place)
  height = find.arc.to.z
  (pose, feet) = if height > 200 {
    parts.push(ladder())
    (parent.climbing, xy(68.0, 117.0))
  } else if height > 70 {
    (parent.leaning, xy(60.0, 140.0))
  } else {
    (parent.kneeling, xy(56.0, 140.0))
  }

  thing = [pictograms.halo(find.loss.belonging), pictograms.draw(find.loss)]
  parts + [
    svg.placed(feet.plus(pose.hand.x + 19.0, pose.hand.y), thing, scale: 0.62),
    svg.placed(feet, finder.reaching(pose)),
  ]
}

fn ladder() -> Html {
  outline = "M62 134h15M67 118h15M72 102h15M77 86h15M82 70h15M60 141L86 57M75 141L101 57"
  Html.join([svg.path(outline, pen(ink, 4.6)), svg.path(outline, pen(stone, 2.2))])
}

fn side_view(place: Fixture) -> List<Html> {
  match place.kind {
    :gutter => [
      svg.path("M104 52H180V140H104Z", outlined(fixtures.house_paint(place).front)),
      svg.path("M100 46L134-2H180V46Z", outlined(fixtures.house_paint(place).roof)),
      svg.path("M94 45H180V55H100Q94 54 94 45Z", outlined(white)),
      svg.path("M126 76h36v34h-36zM144 76v34", outlined(glass)),
    ]
    :shed => [
      svg.path(
        "M102 60H172V140H102ZM130 140V76h30v64",
        outlined(fixtures.shed_paint(place.look).front),
      ),
      svg.path("M96 62L104 44H170L177 62Z", outlined(fixtures.shed_paint(place.look).roof)),
      svg.path("M134 85h22l-22 46h22", pen(ink, 1.0)),
    ]
    :greenhouse => [
      svg.path("M96 140V72L131 45L166 72V140Z", outlined(glass)),
      svg.path("M96 72H166M119 55V140M143 55V140M96 106h23M143 106h23", pen(ink, 1.0)),
    ]
    :hedge => [
      svg.scalloped(svg.ring(xy(140.0, 112.0), 42.0, 14), outlined(fixtures.dark_privet)),
      svg.scalloped(svg.ring(xy(136.0, 104.0), 27.0, 9), flat(fixtures.privet)),
    ]
    :birdbath => [
      svg.path("M110 140Q122 134 120 96H132Q130 134 142 140Z", outlined(stone)),
      svg.path("M96 87Q126 114 156 87Z", outlined(stone)),
      svg.path("M96 87Q126 78 156 87Q126 95 96 87Z", outlined(water)),
    ]
    :barrel => [
      svg.path(
        "M103 85Q96 112 103 140H149Q156 112 149 85ZM100 101H152M100 125H152",
        outlined(bark),
      ),
      svg.path("M103 85Q126 76 149 85Q126 94 103 85Z", outlined(water)),
    ]
    :doghouse => [
      svg.path("M101 140V110L126 90L151 110V140Z", outlined(fixtures.doghouse_colors.front)),
      svg.path(
        "M94 111L126 85L158 111L154 116L126 94L98 116Z",
        outlined(fixtures.doghouse_colors.roof),
      ),
      svg.path("M116 140V124a10 10 0 0 1 20 0V140Z", outlined(fixtures.mat)),
    ]
    :pond => [
      svg.path("M84 135a44 12 0 0 1 88 0a44 12 0 0 1-88 0Z", outlined(stone)),
      svg.path("M91 134a37 8 0 0 1 74 0a37 8 0 0 1-74 0Z", flat(water)),
      svg.path("M158 130V100M164 130l4-24M153 130l-5-20", pen(dark_leaf, 2.5)),
    ]
    :cabbages => row_of(fixtures.cabbage(xy(0.0, 0.0)))
    :flowers => row_of(fixtures.tulip(xy(0.0, 0.0)))
    :house | :fence | :trampoline => panic("nothing lands on a kind that has no place")
  }
}

fn row_of(plant: Html) -> List<Html> {
  [100.0, 130.0, 158.0].map(x => svg.placed(xy(x, 139.0), [plant], scale: 1.6))
}
