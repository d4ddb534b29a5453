// Draws the numbered panels, in an area that's 782 pixels wide and 672 high.
import markup
import ./family { Family, Loss }
import ./lettering
import ./overlay
import ./parent { Parent }
import ./pictograms
import ./plan { Find, Plan }
import ./retrieval
import ./svg { Font, flat, ink, outlined, pen, white, xy }
import ./vignettes

const dusk = "#9fa8cc"
const panel_width = 385.0
const frame_width = 178.0

// It gets later from one panel to the next, and the parent stands there for longer.
data Pause { sky: Text, minutes: Int }

const pauses = [
  Pause { sky: "#dce9f2", minutes: 5 },
  Pause { sky: "#e9ecdf", minutes: 10 },
  Pause { sky: "#fbe9c4", minutes: 25 },
  Pause { sky: "#f5cfb8", minutes: 40 },
]

// If any title can't share its line with the place, the places all go underneath. The frames then
// start lower, and are trimmed by this much at the top and at the bottom.
table Layout | title_y: F64 | frame_y: F64 | trim: F64 {
  one_line   | 25.0         | 38.0         | 0.0
  two_lines  | 19.5         | 43.0         | 3.0
}

pub fn draw(made: Plan, finder: Parent) -> List<Html> {
  is_roomy = made.finds.all(find => size_on_one_line(find, made.family) is not none)
  layout: Layout = if is_roomy { :one_line } else { :two_lines }
  var parts = List<Html>()
  for index, pause in pauses {
    corner = xy(397.0 * F64(index % 2), 228.0 * F64(index / 2))
    panel = if index < made.finds.size {
      find_panel(made, index, finder, layout)
    } else {
      advice_panel(Advice.all[index - 1], pause.sky, layout)
    }

    parts.push(svg.placed(corner, panel))
  }

  parts + [svg.placed(xy(0.0, 456.0), tree_panel(made, finder))]
}

// These fill the second, third and fourth places, when there aren't that many things to find.
table Advice | heading: Str     | first: Str              | second: Str {
  waiting    | "While you wait" | "Put the kettle on."    | "Stay near the phone."
  visiting   | "If they visit"  | "Keep the exits clear." | "Set an extra place."
  always     | "At all times"   | "Leave it where it is." | "Leave a light on."
}

fn advice_panel(advice: Advice, sky: Str, layout: Layout) -> List<Html> {
  (first, second, second_sky) = match advice {
    :waiting => (vignettes.kettle(), vignettes.telephone(), sky)
    :visiting => (vignettes.clear_exit(), vignettes.laid_table(), sky)
    :always => (vignettes.do_not_move(), vignettes.light_on(), dusk)
  }

  [
    border(panel_width),
    svg.text(xy(12.0, 25.0), advice.heading, Font { size: 16, is_bold: true }),
    frame(11.0, frame_width, sky, first, layout),
    frame(196.0, frame_width, second_sky, second, layout),
    caption(100.0, advice.first),
    caption(285.0, advice.second),
  ]
}

fn tree_panel(made: Plan, finder: Parent) -> List<Html> {
  loss = made.family.still_missing
  [
    border(782.0),
    title(made.finds.size + 1, name_of(loss, made.family), 16),
    svg.text(xy(770.0, 25.0), "whereabouts unknown", Font { size: 14, anchor: :end }),
    frame(11.0, 249.0, overlay.long_ago, vignettes.back_then(loss)),
    frame(266.5, 249.0, "#c9d6e0", vignettes.today(loss)),
    frame(522.0, 249.0, dusk, vignettes.empty_handed(finder)),
    caption(135.5, "The tree was smaller then."),
    caption(646.5, "Take as long as you need."),
  ]
}

fn find_panel(made: Plan, index: Int, finder: Parent, layout: Layout) -> List<Html> {
  (find, pause) = (made.finds[index], pauses[index])
  Loss { belonging, year, .. } = find.loss
  standing = svg.placed(xy(82.0, 210.0), finder.holding([pictograms.draw(find.loss)]))
  [
    border(panel_width),
    find_title(index + 1, find, made.family, layout),
    frame(11.0, frame_width, pause.sky, retrieval.draw(find, finder), layout),
    frame(196.0, frame_width, pause.sky, [standing, timer(pause.minutes)], layout),
    caption(
      panel_width / 2.0,
      if year % 2 == 0 { belonging.remark } else { belonging.other_remark },
    ),
  ]
}

fn border(width: F64) -> Html {
  svg.rect(xy(0.0, 0.0), width, 216.0, outlined(white), radius: 10.0)
}

fn name_of(loss: Loss, owners: Family) -> Text {
  "{owners.children[loss.child].name}’s {loss.belonging.label.lower_ascii()}"
}

fn landing_of(find: Find) -> Text {
  place = find.place.kind.place else panic("nothing lands on a kind that has no place")
  "{place}, {find.loss.year}"
}

// A title shares its line with the place, so a long pair is set smaller.
table title_size(letters: Int) -> Int {
  0..=36  => 16
  37..=39 => 15
  else    => 14
}

// From the badge to the margin.
const title_room = panel_width - 54.0

// The place is two sizes smaller than the title. Returns none if they'd both be too small.
//
// The count of letters gives the size, and the width only takes it lower, for the wide letters that
// a name from a file may have. The count alone would let those run into the place. The width alone
// would set many titles larger, and so change about half of all cards.
fn size_on_one_line(find: Find, owners: Family) -> Int? {
  (name, landing) = (name_of(find.loss, owners), landing_of(find))
  largest = title_size(name.char_count() + landing.char_count())
  for size in reverse lettering.smallest_size + 2..=largest {
    width = lettering.width(name, size, :bold) + 6.0 + lettering.width(landing, size - 2, :plain)
    if width <= title_room { return size }
  }

  none
}

fn find_title(number: Int, find: Find, owners: Family, layout: Layout) -> Html {
  (name, landing) = (name_of(find.loss, owners), landing_of(find))
  if layout is :one_line and size_on_one_line(find, owners) is some(size) {
    return Html.join([
      title(number, name, size),
      svg.text(xy(panel_width - 12.0, 25.0), landing, Font { size: size - 2, anchor: :end }),
    ])
  }

  Html.join([
    title(number, name, lettering.size_to_fit(name, title_room, 16), layout),
    svg.text(xy(42.0, 39.5), landing, Font { size: 13 }),
  ])
}

fn title(number: Int, words: Str, size: Int, layout: Layout = :one_line) -> Html {
  Html.join([
    overlay.badge(xy(23.0, 19.5), number),
    svg.text(xy(42.0, layout.title_y), words, Font { size, is_bold: true }),
  ])
}

fn frame(x: F64, width: F64, sky: Str, scene: [Html], layout: Layout = :one_line) -> Html {
  origin = xy(0.0, 0.0)
  backdrop: List<Html> = [
    svg.rect(origin, width, 150.0, flat(sky)),
    svg.rect(xy(0.0, 128.0), width, 22.0, flat("#c8e0a8")),
  ]
  (corner, height) = (xy(0.0, layout.trim), 150.0 - 2.0 * layout.trim)
  svg.placed(xy(x, layout.frame_y), [
    svg.window(corner, width, height, backdrop + scene),
    svg.rect(corner, width, height, pen(ink, 1.0)),
  ])
}

fn caption(x: F64, words: Str) -> Html {
  svg.text(xy(x, 207.0), words, Font { size: 15, anchor: :middle })
}

fn timer(minutes: Int) -> Html {
  center = xy(151.0, 24.0)
  sweep = List.filled_by(minutes + 1, minute => center.toward(F64(minute) * 6.0 - 90.0, 13.0))
  Html.join([
    svg.circle(center, 15.0, outlined(white)),
    svg.polygon(sweep + [center], flat("#7d8892")),
    svg.text(center.plus(0.0, 30.0), "{minutes} min", Font { size: 12, anchor: :middle }),
  ])
}
