// Draws each belonging in its owner's color, within 24 pixels of the origin each way.
import markup
import ./family { Belonging, Loss }
import ./svg { flat, ink, outlined, pen, white }

// None of these is green, which is for the exits.
const child_colors: List<Text> = ["#e03a2f", "#1f6fd6", "#e88a00", "#a53fb0"]

pub fn color_of(child: Size) -> Text { child_colors[child] }

// Each case holds an SVG outline. `colored` is in the owner's color, and `lines` has no fill.
type Piece = colored(Text) | pale(Text) | dark(Text) | lines(Text)

pub fn draw(loss: Loss) -> Html {
  Html.join(pieces(loss.belonging).map(piece => match piece {
    :colored(outline) => svg.path(outline, outlined(color_of(loss.child)))
    :pale(outline) => svg.path(outline, outlined(white))
    :dark(outline) => svg.path(outline, flat(ink))
    :lines(outline) => svg.path(outline, pen(ink))
  }))
}

// A white edge, which lifts the belonging off a roof or a hedge.
pub fn halo(belonging: Belonging) -> Html {
  Html.join(pieces(belonging).map(piece => match piece {
    :colored(outline) | :pale(outline) | :dark(outline) | :lines(outline) =>
      svg.path(outline, svg.Paint { fill: white, stroke: white, width: 7.0 })
  }))
}

fn round(x: Int, y: Int, radius: F64) -> Text {
  half = "a{radius} {radius} 0 1 0"
  "M{x} {y}m{-radius} 0{half} {2.0 * radius} 0{half} {-2.0 * radius} 0z"
}

fn pieces(belonging: Belonging) -> List<Piece> {
  match belonging {
    :sandal => [
      :colored(
        "M1 24C-9 24-8 14-7 7C-7 0-13-6-12-14C-10-29 11-26 12-11C13-3 9 2 9 9C10 16 10 24 1 24Z"
      ),
      :pale("M-10 5Q-11-7-3-15Q10-8 12 5H7Q5-4-2-9Q-6-3-5 5Z"),
      :dark(round(-3, -15, 2.0)),
    ]
    :retainer => [
      :lines("M-15 10H-21C-24-26 24-26 21 10H15M-18-7l7 3M18-7l-7 3"),
      :colored("M-16 15C-19-18 19-18 16 15Q11 19 7 12Q0 1-7 12Q-11 19-16 15Z"),
      :lines("M-6-3Q0-7 6-3M-4 1Q0-1 4 1"),
    ]
    :astronaut => [
      :colored("M-12-10h24v16h-24z"),
      :pale("M-8-7L-19 3L-15 8L-8 2L-10 21H-2L0 11L2 21H10L8 0L21-11L17-16L8-7Z"),
      :pale(round(0, -14, 10.0)),
      :colored("M-3-19h6a4 4.5 0 0 1 0 9h-6a4 4.5 0 0 1 0-9z"),
      :colored("M-4 0h8v5h-8zM-11 19h9v5h-9zM2 19h9v5h-9z"),
    ]
    :glasses => [
      :lines("M-22 2L-15-14Q-12-17-9-13M22 2L15-14Q12-17 9-13M-3 2Q0-1 3 2"),
      :colored(round(-13, 5, 10.5) + round(13, 5, 10.5)),
      :pale(round(-13, 5, 6.5) + round(13, 5, 6.5)),
    ]
    :recorder => [
      :colored("M-18 12L10-17L17-10L-12 18Z"),
      :pale("M8-16L17-22L23-23L22-17L16-8ZM-16 9L-9 16L-14 24L-24 14Z"),
      :dark(round(5, -5, 1.6) + round(0, 0, 1.6) + round(-5, 5, 1.6) + round(-9, 9, 1.4)),
    ]
    :rabbit => [
      :colored("M-7-8C-17-28-1-29-1-9ZM2-9C3-26 22-22 19-12Q12-17 7-7Z"),
      :colored("M-6 3L-16 8Q-17 14-9 12Q-18 24-7 23H7Q18 24 9 12Q17 14 16 8L6 3Z"),
      :pale(round(0, 14, 5.0)),
      :colored(round(0, -3, 9.0)),
      :dark(round(-4, -4, 1.3) + round(4, -4, 1.3) + "M-2-1h4l-2 3z"),
    ]
    :key => [
      :pale("M-4-4H20L24 0L20 4V9H16V5H13V10H8V4H-4Z"),
      :colored(round(-12, 0, 12.0)),
      :pale(round(-16, 0, 3.5)),
    ]
    :mitten => [
      :colored("M-9 13L-19-1C-22-9-14-11-10-3C-15-29 19-29 15-3L12 13Z"),
      :pale("M-11 13H14V23H-11Z"),
      :lines("M-5 14v8M1 14v8M8 14v8M-6-3l4-4l4 4l4-4l4 4"),
    ]
    :dinosaur => [
      :pale("M-15-1L-16-10L-9-6L-7-16L-1-9L4-16L7-6L14-10L12 0Z"),
      :colored(
        "M-24-4Q-18 1-13-3Q-1-14 12-2Q24-5 24 3Q22 7 12 6L10 16H4V9H-4V16H-11L-12 7Q-22 6-24-4Z"
      ),
      :dark(round(19, 1, 1.2)),
    ]
    :watch => [
      :colored("M-7-21Q0-26 7-21V23H-7Z"),
      :colored(round(0, 0, 13.5)),
      :pale(round(0, 0, 10.0)),
      :lines("M0-7V0L4.5 2.6"),
    ]
    :radio => [
      :dark("M-9-24h4v16h-4z"),
      :colored("M-9-10H9Q12-10 12-7V20Q12 23 9 23H-9Q-12 23-12 20V-7Q-12-10-9-10Z"),
      :pale("M-7-5H7V3H-7ZM3-14h6v4h-6z"),
      :lines("M-6 9H6M-6 13H6M-6 17H6"),
    ]
    :boot => [
      :colored("M-16-17H4L3 2Q20 5 20 16H-16Z"),
      :pale("M-17-22H5V-16H-17ZM-17 16H21V21H-2L-5 19V21H-17Z"),
    ]
    :cap => [
      :colored("M-22 8C-25-20 14-21 12 5Z"),
      :pale("M-8 7Q14-2 24 10Q12 17-8 7Z"),
      :lines("M-5-13Q-12-6-10 6M-7-15h4"),
    ]
    :car => [
      :colored("M-23 9V-1L-16-3L-11-13H6L13-3L23 0V9Z"),
      :pale("M-11-3L-8-9H4L8-3Z"),
      :dark(round(-12, 10, 6.5) + round(13, 10, 6.5) + "M-3-9h2v6h-2z"),
      :pale(round(-12, 10, 3.0) + round(13, 10, 3.0)),
    ]
    :medal => [
      :colored("M17-23H7L-5 2H5Z"),
      :colored("M-17-23H-7L5 2H-5Z"),
      :pale(round(0, 11, 12.0)),
      :colored("M0 3L2.4 8L8 8.6L3.8 12.4L5 18L0 15L-5 18L-3.8 12.4L-8 8.6L-2.4 8Z"),
    ]
    :sock => [
      :colored("M-15-22H3V2L17 10C24 17 16 26 8 22L-11 13Q-16 10-15 3Z"),
      :pale("M-15-18H3V-14H-15ZM-15-10H3V-6H-15ZM15 9C26 16 16 27 7 21.5Z"),
    ]
  }
}

test "no two belongings look alike, and each is in its owner's color" {
  drawings = Belonging.all.map(belonging => draw(Loss { child: 2, belonging, year: 2000 }).xml())
  expect Set.of(drawings).size == Belonging.all.size
  expect drawings.all(drawing => drawing.contains(color_of(2)))
}
