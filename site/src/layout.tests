import ./fraction { Fraction }
import ./helpers { Edit, built_by, piece_of }
import ./timeline

fn frame_of(window: Span, shelves: Int) -> Frame {
  Frame { width: 1044.0, height: 600.0, shelves, window }
}

test "the closest look still spreads time across the stage" {
  scale = 83_733_937_890_625
  frame = frame_of(Span { from: 500 * scale, to: 500 * scale + 2, scale }, 1)
  expect frame.x(Fraction(500 * scale + 1, scale)) == 522.0
}

test "a close look leaves out the dolls around and beside" {
  dolls = timeline.unfold(piece_of("2400_A_A.oBo_B.oo"))
  figures = lay_out(dolls, frame_of(Span { from: 1, to: 2, scale: 3 }, 1))
  expect figures.map(figure => figure.place.path) == [[1], [1, 0], [1, 1]]
  expect (figures[0].left, figures[0].right) == (22.0, 1022.0)
}

test "every doll is drawn, inside her parent's belly and under the next shelf" (edits: List<Edit>) {
  piece = built_by(edits)
  frame = frame_of(Span { from: 0, to: piece.loop_bars() }, piece.families.size)
  dolls = timeline.unfold(piece)
  figures = Map.of(lay_out(dolls, frame), figure => (figure.place, figure))
  timeline.visit_all(dolls, timed => {
    figure = figures[timed.place]
    expect figure.height < frame.shelf_y(0)
    outer = figures[timed.place.parent() else return]
    expect outer.left <= figure.left and figure.left + figure.width <= outer.right
    expect figure.floor - figure.height >= outer.floor - outer.belly_height
  })
}
