import ./arranging { unfolded }
import ./sketching { derivation_of }

test "a finished layout's homes are numbered from the outside in" {
  // That's F [ A [ B X :X] Y :Y] G.
  layout = unfolded(derivation_of("F!; A?; B?; X < A B F; Y < B:X; G < A:Y"), "G", none)
  outer = inside_of(layout, 6)
  inner = inside_of(layout, 4)
  expect homes_of(layout) == [outermost, outer, inner, inner, outer, outer, outermost, outermost]
  expect inner.is_inside(outer) and outer.is_inside(outermost) and not outer.is_inside(outer)
  expect block_of(layout, inner) == 4
}
