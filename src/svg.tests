import ./path_data
import ./shapes { point, rectangle }

test "loops are written as path data that reads back the same" {
  loops = [rectangle(-1, 2, 3, 4), rectangle(5, 6, 7, 9).reversed()]
  expect loops_data(loops) == "M-1 2l4 0 0 2 -4 0zM5 9l2 0 0 -3 -2 0z"
  expect path_data.parse(loops_data(loops))
    == loops.map(corners => corners.map(corner => point(corner.x * 100, corner.y * 100)))
}
