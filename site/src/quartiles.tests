import ./cloud { Cloud }
import ./dots { max_coordinate }
import ./helpers { cloud_of, sample_cloud }

fn of_both_columns(cloud: Cloud) -> (List<Int>, List<Int>) {
  (
    Quartiles.of(cloud.dots.map(dot => dot.x), cloud.scales.x.step).in_order(),
    Quartiles.of(cloud.dots.map(dot => dot.y), cloud.scales.y.step).in_order(),
  )
}

test "the samples have a spreadsheet's quartiles, and Anscombe's 6.315 rounds up" {
  expect of_both_columns(sample_cloud(:sleep))
    == ([448, 612, 699, 793, 947], [3470, 5368, 6460, 7405, 9190])
  expect of_both_columns(sample_cloud(:anscombe))
    == ([400, 650, 900, 1150, 1400], [426, 632, 758, 857, 1084])
}

test "-5.505 and 0.005 round away from zero" {
  expect of_both_columns(cloud_of("1,-10.02\n2,-4\n4,-1\n9,3.02"))
    == ([100, 175, 300, 525, 900], [-1002, -551, -250, 1, 302])
}

test "ties and the largest numbers are handled" {
  expect Quartiles.of([7, 7, 7, 7, 8], 1).in_order() == [7, 7, 7, 7, 8]
  expect Quartiles.of([max_coordinate, -max_coordinate, max_coordinate], 1).in_order()
    == [-max_coordinate, 0, max_coordinate, max_coordinate, max_coordinate]
}

test "quartiles agree with a walk along the column in quarter steps" (first: i16, rest: List<i16>) {
  column: List<Coordinate> = ([first] + rest).map(number => Coordinate(number))
  ascending = column.sorted().map(number => F64(number))
  var walk: List<F64> = [ascending[0]]
  for i in 1..ascending.size {
    for share in [0.25, 0.5, 0.75, 1.0] {
      walk.push(ascending[i - 1] + share * (ascending[i] - ascending[i - 1]))
    }
  }

  expect Quartiles.of(column, 10).in_order().map(units => F64(units))
    == List.filled_by(5, quarters => (walk[quarters * (column.size - 1)] / 10.0).round())
}
