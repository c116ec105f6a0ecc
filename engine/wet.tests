import ./sample { Sample }
import ./settings { Brush }

test "only the cells that were reached take memory" {
  picture = Image.filled(1000, 40, [255; channels])
  brush = Brush { size: 7.0, smudge: 1.0 }
  var wet = Wet<3>.new(brush.color, brush.opacity)
  wet.stamp(picture, [10.0, 990.0].map(x => Dab(brush, Sample(x, 20.0), picture.bounds())))
  for y in 0..40 {
    for number in 0..16 {
      has_cell = row_at(wet.rows, y) is some(row) and row.cell(number) is not none
      expect has_cell == (16 <= y < 24 and (number == 0 or number == 15))
    }
  }
}
