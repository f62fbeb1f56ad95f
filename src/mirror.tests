import ./bit_set
import ./grid { Grid }
import ./model

test "every mirror of every shape moves each square once, and keeps its neighbors" {
  for rows in 1..=64 {
    for columns in 1..=64 / rows {
      outline = Shape { rows, columns }
      neighbors = outline.neighbor_table()
      for mirror in all_for(outline) {
        expect mirror.sources.sorted() == List.filled_by(outline.size(), square => Square(square))
        for square, source in mirror.sources {
          var moved: u64 = 0
          bit_set.each_bit(neighbors[square], other => moved |= shape.only(mirror.sources[other]))
          expect moved == neighbors[source]
        }
      }
    }
  }
}

test "a square grid has eight images and an oblong one has four, as in the model" {
  (text, count) = each(("abc/def/ghi", 8), ("abc/def", 4))
  board = Grid.parse(text)
  images = all_for(board.shape)
    .map(mirror => Grid { ..board, letters: mirror.image(board.letters) }.text())
  expect Set.of(images) == Set.of(model.images(text)) and Set.of(images).size == count
}
