// The ways to flip or turn a grid so that it keeps its shape. Squares that touched still do, so
// a mirror image spells the same words. "Mirror" covers turns too.
import ./shape { Shape, Square }

// `sources` has the square that each square of the image is taken from.
pub type Mirror { sources: List<Square> }

// Includes the mirror that changes nothing.
pub fn all_for(outline: Shape) -> List<Mirror> {
  var mirrors = List<Mirror>()
  for transposes in [false, true] {
    if transposes and outline.rows != outline.columns { continue }
    for flips_rows in [false, true] {
      for flips_columns in [false, true] {
        sources = List.filled_by(outline.size(), square => {
          var row = square / outline.columns, column = square % outline.columns
          if flips_rows { row = outline.rows - 1 - row }
          if flips_columns { column = outline.columns - 1 - column }
          if transposes { swap(edit row, edit column) }
          Square(row * outline.columns + column)
        })

        mirrors.push(Mirror { sources })
      }
    }
  }

  mirrors
}

pub fn Mirror.source_of(self, square: Square) -> Square { @sources[square] }

// `items` has something for each square.
pub fn Mirror.image<T: Copy>(self, items: [T]) -> List<T> { @sources.map(source => items[source]) }
