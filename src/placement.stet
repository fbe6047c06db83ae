// Where a drawing lies on the grid, at one size. It stands on the ground, in the middle.
import ./mask { Place, side }

pub data Placement { columns: Axis, rows: Axis }

// Takes the drawing's size in marks, and how many cells its longer side is to have.
pub fn Placement.new(width: Int, height: Int, cells: Int) -> Placement {
  longer = max(width, height)
  (across, down) = ((width * cells).ceil_div(longer), (height * cells).ceil_div(longer))

  // A drawing's rows run from the top, and the grid's from the bottom.
  Placement {
    columns: Axis { marks: width, parts: across, first_cell: (side - across) / 2, step: 1 },
    rows: Axis { marks: height, parts: down, first_cell: down - 1, step: -1 },
  }
}

// Along one axis, the marks are shared out among equal parts, and each part lies on a cell.
pub type Axis { marks: Int, pub readonly parts: Int, first_cell: Int, step: Int }

pub fn Axis.cell(self, part: Int) -> Place { @first_cell + @step * part }

// Returns the cell that holds a mark's center.
pub fn Axis.cell_under(self, mark: Int) -> Place { @cell((2 * mark + 1) * @parts / (2 * @marks)) }

// Returns the mark that's in the middle of one quarter of a part.
pub fn Axis.mark_in(self, part: Int, quarter: Int) -> Int {
  (8 * part + 2 * quarter + 1) * @marks / (8 * @parts)
}

// These marks overlap this column or row of cells. `end` isn't one of them.
pub data Span { cell: Place, start: Int, end: Int }

// They're in the order of the marks.
pub fn Axis.spans(self) -> List<Span> {
  List.filled_by(@parts, part => Span {
    cell: @cell(part),
    start: part * @marks / @parts,
    end: ((part + 1) * @marks).ceil_div(@parts),
  })
}
