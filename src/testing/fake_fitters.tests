// Stand-ins for the old module, which make a rare outcome common.
import vectors { vec2 }
import ../curve { Cubic, Piece }
import ../fitter { Fitter }
import ../stroke { Point }

pub data NeighborsOnly { old_answer: List<Piece> }

pub NeighborsOnly is Fitter {
  fn fit_run(self, xy: [F64], _leaving: Point, _arriving: Point, _tolerance: F64) -> Piece? {
    [x0, y0, x1, y1] = xy else return none
    (start, end) = (vec2(x0, y0), vec2(x1, y1))
    curve = Cubic { start, start_handle: start, end_handle: end, end }
    Piece { first: 0, last: 1, curve, places: [0.0, 1.0] }
  }

  fn fit_stroke(self, _xy: [F64], _tolerance: F64) -> List<Piece> { @old_answer }
}
