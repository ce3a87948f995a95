// The key under the strip drawing.
import ../rules/alignment { Alignment }
import ../rules/coverage { Condition }
import ../rules/schedule { Category }
import ./axis { margin }
import ./shapes { Block, Label, Shape, paper, pin_mark, text_width, tie_mark }
import ./wall { paint }

type Symbol = length(Condition) | defect(Category) | connection | pin | tie(is_set_aside: Bool)

// Returns its shapes, and where it ends. It wraps in a narrow drawing.
pub fn draw_legend(alignment: Alignment, width: F64, top: F64) -> (List<Shape>, F64) {
  var symbols = Condition.all.map(condition => Symbol.length(condition))
  symbols.extend([:defect(:structural), :defect(:water), :defect(:service), :connection, :pin])
  if not alignment.tunnel.ties.is_empty() { symbols.push(:tie(alignment.fault is not none)) }
  var drawn = List<Shape>(), x = margin, y = top
  for symbol in symbols {
    room = text_width(symbol.label()) + 32.0
    if x + room > width { (x, y) = (margin, y + 20.0) }
    drawn.append(symbol.draw(x, y))
    drawn.push(:label(Label { x: x + 18.0, y: y + 10.0, text: symbol.label() }))
    x += room
  }

  (drawn, y + 26.0)
}

table Symbol.label(self) -> Text {
  :length(condition) => condition.label
  :defect(category)  => category.label
  :connection        => "Connection"
  :pin               => "Pin"
  :tie(false)        => "Tie"
  :tie(true)         => "Tie, set aside"
}

fn Symbol.draw(self, x: F64, y: F64) -> List<Shape> {
  square = Block { x, y, width: 12.0, height: 12.0 }
  dot = Block { x: x + 2.0, y: y + 2.0, width: 9.0, height: 9.0, radius: 4.5 }
  match self {
    :length(condition) => paint(square, condition)
    :defect(category) => [:block(Block { ..dot, fill: category.color })]
    :connection => [:block(Block { ..dot, fill: paper, stroke: Category.feature.color })]
    :pin => [pin_mark(x + 6.0, y + 6.0)]
    :tie(is_set_aside) => [tie_mark(x + 5.0, y + 6.0, is_set_aside)]
  }
}
