// What's left of a line once its reading, its code and its clock position have been read.

// A row's cell, or some of a typed line's words. A cell in an unknown column has that column's
// title. The line's mark keeps its place here, since whether it's really one depends on what the
// line's code means.
pub data Piece { text: Text, title: Text? = none, is_mark: Bool = false }

pub type Remark { pieces: List<Piece> = [], is_typed: Bool = false }

pub fn Remark.of_cells(take pieces: List<Piece>) -> Remark { Remark { pieces } }

pub fn Remark.of_words(take pieces: List<Piece>) -> Remark { Remark { pieces, is_typed: true } }

// The remark as it's shown, such as "End (m): 60, wet".
pub fn Remark.text(self) -> Text {
  @join(piece => if piece.is_mark { none } else { piece.shown() })
}

// The same, with the mark where the crew wrote it.
pub fn Remark.text_with_mark(self) -> Text { @join(piece => piece.shown()) }

// Further marks are looked for in this, such as "60, wet", since no word of a title is one.
pub fn Remark.own_words(self) -> Text {
  @join(piece => if piece.is_mark { none } else { piece.text })
}

// The titles of the unknown columns in which the line has a cell.
pub fn Remark.titles(self) -> List<Text> { @pieces.filter_map(piece => piece.title) }

pub fn Remark.begins_with_title(self) -> Bool { @pieces.first()?.title is not none }

fn Remark.join(self, text_of: fn(Piece) -> Text?) -> Text {
  @pieces.filter_map(text_of).join(if @is_typed { " " } else { ", " })
}

fn Piece.shown(self) -> Text {
  if @title is some(title) { "{title}: {@text}" } else { @text }
}
