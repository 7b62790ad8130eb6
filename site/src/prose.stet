// Words in which no line breaks between a figure and its unit. That's done as they're shown, so it
// covers the verdicts that are already saved.
import ./wording

pub view Prose(words: Str) {
  for i, piece in wording.pieces(words) key i {
    if piece.is_quantity { <span class="quantity">{piece.text}</span> } else { {piece.text} }
  }
}
