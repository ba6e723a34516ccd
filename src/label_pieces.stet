// Divides a label's tokens into the stretches that are read one at a time.
import ./label_tokens { Token }

// `start` and `end` are positions among the tokens.
pub data Piece { start: Int, end: Int }

fn divides(token: Token) -> Bool {
  not token.in_brackets and token.kind is :comma | :conjunction | :preposition
}

pub fn divide(tokens: [Token]) -> List<Piece> {
  var pieces = List<Piece>(), start = 0
  for at, token in tokens {
    if not divides(token) { continue }
    if start < at { pieces.push(Piece { start, end: at }) }
    start = at + 1
  }

  if start < tokens.size { pieces.push(Piece { start, end: tokens.size }) }
  pieces
}
