// Divides a label's tokens into the stretches that are read one at a time.
import ./label_tokens { Token }

// `start` and `end` are positions among the tokens.
pub data Piece { start: Int, end: Int, role: Role }

pub type Role = present | replaced | maybe_replaced

fn divides(token: Token) -> Bool {
  not token.in_brackets and token.kind is :comma | :conjunction | :preposition | :after
}

pub fn divide(tokens: [Token]) -> List<Piece> {
  var pieces = List<Piece>(), start = 0, role = Role.present
  for at, token in tokens {
    if not divides(token) { continue }
    if start < at {
      pieces.push(Piece { start, end: at, role })
      if role is :replaced { role = :maybe_replaced }
    }

    // An empty piece is ignored, so "after" is still waiting for the one that it replaced.
    if token.kind is :after { role = :replaced }
    if token.kind is :preposition and role is :maybe_replaced { role = :present }
    start = at + 1
  }

  if start < tokens.size { pieces.push(Piece { start, end: tokens.size, role }) }
  pieces
}
