// Divides a label's tokens into the stretches that are read one at a time.
import ./label_tokens { Token }

// `start` and `end` are positions among the tokens.
pub data Piece { start: Int, end: Int, role: Role }

pub type Role = present | replaced | maybe_replaced

fn divides(token: Token) -> Bool {
  token.depth == 0 and token.kind is :comma | :conjunction | :preposition | :after
}

pub fn divide(tokens: [Token]) -> List<Piece> {
  var pieces = List<Piece>(), start = 0, role = Role.present
  for at, token in tokens {
    if not divides(token) { continue }
    if start < at {
      pieces.push(Piece { start, end: at, role })
      if role is :replaced { role = :maybe_replaced }
    }

    // An empty piece is ignored, so "after" is still waiting for the one that it replaced.
    if token.kind is :after { role = :replaced }
    if token.kind is :preposition and role is :maybe_replaced { role = :present }
    start = at + 1
  }

  if start < tokens.size { pieces.push(Piece { start, end: tokens.size, role }) }
  pieces
}

// How many names a piece has, going by its "var." and its brackets.
pub type Shape = single | pair(Pair) | several

pub data Pair { first: [Token], second: [Token], is_variety: Bool }

fn joins_names(token: Token) -> Bool { token.depth == 0 and token.kind is :variety | :open }

pub fn shape_of(tokens: [Token]) -> Shape {
  joint = tokens.find_where(joins_names) else return :single
  if tokens.count(joins_names) > 1 { return :several }

  var rest = tokens[joint..]
  if rest[0].kind is :open {
    if rest[rest.size - 1].kind is not :close { return :single }
    rest = rest[1..rest.size - 1]
  }

  is_variety = rest is [first, ..] and first.kind is :variety
  second = if is_variety { rest[1..] } else { rest }
  if joint == 0 or second.is_empty() { return :single }
  :pair(Pair { first: tokens[..joint], second, is_variety })
}
