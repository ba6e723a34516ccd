// Divides a label's tokens into the stretches that are read one at a time.
import ./label_tokens { Kind, Token }

// `start` and `end` are positions among the tokens.
pub data Piece { start: Int, end: Int, role: Role }

// A piece is :doubtful if it may have been replaced along with an earlier one, or if an
// afterthought follows it.
pub type Role = present | replaced | doubtful

fn divides(token: Token) -> Bool {
  token.depth == 0 and token.kind is :comma | :ampersand | :conjunction | :preposition | :after
}

spec fn is_outside_brackets(tokens: [Token], at: Int, kind: Kind) -> Bool {
  tokens.get(at) is some(token) and token.depth == 0 and token.kind == kind
}

spec fn is_divider(tokens: [Token], at: Int) -> Bool {
  is_outside_brackets(tokens, at, :comma)
    or is_outside_brackets(tokens, at, :ampersand)
    or is_outside_brackets(tokens, at, :conjunction)
    or is_outside_brackets(tokens, at, :preposition)
    or is_outside_brackets(tokens, at, :after)
}

// Whether there's an "after" before `start`, with only dividers since.
spec fn directly_follows_after(tokens: [Token], start: Int) -> Bool {
  any at in 0..start {
    is_outside_brackets(tokens, at, :after)
      and every later in at..start { is_divider(tokens, later) }
  }
}

// Whether there's an "after" before `start`, with no "with", "on" or "in" since.
spec fn is_in_reach_of_after(tokens: [Token], start: Int) -> Bool {
  any at in 0..start {
    is_outside_brackets(tokens, at, :after)
      and every later in at..start { not is_outside_brackets(tokens, later, :preposition) }
  }
}

// Whether a replaced piece begins before `start`, with no "with", "on" or "in" since.
spec fn follows_replaced_piece(tokens: [Token], start: Int) -> Bool {
  any at in 0..start {
    not is_divider(tokens, at)
      and directly_follows_after(tokens, at)
      and every later in at..start { not is_outside_brackets(tokens, later, :preposition) }
  }
}

spec fn Piece.is_between_dividers(self, tokens: [Token]) -> Bool {
  0 <= @start < @end <= tokens.size
    and (@start == 0 or is_divider(tokens, @start - 1))
    and (@end == tokens.size or is_divider(tokens, @end))
    and every at in @start..@end { not is_divider(tokens, at) }
}

spec fn Role.suits(self, tokens: [Token], start: Int) -> Bool {
  (self is :replaced) == directly_follows_after(tokens, start)
    and not (self is :present and is_in_reach_of_after(tokens, start))
}

spec fn are_pieces_of(pieces: [Piece], tokens: [Token]) -> Bool {
  // The pieces are what's between the dividers, and no other token is left out.
  (every piece in pieces { piece.is_between_dividers(tokens) })
    and (every at in 0..tokens.size {
      is_divider(tokens, at) or any piece in pieces { piece.start <= at < piece.end }
    })
    // What follows "after" is replaced, and nothing is present again until "with", "on" or "in".
    and every piece in pieces { piece.role.suits(tokens, piece.start) }
}

spec fn Piece.casts_doubt_on(self, earlier: Piece, tokens: [Token]) -> Bool {
  0 <= earlier.end < @start <= @end <= tokens.size
    and (every at in earlier.end..@start { is_outside_brackets(tokens, at, :comma) })
    and is_afterthought(tokens[@start..@end])
}

// Whether the piece casts doubt on the one before it, as "?" and "or Marcasite" do.
fn is_afterthought(piece: [Token]) -> Bool {
  if piece is [first, ..] and first.kind is :doubt(:alternative) | :alteration { return true }
  piece.any(token => token.kind is :doubt(:question_mark))
    and piece.all(
      token => token.kind is :doubt(:question_mark) | :open | :close | :comma | :ampersand
    )
}

// Whether just commas divide `piece` from `next`, and that's an afterthought.
fn is_questioned_by(piece: Piece, next: Piece, tokens: [Token]) -> Bool {
  tokens[piece.end..next.start].all(token => token.kind is :comma)
    and is_afterthought(tokens[next.start..next.end])
}

pub fn divide(tokens: [Token]) -> List<Piece> {
  claim are_pieces_of(result, tokens)

  // Nothing is present if just commas divide it from an afterthought. Nothing else is doubtful,
  // unless it follows a replaced piece.
  claim every piece in result {
    if any next in result { next.casts_doubt_on(piece, tokens) } {
      piece.role is not :present
    } else {
      piece.role is not :doubtful or follows_replaced_piece(tokens, piece.start)
    }
  }

  var pieces = cut_at_dividers(tokens)
  for at in 1..pieces.size {
    if pieces[at - 1].role is :present and is_questioned_by(pieces[at - 1], pieces[at], tokens) {
      pieces[at - 1].role = :doubtful
    }
  }

  pieces
}

fn cut_at_dividers(tokens: [Token]) -> List<Piece> {
  claim are_pieces_of(result, tokens)
  claim every piece in result {
    if piece.role is :doubtful { follows_replaced_piece(tokens, piece.start) }
  }

  claim every at, piece in result {
    every earlier in 0..at { result[earlier].end < piece.start }
  }

  var pieces = List<Piece>(), start = 0, role = Role.present
  for at, token in tokens {
    invariant 0 <= start <= at and (start == 0 or is_divider(tokens, start - 1))
    invariant every each in start..at { not is_divider(tokens, each) }

    // No token before `start` has been lost.
    invariant every each in 0..start {
      is_divider(tokens, each) or any piece in pieces { piece.start <= each < piece.end }
    }

    // The role is always the one that a piece at `start` should have.
    invariant role.suits(tokens, start)

    if not divides(token) { continue }
    if start < at {
      pieces.push(Piece { start, end: at, role })
      if role is :replaced { role = :doubtful }
    }

    // An empty piece is ignored, so "after" is still waiting for the one that it replaced.
    if token.kind is :after { role = :replaced }
    if token.kind is :preposition and role is :doubtful { role = :present }
    start = at + 1
  }

  if start < tokens.size { pieces.push(Piece { start, end: tokens.size, role }) }
  pieces
}
