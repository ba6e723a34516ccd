// Finds the two names in a piece of a label such as "Quartz var. Amethyst".
import ./label_tokens { Token }

// How many names a piece has, going by its "var." and its brackets.
pub type Shape = single | pair(Pair) | several

pub data Pair { first: [Token], second: [Token], is_variety: Bool }

fn joins_names(token: Token) -> Bool { token.depth == 0 and token.kind is :variety | :open }

pub fn shape_of(tokens: [Token]) -> Shape {
  joint = tokens.find_where(joins_names) else return :single
  if tokens.count(joins_names) > 1 { return :several }

  var rest = tokens[joint..]
  if rest[0].kind is :open {
    if rest[rest.size - 1].kind is not :close { return :single }
    rest = rest[1..rest.size - 1]
  }

  is_variety = rest is [first, ..] and first.kind is :variety
  second = if is_variety { rest[1..] } else { rest }
  if joint == 0 or second.is_empty() { return :single }
  :pair(Pair { first: tokens[..joint], second, is_variety })
}
