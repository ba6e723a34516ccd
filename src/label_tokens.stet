// Cuts a label into listed names, other words, and the marks and words that join them.
import unicode
import ./reference { Reference, Resolution }

// `start` and `end` are offsets in the label. `depth` counts the pairs of brackets around the
// token, and a bracket is outside its own pair.
pub data Token { start: Int, end: Int, kind: Kind, depth: Int = 0 }

pub type Kind =
  | name(Resolution)
  | word
  | open
  | close
  | comma
  | ampersand
  | conjunction  // "and"
  | preposition  // "with", "on" or "in"
  | after        // "after", "pseudomorph after" or "ps. after"
  | variety      // "var.", with any comma before it
  | alteration   // "replaced by" or "altered to"
  | doubt(Doubt)

pub type Doubt = question_mark | comparison | alternative

table kind_of(key: Str) -> Kind {
  "("                    => :open
  ")"                    => :close
  ","                    => :comma
  "&"                    => :ampersand
  "and"                  => :conjunction
  "with" or "on" or "in" => :preposition
  "after"                => :after
  "var."                 => :variety
  "?"                    => :doubt(:question_mark)
  "cf."                  => :doubt(:comparison)
  "or"                   => :doubt(:alternative)
  else                   => :word
}

table kind_of_phrase(first: Str, second: Str) -> Kind? {
  "pseudomorph" or "ps." | "after" => :after
  ","                    | "var."  => :variety
  "replaced"             | "by"    => :alteration
  "altered"              | "to"    => :alteration
  _                      | _       => none
}

// A word or a mark, with the key that it's compared by.
data Word { start: Int, end: Int, key: Text }

fn Word.is_square_bracket(self) -> Bool { @key is "[" | "]" }

fn is_mark(char: Char) -> Bool { char is '(' | ')' | '[' | ']' | ',' | '&' | '?' }

fn words_in(text: Str) -> List<Word> {
  var words = List<Word>(), at = 0
  loop {
    (spaces, rest) = unicode.split_prefix_where(text[at..], char => char.is_space())
    if rest.is_empty() { return words }
    start = at + spaces.size
    at = start + first_word_size(rest)
    words.push(Word { start, end: at, key: unicode.name_key(text[start..at]) })
  }
}

// These end a word even if no space follows.
const abbreviations: List<Text> = ["cf.", "ps.", "var."]

fn first_word_size(text: Str) -> Int {
  for short in abbreviations {
    if text.first_bytes(short.size).equals_no_case_ascii(short) { return short.size }
  }

  (word, _) = unicode.split_prefix_where(text, char => not char.is_space() and not is_mark(char))
  if word.is_empty() { 1 } else { word.size }  // A mark is one byte.
}

// The listed names as a tree, with a branch for each word. The root comes first.
pub type NameIndex { nodes: List<Node>, has_square_brackets: Bool }

data Node { next: Map<Text, Int> = Map(), meaning: Resolution? = none }

pub fn NameIndex.of(reference: Reference) -> NameIndex {
  var nodes: List<Node> = [Node {}], has_square_brackets = false
  for name in reference.names() {
    var at = 0
    for word in words_in(name) {
      unused = nodes.size
      at = nodes[at].next.get_or_insert(word.key, unused)
      if at == unused { nodes.push(Node {}) }
      if word.is_square_bracket() { has_square_brackets = true }
    }

    // If names differ only in the spaces around a mark, their words don't say which is meant.
    meaning = reference.resolve(name)
    clashes = nodes[at].meaning is some(other) and other != meaning
    nodes[at].meaning = if clashes { Resolution.unknown } else { meaning }
  }

  NameIndex { nodes, has_square_brackets }
}

// The longest listed name that the words begin with: how many words it has, and what it means.
fn NameIndex.longest_name(self, words: [Word]) -> (Int, Kind)? {
  var longest: (Int, Kind)? = none, at = 0
  for index, word in words {
    at = @nodes[at].next.get(word.key) else break
    if @nodes[at].meaning is some(meaning) { longest = (index + 1, Kind.name(meaning)) }
  }

  longest
}

// Returns none if the label's brackets are unbalanced.
pub fn tokens_in(label: Str, names: NameIndex) -> List<Token>? {
  listed = listed_square_brackets(label, names)
  if not is_balanced(label.size, at => bracket_at(label, at, listed)?.depth_change else 0) {
    return none
  }

  // Brackets are made round before names are found, so "Monazite-[Ce]" is "Monazite-(Ce)".
  var words = words_in(label)
  for edit word in words {
    if word.is_square_bracket() and bracket_at(label, word.start, listed) is some(bracket) {
      word.key = bracket.round
    }
  }

  // A listed name may take just one bracket of a pair, and leave the other without its partner.
  var tokens = join_words(words, names)
  if not is_balanced(tokens.size, at => tokens[at].kind.depth_change()) { return none }

  read_suffixes_as_words(edit tokens, label)
  tokens
}

table Bracket | round: Str | depth_change: Int {
  open        | "("        | 1
  close       | ")"        | -1
}

// A square bracket is read as a round one, unless its offset is among those in listed names.
fn bracket_at(label: Str, offset: Int, listed: Set<Int>) -> Bracket? {
  match label[offset] {
    '(' | '[' if not listed.has(offset) => :open
    ')' | ']' if not listed.has(offset) => :close
    else => none
  }
}

// The offsets of the square brackets that are in listed names, as the label is written. Few lists
// have such a name, and the others need no search.
fn listed_square_brackets(label: Str, names: NameIndex) -> Set<Int> {
  if not names.has_square_brackets or not (label.has('[') or label.has(']')) { return Set() }

  words = words_in(label)
  var offsets = Set<Int>(), name_end = 0
  for at, word in words {
    if at >= name_end and names.longest_name(words[at..]) is some((length, _)) {
      name_end = at + length
    }

    if at < name_end and word.is_square_bracket() { offsets.add(word.start) }
  }

  offsets
}

// Makes one token of each listed name, each phrase and each other word.
fn join_words(words: [Word], names: NameIndex) -> List<Token> {
  var tokens = List<Token>(), at = 0, depth = 0
  while at < words.size {
    (length, kind) = first_token(words[at..], names)
    next_depth = depth + kind.depth_change()
    (start, end) = (words[at].start, words[at + length - 1].end)
    tokens.push(Token { start, end, kind, depth: min(depth, next_depth) })
    depth = next_depth
    at += length
  }

  tokens
}

// How many of the words the first token takes, and its kind.
fn first_token(words: [Word], names: NameIndex) -> (Int, Kind) {
  if names.longest_name(words) is some(name) { return name }
  if words is [first, second, ..]
      and kind_of_phrase(first.key, second.key) is some(kind)
      and names.longest_name(words[1..]) is none {
    return (2, kind)
  }

  (1, kind_of(words[0].key))
}

fn Kind.depth_change(self) -> Int {
  match self {
    :open => 1
    :close => -1
    else => 0
  }
}

fn is_balanced(size: Int, depth_change_at: pure fn(Int) -> Int) -> Bool {
  var depth = 0
  for at in 0..size {
    depth += depth_change_at(at)
    if depth < 0 { return false }
  }

  depth == 0
}

// Brackets after a hyphen, as in "Monazite-(La)", and all that's in them are just more words of the
// name. Only doubt keeps its meaning there.
fn read_suffixes_as_words(edit tokens: [Token], label: Str) {
  var suffix_depth: Int? = none
  for edit token in tokens {
    opens_suffix = token.kind is :open and label[..token.start].trim_end().ends_with("-")
    if opens_suffix and suffix_depth is none { suffix_depth = token.depth }
    if suffix_depth is none { continue }
    if token.kind is :close and suffix_depth == token.depth { suffix_depth = none }
    if token.kind is not :doubt(_) { token.kind = :word }
  }
}
