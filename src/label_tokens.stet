// Cuts a label into listed names, other words, and the marks and words that join them.
import unicode
import ./reference { Reference, Resolution }

// `start` and `end` are offsets in the label. `depth` counts the pairs of brackets around the
// token, and a bracket is outside its own pair.
pub data Token { start: Int, end: Int, kind: Kind, depth: Int = 0 }

pub type Kind =
  | name(Resolution)
  | word
  | open
  | close
  | comma
  | ampersand
  | conjunction  // "and"
  | preposition  // "with", "on" or "in"
  | after        // "after", "pseudomorph after" or "ps. after"
  | variety      // "var.", with any comma before it
  | alteration   // "replaced by" or "altered to"
  | doubt(Doubt)

pub type Doubt = question_mark | comparison | alternative

table kind_of(key: Str) -> Kind {
  "("                    => :open
  ")"                    => :close
  ","                    => :comma
  "&"                    => :ampersand
  "and"                  => :conjunction
  "with" or "on" or "in" => :preposition
  "after"                => :after
  "var."                 => :variety
  "?"                    => :doubt(:question_mark)
  "cf."                  => :doubt(:comparison)
  "or"                   => :doubt(:alternative)
  else                   => :word
}

table kind_of_phrase(first: Str, second: Str) -> Kind? {
  "pseudomorph" or "ps." | "after" => :after
  ","                    | "var."  => :variety
  "replaced"             | "by"    => :alteration
  "altered"              | "to"    => :alteration
  _                      | _       => none
}

// A word or a mark, with the key that it's compared by.
data Word { start: Int, end: Int, key: Text }

fn is_mark(char: Char) -> Bool { char is '(' | ')' | '[' | ']' | ',' | '&' | '?' }

fn words_in(text: Str) -> List<Word> {
  var words = List<Word>(), at = 0
  loop {
    (spaces, rest) = unicode.split_prefix_where(text[at..], char => char.is_space())
    if rest.is_empty() { return words }
    start = at + spaces.size
    at = start + first_word_size(rest)
    words.push(Word { start, end: at, key: unicode.name_key(text[start..at]) })
  }
}

// These end a word even if no space follows.
const abbreviations: List<Text> = ["cf.", "ps.", "var."]

fn first_word_size(text: Str) -> Int {
  for short in abbreviations {
    if text.first_bytes(short.size).equals_no_case_ascii(short) { return short.size }
  }

  (word, _) = unicode.split_prefix_where(text, char => not char.is_space() and not is_mark(char))
  if word.is_empty() { 1 } else { word.size }  // A mark is one byte.
}

// The listed names as a tree, with a branch for each word. The root comes first.
pub type NameIndex { nodes: List<Node> }

data Node { next: Map<Text, Int> = Map(), meaning: Resolution? = none }

pub fn NameIndex.of(reference: Reference) -> NameIndex {
  var nodes: List<Node> = [Node {}]
  for name in reference.names() {
    var at = 0
    for word in words_in(name) {
      unused = nodes.size
      at = nodes[at].next.get_or_insert(word.key, unused)
      if at == unused { nodes.push(Node {}) }
    }

    // If names differ only in the spaces around a mark, their words don't say which is meant.
    meaning = reference.resolve(name)
    clashes = nodes[at].meaning is some(other) and other != meaning
    nodes[at].meaning = if clashes { Resolution.unknown } else { meaning }
  }

  NameIndex { nodes }
}

// The longest listed name that the words begin with: how many words it has, and what it means.
fn NameIndex.longest_name(self, words: [Word]) -> (Int, Kind)? {
  var longest: (Int, Kind)? = none, at = 0
  for index, word in words {
    at = @nodes[at].next.get(word.key) else break
    if @nodes[at].meaning is some(meaning) { longest = (index + 1, Kind.name(meaning)) }
  }

  longest
}

// Returns none if the label's brackets are unbalanced.
pub fn tokens_in(written: Str, names: NameIndex) -> List<Token>? {
  label = with_round_brackets(written, names)
  if not is_balanced(label) { return none }
  words = words_in(label)
  var tokens = List<Token>(), at = 0
  while at < words.size {
    (length, kind) = first_token(words[at..], names)
    tokens.push(Token { start: words[at].start, end: words[at + length - 1].end, kind })
    at += length
  }

  join_suffixes(label, try mark_brackets(tokens))
}

// Makes each square bracket round, unless it's in a listed name. Every offset stays the same.
fn with_round_brackets(label: Str, names: NameIndex) -> Text {
  if not label.has('[') and not label.has(']') { return label }
  words = words_in(label)
  var rounded = "", at = 0
  while at < words.size {
    name = names.longest_name(words[at..])
    at += name?.0 else 1
    text = label[rounded.size..words[at - 1].end]
    rounded.add(if name is none { text.replace("[", "(").replace("]", ")") } else { text })
  }

  rounded
}

// How many of the words the first token takes, and its kind.
fn first_token(words: [Word], names: NameIndex) -> (Int, Kind) {
  if names.longest_name(words) is some(name) { return name }
  if words is [first, second, ..]
      and kind_of_phrase(first.key, second.key) is some(kind)
      and names.longest_name(words[1..]) is none {
    return (2, kind)
  }

  (1, kind_of(words[0].key))
}

fn is_balanced(text: Str) -> Bool {
  var depth = 0
  for byte in text.bytes {
    if byte == '(' { depth += 1 }
    if byte == ')' { depth -= 1 }
    if depth < 0 { return false }
  }

  depth == 0
}

// Returns none if a listed name has taken just one bracket of a pair.
fn mark_brackets(take tokens: List<Token>) -> List<Token>? {
  var depth = 0
  for edit token in tokens {
    if token.kind is :close { depth -= 1 }
    if depth < 0 { return none }
    token.depth = depth
    if token.kind is :open { depth += 1 }
  }

  if depth == 0 { tokens } else { none }
}

// Brackets after a hyphen, as in "Monazite-(La)", and all that's in them are just more words of the
// name. Only doubt keeps its meaning there.
fn join_suffixes(label: Str, take tokens: List<Token>) -> List<Token> {
  var suffix_depth: Int? = none
  for edit token in tokens {
    opens_suffix = token.kind is :open and label[..token.start].trim_end().ends_with("-")
    if opens_suffix and suffix_depth is none { suffix_depth = token.depth }
    if suffix_depth is none { continue }
    if token.kind is :close and suffix_depth == token.depth { suffix_depth = none }
    if token.kind is not :doubt(_) { token.kind = :word }
  }

  tokens
}
