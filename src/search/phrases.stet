// Searches a text for many phrases at once, in one pass. A space in a phrase is a gap, which stands
// for any run of characters that aren't letters or digits, even an empty one.
import unicode

// A tree of the phrases' characters, in which those that start alike share their first nodes.
pub type Phrases { nodes: List<Node>, children: Map<(Int, Char), Int> }

type Node {
  is_gap: Bool,
  gap_after: Int? = none,
  ends_phrase: Bool = false,
  child_bits: u64 = 0,  // has `bit_of` each child's character, which saves most lookups
}

fn bit_of(c: Char) -> u64 { u64(1) << (Int(c) % 64) }

fn Node.may_lead_to(self, c: Char) -> Bool { (@child_bits & bit_of(c)) != 0 }

const root = 0

pub fn is_word_character(c: Char) -> Bool { unicode.is_letter(c) or unicode.is_digit(c) }

pub fn Phrases.new() -> Phrases { Phrases { nodes: [Node { is_gap: false }], children: Map() } }

// A search takes longer for longer phrases, if the text keeps nearly matching them.
pub fn Phrases.add(edit self, phrase: Str) {
  var at = root
  for c in phrase.trim().chars {
    fresh = @nodes.size
    next: Int = @children.get_or_insert((at, c), fresh)
    if next == fresh { @nodes.push(Node { is_gap: c == ' ' }) }
    if c == ' ' { @nodes[at].gap_after = next } else { @nodes[at].child_bits |= bit_of(c) }
    at = next
  }

  if at != root { @nodes[at].ends_phrase = true }
}

// Counts each phrase once for each place in the text where it ends.
pub fn Phrases.count_in(self, text: Str) -> Int {
  if @children.is_empty() { return 0 }

  var total = 0, reached = List<Int>(), next = List<Int>()
  for c in text.chars {
    if @nodes[root].may_lead_to(c) { reached.push(root) }
    if reached.is_empty() { continue }

    for at in reached {
      if @nodes[at].is_gap and not is_word_character(c) { next.push(at) }
    }

    for at in reached {
      // A space in the text can only be a part of a gap.
      if c == ' ' or not @nodes[at].may_lead_to(c) { continue }
      child = @children.get((at, c)) else continue
      next.push(child)
      if @nodes[child].ends_phrase { total += 1 }
      if @nodes[child].gap_after is some(gap) { _ = next.push_unique(gap) }
    }

    swap(edit reached, edit next)
    next.clear()
  }

  total
}
