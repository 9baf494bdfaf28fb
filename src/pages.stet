// The text of a report. It can only be made of the program's own words, numbers and quotations, so
// a rule about `Page.quote` covers all the text that comes from a file or the bus.

pub type Page { pub readonly text: Text }

pub fn Page.new() -> Page { Page { text: "" } }

pub fn Page.say(edit self, words: Literal) { @text.add(words) }

pub fn Page.say_number(edit self, number: Int) { @text.add_int(number) }

pub fn Page.say_count(edit self, count: Int) { @text.add(count.with_commas()) }

pub fn Page.say_count_of(edit self, count: Int, singular: Literal, plural: Literal) {
  @say_count(count)
  @say(" ")
  @say(if count == 1 { singular } else { plural })
}

pub fn Page.quote(edit self, text: Str) { @text.add(text) }
