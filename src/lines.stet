// What the input files have in common: lines, comments and the way that a mistake is reported.

// Any line may hold a passphrase, even a mistyped one that nothing recognizes. So the problem is a
// Literal, which can't quote the line.
pub data BadLine { number: Int, problem: Literal }

pub data Line { number: Int, text: Str }

spec fn is_skipped(line: Str) -> Bool {
  content = line.trim_start()
  content.size == 0 or content[0] == '#'
}

spec fn are_significant(kept: [Line], all: [Str]) -> Bool {
  indexes = range_list(0, all.size).filter(index => not is_skipped(all[index]))
  kept.map(line => line.number - 1) == indexes and every line in kept {
    1 <= line.number <= all.size and line.text == all[line.number - 1].trim_start()
  }
}

// Returns the lines that aren't blank or comments, without their indentation.
pub fn significant(file: [u8]) -> List<Line> {
  claim if succeeds {
    file.utf8() is some(text) and are_significant(result, text.lines())
  }

  // What an editor shows as a line of its own is never read, or skipped, as a part of another.
  claim if succeeds {
    file.utf8() is some(text) and every line in text.lines() { not line.trim_start().has('\r') }
  }

  text = file.utf8()
    else fail BadLine { number: first_damaged_line(file), problem: "the text isn't UTF-8" }

  var lines = List<Line>()
  for index, line in text.lines() {
    content = line.trim_start()
    if content.has('\r') {
      fail BadLine { number: index + 1, problem: "a line has to end with LF or CR LF, and not CR" }
    }

    if content.is_empty() or content.starts_with("#") { continue }
    lines.push(Line { number: index + 1, text: content })
  }

  lines
}

fn first_damaged_line(file: [u8]) -> Int {
  index = file.split('\n').list().find_where(line => line.utf8() is none)
    else panic("a file that isn't UTF-8 has a line that isn't")
  index + 1
}

test "blank lines and comments are skipped, but counted" {
  expect significant("\u{feff}# one\r\n\r\n  three # still three \r\n  # four\nfive")
    == [Line { number: 3, text: "three # still three " }, Line { number: 5, text: "five" }]
}

test "damaged text is refused by its line" {
  expect significant(['a', '\n', 0xff]) fails BadLine { number: 2, .. }
  expect significant("a\nb\rc\n") fails BadLine { number: 2, .. }
}
