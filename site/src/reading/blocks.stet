// Nests a description's lines by how far they're indented.
import ./phrases { Mistake, Phrase }

pub const deepest = 12

const tab_size = 4

// An exception has no children, since `read_blocks` refuses a line that's under one.
pub data Block { head: Phrase, children: List<Block> }

data Line { indent: Int, phrase: Phrase }

pub fn is_exception(line: Phrase) -> Bool { line.first_word().0.says("except") }

pub fn read_blocks(text: Str) -> List<Block> {
  var lines = Deque<Line>()
  for index, raw in text.lines() {
    line = read_line(raw, index + 1) else continue
    check_comment(Phrase { text: raw, line: index + 1 })
    lines.push_back(line)
  }

  blocks_under(-1, 0, edit lines)
}

// Cables are sold by sizes such as #10, so after other words that may not be meant for a comment.
fn check_comment(line: Phrase) {
  at = line.text.bytes.find('#') else return
  if line.text.bytes.get(at + 1) is some('0'..='9') {
    fail line.part(at, at + 2).mistake(
      "A # can't go straight before a number. Leave it out, or put a space after it for a comment."
    )
  }
}

// The blanks that the outermost lines begin with, since a whole text may be indented.
pub fn margin_of(text: Str) -> Text {
  for index, raw in text.lines() {
    if read_line(raw, index + 1) is some(line) { return raw[..line.phrase.start] }
  }

  ""
}

fn read_line(raw: Str, number: Size) -> Line? {
  // Datasheets are full of no-break spaces. One takes two bytes, so two spaces keep each offset.
  text = raw.cut('#').0.replace("\u{a0}", "  ")
  phrase = Phrase { text, line: number }.part(0, text.size)
  if phrase.text.is_empty() { return none }

  Line { indent: columns_in(raw[..phrase.start]), phrase }
}

// How wide some blanks are in the editor.
fn columns_in(blanks: Str) -> Int {
  var columns = 0
  for blank in blanks.chars {
    columns += if blank == '\t' { tab_size - columns % tab_size } else { 1 }
  }

  columns
}

fn blocks_under(parent_indent: Int, depth: Int, edit lines: Deque<Line>) -> List<Block>
    fails Mistake {
  var blocks = List<Block>()
  indent = lines.first()?.indent else return blocks
  while (lines.first()?.indent else -1) > parent_indent {
    line = lines.pop_front() else break
    if line.indent != indent {
      fail line.phrase.mistake("This line doesn't line up with any above it.")
    }

    if depth >= deepest { fail line.phrase.mistake("This is nested too deeply.") }
    if is_exception(line.phrase) and lines.first() is some(next) and next.indent > indent {
      fail next.phrase.mistake(
        "Nothing goes under an exception. Line this up with the exception, or move it under the line that it belongs to."
      )
    }

    blocks.push(Block { head: line.phrase, children: blocks_under(indent, depth + 1, edit lines) })
  }

  blocks
}

test "lines nest by their indent, without comments or blank lines" {
  blocks = read_blocks("a # one\r\n  b\n\n# two\n    c\n  d\ne")
  expect blocks.map(block => block.head.text) == ["a", "e"]
  expect blocks[0].children.map(block => (block.head.line, block.children.size)) == [(2, 1), (6, 0)]
  expect read_blocks("a\n    b\n  c") fails Mistake { .. }
}
