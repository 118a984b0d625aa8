import ../testing/answers { complaint, findings, marked, meaning, outline_of, totals }
import ../testing/farms { with_box_figures }

test "strings that are seen to be under a box load it, whatever blanks the box is indented by" {
  indent = each("    ", "\u{a0} \u{a0} ", "  \t")
  text = "panel: isc 10 A\nbox: max 20 A\ninverter\n{indent}box\n      3 strings of panel"
  expect marked(text) == ["max 20 A", "box"]
}

const nothing_under = "Nothing goes under an exception. Line this up with the exception, or move it under the line that it belongs to."

test "a line under an exception is a mistake" {
  expect complaint(
    "2 x box\n  3 x string of 10 panels\nexcept JB1: 4 strings\n  except S4: 8 panels"
  ) == "4: {nothing_under}"
  expect complaint("inverter\n  2 x box\n  except JB2: use Big\n    3 x string of 10 panels")
    == "4: {nothing_under}"
  expect complaint("3 x string of 10 panels\nexcept S1: 8 panels\n       S2: 9 panels")
    == "3: {nothing_under}"
}

test "the first line under an exception is the one reported, whatever it says" {
  indent = each(" ", "\t", "\u{a0}")
  lines = each("panel A: voc 1 V", "site Plot", "?", ",", "box\n        box", "  box\n box")
  expect complaint("string of 9 x A\nEXCEPT S1: 8 panels\n\n# why\n{indent}{lines}")
    == "5: {nothing_under}"
}

test "a line under the deepest exception isn't taken for one that's too deep" {
  boxes = List.filled_by(11, depth => " ".repeat(depth) + "box\n").join("")
  expect complaint("{boxes}{" ".repeat(11)}except JB1: use A\n{" ".repeat(12)}box")
    == "13: {nothing_under}"
}

test "comments and blank lines can go under an exception" {
  text = """
    2 x box
      3 x string of 10 panels
      except S3: 8 panels
          # the ditch

    except JB2.S1: 9 panels
    """
  expect outline_of(text) == "1JB(2S(10P) 1S(8P)) 1JB(1S(9P) 1S(10P) 1S(8P))"
}

test "a cable's size doesn't swallow the rest of its line" {
  advice =
    "A # can't go straight before a number. Leave it out, or put a space after it for a comment."
  expect complaint(with_box_figures("box\n  16 string {each("#10", "AWG#10")} of 26 panels"))
    == "2: {advice}"
  expect complaint(with_box_figures("site Plot #2: margin 25 %")) == "1: {advice}"
  expect totals(with_box_figures("box\n  16 string of 26 panels"))
    == "416 panels, 1 overloaded, 432 within"
}

test "any other # begins a comment, which may hold anything" {
  text = with_box_figures("#2 x box\nbox # 1\n  4 strings of 26 panels#south, row #4")
  expect totals(text) == "104 panels, 109 within"
  expect findings(text) == []
}

test "a # hides the rest of its line, unless it's between words and a digit, which is a mistake" {
  lines: List<Text> = [
    "site Plot: margin 25 %", "box", "\u{a0}\t16 string AWG of 26 panels", "except JB1: use B",
    "box B:", "  max 9 A, max 7 V", " ",
  ]
  for at, line in lines {
    var before = ""
    for letter in "{line} ".chars {
      has_words = not before.replace("\u{a0}", "").is_blank()
      for rest in ["", " 1", "\u{a0}1", "#1", "a #1", "-1", "é"]
          + "0123456789".chars.map(it => "{it}") {
        var typed = copy lines, cut = copy lines
        (typed[at], cut[at]) = ("{before}#{rest}{line[min(before.size, line.size)..]}", copy before)
        next = typed[at].bytes.get(before.size + 1)
        if has_words and next is some('0'..='9') {
          expect complaint(typed.join("\n")).starts_with("{at + 1}: A # can't go")
        } else {
          expect meaning(typed.join("\n")) == meaning(cut.join("\n"))
        }
      }

      before.push_char(letter)
    }
  }
}
