import ../farm/outline { Entry }
import ../testing/answers { complaint, outline_of, totals }
import ../testing/farms { with_box_figures }
import ./description { read_description }

test "“mppt” can't be a model's name, though a longer word or a site's name can have it" {
  name = each("MPPT", "mppt", "Mppts")
  for text in ["box {name}", "box {name}: max 1 A", "except JB1: use {name}\nbox"] {
    expect complaint(text) == "1: “{name}” can't be a model's name."
  }

  expect outline_of("site {name}\nbox {name}2") == "1JB={name}2"
}

test "a count that's out of place isn't taken for a model's name" {
  expect complaint(with_box_figures("box\n  {each("string x16", "4 x16 strings")} of 26 panels"))
    == "2: The count goes first, as in “16 x string”."
  expect totals(with_box_figures("string of 10 X22 panels\npanel X22: isc 10 A"))
    == "10 panels, 11 unchecked"
}

test "a name in the wrong capitals doesn't miss its model's ratings" {
  rest = "  16 strings of 26 panels\nbox JB16: max 1500 V, max 100 A"
  advice = "jb16 has no figures, but JB16 does. Use the same capitals."
  expect complaint(with_box_figures("box jb16\n{rest}")) == "1: {advice}"
  expect totals(with_box_figures("box JB16\n{rest}")) == "416 panels, 1 overloaded, 432 within"
  expect complaint(with_box_figures("box JB16\n{rest}\nexcept JB1: use jb16")) == "4: {advice}"
  expect totals(with_box_figures("box jb16\n{rest}\nbox jb16: max 1500 V, max 200 A"))
    == "416 panels, 433 within"
}

test "a model's name in the wrong capitals is pointed out, even with no kind beside it" {
  expect complaint("string of 26 x aurora\npanel Aurora: isc 9 A")
    == "1: aurora has no figures, but Aurora does. Use the same capitals."
}

// Names in one row differ only in capitals. Those in the first two rows look like counts.
const spellings: List<List<Text>> = [
  ["x16", "X16"], ["x0"], ["x16a", "X16A"], ["xx1"], ["x-1"], ["JB16", "jb16", "Jb16"],
  ["Sölar", "SÖLAR"], ["Solar"],
]

// Each way to give a string a model, with N for its name.
const namings: List<Text> = [
  "string N",
  "4 x N strings",
  "box of 2 x string N of panel",
  "string\nexcept S1: use N",
  "box of string\n  except S1: use N",
]

fn first_string(entry: Entry) -> Entry {
  if entry.kind == :string { entry } else { first_string(entry.parts[0]) }
}

test "a name with no figures is a mistake just if it's like a count or a model of its kind" {
  names = spellings.flat_map(row => row)
  for (kind, rated) in names.flat_map(name => [(Kind.string, name), (Kind.box, name)]) {
    for row, alike in spellings {
      for name in alike {
        if name == rated and kind != :string { continue }
        is_like_count = name != rated and row < 2
        is_like_model = name != rated and kind == :string and alike.has(rated)
        for naming in namings {
          layout = naming.replace("N", name)
          text = "{layout}\n{kind.name} {rated}: max 9 A"
          said = complaint(text)
          expect said.contains("count goes first") == is_like_count
          expect said.contains("but {rated} does") == is_like_model
          if is_like_count or is_like_model {
            expect said.starts_with("{layout.lines().size}: ")
          } else {
            expect first_string(read_description(text).site).model == name
          }
        }
      }
    }
  }
}
