import ./folding { fold }

fn small_site() -> Piece {
  panels = Entry { line: 3, count: 3, kind: :panel, model: "" }
  strings = Entry { line: 2, count: 2, kind: :string, model: "", parts: [panels] }
  boxes = Entry { line: 1, count: 2, kind: :box, model: "", parts: [strings] }
  fold(Entry { line: 0, count: 1, kind: :site, model: "", parts: [boxes] })
}

fn tags_shown(unfolding: Unfolding) -> Text {
  list_cards(small_site(), unfolding, 100)[1..].map(card => card.full_tags()).join(" ")
}

test "a folded farm has a card for each level" {
  expect tags_shown(Unfolding.folded()) == "JB1–2 JB1–2.S1–2 JB1–2.S1–2.P1–3"
}

test "unfolding a level leaves those beneath it folded" {
  expect tags_shown(Unfolding.down_to(:box))
    == "JB1 JB1.S1–2 JB1.S1–2.P1–3 JB2 JB2.S1–2 JB2.S1–2.P1–3"
}

test "one group unfolds, and folds again" {
  group = [Step { kind: :box, numbers: [1, 2] }, Step { kind: :string, numbers: [1, 2] }]
  var unfolding = Unfolding.folded()
  unfolding.toggle(group)
  expect tags_shown(unfolding) == "JB1–2 JB1–2.S1 JB1–2.S1.P1–3 JB1–2.S2 JB1–2.S2.P1–3"
  unfolding.toggle(group)
  expect unfolding == Unfolding.folded()
}

test "a list that would pass its limit is refused" {
  expect list_cards(small_site(), Unfolding.down_to(:panel), 19).size == 1 + 2 + 4 + 12
  expect list_cards(small_site(), Unfolding.down_to(:panel), 18) fails TooManyCards {}
}
