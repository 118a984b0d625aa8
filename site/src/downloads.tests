import test_tabs { css, open_tab, wait }
import ./examples { Example }
import ./testing/browsing { open_with }
import ./testing/farms { box_farm, one_transformer, small_farm, with_short_tags }

with test_tabs

test "the text is saved as it stands, but a drawing that's out of date can't be" {
  tab = open_with(small_farm)
  tab.paste("Description", "\n2 bx")
  tab.click("Save")
  expect tab.downloads().map(file => (file.name, file.text()))
    == [("Plot.txt", "{small_farm}\n2 bx")]
  expect tab.is_disabled("Download SVG")
}

test "the drawing downloads as an SVG that carries its styles" {
  tab = open_with(small_farm.replace("Plot", "Hill & Dale"))
  tab.click("Download SVG")
  svg = tab.downloads()[0].text()
  expect svg.starts_with(`<svg xmlns="http://www.w3.org/2000/svg"`)
    and svg.ends_with("</style></svg>")
  expect svg.contains("Hill &amp; Dale, 70 panels") and svg.contains("INV1.JB2, Overloaded")
}

test "a large drawing that's downloaded straight after an edit has its overloads" {
  tab = open_with("box: max 1 input\n210 boxes")
  tab.click("Boxes")
  tab.paste("Description", " of 2 strings")
  tab.click("Download SVG")
  expect tab.downloads()[0].text().contains("JB210, Overloaded")
}

type Change = typed | slid | unfolded | in_another_tab

test "a drawing downloads the same at once as later, however it was changed" {
  set_time_limit(180s)
  tab = open_with("site: cold 0 C\n2 strings\n210 boxes")
  tab.click("Boxes")
  match Change.all[each(0..4)] {
    :typed => tab.paste("Description", " B")
    :slid => tab.type("Coldest morning", "-9")
    :unfolded => tab.click("Strings")
    :in_another_tab => open_tab("/").paste("Description", " B")
  }

  tab.click("Download SVG")
  wait(2s)
  tab.click("Download SVG")
  expect tab.downloads()[0].text() == tab.downloads()[1].text()
}

test "the schedule downloads with a row for each piece" {
  tab = open_with(small_farm)
  tab.click("Schedule")
  tab.click("Download CSV")
  text = tab.downloads()[0].text()
  lines = text.lines()
  expect lines.size == 18
    and lines[0].ends_with(
      "Tag,Kind,Model,Quantity,Panels,Cold-morning V,Design A,Verdict,Notes,Cold °C,Margin %"
    )
  expect lines[4] == "INV1.JB1.S1.P1–10,Panel,A,10,10,550.00,,Within ratings,,-15,25"
  expect lines[9].starts_with(
    `INV1.JB2,Junction box,B,1,40,550.00,50.00,Overloaded,"Design current is 50 A`
  )
}

test "both downloads have the MPPTs, with their cautions" {
  tab = open_with(Example.orchard.source)
  tab.click("Download SVG")
  svg = tab.downloads()[0].text()
  for words in [
    "INV4.MPPT11, Within ratings",
    ">mppts</text>",
    ">Caution</text>",
    ">Spare</text>",
  ] {
    expect svg.contains(words)
  }

  tab.click("Schedule")
  tab.click("Download CSV")
  text = tab.downloads()[1].text()
  rows = text.lines().filter(line => line.contains(",MPPT,"))
  expect rows.size == 48
  expect rows[46..] == [
    `INV4.MPPT11,MPPT,Track40,1,50,1418.43,35.00,Within ratings,"Strings of 1,190.4 V and 1,289.6 V at 25 °C are in parallel.",-12,25`,
    "INV4.MPPT12,MPPT,Track40,1,0,0.00,0.00,Within ratings,,-12,25",
  ]
}

test "both downloads have short tags, and no full ones" {
  tab = open_with(with_short_tags(one_transformer))
  tab.click("Download SVG")
  tab.click("Schedule")
  tab.click("Download CSV")
  (svg, csv) = (tab.downloads()[0].text(), tab.downloads()[1].text())
  expect svg.contains("INV1–2.JB1–3, Within ratings") and not svg.contains("T1.")
  tags = csv.lines()[1..].map(line => "{line.cut(',').0}")
  expect tags.size == 57 and tags[0] == "T1" and tags[56] == "INV2.JB3.S4.P1–26"
  expect not csv.contains("T1.")
}

test "the CSV gives the cold morning and the margin on every row" {
  set_time_limit(120s)
  tab = open_with(box_farm("site Fen Road: cold -15 C"))
  tab.click("Schedule")
  tab.click("Download CSV")
  tab.type("Coldest morning", "-20")
  tab.click("Download CSV")
  tab.type("Description", "")
  tab.paste("Description", box_farm("site Fen Road: margin 12.5 %"))
  tab.click("Download CSV")

  files = tab.downloads().map(file => file.text())
  (first, colder, with_margin) = (files[0].lines(), files[1].lines(), files[2].lines())
  expect first[0].ends_with("Verdict,Notes,Cold °C,Margin %")
  expect first[1] == "JB1,Junction box,,1,208,1430.00,96.00,Within ratings,,-15,0"
  expect colder[1] == "JB1,Junction box,,1,208,1446.25,96.00,Within ratings,,-20,0"
  expect with_margin.count(row => row.ends_with(",,12.5")) == 17 and with_margin.size == 18
}

test "the drawing and each download have the site's latest name, or else “Solar farm”" {
  (text, name, voltages) = each(
    (
      "site Old Name: cold -15 C\nsite Hot 100:\nbox",
      "Hot 100",
      "Voltages are open-circuit, on a morning of −15 °C.",
    ),
    ("box", "Solar farm", "No cold morning is stated, so voltages are open-circuit at 25 °C."),
  )
  tab = open_with(text)
  expect tab.texts(css(".title-block text"))
    == ["{name}, 0 panels", "{voltages} Currents are short-circuit, with no margin."]
  for button in ["Save", "Download SVG", "Schedule", "Download CSV"] { tab.click(button) }
  expect tab.downloads().map(file => file.name) == ["{name}.txt", "{name}.svg", "{name}.csv"]
}

test "a CSV lists the MPPTs and strings that there's no room for on screen" {
  set_time_limit(120s)
  tab = open_with("400 x inverter of 12 mppts of 2 strings of 26 panels")
  tab.click("Schedule")
  expect tab.is_visible(
    "There are too many MPPTs to list one by one here, so identical ones share a row."
  )
  expect tab.texts(css("tbody tr > :first-child"))[..3]
    == ["INV1", "INV1.MPPT1–12", "INV1.MPPT1–12.S1–2"]
  tab.click("Download CSV")
  expect tab.downloads()[0].text().lines().size == 1 + 24_400
  expect not tab.has_text(css("body"), "for one file")
}

test "a CSV that has no room for each string folds them, and comes with a notice" {
  set_time_limit(120s)
  tab = open_with("200 boxes of 300 strings of 2 panels")
  tab.click("Schedule")
  tab.click("Download CSV")
  expect tab.is_visible("There are too many strings for one file, so identical ones share a row.")
  text = tab.downloads()[0].text()
  rows = text.lines()[1..]
  expect rows.size == 600
  expect rows[1]
    == "JB1.S1–300,String,,300,600,,,Unchecked,No rating is stated in V. No rating is stated in A.,,0"
}
