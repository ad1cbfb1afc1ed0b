// Confirming a guess and correcting a report.
import test_tabs { css, open_tab }
import ./helpers {
  came_back, column, compare, found_by, in_sheet, may_be_back, on_card, open_card,
  open_with_merged_guess, still_fixed, type_correction, with_guess,
}

with test_tabs

test "a guess is shown as one, and marks its bug until it's split off" {
  tab = open_tab("/")
  tab.type("New reports", with_guess)
  expect tab.texts(css(".preview small")) == ["Unsigned · 2.10.1 (guess)"]
  tab.click("Add 1 report")
  compare(tab, 18, 4)
  expect tab.texts(css(".comparison .outcome"))
    == ["#4 stays closed until the version is confirmed: 2.10.1 (guess) would have the 2.10.0 fix."]
  tab.click("Yes, merge them")
  tab.reload()
  expect column(tab, "fixed") == "#4" and on_card(tab, 4, ".badge") == may_be_back
  expect on_card(tab, 4, ".versions") == "2.9.0 – 2.10.1 (guess)"

  open_card(tab, 4)
  expect tab.texts(css(".releases .dot")) == ["#4", "#5", "#18 (guess)"]
  expect tab.texts(css("#report-18 .badge")) == ["Needs confirming"]
  tab.click("Split off #18")
  tab.click("Close")
  expect on_card(tab, 4, ".badge") == still_fixed
}

test "a guess is confirmed by its button and not by a new reporter, and that's saved and undone" {
  tab = open_with_merged_guess()
  type_correction(tab, 18, "Reporter", "Ana")
  expect tab.texts(css("#report-18 .origin")) == ["Ana · 2.10.1 (guess)"]
  tab.reload()
  expect column(tab, "fixed") == "#4" and on_card(tab, 4, ".badge") == may_be_back

  open_card(tab, 4)
  tab.click("Confirm 2.10.1 for #18")
  expect tab.texts(css("#report-18 .origin")) == ["Ana · 2.10.1"]
  tab.click("Close")
  expect column(tab, "confirmed") == "#4 #6 #13 #11" and on_card(tab, 4, ".badge") == came_back
  tab.click("Undo")
  expect column(tab, "fixed") == "#4" and on_card(tab, 4, ".badge") == may_be_back
  tab.click("Redo")
  tab.reload()
  expect on_card(tab, 4, ".badge") == came_back
}

test "a version that's typed over a guess is stated, even if it's the same one" {
  set_time_limit(120s)
  (typed, origin, badges) = each(
    ("2.9.1", "Unsigned · 2.9.1", still_fixed),
    ("", "Unsigned · no version", still_fixed),
    ("2.10.1", "Unsigned · 2.10.1", came_back),
  )
  tab = open_with_merged_guess()
  type_correction(tab, 18, "Version", typed)
  expect tab.texts(css("#report-18 .origin")) == [origin]
  tab.click("Close")
  expect on_card(tab, 4, ".badge") == badges
}

test "saving a reporter doesn't take back the version that another tab gave meanwhile" {
  (tab, other) = (open_with_merged_guess(), open_tab("/"))
  tab.click("Correct #18")
  tab.type("Reporter", "Ana")
  open_card(other, 4)
  type_correction(other, 18, "Version", "2.9.1")
  tab.click("Save")
  expect other.texts(css("#report-18 .origin")) == ["Ana · 2.9.1"]
}

test "saving a version doesn't take back the reporter that another tab gave meanwhile" {
  (tab, other) = (open_with_merged_guess(), open_tab("/"))
  tab.click("Correct #18")
  tab.type("Version", "2.9.1")
  open_card(other, 4)
  type_correction(other, 18, "Reporter", "Ana")
  tab.click("Save")
  expect other.texts(css("#report-18 .origin")) == ["Ana · 2.9.1"]
}

test "a search finds a corrected reporter and version, and still those in the report's text" {
  tab = open_tab("/")
  in_sheet(tab, 12, () => {
    type_correction(tab, 12, "Reporter", "Zed Quill")
    type_correction(tab, 12, "Version", "7.7")
  })

  for query in ["quill", "7.7", "noor"] { expect found_by(tab, query) == "#12" }
}
