// Follows a reporter from a pasted report to a card's count and its replies.
import test_tabs { css, open_tab }
import ../helpers {
  add_report, in_sheet, jonas_and_aiko, merge_cards, merge_report_with_4, on_card, open_card, owed,
  type_correction,
}

with test_tabs

fn passed_on(prefix: Str, sender: Str) -> Text {
  "From: Help Desk <help@example.com>\nSubject: {prefix} Export hangs\n-----Original Message-----\nFrom: {sender}\nExport hangs"
}

test "a forwarded mail counts as its writer's, and a reply doesn't" {
  (first, second, headcount, initials) = each(
    ("Fwd:", "FW:", "2 reporters in 2 reports", "ML | JW"),
    ("RE:", "RE:", "1 reporter in 2 reports", "HD"),
  )
  tab = open_tab("/")
  add_report(tab, passed_on(first, "Mara Lindqvist <mara@example.com>"))
  add_report(tab, passed_on(second, "Jonas Weber <jonas@example.com>"))
  merge_cards(tab, 19, 18)
  expect on_card(tab, 18, ".headcount") == headcount
  expect on_card(tab, 18, ".people [title]") == initials
}

test "an address counts once and is copied as it is, whatever is around it" {
  set_time_limit(300s)
  (who, headcount, added) = each(
    (`"Jonas (jonas@old.example)" <jonas@example.com>`, "2 reporters", ""),
    ("_jonas@example.com_", "2 reporters", ""),
    ("<mailto:jonas@example.com|jonas@example.com>", "2 reporters", ""),
    (`"kim@old.example" <kim@new.example>`, "3 reporters", ", kim@new.example"),
    ("_kim@example.com", "3 reporters", ", _kim@example.com"),
    ("ana@x.org, Bo <bo@x.org>", "3 reporters", ", bo@x.org"),
  )
  tab = open_tab("/")
  merge_report_with_4(tab, "From: {who}\nVersion: 2.9.4")
  expect on_card(tab, 4, ".headcount") == "{headcount} in 3 reports"
  expect owed(tab).has("Please update on #4: {jonas_and_aiko}{added}")
}

test "a name in brackets after an address is the same person's without them, also in a correction" {
  set_time_limit(120s)
  tab = open_tab("/")
  merge_report_with_4(tab, "From: kim@example.com (Kim Lee)\nVersion: 2.9.4")
  add_report(tab, "From: Kim Lee\nNotes double up")
  merge_cards(tab, 19, 4)
  expect on_card(tab, 4, ".headcount") == "3 reporters in 4 reports"

  in_sheet(tab, 4, () => type_correction(tab, 5, "Reporter", "_kim@example.com_ (Kim Lee)"))
  expect on_card(tab, 4, ".headcount") == "2 reporters in 4 reports"
  open_card(tab, 4)
  expect tab.texts(css(".origin"))
    == ["Jonas Weber · 2.9.0", "Kim Lee · 2.9.2", "Kim Lee · 2.9.4", "Kim Lee · no version"]
}

test "an avatar is of a person's first signature, and a reply has their name from any report" {
  tab = open_tab("/")
  merge_report_with_4(tab, "From: KIM@example.com\nVersion: 2.9.4")
  add_report(tab, "From: Kim Lee <kim@example.com>\nNotes double up")
  merge_cards(tab, 19, 4)
  expect on_card(tab, 4, ".headcount") == "3 reporters in 4 reports"
  expect tab.attribute(css("#card-4 .people > :nth-child(3)"), "title") == "KIM@example.com"
  open_card(tab, 4)
  expect tab.texts(css("[aria-label='Please update on #4'] .recipients")) == [
    "Jonas Weber <jonas@example.com>, Aiko Tanaka <aiko@example.org>, Kim Lee <KIM@example.com>",
  ]
}
