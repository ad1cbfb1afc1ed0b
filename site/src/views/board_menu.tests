import test_tabs { BrowserTab, css, open_tab, wait }
import ../helpers {
  add_report, choose_file, click_in_sheet, column, download_board, merge_cards, on_card, open_file,
}

with test_tabs

test "the sample makes way for an empty board, once that's confirmed" {
  tab = open_tab("/")
  tab.click("Start your own board")
  tab.click("Cancel")
  expect column(tab, "fixing") == "#8"
  tab.click("Start your own board")
  tab.click("Replace the board")
  tab.reload()
  expect tab.count(css(".vacant")) == 5 and not tab.is_visible("Start your own board")
  add_report(tab, "The first")
  expect column(tab, "inbox") == "#1"
}

type Replacement = empty | own_board | sample | file

// Adds an 18th report to the sample, and returns the question that's asked before it's replaced.
fn ask_to_replace(tab: BrowserTab, replacement: Replacement) -> Text {
  add_report(tab, "Mine")
  match replacement {
    :empty | :sample => {
      tab.click("More")
      tab.click(if replacement == :empty { "Empty the board" } else { "Load the sample" })
    }
    :own_board => tab.click("Start your own board")
    :file => choose_file(tab, "board.json", earlier_board.bytes)
  }

  tab.texts(css("dialog p")).join(" ")
}

test "each question that replaces the board gives Undo's limits, and says to download it first" {
  expect ask_to_replace(open_tab("/"), each(Replacement.all))
    == "This removes the 18 reports here. You can undo it only until you leave the page, make 50 more changes, or make a change in another tab. To keep the board, download it first."
}

// What may happen after the board is replaced, and the words that would have warned of it.
table Later        | warning: Str {
  a_long_wait      | "minutes"
  a_second_tab     | "open another tab"
  a_change_there   | "a change in another tab"
  a_reload         | "leave the page"
  changes_up_to_49 | "49 more changes"
  changes_up_to_50 | "50 more changes"
}

test "Undo brings back a replaced board, unless something happened that the question warned of" {
  set_time_limit(300s)
  later = each(Later.all)
  tab = open_tab("/")
  question = ask_to_replace(tab, :empty)
  before = tab.stored(:unsent, "board")
  tab.click("Replace the board")
  changes = match later {
    :changes_up_to_49 => 49
    :changes_up_to_50 => 50
    else => 0
  }

  for at in 0..changes { add_report(tab, "Report {at}") }
  if later == :a_long_wait { wait(10m) }
  if later == :a_second_tab { _ = open_tab("/") }
  if later == :a_change_there { add_report(open_tab("/"), "Theirs") }
  if later == :a_reload { tab.reload() }

  for _ in 0..=changes {
    if not tab.is_disabled("Undo") { tab.click("Undo") }
  }

  expect (tab.stored(:unsent, "board") == before) == not question.contains(later.warning)
}

test "a downloaded board opens in another browser" {
  tab = open_tab("/")
  tab.click("Merge #17 with #1")
  other = open_tab("/", browser: "laptop")
  open_file(other, download_board(tab))
  expect column(other, "confirmed") == "#1 #6 #13 #11"
}

test "a fix that was taken on is downloaded too, and still leaves with its card" {
  tab = open_tab("/")
  merge_cards(tab, 6, 8)
  other = open_tab("/", browser: "laptop")
  open_file(other, download_board(tab))
  expect on_card(other, 8, ".badge") == "Back after 2.9.1 fix"
  click_in_sheet(other, 8, "Split off #6")
  expect on_card(other, 8, ".badge") == ""
}

fn board_with_note(note: Str) -> Text {
  earlier_board.replace(`{"id":3,`, "\{\"id\":3,\"sent\":[{note}],")
}

test "a file with a sound note opens" {
  text = board_with_note(`{"reply":{"kind":"not_fixed"},"address":"a@x.org","order":1}`)
  tab = open_tab("/")
  open_file(tab, text.bytes)
  expect column(tab, "verified") == "#3"
}

test "a file that isn't a board changes nothing" {
  set_time_limit(120s)
  text = each(
    `{"name": "x"}`,
    "hello",
    `{}`,
    `{"entries":[],"next_id":9223372036854775807}`,
    board_with_note(
      `{"reply":{"kind":"not_fixed"},"address":"a@x.org","order":9223372036854775807}`
    ),
    board_with_note(`{"reply":{"kind":"please_update"},"address":"a@x.org","order":1}`),
    earlier_board.replace(
      `[3,{"report":{"id":3`,
      `[N,{"report":{"id":N`.replace("N", "{Int.min_value()}"),
    ),
  )
  tab = open_tab("/")
  choose_file(tab, "other.json", text.bytes)
  expect tab.is_visible("other.json isn't a board that was downloaded from here.")
  expect tab.is_disabled("Undo")
}

test "the page says so if the saved board is damaged" {
  tab = open_tab("/")
  tab.store(:unsent, "board", "[")
  expect tab.has_text(css(".notice"), "can't be read")
}

fn downloaded(tab: BrowserTab) -> List<Text> { tab.downloads().map(file => file.body.utf8_lossy()) }

test "a board that can't be read is offered as a file, also after a change and a reload" {
  tab = open_tab("/")
  tab.store(:unsent, "board", "[")
  tab.reload()
  expect tab.has_text(css(".notice"), "can't be read")
  tab.click("Download its text")
  add_report(tab, "One")
  tab.reload()
  tab.click("Download its text")
  expect downloaded(tab) == ["[", "["]
}

test "every board that couldn't be read can be downloaded exactly, whatever is done afterwards" {
  set_time_limit(300s)
  then = each("nothing", "a change", "a failed save", "a new board", "another tab's change")
  (first, second) = (" \{\"é💥\":\r\n\t", earlier_board.replace(`"joined":[1]`, `"joined":[7]`))
  tab = open_tab("/")
  tab.click("More")
  expect tab.is_visible("Empty the board") and not tab.is_visible("Download what couldn't be read")
  tab.press("escape")
  tab.store(:unsent, "board", first)
  add_report(tab, "One")
  tab.store(:unsent, "board", second)

  tab.set_storage_full(then == "a failed save")
  match then {
    "a change" | "a failed save" => add_report(tab, "Two")
    "another tab's change" => add_report(open_tab("/"), "Two")
    "a new board" => {
      tab.click("More")
      tab.click("Empty the board")
      tab.click("Replace the board")
    }
    else => {}
  }

  for _ in 0..2 {
    tab.click("More")
    tab.click("Download what couldn't be read")
    tab.reload()
  }

  expect downloaded(tab) == [first, second, first, second]
}

// As it was saved before there were guesses. #2's version is from a sentence, and reopened #1.
const earlier_board = `{"entries":[`
  + `[1,{"report":{"id":1,"text":"Version: 2.9\nCopies","version":{"parts":[2,9],"label":""}},"title":"Copies","status":{"stage":"fixed","fix":{"parts":[2,10],"label":""}},"joined":[],"unlike":[]}],`
  + `[2,{"report":{"id":2,"text":"Copies. I'm on 2.10.1.","version":{"parts":[2,10,1],"label":""}},"title":"Copies. I'm on 2.10.1.","status":{"stage":"inbox"},"joined":[1],"unlike":[]}],`
  + `[3,{"report":{"id":3,"text":"Version: 2.8\nStuck","version":{"parts":[2,8],"label":""}},"title":"Stuck","status":{"stage":"verified","fix":{"parts":[2,9],"label":""}},"joined":[],"unlike":[]}]`
  + `],"next_id":4}`

test "a board that was saved or downloaded earlier opens with every card where it was" {
  tab = open_tab("/")
  if each("saved", "downloaded") == "saved" {
    tab.store(:unsent, "board", earlier_board)
    tab.reload()
  } else {
    open_file(tab, earlier_board.bytes)
  }

  expect column(tab, "confirmed") == "#1" and column(tab, "verified") == "#3"
  expect tab.texts(css(".versions")) == ["2.9 – 2.10.1", "2.8"]
}

test "an earlier board's reports aren't read again, and only a build number moves a card" {
  (label, fixed, confirmed) = each(("+4512", "", "#1"), ("-x64", "#1", ""))
  saved = earlier_board
    .replace(`"parts":[2,10,1],"label":""`, "\"parts\":[2,10,0],\"label\":\"{label}\"")
    .replace(`Version: 2.8\nStuck`, `### Version\n3.0\nSubject: Fwd: C#\nFrom: Bo\nFrom: Ana`)
  tab = open_tab("/")
  tab.store(:unsent, "board", saved)
  tab.reload()
  expect column(tab, "fixed") == fixed and column(tab, "confirmed") == confirmed
  expect column(tab, "verified") == "#3" and on_card(tab, 3, ".headcount") == "Unsigned"
  expect on_card(tab, 3, "h3") == "Stuck" and on_card(tab, 3, ".versions") == "2.8"
}

test "a file opens just if it has both of a download's parts, and then takes new reports" {
  set_time_limit(300s)
  tab = open_tab("/")
  var files = 0
  for entries in ["", `"entries":[]`] {
    for next_id in [
      none, some(Int.min_value()), some(0), some(1), some(1_000_000), some(Int.max_value()),
    ] {
      counter = if next_id is some(id) { "\"next_id\":{id}" } else { "" }
      parts = ["{entries}", counter].filter(part => not part.is_empty())
      files += 1
      choose_file(tab, "{files}.json", "\{{parts.join(",")}}".bytes)
      if parts.size == 2 and next_id is some(id) and id is 1 | 1_000_000 {
        tab.click("Replace the board")
        add_report(tab, "The first")
        expect column(tab, "inbox") == "#{id}"
      } else {
        expect tab.is_visible("{files}.json isn't a board that was downloaded from here.")
      }

      tab.reload()
    }
  }
}
