# Bug Triage Board

A bug board that suggests duplicates, merges them reversibly, and uses version numbers to tell a
returning bug from a report about an old release. It runs in the browser and saves there, with no
server. It's written in Stet, whose pages are experimental.

    stet run --watch                  # serves the page, with Node 22.15 or later
    stet prove --thorough             # proves the rules
    stet test --thorough --scripts    # runs the tests, some of them in Chromium

## Using it

A first visit shows a sample board, and "Start your own board" clears it.

- **Paste** reports anywhere on the page, with a line of `---` between them, or drop text files on
  the inbox's field. `From:`, `Version:` and `Subject:` lines are read, and "I'm on 2.9" is a guess.
  If the first subject begins "Fwd:" or "FW:", in any case, the reporter is the second `From:`, if
  there is one, even if it's quoted with `>`.
- **Merge** by dropping one card on another, or with a suggestion's button. A suggestion gives the
  uncommon words or the error that the two share, and says what merging them would do.
- **Move** a card by dragging it to a column, or with its arrow. Fixed and Verified ask which
  version carries the fix.
- **Open** a card to read its reports, split one off, separate them all, correct a reporter or a
  version, confirm a guessed version, or merge without dragging. A card that may be back opens with
  the reports that need confirming first, and a long line of releases opens at its newest end.
- **Reply** from a card's sheet, or from the list behind the top bar's count of replies owed. Copy a
  group's addresses into Bcc, copy its message, and mark it as sent. The page sends nothing itself.
- The top bar has search, undo, and a download of the board to open elsewhere. `?` lists the keys.
  Except on a phone, it also counts the bugs that came back, and those that may be back.
- **Undo** goes back 50 changes. It forgets them all when you leave the page, or change the board in
  another tab. Each question that replaces the board gives those three limits, and says to download
  the board first in order to keep it.

The browser keeps about 5 MB. If a save fails, the page says so, and the board can still be
downloaded. You're asked before you leave a board that isn't saved, or reports that aren't added.
If a saved board can't be read, the page says so and shows the sample. That board's exact text can be
downloaded from the notice, and from the "More" menu for as long as the browser keeps it.

## Which versions have a fix

A version *has* a fix if its numbers are later, or if they're the same and so is its label.

- A **finished release** has no label, or just "+" and digits, as 2.10.0+4512 has. Where the numbers
  are the same, it also has a fix that has no label or is an early build.
- An **early build**'s label begins with the word alpha, beta, rc, pre, prerelease, preview, nightly,
  canary or dev. As a fix, it's earlier than the finished release.
- With any other two labels, the report is marked "Can't tell" and reopens nothing, and as fixes the
  two tie. So it is with 2.10-rc1 or 2.10-x64 against a fix in 2.10, and with 2.10 or 2.10+4700
  against one in 2.10+4600. A report with no version is "Can't tell" too.

## What a merge does

It makes no difference which card is dragged, except that the one underneath wins a full tie.

- **A fix that holds keeps the bug closed,** and closes even a card in Fixing. That's the closed
  card's fix, or the later one if both are closed, and it holds unless a report states a version
  that has it. That card keeps its number, title and column.
- **Otherwise the merged card is open,** and is judged by the later of the fixes that the two cards
  showed, or by the only one. "Fixed in", "Back after" and "May be back" each show a fix.
- If just one of the two was in Fixing, that one keeps its number, title and column. Otherwise the
  card with that fix does, and goes to Confirmed if it was closed.
- Where two fixes tie, or there are none, the card that's further along counts. In one column, a
  card that came back is further along.
- A fix that a card took on leaves when the card that brought it is split off, even after a move.
  The card then has its own again, or the latest that another of its merges brought. A fix that's
  typed replaces them all.

## Stated and guessed versions

Only a stated version reopens a bug or gets a fix refused.

- A version is **stated** if a person typed or confirmed it, or if it's the whole answer of an
  `App version:` line. If no such line gives a version, the whole answer of a `Version:` or `Release:`
  line is stated, unless the line just above is a `Browser:`, `OS:` or `Device:` line.
- A **whole answer** may have the Markdown marks `*`, `_`, `` ` `` and `#`, a closing full stop, and a
  build's digits in round brackets, as "**2.10.1** (4512)." has. With anything else, even the app's name
  or the "beta" of "2.11 beta", the version is a guess. So is a date such as 07.01.2027.
- Each of those three lines **always gives a version** if its answer has a dotted number. That's the
  first one that's a word of its own and isn't right after a system's or a browser's name, or else
  just the first. So "Android 2.10.1" and "Fieldnote-2.10.1" both give "2.10.1 (guess)".
- A heading or a bold label, with its answer on the next line that isn't empty, counts as the line
  `Label: answer`, directly under the label before it, answered or not. It gives nothing if that next
  line is another label, an unticked box or a form's phrase such as "No response".
- If lines of equal standing disagree, the first is only a guess. 2.10 agrees with 2.10.0 but not
  with 2.10-beta, and a line with no number has no say.
- Any other version that the page finds is a **guess**, and is shown as "2.10.1 (guess)". If there's
  one in a sentence and one under `Browser:`, the sentence's is the guess.
- Where a guess would have reopened a bug, the forecast says that it stays closed until the version
  is confirmed, and the card says **May be back**. Like reopening, that's worked out from the card's
  reports. So it also shows where a fix is entered despite a guess, and stays when the card is
  moved. It goes when the report is confirmed, corrected or split off, when the card gets another
  fix, or when a stated version shows that the bug is back.
- A report's **Confirm** button makes its guess stated, and can be undone. So does typing in the
  Version field of a correction. Correcting only the reporter confirms nothing.
- The versions on a board that was saved or downloaded before there were guesses count as stated.

## Reporters

A `From:`, `Reporter:` or `Reported by:` line and a correction's Reporter field are read in the same
way. One address is one reporter on a card, and it's the address that's copied.

- An address in `<…>` beats any in the name before it. Of two people, as in `Ana <…>, Bo <…>`, the
  first is the reporter.
- What wraps an address isn't part of it: a link, brackets, quotes, Markdown, or invisible marks of
  direction. Its own characters stay. So `_kim@example.com_` is kim@example.com, but
  `_kim@example.com` keeps its underscore.
- Round brackets around the whole name beside an address aren't part of it. So
  `kim@example.com (Kim Lee)` is Kim Lee.

## Replies

People are told apart as in a card's count, and each is due one reply at most on a card.

| The card is in | Reply | It's due to |
|-|-|-|
| Fixed or Verified, even if it may be back | Please update | Whoever gives a version there, and only ones that are "Before the fix", stated or guessed |
| | Which version? | Everyone else |
| Any other column | Not fixed | Whoever has a last reply there, or a report that's "Despite the fix" |

- A reply that's due is **owed** unless it's the same as that person's last reply on the card: of one
  kind, and naming the same fix or none. 2.10 and 2.10.0 are one fix, but 2.10-beta and 2.10+4512 are
  others. The title makes no difference. A message has the card's title and fix as they are now.
- **Marking** a reply notes it on each of that person's reports on the card, and is one step to undo.
  A note goes with its report through merges and splits, and is saved and downloaded with it.
  Earlier boards open with nothing sent.
- A person's **last reply** is the most recently marked of those on their reports on the card, and
  each of those reports shows it. A note counts only for the address that it was marked for, whatever
  its case. So correcting an address makes the reply owed again, and correcting it back doesn't.
- People without an address are never owed anything. Where one is due a reply, the sheet names them
  under "No address". Unsigned reports are left out.
- Addresses are copied once each, as first written on the card, in the order of the people's first
  reports. Copying marks nothing, and the page says so if it fails.
- "Mark all as sent" marks the groups from the top of its list down. So if two of those cards are
  merged later, the reply on the one with the higher number is the more recent.
- A marking covers the people and the reply that were shown, whatever another tab has saved since.

## Quoted mail

An answer often quotes our own mail. Two shapes are **quoted mail**:

- A line that begins "On ", has a time such as 10:12 and ends "wrote:", even if it's wrapped onto two
  lines. With it goes every later line that begins with ">", or all below it if none does.
- A line "-----Original Message-----", and all below it.

A forward has none, and nor has a report that would be blank without it. A forward is told by its
first subject, as above, but a subject inside the quoted mail doesn't make it one. A line that begins
"On " or ">" isn't the second half of a wrapped line, unless it's just "> wrote:". So "On my phone
too", directly above the quoted mail, stays the reporter's.

- Quoted mail gives a new report no reporter, title or version, stated or guessed. Its lines are read
  as empty ones.
- While a report is alone on its card, its quoted mail is shown, is searched, and counts in
  suggestions.
- On a card with several reports, it's **cut** from all of them, and each says "Quoted mail cut"
  under its other lines. What's cut isn't in the sheet, a comparison or a search. It isn't the error
  on the card's face, and no longer makes two cards look alike.
- Cards that were merged before this rule are cut too, and keep their titles, reporters and versions.
- **Cutting doesn't erase.** Separating has to give back each report with its text unchanged, so the
  whole text is still saved and downloaded. A report that's alone on a card again is shown whole.

## Stock wording

Wording that comes with a mail or a form doesn't make two reports alike, isn't given as a reason,
and isn't a title. It stays in the report's text, where a search finds it. A line is stock if it has
one of these shapes, and never for being common on the board.

- **A mail's:** a header such as `Sent:` or `To:`, a greeting, a sign-off, "Sent from my…" or a
  confidentiality notice. What's below that notice, or below a sign-off with a name under it, is a
  signature, as far as a P.S., a subject or a form's label.
- **A form's:** a well-known label or placeholder, a checkbox, a comment, or a line about the sender
  or their setup, such as `Email:` or `OS:`. Headings and bold lines are labels too if two or more
  are marked alike, but for an opening one that reads as a title. A label's answer counts.

A **picture**, in Markdown or as an `<img>` tag, and a **web address** that begins "http://" or
"https://" are stock too, wherever they stand in a line. The rest of the line counts as it would
without them, and so does a link's text. A line or a subject that has them and no other letter or
digit isn't a title. Any other title keeps them.

An error counts even in a label or a signature, and is matched with all that's on the rest of its
line, pictures included. No error, version, reporter or title is read from a form's comment, or from
an `[e.g. …]` example that ends its line.

The phrases are a fixed English list, in site/src/reading/stock_phrases.stet. So a form's own plain
labels and instructions, a subject that every mail has, and a footer with no sign-off still count as
the reporter's words. And a reporter's own subheadings, checklists and words under a signature
don't. A card that was titled by a label before this rule keeps that title until it's renamed.

## The rules that it keeps

The proofs hold for any board, but don't rule out a crash or a hang. Most are in site/src/rules, and
those about reading a report are in site/src/reading. All of the rules share three gaps:

- **Reading a report is mostly only tested:** finding its reporter and its version, and telling
  whether a line has anything else on it. The other proofs take those as they were read. So a misread
  line can still reopen a bug, count someone twice or send a reply to the wrong address.
- **Saving, undo and replacing the board are only tested.** The proofs are about steps on one board,
  such as a merge or a move. A saved or downloaded board is checked as it's read, and refused if its
  merges don't fit together.
- **The page is only tested:** that each control calls the right rule with the right card, the
  suggestions, stock wording and pictures, the dragging, the order of the cards and all that's drawn.

| Rule | Proved | Only tested |
|-|-|-|
| An old report never reopens a bug | A fixed or verified card goes to Confirmed just when one of its reports states a version that has its fix. Merged with any other card, in either direction, it stays closed if every report states a version before its fix or states none, whatever was guessed. Merged with an open card, it reopens just when that card states a version with its fix. | Telling from a label whether a build is early or finished |
| Only a whole answer is stated | A new report states a version only if one of its `App version:`, `Version:` or `Release:` lines, outside quoted mail and a form's hints, is found to have that build as its whole answer. | Finding those lines and telling a whole answer, which is tried with drawn words and marks. That a whole answer is then stated, how lines rank, and that a dotted number always gives a version |
| Of two fixes, the later one counts | A merged card has the later of the fixes that the two showed, or the only one. But an open card's fix never displaces one that holds. In a tie, the card that's further right wins. The card whose fix counts keeps its number, title and column, or goes to Confirmed if it's reopened, unless the next rule applies. A closed card's fix never gives way to an earlier one, and merging two open cards closes nothing. | That a finished release's fix is later than its early builds'. Which card is kept when both are in one column, and neither fix is later |
| Work stays in Fixing | A card in Fixing stays there unless a fix that holds closes it. If it stays, it keeps its number and title too, unless both were in Fixing. | |
| A fix that came in a merge leaves with its card | A card has such a fix only while the report that it came from is on the card. A split takes away just the fixes whose reports leave. A move to an open column never makes it the card's own, and a typed fix replaces it. | Which report it's noted as coming from, and which fix takes its place when several merges brought one |
| A move does just what was asked | Any card can go to an open column. A fix is refused just when a version stated on the card has it, and is otherwise stored as given. An open card can't close without one. No other card changes, and a refused move changes nothing. | Reading the fix that's typed, and the reason that a refusal gives |
| A guess isn't forgotten | A card with a fix is "May be back" just when a guess has that fix and no stated version does. That mark and "Back after" outlast a move that gives no new fix. A merge never hides either, unless the card then shows another fix that's no earlier, or a stated version turns the doubt into "Back after". That isn't proved of a split, which can hide the mark of a card that stays merged. | Telling which fields of a correction were typed in |
| Nothing changes by the way | Only a move changes the column and fix that a card was given. Only a move, a merge or a split changes the fixes that came to it in merges. Only a correction changes a report's reporter or version, and only a marking changes its notes of replies. Renaming changes one title, "Not the same" rules out one pair, and correcting a reporter changes no version. | Leaving a ruled-out pair out of the suggestions |
| Just the right people are owed a reply | Someone is owed a reply just when they have an address, it's due by the table under "Replies", and it isn't the same as their last. Each signed report is one person's. A last reply is the most recent of the notes for that address on that person's reports. "We fixed" is owed only on a closed card, with its fix, and never to someone who stated a version there that has it. | Which address a bare name takes, the order of the people, the messages, the text that's copied, "No address", and the counts |
| Nobody is written to twice about one card | An address is listed at most once among a card's replies, and never for the reply that's noted as its last. | That two addresses are the same if only their case differs, and that marking notes the reply |
| Nobody is left thinking that it's fixed | While a card is open, everyone whose last reply there said that it was fixed is owed "Not fixed". That covers just the replies that are noted on the card's reports, for the address that the person has now. | |
| Marking changes only the notes | It changes no report's text, reporter or version, and no card's title, column, fix or merges. | That it notes the reply on the right reports, as the most recent, so that it's no longer owed |
| The forecast is what happens | It's worked out from the very card that the merge would make, with the same number, title, reports, column, fix, marks and count. It's colored as a reopening just when a closed card ends up open, and never as safe when the merge adds "May be back", or a report that isn't from before the fix. | Its sentence, and which report that quotes |
| Versions compare by their numeric parts | The first part that differs decides, and a missing part is 0. The order never contradicts itself. | Reading "v2.10" as those numbers |
| One reporter counts once per bug | A card's count is the number of different addresses on its reports, and of different names that never come with an address there. So writing again with the same signature adds nobody, the order doesn't matter, and people with different addresses are all counted. | That two spellings are the same if only case or spacing differs |
| A quoted version reopens nothing | A new report's reporter, title and version, stated or guessed, come only from the text that's left by the step that empties quoted lines. | That this step really finds and empties the quoted mail. So this rule rests mostly on tests, and only for the two shapes under "Quoted mail" |
| Only quoted mail is cut | A report is cut just when quoted mail is found in it and it shares its card. What's picked to cut is the lines taken for "On … wrote:" or "-----Original Message-----", and those that go with them under "Quoted mail". That's never the whole report, and never a line above the first that begins "On" or has "-----Original". | Recognizing those two lines, so that no quoted mail is missed and no reporter's line is taken for one. Also telling a forward, joining the lines that stay, and that the sheet, comparison, search and suggestions use the cut text |
| Separating gives back each report unchanged | A report keeps the text that it's made from, and only deleting its card removes it. Every report is on just one card. Splitting two cards that were just merged gives both back exactly as they were. A card that's split off later has the title and fixes that it had, the column that it was put in, and just its own reports. That holds whatever was done in between, unless it was renamed, deleted or taken apart. Corrections made meanwhile stay. "Separate all" gives each report its own card. | Cutting a paste at its dashes, and reading a dropped file |

Drawn histories of 300 steps compare the board with a plain model, site/src/model.tests, after each
step. They mix merges, moves, corrections, splits, deletions and markings with saving, undo and
redo, and most of their reports quote a mail. One of 120 steps is also played through the page, with
reloads, a download and a second tab, and checks what's shown and what's saved.

## Limits

- No other shape is quoted mail. So ">" lines by themselves, "On Monday Bo wrote:" with no time,
  another language's wording, and a bare block of `From:` and `Sent:` lines are read as the
  reporter's words, and aren't cut. And what a reporter writes below "-----Original Message-----", or
  below an "On … wrote:" with no ">" after it, is taken for quoted mail.
- Quoted mail is also missed if its "On … wrote:" is itself quoted, is wrapped just before "On ", or
  is in a forward, and so is an unmarked mail above one that has ">". And a reporter's own "On my
  laptop…", directly above "At 10:12 the log wrote:", is taken for it.
- Only `Browser:`, `OS:` and `Device:` make the `Version:` under them a guess. So a system's version
  is stated if an empty line or another label, such as `Platform:`, is just above it. And the app's
  is only a guess under `OS:`.
- A lone date or build number can still be stated, as in `Version: 2027.01.07` or `Version: 4512`. So
  can a `version: 3` in a sample of code. Whatever is joined to a number, as in `2.11-soon`, is its label.
- Under a `Version` heading, a bold line with other words, such as `**Android 2.10.1**`, is taken for
  the next label and gives no version.
- A version loses its leading zeros, so a reply calls 24.04 "24.4". A title loses its first marks, so
  "-1 notes shown" becomes "1 notes shown".
- `Reply-To:`, `Email:` and an answer under a "Reporter" heading give no reporter, so all mails from one
  contact form count as one person. A mail that's forwarded twice goes to the sender in the middle.
- A dropped file is one report, even if it has `---`, and gets no preview. It has to be UTF-8, and a raw
  mail's wrapped header can pass for its `From:`.
- Two errors match only if the rest of their lines do too, less their numbers. So "ERR_NO_SPACE at
  login" misses "ERR_NO_SPACE when saving", and "HttpError: 413" matches "HttpError: 500". A picture's
  `alt="Screen shot"` is taken for an error if it comes after a word such as "error" or "dialog".
- Reports need two telling words or an error in common. So even copies of "I can't log in", or of one
  Japanese or Chinese sentence, aren't suggested for each other.
- An `[e.g. …]` example with text after it can be read as the reporter's, so
  `Version: [e.g. 2.8.0] 2.10.1` gives "2.8.0 (guess)". A line that ends in one loses its other words
  too, so `Export fails for some formats [e.g. PDF]` is untitled.
- Answers that quote the same message of ours can be suggested for each other, in place of their bugs.
  Quoted mail under a signature counts for nothing in suggestions.
- A search for "#2024" looks for the report with that number, and not for the text.
- A team can't add its own stock phrases. So unrelated mails that all have the subject "Website
  contact form" can be suggested for each other.
- A saved or downloaded board's reports aren't read again, and its merges aren't made again. A
  version, reporter or title that was misread stays until it's corrected. A warning that a merge hid
  before cards took on fixes shows once the two are split and merged again.
- The page knows only of the replies that are noted on a card's own reports. So a report that joined
  after a marking, and is then split off, has no last reply, and deleting a card forgets its replies,
  with no warning of any that are owed.
- "Split off" also takes the reports that had been merged into that one, without saying so. And it can
  hide the "Back after" of a card that stays merged, until that one is split off and merged again.
- Once "couldn't be saved" is dismissed, later changes can go unsaved with no warning until you leave.
  If another tab saves meanwhile, this one can't save again, so download its board before reloading.
- With 1,500 reports on one card, opening it or marking a reply takes up to ten seconds.
- A board that can't be read keeps its room in the browser. If it's too large to be copied aside,
  it's left where it is, and the page says that changes can't be saved.

## Where the brief was silent

- A report's version is judged when it's merged into a bug. A suggestion never merges by itself.
- Reopening is worked out from a card's reports, so splitting off or correcting the report that
  reopened a bug closes it again, unless someone has moved the card since.
- A fix is refused if a report on the card states a version that has it.
- Moving a closed card to an open column takes back its fix, unless it may be back.
- A title keeps a single "#" at its end, as in "C#", unless that closes a Markdown heading.
- Unsigned reports count as reports, but not as people.
- The lists of filler words, error phrases and field names are English.

## Stet's parts

The page uses the look, icons, avatar, uploads, dialog, toasts, menus, tooltips, shortcuts,
combobox, extra/undo and extra/sortable/dragging. It leaves these:

- extra/sortable's board drops a card between two others, and here one is dropped on another.
- extra/diff_view marks what differs, and a comparison here marks what's shared.
- extra/data_table is for rows with columns, and the list of replies is of messages with buttons.
- extra/code_view is for source code, and a report is mostly prose.
- widgets/tabs would show one column at a time on a phone, so a card couldn't be dragged across.
