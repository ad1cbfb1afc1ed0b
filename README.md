# Bug Triage Board

A bug board that suggests duplicates, merges them reversibly, and uses version numbers to tell a
returning bug from a report about an old release. It runs in the browser and saves there, with no
server. It's written in Stet, whose pages are experimental.

    stet run --watch                  # serves the page, with Node 22.15 or later
    stet prove --thorough             # proves the rules
    stet test --thorough --scripts    # runs the tests, some of them in Chromium

## Using it

A first visit shows a sample board, and "Start your own board" clears it.

- **Paste** reports anywhere on the page, with a line of `---` between them, or drop text files on
  the inbox's field. `From:`, `Version:` and `Subject:` lines are read, and "I'm on 2.9" is a guess.
- **Merge** by dropping one card on another, or with a suggestion's button. A suggestion gives the
  uncommon words or the error that the two share, and says what merging them would do.
- **Move** a card by dragging it to a column, or with its arrow. Fixed and Verified ask which
  version carries the fix.
- **Open** a card to read its reports, split one off, separate them all, correct a reporter or a
  version, confirm a guessed version, or merge without dragging.
- The top bar has search, undo, and a download of the board to open elsewhere. `?` lists the keys.

## Stated and guessed versions

Only a stated version reopens a bug or gets a fix refused.

- A version is **stated** if a person typed or confirmed it, or if it's on an `App version:` line.
  Failing those, it's stated on a `Version:` or `Release:` line, unless the line just above is a
  `Browser:`, `OS:` or `Device:` line.
- If lines of equal standing disagree, the first is only a guess. 2.10 agrees with 2.10.0 but not
  with 2.10-beta, and a line with no number has no say.
- Any other version that the page finds is a **guess**, and is shown as "2.10.1 (guess)". If there's
  one in a sentence and one under `Browser:`, the sentence's is the guess.
- Where a guess would have reopened a bug, the forecast says that it stays closed until the version
  is confirmed, and the card says **May be back**. Like reopening, that's worked out from the card's
  reports. So it also shows where a fix is entered despite a guess, and stays when the card is
  moved. It goes when the report is confirmed, corrected or split off, when the card gets a later
  fix, or when a stated version shows that the bug is back.
- A report's **Confirm** button makes its guess stated, and can be undone. So does typing in the
  Version field of a correction. Correcting only the reporter confirms nothing.
- The versions on a board that was saved or downloaded before there were guesses count as stated.

The rule goes by those lines alone. So a browser's `Version:` is taken as stated if an empty line or
another label, such as `Platform:`, is just above it. And the app's is only a guess under `OS:`.

## Stock wording

Wording that comes with a mail or a form doesn't make two reports alike, isn't given as a reason,
and isn't a title. It stays in the report's text, where a search finds it. A line is stock if it has
one of these shapes, and never for being common on the board, so copies of one report still match.

- **A mail's:** a header such as `Sent:` or `To:`, a greeting, a sign-off, "Sent from my…" or a
  confidentiality notice. What's below that notice, or below a sign-off with a name under it, is a
  signature, as far as a P.S., a subject or a form's label.
- **A form's:** a well-known label or placeholder, a checkbox, a comment, or a line about the sender
  or their setup, such as `Email:` or `OS:`. Headings and bold lines are labels too if two or more
  are marked alike, but for an opening one that reads as a title. A label's answer counts.

An error counts even in a label or a signature, but not in a form's comment or `[e.g. …]` example.

The phrases are a fixed English list, in site/src/reading/stock_phrases.stet. So a form's own plain
labels and instructions, a subject that every mail has, and a footer with no sign-off still count as
the reporter's words. And a reporter's own subheadings, checklists and words under a signature
don't. A card that was titled by a label before this rule keeps that title until it's renamed.

## The rules that it keeps

The proofs are in site/src/rules. They cover every board, for calls that return.

| Rule | Proved | Only tested |
|-|-|-|
| An old report never reopens a bug | When an open card and a fixed or verified one merge, in either direction, the bug stays where it is if each new report states a version before the fix or states none, whatever was guessed. It goes to Confirmed if one states the fix's version or a later one. | Finding the version in a report's text, telling whether it's stated, merging two closed cards, and a report that has the fix's numbers but writes or labels them differently |
| Only a stated version gets a fix refused | A fix that's given is accepted if every version stated on the card is before it, whatever was guessed. It's refused if one is the fix's version or a later one. | Telling whether a version is stated, and one that has the fix's numbers but writes or labels them differently |
| A guess isn't forgotten | A fixed or verified card counts as "May be back" if one of its guesses is the fix's version or a later one. No card does if all its guesses are before its fix. Correcting a reporter changes no version. | Keeping the mark when a card is moved, a guess that has the fix's numbers but writes them differently, and telling which fields of a correction were typed in |
| Versions compare by their numeric parts | The first part that differs decides, and a missing part is 0. The order never contradicts itself. | Reading "v2.10" as those numbers |
| One reporter counts once per bug | No address is counted twice, and everyone who's counted is one of the signatures given. | Reading a signature, ignoring its case, linking a bare name to an address, keeping different people apart, and gathering a card's signatures |
| Separating gives back each report unchanged | No operation on a board changes a report's text, and only deleting its card removes it. Every report is on a card of the board. Splitting off a card that was just merged restores every report, title, stage and fix. "Separate all" gives each report its own card. | Cutting a paste at its dashes, saving, undo, and opening a file |

The suggestions, stock wording, the dragging, the order of the cards and all that the page draws are
only tested.

## Where the brief was silent

- A report's version is judged when it's merged into a bug. A suggestion never merges by itself.
- A report with no version reopens nothing. Nor does 2.10-beta against a fix in 2.10, since the
  numbers can't say which came first. Both are marked "Can't tell".
- Reopening is worked out from a card's reports, so splitting off or correcting the report that
  reopened a bug closes it again, unless someone has moved the card since.
- A fix is refused if a report on the card states that version or a later one.
- In a merge, the card that's further along keeps its number and stage, whichever was dragged. In
  one column, a card that came back or may be back counts as further along.
- Of two fixes, the later one counts, whether each card is closed, has come back or may be back. Its
  card then keeps its number and stage, even if the other is further along. But a closed card only
  gives way to one that's closed too, or that has come back and is in Confirmed.
- Unsigned reports count as reports, but not as people.
- The lists of filler words, error phrases and field names are English.

## Stet's parts

The page uses the look, icons, avatar, uploads, dialog, toasts, menus, tooltips, shortcuts,
combobox, extra/undo and extra/sortable/dragging. It leaves these:

- extra/sortable's board drops a card between two others, and here one is dropped on another.
- extra/diff_view marks what differs, and a comparison here marks what's shared.
- extra/code_view is for source code, and a report is mostly prose.
- widgets/tabs would show one column at a time on a phone, so a card couldn't be dragged across.
