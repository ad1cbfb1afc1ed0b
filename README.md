# Bug Triage Board

This is a board for a software team that gets bug reports faster than it can read them. You paste
the reports in, and it suggests which are duplicates. You merge those onto one card, and can always
split them again. It compares each report's version with the version that fixed the bug, so a bug
that has come back reopens, and a report about an old release doesn't.

It runs in the browser and saves there, with no server. It's written in Stet, whose pages are
experimental.

## Try it

Run `stet run --watch`, which needs Node 22.15 or later, and open the address that it prints. A first
visit shows a sample board. Its card #4, about notes that are copied by a sync, is fixed in 2.10.0.

1. Paste this anywhere on the page, and press "Add 1 report".

   ```
   From: Kim Lee <kim@example.com>
   Version: 2.10.1
   Subject: Sync makes a second copy of a note

   I edited it offline on the train.
   ```

2. The report is now #18, at the top of the inbox. It says "Looks like #4", gives words that the two
   share, and forecasts what a merge would do: "#4 reopens: 2.10.1 already has the 2.10.0 fix."
3. Press its "Merge" button, or drop it on #4. That card moves from Fixed to Confirmed, and says
   "Back after 2.10.0 fix" and "3 reporters in 3 reports".
4. Open #4, and press "Split off" beside #18. Kim's report is back in the inbox, and #4 is in Fixed.

With `Version: 2.9.4`, the forecast is "#4 stays fixed: 2.9.4 is older than the 2.10.0 fix." The merge
then leaves #4 in Fixed, and the board lists Kim among those who are owed a "Please update".

"Start your own board" clears the sample. From there:

- **Add** several reports at once with a line of `---` between them, or drop text files on the inbox.
- **Move** a card by dragging it to a column, or with its arrow. Fixed and Verified ask for the fix.
- **Open** a card to read, split or correct its reports, or to merge it without dragging. Its line of
  releases opens at the newest end.
- **Reply** from an open card, or from the top bar's count of replies owed. Copy the addresses into
  Bcc, copy the message, and mark it as sent. The page sends nothing itself.
- **Search**, undo and download the board from the top bar. Press `?` for the keys.

## What is proved, and what is only tested

    stet prove --thorough             # proves the claims, in about three minutes
    stet test --thorough --scripts    # runs the tests, some of them in Chromium

These are proved for any board, though the proofs don't rule out a crash or a hang.

- **An old report never reopens a bug.** A closed card goes to Confirmed just when one of its reports
  states a version that has its fix. No merge reopens it if every stated version is before that fix.
- **Versions compare by their numeric parts,** and the order never contradicts itself.
- **One reporter counts once per bug,** whatever the order of the reports, and people with different
  addresses are all counted.
- **Separating gives back each report with its text unchanged.** Every report is on just one card
  until that card is deleted. A card that's split off has the title, fixes and reports that it had, and
  the column that it was put in, unless it was renamed or taken apart meanwhile.
- **A merge keeps the right fix and the right card,** by the first three rules under "Merging".
- **The forecast is worked out from the very card that the merge makes.** It's colored as a reopening
  just when it is one, and never as safe if the merge adds "May be back".
- **A fix that came in a merge leaves with the report that it's noted as coming from.**
- **A warning isn't forgotten.** "May be back" shows just when its rule says. It and "Back after"
  outlast a move that gives no new fix. They outlast a merge too, unless a fix that's no earlier takes
  over, or a stated version settles the doubt. That isn't proved of a split.
- **Nothing changes by the way.** A move, a correction, a renaming, a marking and "Not the same" each
  change just what they're for. A move is refused just when the rules under "Moving" say.
- **Just the right people are owed a reply,** by the table and the first two rules under "Replies".
  No address is listed twice on a card. Nobody is owed "We fixed" against a version that they stated
  there, and whoever is noted as having heard it is owed "Not fixed" once the card is open.
- **A new report states a version only if** it's found to be the whole answer of a version's line.
- **A reporter, a title and a version come only from the text that's left** by the step that empties
  quoted mail. A report is cut just when it's merged and quoted mail is found in it, and the lines
  that are picked to cut are never all of it.

These are only tested.

- **Reading a report** is the largest gap. That's splitting a paste, finding the reporter and the
  version, telling a whole answer, ranking the lines, and reading a version's numbers and label. It's
  also telling a forward, and recognizing, emptying and cutting out quoted mail. The proofs take all
  that as it was read, so a misread line can still reopen a bug, count someone twice or send a reply
  to the wrong address.
- **Suggestions** are only tested, as are stock wording, titles and search.
- **Saving, undo and replacing the board** are only tested. The proofs are about steps on one board.
- **The page** is only tested: that each control calls the right rule with the right card, the
  dragging, the order of cards and people, every sentence and message, and all else that's drawn.
- **Some details of merging** are only tested: that a finished release's fix is later than its early
  builds', and which card is kept when two in one column tie. So are which report a fix is noted as
  coming from, and which of several fixes takes its place after a split.
- **Some details of people** are only tested: that case and spacing don't make another person, which
  address a bare name takes, and that a marking notes the reply on the right reports, as the latest.

Besides examples, the tests play drawn histories of 300 steps against a plain model of the board, and
one of 120 steps through the page, with reloads, a download and a second tab.

## The rules

### Versions and fixes

Versions compare by their numbers. The first part that differs decides, and a missing part is 0. A
version **has a fix** if its numbers are later, or if they're the same and so is its label.

- A **finished release** has no label, or just "+" and digits, as 2.10.0+4512 has. Where the numbers
  are the same, it also has a fix that has no label or is an early build.
- An **early build**'s label begins with the word alpha, beta, rc, pre, prerelease, preview, nightly,
  canary or dev. As a fix, it's earlier than the finished release.
- With any other two labels, the report is marked "Can't tell" and reopens nothing, and as fixes the
  two tie. So it is with 2.10-rc1 against a fix in 2.10, or 2.10+4700 against one in 2.10+4600. A
  report with no version is "Can't tell" too.

### Reopening

Both marks are worked out from the reports that are on a card now. So splitting off or correcting the
report that reopened a bug closes it again, unless someone has moved the card since.

- If a report **states** a version that has the card's fix, the card says "Back after" that fix, and
  goes to Confirmed if it was closed.
- If only a **guess** has the fix, the card says "May be back" and stays where it is, and a forecast says
  that the version needs confirming. The card opens with those reports first.
- The top bar counts the cards with each mark, except on a phone.

### Stated and guessed versions

- A version is stated if a person typed it, or pressed "Confirm" on a guess. Correcting only the
  reporter confirms nothing.
- It's also stated if it's the whole answer of an `App version:` line. If no such line gives a
  version, the whole answer of a `Version:` or `Release:` line is stated, unless the line just above is
  a `Browser:`, `OS:` or `Device:` line.
- A **whole answer** may have the Markdown marks `*`, `_`, `` ` `` and `#`, a closing full stop, and a
  build's digits in round brackets, as `**2.10.1** (4512).` has. Anything else makes it a guess, even
  the app's name or the "beta" of "2.11 beta". A date such as 07.01.2027 is a guess too.
- An answer with a dotted number always gives a version. That's the first one that's a word of its own
  and isn't right after a system's or a browser's name, or else just the first. So "Android 2.10.1"
  and "Fieldnote-2.10.1" both give "2.10.1 (guess)".
- A heading or a bold label, with its answer on the next line that isn't empty, counts as the line
  `Label: answer`, directly under the label before it, answered or not. It gives nothing if that next
  line is another label, an unticked box or a form's phrase such as "No response".
- If lines of equal standing disagree, the first is only a guess. 2.10 agrees with 2.10.0 but not with
  2.10-beta, and a line with no number has no say.
- Any other version that's found, as in "I'm on 2.9", is a guess. One in a sentence is preferred to
  one under `Browser:`.

### Merging

It makes no difference which card is dragged, except that the one underneath wins a full tie. A
suggestion never merges by itself.

- **A fix that holds keeps the bug closed,** and closes even a card in Fixing. That's the closed
  card's fix, or the later one if both are closed, and it holds unless a report states a version that
  has it. That card keeps its number, title and column.
- **Otherwise the merged card is open,** and is judged by the later of the fixes that the two cards
  showed, or by the only one. "Fixed in", "Back after" and "May be back" each show a fix. If just one
  card was in Fixing, it keeps its number, title and column. If not, the card with that fix does, and
  goes to Confirmed if it was closed.
- Where two fixes tie, or there are none, the card that's further along counts. In one column, a card
  that came back is further along.
- A fix that a card took on leaves when the card that brought it is split off, even after a move. The
  card then has its own again, or the latest that another of its merges brought. A typed fix replaces
  them all.
- Corrections and notes of replies stay with their reports through merges and splits.

### Moving

- Any card can go to an open column. That takes back its fix, unless it's back or may be.
- An open card needs a fix in order to close. A fix is refused if a report on the card states a
  version that has it, and a guess refuses nothing.

### Reporters

One address is one reporter on a card, whatever its case. A name with no address is the same person as
a report there that gives that name with one. Unsigned reports count as reports, but not as people.

- A `From:`, `Reporter:` or `Reported by:` line gives the reporter, and a correction is read in the
  same way.
- A report is a **forward** if its first subject, outside quoted mail, begins "Fwd:" or "FW:" in any
  case. Its reporter is then the second `From:`, if there is one, even if that's quoted with `>`.
- An address in `<…>` beats any in the name before it. Of two people, as in `Ana <…>, Bo <…>`, the
  first is the reporter.
- A link, brackets, quotes, Markdown or invisible marks of direction around an address aren't part of
  it. So `_kim@example.com_` is kim@example.com, but `_kim@example.com` keeps its underscore.
- Round brackets around a whole name aren't part of it, as in `kim@example.com (Kim Lee)`.

### Replies

Each person on a card is due one reply at most. A card that may be back goes by its column too.

| The card is in | Reply | It's due to |
|-|-|-|
| Fixed or Verified | Please update | Whoever gives only versions before the fix there, stated or guessed |
| Fixed or Verified | Which version? | Everyone else, including whoever gives no version |
| Any other column | Not fixed | Whoever has a last reply there, or stated a version that has the fix |

- A reply that's due is **owed** unless it's the same as that person's last reply on the card: of one
  kind, and naming the same fix or none. 2.10 and 2.10.0 are one fix, but 2.10-beta and 2.10+4512 are
  others. A message has the card's title and fix as they are now, but a new title owes nothing.
- People without an address are never owed anything. If one is due a reply, the card lists them under
  "No address".
- Addresses are copied once each, as first written on the card, in the order of the people's first
  reports. Copying marks nothing, and the page says so if it fails.
- **Marking** a reply notes it on each of that person's reports on the card, and is one step to undo.
  It covers the people and the reply that were shown, whatever another tab has saved since.
- A person's **last reply** is the most recently marked of those on their reports on the card, and
  each of those reports shows it. "Mark all as sent" goes from the top of its list down, so the reply
  on the card with the higher number is the more recent.
- A note counts only for the address that it was marked for. So correcting more than an address's case
  makes the reply owed again, and correcting it back doesn't.

### Quoted mail

Reporters often quote our own mail. Two shapes are quoted mail, except in a forward, or in a report
that would be blank without them.

- One is a line "-----Original Message-----", and all below it.
- The other is a line that begins "On ", has a time such as 10:12 and ends "wrote:". With it goes every
  later line that begins with ">", or all below it if none does. It may be wrapped onto a second line,
  but not one that begins "On " or ">", unless that's just "> wrote:".

Its lines are read as empty ones, so it gives a new report no reporter, title or version. While a
report is alone on its card, its quoted mail is shown, is searched, and counts in suggestions. On a
card with several reports it's **cut**: the report says "Quoted mail cut", and what's cut isn't shown,
compared, searched or taken for the card's error, and makes no cards alike. The whole text is still
saved and downloaded, and is shown again once the report is alone.

### Suggestions, titles and stock wording

Two reports are suggested for each other if they share an error, or enough uncommon words, until
someone presses "Not the same". A title is the report's subject, or else its first line that isn't
stock wording. It loses its Markdown, but keeps a single "#" at its end, as in "C#", unless that
closes a heading.

**Stock wording** doesn't make two reports alike and isn't given as a reason, though a search finds it.
A line is stock because of its shape, and never for being common on the board.

- A mail's stock wording is a header such as `Sent:`, a greeting, a sign-off, "Sent from my…", any
  "On … wrote:" or a confidentiality notice. What's below that notice, or below a sign-off with a name
  under it, is stock as far as a P.S., a subject or a form's label.
- A form's is a well-known label or placeholder, a checkbox, a comment, or a line about the sender or
  their setup, such as `Email:` or `OS:`. Headings and bold lines are labels too if two or more are
  marked alike, but for an opening one that reads as a title. A label's answer counts.
- A picture, in Markdown or as an `<img>` tag, and an address that begins "http://" or "https://" are
  stock wherever they stand. The rest of the line counts, and so does a link's text. A title keeps
  them, but a line or a subject that has no other letter or digit isn't a title.

An error counts even in a label or a signature. But no error, version, reporter or title is read from
a form's comment, or from an `[e.g. …]` example that ends its line.

### Saving and undo

- Undo goes back 50 changes. It forgets them when you leave the page, or change the board in another
  tab. Each question that replaces the board gives those limits, and says to download it first.
- The browser keeps about 5 MB. If a save fails, the page says so, and the board can still be
  downloaded. You're asked before you leave a board that isn't saved, or reports that aren't added.
- A board is checked as it's read, and refused if its merges don't fit together. If the saved one
  can't be read, the page says so and shows the sample. Its exact text can be downloaded from that
  notice, and from the "More" menu for as long as the browser keeps it.
- **An older board opens as it was saved.** Its reports aren't read again, and its merges aren't made
  again. So it keeps its titles, reporters and versions until you correct them, and a warning that a
  merge hid shows only once you split and merge again. A version that it doesn't call a guess is
  stated, and a reply that it doesn't note is unsent. Its merged cards are cut like any others.

## Limits

**Versions**

- Only `Browser:`, `OS:` and `Device:` make the `Version:` under them a guess. So a system's version is
  stated under an empty line or `Platform:`, and the app's is only a guess under `OS:`.
- A lone date or build number can be stated, as in `Version: 2027.01.07` or `Version: 4512`. So can a
  `version: 3` in a sample of code.
- Whatever is joined to a number is its label, as in `2.11-soon`. "pre" and "prerelease" count only if
  they're joined, so `2.10 pre` is a guess of the finished 2.10.
- Under a `Version` heading, a bold line with other words, such as `**Android 2.10.1**`, is taken for
  the next label and gives no version.
- An `[e.g. …]` example with text after it can be read as the reporter's, so
  `Version: [e.g. 2.8.0] 2.10.1` gives "2.8.0 (guess)".
- A version loses its leading zeros, so a reply calls 24.04 "24.4".

**Reporters and replies**

- `Reply-To:`, `Email:` and an answer under a "Reporter" heading give no reporter, so all mails from one
  contact form count as one person. A mail that's forwarded twice goes to the sender in the middle.
- The page knows only of the replies that are noted on a card's own reports. So a report that joined
  after a marking, and is then split off, has no last reply. Deleting a card forgets its replies, with
  no warning of any that are owed.

**Quoted mail**

- It's missed in any other shape: ">" lines by themselves, "On Monday Bo wrote:" with no time, another
  language, or a bare block of `From:` and `Sent:` lines. It's also missed if its "On … wrote:" is
  itself quoted or is wrapped just before "On ", and so is an unmarked mail above one that has ">".
- What a reporter writes below "-----Original Message-----", or below quoted mail with no ">", is taken
  for part of it. So is their own "On my laptop…", directly above "At 10:12 the log wrote:".

**Suggestions, titles and search**

- It takes an error or two telling words to make reports alike. So even copies of "I can't log in", or
  of one Japanese or Chinese sentence, aren't suggested for each other.
- Two errors match only if the rest of their lines do too, with their pictures but less their numbers.
  So "ERR_NO_SPACE at login" misses "ERR_NO_SPACE when saving", and "HttpError: 413" matches
  "HttpError: 500". A picture's `alt="Screen shot"` is taken for an error after a word such as "dialog".
- Mails that quote the same message of ours can be suggested for each other, in place of their bugs.
  Quoted mail under a signature counts for nothing in suggestions.
- The stock phrases, filler words, error phrases and field names are fixed English lists. So a form's
  own plain labels, a footer with no sign-off and a subject such as "Website contact form" can make
  unrelated reports alike. A reporter's own subheadings, checklists and words under a signature don't
  count.
- A line that ends in an `[e.g. …]` example loses its other words too, so
  `Export fails for some formats [e.g. PDF]` is untitled.
- A title loses its first marks, so "-1 notes shown" becomes "1 notes shown".
- A search for "#2024" looks for the report with that number, and not for the text.

**The board**

- A dropped file is one report, even if it has `---`, and gets no preview. It has to be UTF-8, and a raw
  mail's wrapped header can pass for its `From:`.
- "Split off" also takes the reports that had been merged into that one, without saying so. And it can
  hide the "Back after" of a card that stays merged, until that one is split off and merged again.
- With 1,500 reports on one card, opening it or marking a reply takes up to ten seconds.
- Once "couldn't be saved" is dismissed, later changes can go unsaved with no warning until you leave.
  If another tab saves meanwhile, this one can't save again, so download its board before reloading.
- A board that can't be read keeps its room in the browser. If it's too large to be copied aside, it's
  left where it is, and the page says that changes can't be saved.

## The code

It's all in site/src, and a file's tests are beside it.

| Where | What |
|-|-|
| reading/ | Turns text into reports and suggestions. Start at pasted.stet. |
| rules/ | Has the board, cards, versions, people and replies, with their claims. Start at board.stet. |
| proved/ | Has the proofs that span several calls. The page doesn't use them. |
| views/ | Draws the page. It changes the board through triage.stet, and state.stet saves it. |
| flows/ | Has the tests that follow one subject across the board. |
| model.tests | Is the plain model, which uses none of the rules' functions. |

The page uses Stet's look, icons, avatar, uploads, dialog, toasts, menus, tooltips, shortcuts,
combobox, extra/undo and extra/sortable/dragging. It leaves these parts:

- extra/sortable's board drops a card between two others, and here one is dropped on another.
- extra/diff_view marks what differs, and a comparison here marks what's shared.
- extra/data_table is for rows with columns, and the list of replies is of messages with buttons.
- extra/code_view is for source code, and a report is mostly prose.
- widgets/tabs would show one column at a time on a phone, so a card couldn't be dragged across.
