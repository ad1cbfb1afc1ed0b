# Reviews

## 2027-01-08, of 839f37a

I read the code, and tried about 75 odd reports against the reader. In the built page, in Chromium, I
tried drags in both directions, splits after a reload, a dropped file with CRLF and a byte-order
mark, double clicks, two tabs, a replaced board, an 870 KB report and a board of 5,000. A full
storage was simulated. No proved rule failed, nothing panicked, and each report that I separated had
its text unchanged.

Each case starts from the sample, so the new report is #18, and #4 is fixed in 2.10.0. A " / " stands
for a line break. ON and ASK are as in the ticket on quoted mail: the line `On Thu, 7 Jan 2027 at
10:12, Fieldnote Support <help@fieldnote.example> wrote:`, and our "Which version?" message for #4.

### Bugs, worst first

**1. Someone who says that they don't have the fix reopens the bug.**
- Input: add `From: kim@example.com / Version: didn't update to 2.10.0 yet / Notes double up`, and
  merge it with #4. So too with `hasn't updated to 2.10`, `can't install 2.10.0` or `less than 2.10`.
- Right: #4 stays in Fixed, as it does with `haven't got 2.10`. SPEC.md says that a report from before
  the fix never reopens a bug, and README.md makes a number a guess after a word such as "not".
- Seen: the version is stated, and #4 goes to Confirmed as "Back after 2.10.0 fix". Jonas and Aiko
  are no longer owed "Please update".

**2. A date or an early build passes for a release that has the fix.**
- Input: the same report with `Version: downloaded on 07.01.27`, or with `latest, downloaded
  2027.01.07`, `2.10.0 release candidate`, `2.10.0 pre1` or `2.10.0 -beta`.
- Right: #4 stays in Fixed, as it does with `downloaded on 07.01.2027`. README.md makes the number a
  guess if it's a date, or if the line speaks of a beta, and an early build doesn't have the fix.
- Seen: 7.1.27, 2027.1.7 or the finished 2.10.0 is stated, and #4 reopens as in bug 1.

**3. An address in the sender's name displaces their real one.**
- Input: add `From: "Jonas (jonas@old.example)" <jonas@example.com> / Version: 2.9.4 / Notes double
  up`, and merge it with #4, where jonas@example.com has a report already.
- Right: 2 reporters, since one reporter counts once, and a mail's address is the one in `<…>`.
- Seen: 3 reporters, and "Copy addresses" adds jonas@old.example. With `"kim@old.example"
  <kim@new.example>`, only the old address is copied, so Kim's reply goes astray. Jonas also counts
  twice from `_jonas@example.com_` and `<mailto:jonas@example.com|jonas@example.com>`, and what's
  copied isn't an address. `_kim@example.com` is copied as kim@example.com.

**4. A replaced board can't be got back for as long as the page promises.**
- Input: add a report, choose "Empty the board", and accept "You can undo it until you leave the
  page". Then add a report in a second tab, or else make 50 changes in this one.
- Right: Undo brings back the 18 reports, or else the question doesn't promise that it will.
- Seen: Undo is disabled, at once or after those 50 are undone, and the reports are gone. Neither the
  page nor README.md gives either limit.

**5. Splitting off one card hides another's "Back after".**
- Input: move #6 ("Back after 2.9.1 fix") to Fixing, and merge #4 with it. Move #6 to Confirmed, and
  merge it with #8. Split off #4.
- Right: #8 says "Back after 2.9.1 fix", with 3 replies owed, as when #6 is merged with #8 and #4 never
  was. #6 and #7, which states 2.10.0, are still on the card. README.md has no rule for a fix that
  came through two merges, but taking back #4's merge shouldn't lose #6's warning.
- Seen: #8 has no mark, and nobody on it is owed "Not fixed". Both return if #6 is split off and
  merged again.

### For the owner to decide

These follow README.md, or it's silent on them, but each could hurt. `Platform:`, the matching of
errors and the stock phrases were decided earlier, and aren't raised again.

- **Should more shapes be quoted mail?** Under `Thanks, I'll look.`, each of these still gives "2.10.0
  (guess)", and makes #4 "May be back":
  - `> ON / > ASK`, where the opening line is quoted too.
  - A bare block of `From:`, `Sent:` and `Subject:` above ASK. Our subject becomes the title too.
  - `ON / ASK / ON / > Notes double`, a thread in which only the older mail has ">".
  - ON wrapped just before a name that begins "On ", such as "On Call Team".
  - `ON / > ASK` in an answer that a help desk has forwarded.
- **Should a reporter's own "wrote:" be cut?** `From: kim@example.com / On my laptop it still doubles
  notes. / At 10:12 the sync log wrote: / revision 12 is behind / Version: 2.10.1` has the shape of a
  wrapped opening. It's untitled and has no version. Merged, it shows only its first line, and #4
  stays closed with no warning.
- **Should quoted mail under a signature count in suggestions?** The ticket's case 1 looks like #4.
  With `Thanks, / Kim` above ON, it has no suggestion, and many answers are signed.
- **Should any `Version:` line be stated?** `Version: 4512` reopens #4, though it may be a build's
  number. So does `version: 3` in a fenced sample of a note, below "I'm on 2.9.4".
- **Should a version keep its zeros?** A fix typed as 24.04 is "version 24.4" in the reply.
- **Should a title keep its first marks?** "-1 notes shown" is titled "1 notes shown", and "--force is
  ignored" is titled "force is ignored". A reply quotes the title.
- **Should deleting a card warn of replies owed?** Mark all as sent, merge #17 with #1, and delete #1.
  Mara and Tomás were told that it's fixed, and their "Not fixed" goes without a word.
- **Is a very large card fast enough?** With 1,500 similar reports on one card, opening it or marking
  a reply took 7 to 10 seconds. With 500, each took about one.

## 2027-01-08, a second look, of 49d9e90

The code is as it was for the review above, so I looked elsewhere: at suggestions, at versions that
are missed, and at the browser. All of it was in the built page, in Chromium. I tried about 80 more
reports, a storage that was really full, in one tab and in two, a blocked storage and a killed browser.
I also tried touch drags, a drag down a column of 300 cards, a held Enter key, 399 merges in a row,
19-digit version parts, broken Unicode and files that aren't UTF-8. No proved rule failed, nothing
panicked, and nothing that had been saved was lost.

The cases are written as above, and each starts from the sample.

### Bugs, worst first

**1. Reports with a screenshot all look alike, and that hides their real duplicates.**
- Input: add `Stylus strokes lag badly / IMG` and `Sidebar forgets its width / IMG`. IMG is the line
  that GitHub writes for a pasted picture, `![image](https://github.com/user-attachments/assets/1f0c-aa)`,
  with another id each time. Then add `Tags cannot contain emoji`, `Invoice shows the wrong currency`
  and `Evernote import hangs halfway`, each with an IMG.
- Right: #19 looks like #12, which has the very same title, as it does without IMG. The others look
  like nothing. README.md says that wording that comes with a form doesn't make two reports alike and
  isn't given as a reason, and its limits don't cover a link that the form wrote.
- Seen: #18 and #19 are offered for each other, for "https", "github" and "com". With all five, each
  is offered an unrelated one, and #12 isn't among the three suggestions on #19's sheet.

**2. An app's version is thrown away if its platform comes first, so a returning bug goes unmarked.**
- Input: add `From: kim@example.com / App version: Android 2.10.1 / Notes double up`, and merge it with
  #4. So too with `App version: iOS 2.10.1` or `Version: Windows app 2.10.1`. The same happens with
  `Version: _2.10.1_`, `Version: Ver.2.10.1` and `Version: Fieldnote-2.10.1`.
- Right: #4 reopens, or at least says "May be back", as it does with `App version: Android, Fieldnote
  2.10.1`. By README.md, a version on such a line is stated, or is a guess if a word such as "macOS"
  leads up to it.
- Seen: "#18 gives no version", and #4 stays in Fixed with no mark. That's so even if the report also
  says "I'm on 2.10.1."

**3. Copies of a short report aren't suggested for each other.**
- Input: paste `The app crashes every time I try to use it` three times, with `---` between them. So
  too with `I can't log in`, `ノートを同期すると重複します` or `同步后笔记重复出现`.
- Right: each suggests another, as copies of `PDF export hangs` do. README.md says that "copies of one
  report still match", and the ticket on stock wording that reports of one bug, "even word for word,
  must still be suggested for each other".
- Seen: none has a suggestion, on the sample or, as a pair, on an empty board.

**4. An invisible mark beside an address makes another person.**
- Input: add `From: jonas@example.com / Version: 2.9.4 / Notes double up`, with U+202A before the address
  and U+202C after it, and merge it with #4. Text that's copied from a page can carry such marks of
  direction.
- Right: 2 reporters and 2 replies owed, since Jonas is on #4 already, and one reporter counts once.
- Seen: 3 reporters and 3 replies owed. The marks can't be seen, so nothing shows what to correct.

### For the owner to decide

- **Should "Split off" say that it takes other reports along?** Paste four copies of `Evernote import
  hangs halfway`, and press the top card's Merge three times. "Split off" on #19 then takes #18 and #21
  too, and says only "#19 is back in Inbox". The sheet doesn't show which reports go together. With
  eight copies, one split took seven, and only "Separate all" gets that one report out alone.
- **Should a board that isn't saved keep saying so?** Add three reports of 2 MB, and dismiss "Your changes
  couldn't be saved". Later changes say only "Added 1 report" or "Merged", and none is saved. The one
  warning left is the question on leaving, and when I killed the browser, they were all gone.
- **Should a tab that failed to save be able to recover?** If a second tab saves meanwhile, the first
  doesn't show that, and still can't save after a large card is deleted to make room. It doesn't say
  why, and a reload loses its changes.
- **Should our own message count in suggestions?** Add two answers that quote "Which version?", one about
  #4 and one about #1. They're offered for each other, for "report", "fixed" and "tell", in place of
  their bugs. Answers tend to come in batches.
- **Should `Reply-To:` or `Email:` give the reporter?** Two people's mails from a contact form, each
  `From: Fieldnote Website <noreply@fieldnote.example>` with its own `Reply-To:`, count as one reporter,
  whose reply goes to noreply. A report with just `Email: kim@example.com`, or with that address under
  `### Reporter`, is unsigned.
- **Should a mail that's forwarded twice be its first sender's?** "Fwd: Fwd:" goes to the colleague in
  the middle. And a forward that's pasted with just one `From:` above its quoted mail has us as its
  reporter.
- **Should a sentence under an empty label state a version?** `**Version:**`, an empty line and `Notes
  double up since 10.30 this morning` states 10.30, and reopens #4.
- **Should a dropped file be read more fully?** It gets no preview. Two reports with `---` between them
  become one, and the second person isn't counted. A raw mail whose DKIM header wraps before
  "from:to:subject" gets its reporter from there. A Latin-1 or UTF-16 file "has no text to read".
- **Should a search find "#2024" in a text?** It's taken for a report's number, so it misses `Tag #2024
  crashes the app`.
