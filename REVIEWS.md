# Reviews

## 2027-01-08, of 839f37a

I read the code, and tried about 75 odd reports against the reader. In the built page, in Chromium, I
tried drags in both directions, splits after a reload, a dropped file with CRLF and a byte-order
mark, double clicks, two tabs, a replaced board, an 870 KB report and a board of 5,000. A full
storage was simulated. No proved rule failed, nothing panicked, and each report that I separated had
its text unchanged.

Each case starts from the sample, so the new report is #18, and #4 is fixed in 2.10.0. A " / " stands
for a line break. ON and ASK are as in the ticket on quoted mail: the line `On Thu, 7 Jan 2027 at
10:12, Fieldnote Support <help@fieldnote.example> wrote:`, and our "Which version?" message for #4.

### Bugs, worst first

**1. Someone who says that they don't have the fix reopens the bug.**
- Input: add `From: kim@example.com / Version: didn't update to 2.10.0 yet / Notes double up`, and
  merge it with #4. So too with `hasn't updated to 2.10`, `can't install 2.10.0` or `less than 2.10`.
- Right: #4 stays in Fixed, as it does with `haven't got 2.10`. SPEC.md says that a report from before
  the fix never reopens a bug, and README.md makes a number a guess after a word such as "not".
- Seen: the version is stated, and #4 goes to Confirmed as "Back after 2.10.0 fix". Jonas and Aiko
  are no longer owed "Please update".

**2. A date or an early build passes for a release that has the fix.**
- Input: the same report with `Version: downloaded on 07.01.27`, or with `latest, downloaded
  2027.01.07`, `2.10.0 release candidate`, `2.10.0 pre1` or `2.10.0 -beta`.
- Right: #4 stays in Fixed, as it does with `downloaded on 07.01.2027`. README.md makes the number a
  guess if it's a date, or if the line speaks of a beta, and an early build doesn't have the fix.
- Seen: 7.1.27, 2027.1.7 or the finished 2.10.0 is stated, and #4 reopens as in bug 1.

**3. An address in the sender's name displaces their real one.**
- Input: add `From: "Jonas (jonas@old.example)" <jonas@example.com> / Version: 2.9.4 / Notes double
  up`, and merge it with #4, where jonas@example.com has a report already.
- Right: 2 reporters, since one reporter counts once, and a mail's address is the one in `<…>`.
- Seen: 3 reporters, and "Copy addresses" adds jonas@old.example. With `"kim@old.example"
  <kim@new.example>`, only the old address is copied, so Kim's reply goes astray. Jonas also counts
  twice from `_jonas@example.com_` and `<mailto:jonas@example.com|jonas@example.com>`, and what's
  copied isn't an address. `_kim@example.com` is copied as kim@example.com.

**4. A replaced board can't be got back for as long as the page promises.**
- Input: add a report, choose "Empty the board", and accept "You can undo it until you leave the
  page". Then add a report in a second tab, or else make 50 changes in this one.
- Right: Undo brings back the 18 reports, or else the question doesn't promise that it will.
- Seen: Undo is disabled, at once or after those 50 are undone, and the reports are gone. Neither the
  page nor README.md gives either limit.

**5. Splitting off one card hides another's "Back after".**
- Input: move #6 ("Back after 2.9.1 fix") to Fixing, and merge #4 with it. Move #6 to Confirmed, and
  merge it with #8. Split off #4.
- Right: #8 says "Back after 2.9.1 fix", with 3 replies owed, as when #6 is merged with #8 and #4 never
  was. #6 and #7, which states 2.10.0, are still on the card. README.md has no rule for a fix that
  came through two merges, but taking back #4's merge shouldn't lose #6's warning.
- Seen: #8 has no mark, and nobody on it is owed "Not fixed". Both return if #6 is split off and
  merged again.

### For the owner to decide

These follow README.md, or it's silent on them, but each could hurt. `Platform:`, the matching of
errors and the stock phrases were decided earlier, and aren't raised again.

- **Should more shapes be quoted mail?** Under `Thanks, I'll look.`, each of these still gives "2.10.0
  (guess)", and makes #4 "May be back":
  - `> ON / > ASK`, where the opening line is quoted too.
  - A bare block of `From:`, `Sent:` and `Subject:` above ASK. Our subject becomes the title too.
  - `ON / ASK / ON / > Notes double`, a thread in which only the older mail has ">".
  - ON wrapped just before a name that begins "On ", such as "On Call Team".
  - `ON / > ASK` in an answer that a help desk has forwarded.
- **Should a reporter's own "wrote:" be cut?** `From: kim@example.com / On my laptop it still doubles
  notes. / At 10:12 the sync log wrote: / revision 12 is behind / Version: 2.10.1` has the shape of a
  wrapped opening. It's untitled and has no version. Merged, it shows only its first line, and #4
  stays closed with no warning.
- **Should quoted mail under a signature count in suggestions?** The ticket's case 1 looks like #4.
  With `Thanks, / Kim` above ON, it has no suggestion, and many answers are signed.
- **Should any `Version:` line be stated?** `Version: 4512` reopens #4, though it may be a build's
  number. So does `version: 3` in a fenced sample of a note, below "I'm on 2.9.4".
- **Should a version keep its zeros?** A fix typed as 24.04 is "version 24.4" in the reply.
- **Should a title keep its first marks?** "-1 notes shown" is titled "1 notes shown", and "--force is
  ignored" is titled "force is ignored". A reply quotes the title.
- **Should deleting a card warn of replies owed?** Mark all as sent, merge #17 with #1, and delete #1.
  Mara and Tomás were told that it's fixed, and their "Not fixed" goes without a word.
- **Is a very large card fast enough?** With 1,500 similar reports on one card, opening it or marking
  a reply took 7 to 10 seconds. With 500, each took about one.
