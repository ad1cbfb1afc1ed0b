From: Mara Lindqvist <mara@example.com>
Version: 2.8.0
Subject: Pasted screenshots vanish from the note

I paste a screenshot from the clipboard, a grey placeholder appears, and then it vanishes.
UploadError: attachment rejected with status 413
---
From: Tomás Reyes <tomas@example.org>
Version: 2.8.2
Subject: Large images won't attach

Any image over a few megabytes turns into a grey placeholder.
UploadError: attachment rejected with status 413
---
From: Priya Nair <priya@example.net>
Version: 2.7.1
Subject: Sign-in loops back to the welcome screen

After entering my two-factor code I land on the welcome screen, signed out.
---
From: Jonas Weber <jonas@example.com>
Version: 2.9.0
Subject: Sync makes a second copy of notes edited offline

I edited a note offline on the train. Back on wifi, sync made a conflicted copy of it.
SyncConflictError: revision 4182 is behind remote
---
From: Aiko Tanaka <aiko@example.org>
Version: 2.9.2
Subject: Conflicted copies after flight mode

Every note that I touched offline now has a conflicted copy.
---
From: Dele Okafor <dele@example.net>
Version: 2.8.2
Subject: Reminders fire an hour late after the clocks change

Since daylight saving began, my repeating reminders ring exactly an hour late.
---
From: Hana Novak <hana@example.com>
Version: 2.10.0
Subject: Repeating reminder is an hour off

The clocks changed on Sunday, and my 9:00 reminder now rings at 10:00.
---
From: Priya Nair <priya@example.net>
Version: 2.10.0
Subject: Exporting a note with a table to PDF crashes

Choose Export, then PDF, on a note that has a table. The window goes white.
TypeError: Cannot read properties of undefined (reading 'colspan')
    at layoutTable (export.js:214)
---
From: Luca Bianchi <luca@example.org>
Version: 2.10.1
Subject: White screen when I save as PDF

The console shows TypeError: Cannot read properties of undefined (reading 'colspan')
---
From: PRIYA@example.net
Version: 2.10.1
Subject: PDF export still crashes

Updated today, and tables still crash the PDF export. Any news?
---
From: Sam Whitfield <sam@example.com>
Version: 2.10.0
Subject: Search misses words with accents

Searching for cafe doesn't find my note called Café opening hours.
---
From: Noor Haddad <noor@example.org>
Version: 2.10.1
Subject: Sidebar forgets its width

I drag the sidebar wider, and it snaps back at the next launch.
---
From: Elif Demir <elif@example.net>
Version: 2.10.1
Subject: Code blocks are unreadable in dark mode

With the dark theme, code blocks have black text on a charcoal background.
---
Switched to the dark theme on 2.10.0 and my code blocks went black on black.
---
From: Grace Mensah <grace@example.com>
Subject: Can't print my meeting minutes

I'm running v2.10.1 on macOS 14.2. Printing gives me a blank window, and this:
TypeError: Cannot read properties of undefined (reading 'colspan')
---
From: Owen Pryce <owen@example.org>
Version: 2.9.4
Subject: Two of everything after a weekend offline

Came home, let it sync, and each note has a conflicted copy beside it.
SyncConflictError: revision 977 is behind remote
---
From: Ines Carvalho <ines@example.net>
Version: 2.10.1
Subject: Screenshot disappears right after pasting

Pasting a screenshot shows a placeholder for a second, then nothing.
UploadError: attachment rejected with status 413
