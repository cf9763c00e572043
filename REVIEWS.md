# Reviews

## 2027-01-09, at a5aa3bf

One minor bug, in names. None was found in the counts, the late cracks, privacy or what's saved.

### What was tried
- **The built server,** with 400 sets, 8,243 batches, 601 firings, 201 accidents and late cracks saved on 1,500 batches. Each set's totals and number to start, and each firing's tiles and losses, agreed with a separate model, before and after a `kill -9`. The slowest call that was timed, a load of 3,000 batches, took 0.14 s.
- **Callers:** a visitor and an apprentice asking for other people's work, eight saves of late cracks at once, a repeat across a restart, and a master who was demoted or disabled with a form open.
- **Data:** the ticket's case 7 on data from the real earlier build, going back to that build, a second server on the same folder, and a data file cut short.
- **The page:** forms and confirmations that another master overtakes, lost and late replies, a reload in mid-edit, odd numbers, dates and addresses, Turkish searches, far time zones, 500 waiting batches, 500-letter texts on a phone, and random clicks by three people in Chromium.

### Bugs
1. **Minor: an invisible character gets round "That name is taken."**
   - Input: Hasan, a master, renames himself to "Head master" followed by U+2800, the blank Braille pattern, and records late cracks on Elif's batch. Or he invites a second "Elif" followed by U+2800.
   - Right answer: both are refused. README.md says that names are compared without their spaces or invisible characters, and NOTES.md that nobody is given a name that someone else has.
   - What it did: both were accepted. Elif's history puts the cracks down to "Head master" with that blank, and People shows two names that look just the same. "elif" followed by U+0000 is accepted beside "elif" too. Only a master can do this, and it takes intent.

### For the owner to decide
README.md or NOTES.md names each of these, and each was seen.
1. **After late cracks, a plan can ask for too few tiles.** This follows from the open question in NOTES.md, which doesn't mention it. In a new workshop, a set of 1,000 has one batch of 1,000, sorted as 800 accepted and 200 faults, and 200 crack later. So 60% came good, and 400 are missing. The plan assumes 80% × 80% = 64%, and asks for 625. If those go as the first batch did, they give 375, though NOTES.md calls the number "enough on average". With the same 200 entered as kiln losses, it asks for 667. The success rate could stay at 80% whatever the plan goes by.
2. **Correcting accepted tiles to kiln losses lowers the success rate.** Correcting 48, 12 and 0 to 24, 12 and 24 took it from 80% to 67%, beside the words "Kiln losses: Never lower the rate". A master who enters shelf cracks as a correction, as they had to before late cracks, marks the painter down.
3. **A plan allows for a kiln loss of 50% at most.** With 48 of 60 lost and 36 tiles missing, it asks for 79, of which about 16 would survive that kiln. The screen does say that more may be needed.
4. **A save of late cracks goes only by the number.** Hasan types 6 over 5, another master saves 7 and then 5, and the 6 is accepted. The ticket says to refuse it "if someone has changed the number". A 6 typed over 0 is also accepted after the batch has been taken back and sorted again with other outcomes.
5. **A late Close shuts a set that someone has just closed and reopened,** so its apprentice can't log until it's reopened again.
6. **Two names can be made to look the same,** which could mix up trays. "EIif", with a capital I, is accepted beside "Elif". So is "filE" after U+202E, which is drawn as "Elif".

## 2027-01-09, at 1ef9ab9

A second look at the same code, where the review above didn't go. Two bugs, one in invitations and a minor one in the layout. None was found in the figures.

### What was tried
- **Accounts, on the built server:** inviting an address twice, links that were replaced, withdrawn or disabled, odd addresses, blank names, two head masters demoting each other at once (60 times), and restarts with an ADMIN_EMAIL that's demoted, disabled or an apprentice's.
- **Mail and the disk:** a relay that refuses, defers or hangs on some addresses among good ones, a restart with mail unsent, writes that start to fail (all 72 batches that it had confirmed were kept), and a data folder behind a link.
- **The page:** typing left in one batch's form before opening another's, several cards half filled in at the kiln, odd counts in a load, numbers in a Turkish browser, a load and a log whose replies are lost for two minutes, a tab asleep overnight, and a row that moves to the next page during a confirmation. An apprentice's open page received nothing while another logged batches, and nothing of a master's showed when an apprentice signed in over an ended session.
- **In Chromium:** seven of a master's screens at nine widths from 320 to 1,024 pixels, and the largest wall on a phone.
- **Not tried:** backups and Docker. `stet release` passes, but this copy of Stet lacks the tools for `--verify` and `stet deploy docker`, so there was no out/backup.

### Bugs
1. **Inviting a second person at an address that's only invited replaces the first, and hands over her sets.**
   - Input: a master invites Zeynep at family@example.com, and assigns her a set. Before she has chosen a password, the master invites her brother Can at the same address.
   - Right answer: it's refused, as it is once she has chosen one, or at least the master is asked. NOTES.md says that a set stays with its apprentice, and that an invitation isn't withdrawn while it has one. It only provides for sending an invitation again "under the name that it has", and People has "Change name" for a misspelling.
   - What it did: it said "The invitation is on its way." Zeynep was gone from People, and her link no longer worked. Can signed in to her set, with her instructions, and logged a batch for it.
   - The role is replaced in the same way. A head master who sends Hasan's expired invitation again, and leaves "Their role" as the form offers it, turns him from a master into an apprentice with no warning.
2. **Minor: on a tablet, a master's name pushes "Sign out" out of the window.**
   - Input: a master called Abdurrahman Karaosmanoğlu opens any screen in a window 800 pixels wide.
   - Right answer: the top bar fits. NOTES.md says that the reader's own name there is shortened.
   - What it did: it showed the whole name, and only the "S" of "Sign out". All seven screens were wider than the window at 800, 820 and 844 pixels, and fitted at 768 and 932.

### For the owner to decide
Each was seen. The first three follow from rules in NOTES.md.
1. **Once outcomes are taken back, a painter can withdraw a bad batch for good,** if it's in no firing. A master took back 5 accepted and 15 faults, as they must to recount a sorted batch. Can withdrew it, which took his rate from 63% to 100%, and the master could no longer sort it. The history keeps the changes.
2. **Recounting an old sorted batch makes it one of the latest 100,** since it has to be taken back and sorted again. Recounting 100 kiln losses to 99, behind 100 newer batches of 10 with none, took the usual loss from 0% to 9%, and another painter's plan from 125 to 138. A correction or late cracks would have kept its place.
3. **After a renaming, an old tray's mark can match someone else's card.** Elif has a tray marked "Elif, Set 1, Batch 1". A second Elif joins, so the master renames the first "Elif Kaya". The kiln's card for "Elif", "Set 1 · Batch 1" is then the newcomer's, and nobody is told to mark the old tray again.
4. **A master isn't told when an invitation can't be delivered.** After the relay refused an address, the server gave up and said so only in its log. People still listed that person as invited.
5. **On a tablet, or a phone on its side, a batch's menu is out of view.** At 820, 844 and 932 pixels, a set's table has to be scrolled sideways to reach it. At 820, most of the Outcome column is hidden too, which has the remarks, accidents and late cracks.
