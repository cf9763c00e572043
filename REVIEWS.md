# Reviews

## 2027-01-09, at a5aa3bf

One minor bug, in names. None was found in the counts, the late cracks, privacy or what's saved.

### What was tried
- **The built server,** with 400 sets, 8,243 batches, 601 firings, 201 accidents and late cracks saved on 1,500 batches. Each set's totals and number to start, and each firing's tiles and losses, agreed with a separate model, before and after a `kill -9`. The slowest call that was timed, a load of 3,000 batches, took 0.14 s.
- **Callers:** a visitor and an apprentice asking for other people's work, eight saves of late cracks at once, a repeat across a restart, and a master who was demoted or disabled with a form open.
- **Data:** the ticket's case 7 on data from the real earlier build, going back to that build, a second server on the same folder, and a data file cut short.
- **The page:** forms and confirmations that another master overtakes, lost and late replies, a reload in mid-edit, odd numbers, dates and addresses, Turkish searches, far time zones, 500 waiting batches, 500-letter texts on a phone, and random clicks by three people in Chromium.

### Bugs
1. **Minor: an invisible character gets round "That name is taken."**
   - Input: Hasan, a master, renames himself to "Head master" followed by U+2800, the blank Braille pattern, and records late cracks on Elif's batch. Or he invites a second "Elif" followed by U+2800.
   - Right answer: both are refused. README.md says that names are compared without their spaces or invisible characters, and NOTES.md that nobody is given a name that someone else has.
   - What it did: both were accepted. Elif's history puts the cracks down to "Head master" with that blank, and People shows two names that look just the same. "elif" followed by U+0000 is accepted beside "elif" too. Only a master can do this, and it takes intent.

### For the owner to decide
README.md or NOTES.md names each of these, and each was seen.
1. **After late cracks, a plan can ask for too few tiles.** This follows from the open question in NOTES.md, which doesn't mention it. In a new workshop, a set of 1,000 has one batch of 1,000, sorted as 800 accepted and 200 faults, and 200 crack later. So 60% came good, and 400 are missing. The plan assumes 80% × 80% = 64%, and asks for 625. If those go as the first batch did, they give 375, though NOTES.md calls the number "enough on average". With the same 200 entered as kiln losses, it asks for 667. The success rate could stay at 80% whatever the plan goes by.
2. **Correcting accepted tiles to kiln losses lowers the success rate.** Correcting 48, 12 and 0 to 24, 12 and 24 took it from 80% to 67%, beside the words "Kiln losses: Never lower the rate". A master who enters shelf cracks as a correction, as they had to before late cracks, marks the painter down.
3. **A plan allows for a kiln loss of 50% at most.** With 48 of 60 lost and 36 tiles missing, it asks for 79, of which about 16 would survive that kiln. The screen does say that more may be needed.
4. **A save of late cracks goes only by the number.** Hasan types 6 over 5, another master saves 7 and then 5, and the 6 is accepted. The ticket says to refuse it "if someone has changed the number". A 6 typed over 0 is also accepted after the batch has been taken back and sorted again with other outcomes.
5. **A late Close shuts a set that someone has just closed and reopened,** so its apprentice can't log until it's reopened again.
6. **Two names can be made to look the same,** which could mix up trays. "EIif", with a capital I, is accepted beside "Elif". So is "filE" after U+202E, which is drawn as "Elif".
