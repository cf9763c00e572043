# Enough Tiles for the Kiln

This web app tells an apprentice at a Turkish ceramics cooperative how many more tiles to paint. A master asks for a set of good tiles, but some will have painting faults, and the kiln will spoil others. The app allows for both, and keeps them apart, so that the kiln's accidents never count against the painter. It's written in Stet, and NOTES.md has its rules.

## Running it
Run this in the project's folder, and open http://127.0.0.1:8080.

    ADMIN_EMAIL=master@example.com ADMIN_PASSWORD=try-the-kiln stet run

That starts a workshop in the folder data/, with you as its head master. It prints mail in the terminal and sends none.

### A first set
1. Sign in as master@example.com, with the password try-the-kiln.
2. Under **People**, invite Elif at elif@example.com. The terminal prints her link.
3. Open that link in a private window, so that you stay signed in as the master. Choose a password for her, and sign in with it.
4. As the master, go to **Workshop** and press **Assign a set**. Choose Elif, ask for 48 good tiles, and press **Assign**.
5. As Elif, open the set. She has 67 tiles to start, since a new workshop assumes that 90% survive the kiln, and that 80% of those are accepted.
6. Log a batch of 30 tiles. She now has 37 more to start.
7. As the master, go to **Kiln** and press **Load a new firing**. Tick her batch, and press **Load** and then **Done**. It's now in firing 1.
8. On the batch's card, enter 20 accepted, 5 painting faults and 5 kiln losses, and press **Save outcomes**. The kiln's usual loss is now 14%.
9. Elif's success rate is 80%, which is 20 of the 25 tiles that survived the kiln. She has 41 more to start.

A workshop may have several masters, and any of them may sort an apprentice's batch, whether or not it was loaded first. A batch's menu corrects its outcomes, or records tiles that cracked later on the shelf. If a whole firing went wrong, mark it as an accident on its own screen, and it won't raise everyone's plan.

## Limits
- The number to start is an estimate, so a set may need more.
- A batch that's taken back and sorted again becomes one of the latest 100, which give the kiln's usual loss.
- Correcting accepted tiles to kiln losses can lower a success rate, since it says that the first count was wrong. Recording them as late cracks doesn't.
- An edit, a save of late cracks, or closing, reopening or deleting a set is refused if the values aren't the ones that its sender saw. It goes through if they were changed and changed back.
- Two names can be made to look the same. Names are compared without their case, spaces or invisible characters, which include control characters and the blank Braille pattern, and with i, ı, I and İ as one letter. Other letters that look alike count as different, such as s and ş, l and I, or a Latin and a Cyrillic a. Direction marks other than U+202E are accepted, and are ignored when names are compared.
- Nobody is told to mark trays again after a renaming, so an old tray can match someone else's card.
- A master isn't told when an invitation can't be delivered. Only the server's log says so.
- Backups and Docker are untested.

## What's proved and what's only tested
`stet prove` checks the proofs, and `stet test` runs the tests, which need Node 22.15 or later and Chromium. The proofs take Stet's store and sign-in on trust, and say nothing of a call that panics.

**No change can break the saved rules.** They're listed in src/state/rules.stet and the files that it calls on, and all but one are proved for every mutation, including any that's added later. For example, only a master enters outcomes or late cracks, and never for their own tiles. Loading never makes or loses a tile, and every change to a batch goes into a history that's never altered. The one that isn't proved, that only a head master makes someone a master, is checked as each change is saved. That a batch's outcomes add up is checked whenever a batch is made or read.

**A request for a set, a batch or a firing is accepted just when it should be.** It has to be valid and come from someone who may make it, and what they saw has to match what's saved. It then saves what was asked, and alters no other set or batch, though a load adds the rests of those that it splits (src/requests.stet).

**A set's figures follow from its saved batches.** Its counts are their totals, and only accepted tiles that haven't cracked count toward it. The painting rate and the usual loss follow NOTES.md's sums, and the number to start is the fewest that, with the tiles that await firing, would finish the set at those rates. Adding kiln losses or late cracks moves no success rate (src/figures.stet and share/).

**An apprentice's queries don't reveal other people's work,** apart from the kiln's usual loss and the reason for an accident to their own batch. This is proved of the replies to the eight queries in src/privacy.stet, and not of how long they take.

**The rest is only tested.** That includes these things, which the proofs rely on or stop short of:
- Only tests show which day it is in Türkiye, which spellings count as one name, and that an apprentice's daily changes are counted rightly.
- A painter is proved not to edit or withdraw a batch that was once sorted. Finding the rests that are locked with it is only tested, and so is that the usual loss counts no batch twice.
- Only tests show that mutations' replies give nothing away, and that nothing private, such as a firing's number, is saved in an apprentice's own rows.
- The history's lines, the lists of batches, the kiln's chart and a firing's totals are compared with a plain model after random requests (src/model.tests).
- Scenes cover accounts and invitations, people working at once, lost replies, crashes, and data from earlier releases, about which the rules for changes say nothing.
- Everything that the page shows is only tested, including what its menus offer, the first set above, and that each screen fits at 15 widths.

## Finding your way
- share/ has the batches and the arithmetic, which both sides use.
- src/ is the server, where each kind of query or mutation has a file. Start at state.stet for what's saved. Its parts are in src/state/, where access.stet says who may see what, and batch_access.stet what each person may do to a batch.
- The .tests files in src/ test the page too, and src/helpers/ has what they share.
- site/ is the page, which starts in site/src/app.stet. Add `--watch` to the command above to see your edits as you make them, at http://127.0.0.1:8081.

The page uses Stet's look, data tables, dialogs, menus, tabs and toasts. It leaves out the combobox, since a plain select holds a workshop's apprentices, and suits a phone better. Batches are chosen for a load from a plain list with checkboxes, and not a data table's selection, since each choice has a count of its own and has to keep the batch as it was when it was ticked.

## Putting it online
Stet's pages are experimental. Run `stet accept` before a release if the saved types have changed. A release from before sets had numbers, or from before firings or late cracks, won't start on data that has them, so back up before you upgrade from one.

For a hosting service, run `stet release --verify --target x86_64-linux-gnu` and then `stet deploy docker`, which adds a Dockerfile and out/backup. Ship everything in out/, and give it these settings. `stet doc DEPLOY BACKUPS` has the rest.
- HOST=0.0.0.0 serves other machines, and PORT is 8080 by default. HOSTS lists the names that people call it by, separated by commas, such as notes.example.com or a router's nas.lan or nas.fritz.box. The server refuses any other, apart from an address or a local name such as localhost.
- STET_BEHIND_PROXY=https says that a proxy in front of it handles TLS. With no proxy, as on a local network, set it to `none`. Passwords and cookies then travel unencrypted.
- DATA is the folder that it saves in, which has to be on a disk that lasts. After the first start, set DATA_THERE=1, so that it won't start empty if that disk is missing. Back it up with `out/backup --from FOLDER --to NEW_FOLDER`, and never with cp.
- ADMIN_EMAIL and ADMIN_PASSWORD add a head master, who can demote or disable any other. Use an address that's yours, since its mail can reset the password. If no head master can sign in, a new address adds another, under the first free name of "Head master", "Head master 2" and so on.
- SMTP is the mail relay's HOST:PORT, and SMTP_LOGIN is user:password@HOST if it needs a login. MAIL_FROM is the sender's address, and SITE_URL is where a mail's links lead. Without mail, nobody can be invited or reset a password. To try a built server, SMTP=log prints it instead.
