# Notes

## Rules that always hold

### Who sees what
- A visitor who hasn't signed in sees nothing, and a master sees everyone's work.
- An apprentice sees their own sets, batches and rates, and of other people's work only the kiln's usual loss. They learn no name but their own, and those of the masters who acted on their sets.
- Of a firing, an apprentice learns only whether their own batch was in an accident, and the reason that a master wrote. They never learn its number, its size, who else was in it or who marked it.

### Who changes what
- **People.** Only a master adds someone, by inviting them. Inviting never changes the name or role of anyone who's already listed, or gives their sets to someone else. Masters invite and disable apprentices. Only a head master gives roles, or invites or disables a master.
- **Names.** Only a master gives or changes a name: their own, or that of someone whose account they may disable. It's never one that someone else has, even someone who is disabled or only invited. Nor is it one that has only characters which the comparison ignores, or that has U+202E, which draws its letters backward. A name that was saved under earlier rules stays until a master changes it, and stops nothing else.
- **Sets.** Only a master assigns, changes, closes or deletes a set, and never their own.
- **Firings.** Only a master changes a firing, or marks it as an accident.
- **Batches.** Only the apprentice whose set it is logs a batch, and only while the set is open. The only batch that a master adds is the rest of one that they load in part. After that, only these changes are made, and another master is one who didn't paint it.

  | While the batch is | The change | Who makes it |
  |-|-|-|
  | waiting, in no firing | editing or withdrawing it | another master, or its painter unless it's locked |
  | waiting, in no firing | loading it | any master, even its painter |
  | waiting, in a firing | recounting it or taking it out | another master |
  | waiting, in a firing or not | sorting it | another master |
  | sorted | correcting its outcomes, taking them back or recording late cracks | another master |
  | withdrawn | none | nobody |

  A batch is *locked* for good once it has been sorted, even if its outcomes are taken back or its painter becomes a master. So is any rest that's split from it afterward, and the rests of those, but not one that was split off before.
- An apprentice logs, edits or withdraws batches at most 500 times in a day, over all their sets, so that none can swamp the masters' screens. Masters have no limit.

### What the numbers mean
- A batch's accepted tiles, painting faults and kiln losses add up to the number painted.
- Kiln losses never lower a painter's success rate, which is accepted ÷ (accepted + painting faults), as they were at sorting.
- Only accepted tiles count toward a set. Kiln losses and tiles that await firing never do, and loaded tiles await firing until they're sorted.
- The number to start is the fewest that, with the tiles that await firing, would finish the set after the usual losses.
- Loading, splitting and taking out never make or lose a tile, and change no rate or number to start. Marking an accident never changes a count of tiles or a success rate.
- **Late cracks** are one number on a sorted batch, from 0 to the tiles that it had accepted, which can be changed even in a closed set. Those tiles leave the accepted tiles and join the kiln losses in every count, bar and plan, but never move a success rate or a painting rate. Recording them changes neither who sorted the batch nor when, and saving the same number changes nothing. While a batch has any, its outcomes and their remark aren't corrected or taken back. It then says "5 cracked later", and its set's screen names who sorted it even if there's no remark.

### What's kept
- A set stays with its apprentice, even one who leaves or becomes a master, and a set that has batches is never deleted.
- A set's number never changes, and no two of an apprentice's sets share one. Their first is 1, and each new one is one more than the highest that they have, so deleting the highest frees its number.
- A batch's number is never used again, even if it's withdrawn.
- No batch is painted on a day that hasn't come yet, or is given a day more than 30 days before the day its set was assigned. That refusal names the earliest day. A batch that was saved with an earlier day before this rule keeps it, and so does its rest.
- A batch is in one firing at most, and stays there once it's sorted, even if its outcomes are taken back.
- A load is saved whole or not at all.
- A firing has at least one batch, and disappears when its last is taken out. Firings are numbered from 1, and dated the day they're first loaded. Neither changes, and a number is never used again.
- Every change to a batch is kept, with who made it and when, and nobody can alter that history. It has nothing that didn't happen.
- A batch's outcomes name the master who entered them or last corrected them, a set names the master who assigned it, and an accident names the master who last marked it.

## Other rules

### Rates and plans
- A success rate is rounded to the nearest percent, with a half going up, but is only 0% or 100% if that's exact. There's none until a tile has survived the kiln.
- Tiles to start = accepted tiles still needed ÷ the share that survives the kiln ÷ the painting rate, rounded up, less the tiles that await firing.
- The painting rate is the set's success rate. Until 20 of its tiles have been judged, the missing ones count at the painter's rate in their other sets, which is filled out in the same way with 80%.
- The kiln's usual loss comes from the workshop's latest 100 sorted batches that aren't in an accident. Faulty tiles crack too, but nobody records it, so it also counts as lost their painting faults × late cracks ÷ tiles accepted at sorting, each a total over those batches, rounded down. No count, bar or other rate includes that. If those batches have fewer than 50 tiles, the missing ones count at 10%.
- A plan never assumes a painting rate under 10% or a kiln loss over 50%, and the set's screen says so when it's at either limit. The kiln's screen shows a loss at the limit as "50% or more".

### Sets and batches
- A set has 1 to 2,000 tiles, and a batch 1 to 1,000.
- A set is only assigned to an apprentice whose account isn't disabled, and an invitation can't be withdrawn while it has one.
- A set is finished as soon as it has enough accepted tiles, and is underway again if a correction, late cracks or a higher number undo that. It takes batches until a master closes it, and spare tiles don't carry over to another set.
- A closed set's waiting batches can still be edited and sorted, and its tiles still count in its painter's overall rate.
- Days are Türkiye's. A set can't be given a due date that has passed, and is overdue from the day after, unless it's finished or closed. That stops nothing.
- A set's number is shown beside its motif. A tray is marked with its painter's name, its set's number and its batch's. The painter is told so after logging, and the master after a split.
- The history has a line for each thing that a save changed, and a change of late cracks isn't a correction. It shows people by their present names, and says of each line whether it was the painter's doing or a master's. A loading, a taking out or a split is always a master's, and a split is shown on both batches. The history names no firing, and has no accidents.

### The kiln
- Batches are loaded as a new firing or into any existing one, even one that's all sorted. Several may be unsorted at once. A load is refused if it's empty, has a batch twice, or has a batch that has changed since the master chose it.
- A master may load only some of a batch's tiles, at least one. The batch keeps its number, and the rest becomes its set's next batch, in no firing, with the same painter, day and note, even if the set is closed. If the server's clock has been set back to before a batch's day, it can only be loaded whole. Taking a batch out undoes no split.
- A painter sees "In the kiln since" the day that their batch was loaded, which may be after its firing's day.
- Any firing can be marked as an accident, and the reason changed or the mark removed. A reason has up to 500 characters and isn't blank, and saving the same one again changes nothing.
- The kiln's screen groups unsorted batches by firing, oldest first, and then those not yet loaded. Its chart has the latest 12 bars: one for each firing that has sorted tiles, and one for each day on which batches were sorted in no firing. Every firing can be opened from the list of all firings.

### Invitations and screens
- Inviting an address again only sends a new link, and only with the name, as names are compared, and the role that it has. Anything else is refused, as is an address whose owner has joined or is disabled, and the message gives their name and role.
- From 360 to 1,280 pixels wide, no screen scrolls sideways, and the top bar, every column and every menu are in view. A table that has too little room takes its phone's layout, and a long name or motif wraps. Only the reader's own name in the top bar is shortened.
