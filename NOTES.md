# Notes

## Open questions
- **What is a success rate?** The brief says only that kiln losses never lower it. We take it to be accepted ÷ (accepted + painting faults), so a tile that the kiln broke counts neither for nor against its painter.
- **What are "usual losses"?** We allow for both the painter's own faults and the workshop's recent kiln losses. The starting guesses below (80% and 10%) are ours, and a master should look them over.
- **Is there one master?** We allow several, and any of them may sort any apprentice's batch. Whoever runs the app is the head master.

## Rules that always hold
Who may do what:
- An apprentice sees their own sets, batches and rates, and nobody else's. All that they learn of other people's work is the kiln's usual loss.
- A master sees everyone's work. A visitor who hasn't signed in sees nothing.
- Only a master assigns, changes, closes or deletes a set, and never their own.
- Only the apprentice whose set it is logs a batch, and only while the set is open.
- Only a master enters, corrects or takes back a batch's outcomes, and never for tiles that they painted themselves.
- Only its painter or a master corrects or withdraws a batch, and only while it awaits firing.

What the numbers mean:
- A batch's accepted tiles, painting faults and kiln losses add up to the number painted.
- Kiln losses never lower a painter's success rate.
- Only accepted tiles count toward a set. Kiln losses and tiles that await firing never do.
- The number to start is the fewest that, with the tiles that await firing, would finish the set after the usual losses.

What's kept:
- A set stays with its apprentice, and one that has batches is never deleted.
- No batch is painted on a day that hasn't come yet.
- Every change to a batch is kept, with who made it and when, and nobody can alter that history.
