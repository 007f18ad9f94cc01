# Reviews

The three bugs below have since been fixed. So have the slip in "From next week", the stuck retired
chore, and what "Withdraw" says under a lower ceiling. The owner has left the other points as they are.

## 9 January 2027, of 1e5065e

Tried, on the built server: strangers, children and other families calling a parent's routes, the
largest and smallest weeks, odd names, usernames and time zones, 150 races of a claim and two covers,
a kill and restart, the mailed reset link, and the family of 1,000 children. Tried in scenes: questions
left open over Sunday midnight or while someone else makes a change, lost and late requests, double
clicks, odd figures and a phone's width. Also some 3,000 random steps in Chromium, in a copy where
bug 1's link led elsewhere, which found nothing more.

The cases below begin on Monday 1 March 2027, in UTC. The children are Ann, Bo and Cy, and Ann has Dishes.

### Bugs
1. **"This week" in the navigation bar doesn't work, for anyone.**
   - Input: sign in, choose "Chores", and then choose "This week" in the bar.
   - Right: the first screen opens. It's where children claim, accept and challenge.
   - Seen: in the built program in Chromium, the page stays on Chores, shows no message, and throws an
     uncaught error. In a scene, `tab.click(css("nav a", text: "This week"))` fails with "The page
     panicked: this link has data that doesn't fit in its address, such as an empty part of its path".
     The bar's other links work, and the app's name above it does lead to the first screen.

2. **A withdrawal that's confirmed after Sunday midnight loses the minutes, having promised that it wouldn't.**
   - Input: on Sunday 14 March, Ann claims 40 for last week, that of 1 March. At 23:58, a parent chooses
     "Withdraw" on it, and is told "It can be handed in again." They confirm at 00:01. It's the same if
     Ann does this herself.
   - Right: the claim stays until they've been told that it's now too late to hand it in again. NOTES.md
     says that no parent's change costs a child an unclaimed week unless the parent was told first.
   - Seen: the claim is removed, with no warning. Handing it in again is refused with "You can only claim
     for this week or last week." On 22 March Ann has 0 minutes, and if they cancel instead she has 40.

### For the owner to decide
I tried each of these but the last. They may be deliberate, but could hurt someone.
- **A one-week cover can cost a child their chore for good.** Bo covers this week and claims 100, Cy
  challenges at 60, and Bo passes it on. Dishes is still Cy's after the deal, and neither Ann nor a parent
  was asked. This is an open question in NOTES.md.
- **A handover ends next week's cover without a word.** Cy is to cover next week, and Ann has claimed this
  one. A parent gives Dishes to Bo, is asked nothing, and Cy's cover is gone.
- **"From next week" slips by a week at midnight.** A parent is asked about the week of 1 March at 23:58
  on 7 March, and answers at 00:01. Bo gets Dishes from 15 March, not 8 March. The card does show that.
- **A retired chore can be stuck for up to two weeks.** With only Ann and Bo at home, Bo is to cover next
  week, Dishes is retired, and Bo is moved out. "Bring back" says to give the chore to someone else, but
  the form offers only Ann, and saving that changes nothing. It can come back on 15 March.
- **"Cancel" doesn't stop a cover that's waiting for the network.** A parent confirms while offline, and
  then cancels. The form closes, Ann still has the week, and Bo gets it when the network returns.
- **A parent can answer in a child's name** by setting that child's password. One did, and Bo was held to
  a deal at 1 minute a week.
- **A new time zone can end a week early, with no warning.** At 09:55 on 14 March, a parent chooses
  Pacific/Kiritimati. Five minutes later, Ann can no longer claim the week of 1 March.
- **A clock that's set back over Sunday midnight reopens claims.** Ann's 100 minutes, which had stood, were
  unsettled again.
- **With no mail set up,** anyone can start a family under any unused address, and the parent who started
  one can't reset a forgotten password.
- **There are no quotas,** so while sign-up is open, a stranger could fill the server's disk.

## 9 January 2027, a second review, of 3371587

This looked where the first didn't. Both of that one's bugs are still there.

Tried, on the built server: upgrading data from three earlier releases and going back to them, data
files that are cut short, missing or reached through a link, a second server on the same data, partial
mail settings, old names of time zones, another site's requests and guessed passwords. Tried against it
in Chromium: a claim, a challenge, a deal and "Accept all" on a small phone over plain HTTP, with markup
in names and notes, and Back after signing out. Tried in scenes: siblings who share a browser, sessions
that end under an open form, edits that conflict or are cancelled, lost replies to account changes, an
expired code, the ledger's search and sorting, odd addresses, other languages and time zones, and the
question before passing a chore on. `stet deploy docker` isn't in this copy of Stet, so the Dockerfile
and backups weren't tried.

The cases below begin as the first review's do, and a deal on Dishes lasts 3 weeks.

### Bugs
1. **Passing a chore on can give up this week without saying so, if the question was opened before Monday.**
   - Input: Ann claims 100 for the week of 1 March, and Bo challenges at 60. At 23:58 on Sunday 7 March,
     Ann chooses "Keep 100 min, and pass it on". She presses "Pass it on" at 00:01. It's the same if she
     leaves the tab on Sunday evening, and comes back to the question on Wednesday.
   - Right: nothing is saved until she's been told that the deal starts this week, and "You won't be able
     to claim for this week", as she is if she opens the question at 00:01. NOTES.md says that an owner who
     passes a chore on in the week after their claim "is told so before they choose".
   - Seen: the question still says "starting next week", with no dates and no warning, though the card
     behind it now says "starting this week". The deal is made for good, from 8 March. Ann's claim for
     that week is refused with "That isn't your chore in that week", so she earns nothing for any days
     that she's already done. A scene shows this, and the midnight case does in Chromium too.

### For the owner to decide
I tried each of these. They may be deliberate, but could hurt someone.
- **Letting a challenge run out can cost a whole other week.** Bo challenges Ann's claim for the week of
  1 March on the 8th, and she doesn't choose. Her card says only that 60 min will stand after 21 March. But
  she can't claim the week of 8 March while it waits, and once it has run out that's too late.
- **A lower ceiling reaches back to last week, with no question.** On 8 March, a parent lowers it from 120
  to 30, and Ann can then claim at most 30 for the week that she's already done. If she had claimed 100,
  "Withdraw" still says "It can be handed in again", and 100 is then refused.
- **A deal cancels a parent's handover without a word.** Bo challenges Ann, a parent gives Dishes to Cy
  "From next week", and Ann passes it on. Cy never gets it, even after the deal, and Ann's question doesn't
  mention that.
- **Renaming a chore rewrites its past.** Once Dishes is renamed Lawn, the ledger says that Ann earned her
  100 minutes for Lawn. A claim that's still open changes too, so her siblings judge it as the other job.
- **A parent who's moved out stays signed in as a child,** if they had signed in with that child's
  password. Changing the password ends it, which the question before the move does advise.
