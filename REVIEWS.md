# Reviews

## 9 January 2027, of 1e5065e

Tried, on the built server: strangers, children and other families calling a parent's routes, the
largest and smallest weeks, odd names, usernames and time zones, 150 races of a claim and two covers,
a kill and restart, the mailed reset link, and the family of 1,000 children. Tried in scenes: questions
left open over Sunday midnight or while someone else makes a change, lost and late requests, double
clicks, odd figures and a phone's width. Also some 3,000 random steps in Chromium, in a copy where
bug 1's link led elsewhere, which found nothing more.

The cases below begin on Monday 1 March 2027, in UTC. The children are Ann, Bo and Cy, and Ann has Dishes.

### Bugs
1. **"This week" in the navigation bar doesn't work, for anyone.**
   - Input: sign in, choose "Chores", and then choose "This week" in the bar.
   - Right: the first screen opens. It's where children claim, accept and challenge.
   - Seen: in the built program in Chromium, the page stays on Chores, shows no message, and throws an
     uncaught error. In a scene, `tab.click(css("nav a", text: "This week"))` fails with "The page
     panicked: this link has data that doesn't fit in its address, such as an empty part of its path".
     The bar's other links work, and the app's name above it does lead to the first screen.

2. **A withdrawal that's confirmed after Sunday midnight loses the minutes, having promised that it wouldn't.**
   - Input: on Sunday 14 March, Ann claims 40 for last week, that of 1 March. At 23:58, a parent chooses
     "Withdraw" on it, and is told "It can be handed in again." They confirm at 00:01. It's the same if
     Ann does this herself.
   - Right: the claim stays until they've been told that it's now too late to hand it in again. NOTES.md
     says that no parent's change costs a child an unclaimed week unless the parent was told first.
   - Seen: the claim is removed, with no warning. Handing it in again is refused with "You can only claim
     for this week or last week." On 22 March Ann has 0 minutes, and if they cancel instead she has 40.

### For the owner to decide
I tried each of these but the last. They may be deliberate, but could hurt someone.
- **A one-week cover can cost a child their chore for good.** Bo covers this week and claims 100, Cy
  challenges at 60, and Bo passes it on. Dishes is still Cy's after the deal, and neither Ann nor a parent
  was asked. This is an open question in NOTES.md.
- **A handover ends next week's cover without a word.** Cy is to cover next week, and Ann has claimed this
  one. A parent gives Dishes to Bo, is asked nothing, and Cy's cover is gone.
- **"From next week" slips by a week at midnight.** A parent is asked about the week of 1 March at 23:58
  on 7 March, and answers at 00:01. Bo gets Dishes from 15 March, not 8 March. The card does show that.
- **A retired chore can be stuck for up to two weeks.** With only Ann and Bo at home, Bo is to cover next
  week, Dishes is retired, and Bo is moved out. "Bring back" says to give the chore to someone else, but
  the form offers only Ann, and saving that changes nothing. It can come back on 15 March.
- **"Cancel" doesn't stop a cover that's waiting for the network.** A parent confirms while offline, and
  then cancels. The form closes, Ann still has the week, and Bo gets it when the network returns.
- **A parent can answer in a child's name** by setting that child's password. One did, and Bo was held to
  a deal at 1 minute a week.
- **A new time zone can end a week early, with no warning.** At 09:55 on 14 March, a parent chooses
  Pacific/Kiritimati. Five minutes later, Ann can no longer claim the week of 1 March.
- **A clock that's set back over Sunday midnight reopens claims.** Ann's 100 minutes, which had stood, were
  unsettled again.
- **With no mail set up,** anyone can start a family under any unused address, and the parent who started
  one can't reset a forgotten password.
- **There are no quotas,** so while sign-up is open, a stranger could fill the server's disk.
