# Notes

## Open questions
There are none.

## Rules that must always hold
A *deal* is a chore that has been passed to its challenger, at their figure, for the agreed weeks.
A *cover* is one week of a chore that a parent has given to another child.
A chore's week is *free* if it has no claim and no deal.
A claim's *siblings* are the other children who now live at home, even those who came after it did.

Who may see and do what:
- Everyone in a family sees its people, chores, claims and standings. Nobody else sees or changes
  any of it.
- Only a parent changes the family, its people or its chores, except that a deal moves a chore.
- Nobody's family or role ever changes.
- Only children have chores, and only they claim, accept and challenge.
- A week that's over, claimed or part of a deal never changes hands.
- A cover changes who has that chore in that one week, and in no other.
- Only a parent arranges a cover, and only within their own family.
- No parent's change costs a child an unclaimed week unless the parent was told first.
- Only the clock changes which week it is. So a time zone is refused while it's in another week.
- Someone who has moved out changes nothing, and isn't given a chore.
- The parent who started the family can't be moved out, and no other parent can set their password.

Claims and challenges:
- Only the child who has a chore in a week claims for it, and only in that week or the next.
- Nobody claims for a chore while it's retired, or later for a whole week that it spent retired.
- No claim is above its chore's ceiling when it's handed in.
- A chore is paid at most once for each week.
- Nobody accepts or challenges their own claim, and nobody answers in someone else's name.
- Each sibling answers a claim once, for good. One who has accepted it can't challenge it.
- An unchallenged claim earns nothing until every sibling has accepted it, or its last day has passed.
  It's settled by the acceptance that leaves no sibling still to accept, and never by a move.
- A claim's last day is the Sunday of the week after the one in which it was handed in. If it's neither
  settled nor challenged when that day ends, it earns exactly its figure, for good.
- A challenged claim follows only the challenge's last day, whoever accepted it before.
- A challenge names a lower figure than the claim.
- Only the first challenge to a claim stands, and a challenger can't back out.
- Only the claim's owner chooses between taking the lower figure and passing the chore on.
- The owner has until the end of the week after the one in which the challenge was made. A challenge
  that outlasts that day is settled at the lower figure, for good, and never becomes a deal.
- While a challenge waits for their choice, its owner can't hand in another claim for that chore.
- An owner who takes the lower figure earns that. One who passes the chore on earns what they claimed.
- Once a claim has been answered, its figure can't change and it can't be removed. Once it's
  settled, nothing about it changes.
- A challenger who takes over a chore earns exactly their figure, for exactly the agreed number of
  weeks. Not even a parent can change that. The chore is theirs in each of those weeks.
- A challenger is held only to the chore as it was described when they challenged. So its name and
  what counts as done can't change while it has a waiting challenge or an unfinished deal.
- A deal begins the week after its claim. If that week is over, already claimed or part of another
  deal, it begins in the first week that's free. A deal's weeks are all in a row, so it skips a free
  stretch that's too short.
- Once a week has begun, only the child who has it can give it up to a deal. If the chore is with a
  sibling by the time it's passed on, the deal begins next week at the soonest.
- A chore can't be retired while it has an unsettled claim or an unfinished deal.
- A retired chore can always be brought back for a child who lives at home, and is never left with
  one who doesn't.
- Someone can't be moved out of the family while they have a chore, an unsettled claim or
  challenge, or an unfinished deal.

The page:
- Every link opens the screen that it names.
- Passing a chore on, withdrawing a claim and handing a chore over each do what their question said,
  or change nothing, however long it was open and even if the screen is out of date.

## Other rules that a user would notice
- A week runs from Monday to Sunday, in the family's time zone. If the server doesn't know the zone
  that a family starts with, it uses UTC and the settings say so. It refuses a change to such a zone.
- Minutes are whole numbers from 1, so a claim of 1 minute can only be accepted.
- Until a claim is settled, any sibling who hasn't accepted it can challenge it. An answer isn't out
  of date merely because someone else has accepted.
- A claim that's open to answers shows its last day, who has accepted and who is still to answer. One
  with nobody left to answer waits for its last day.
- A sibling's acceptance or silence doesn't keep them from being moved out. An acceptance still counts
  after they've gone, and when they come back.
- The history names everyone who accepted a claim, even if it was then challenged, and says if it
  stood because time ran out.
- Until anyone has answered it or it's settled, a claim can be withdrawn by its owner or a parent. One
  that's handed in again starts afresh.
- The question before a withdrawal says whether the claim can be handed in again. If it can, it gives
  the ceiling when the claim is above that, and says if a waiting challenge has to be settled first.
  If any of that has changed when it's confirmed, the claim is kept, with the reason.
- The question before a withdrawal or a deal closes by itself, and changes nothing, if its claim's card
  goes from the screen, as when the claim is settled.
- An unanswered claim that was saved without its week of handing in counts as handed in during the
  week after its own. One that a single acceptance settled back then stays settled.
- A child who has two or more claims to answer is offered "Accept all". It lists each child, chore,
  week and figure, and accepts exactly those. If any has changed or can no longer be accepted, it
  accepts none, and says which one and why.
- A claim has changed, for an acceptance, if its child, figure or note has, or its chore's weeks in a
  deal. So one that's withdrawn and handed in again just as it was can be accepted from an older screen.
- A challenged claim shows its owner's last day to choose, and the history says if time ran out. A
  challenge that was saved without its week counts as made in its claim's week.
- A waiting challenge doesn't hold up claims that were already handed in, or a sibling who has the
  chore by then.
- The owner is told when a deal would begin before they choose, and if that gives up this week. If a
  new week has begun by the time they confirm, it's refused with the reason, and they choose afresh.
- A challenge can still be passed on after a parent has given the chore to someone else, and the
  challenger then gets it from them when the week ends.
- A challenger is shown what counts as done. A challenge from a screen that showed an older name or
  description is refused as out of date, but an acceptance isn't.
- An edit that would change a name or description that's being held is refused whole, with the
  reason. The chore's picture, ceiling, weeks and owner can still change.
- A deal lasts from 1 to 12 weeks.
- A deal's minutes count from the Monday of each of its weeks.
- When a parent gives a chore to another child, they get it from the first week that's free. A deal
  that's still to come keeps its weeks, and they get the chore back after it.
- If that would take this week from a child who hasn't claimed it, the parent is told whose week it
  is. They choose "From next week", which is the first free week after this one, or "From this week".
  If a deal has next week, the question says which week "From next week" means.
- The whole edit is refused, with the reason, if the week that the question named has ended, or the
  handover can't begin in the week that was chosen. Saving again asks afresh.
- A parent can have another child who lives at home cover this week or next, for a chore that's in use.
  They're first told whose week it is. The chore then goes back to whoever would have had it.
- A week that has a claim or a deal can't be covered, and the form says why.
- A cover is for the dates and the child that the form showed. If the week has gone to someone else
  since, it's refused. After a refusal, the form shows the weeks as they now are.
- A parent changes or undoes a cover by covering that week again. An edit that keeps the chore's owner
  leaves it alone.
- A covered week is still free, so a later handover or deal takes it like any other. The child who
  covers it has a chore, which counts when they're moved out, unless it's retired.
- If retiring a chore or moving a child out would stop a claim for this week or last, the parent is
  asked first, and is shown each child, chore and week on a line of its own.
- Cancelling changes nothing, and there's no such question where nothing would be lost. If another
  week is at stake by the time they answer, the change is refused, and they try again.
- The minutes of someone who has moved out stay in the history.
- A chore that's being handed over is still its owner's until this week's claim is settled or the
  week ends. An unclaimed chore from last week doesn't keep anyone from being moved out.
- A chore comes back just when the child under "Who does it" lives at home. They get each free week,
  from this one on, that would be left with someone who has moved out. No other week changes hands.
- Children who have the same total share a place in the standings.
- Usernames are shared by all the families on a server, so a parent can tell that one is taken.
- Moving a parent out changes no password. The question before it says that they may know the
  others' passwords, and that those should be changed.
- With SIGN_UP=closed, nobody can start a family, even with a code that was mailed earlier, and the
  page says so in place of offering it. Existing families work as before, adding people included.

The owner has settled these, on which the brief is silent:
- A parent sets the number of weeks in a deal for each chore. The challenger is shown it, and it's
  fixed when they challenge.
- When those weeks are over, the challenger keeps the chore, and claims for it like any other. After
  two deals, it stays with whoever it was passed to last.
- A parent gives each chore a ceiling, which is what stops a claim of 5,000 minutes.
- A parent can't answer in a child's place.
- An owner who passes a chore on in the week after their claim isn't paid for that week, and is told
  so before they choose. A later deal would reward an owner for stalling.
- A parent isn't warned that a new time zone can end the week sooner, by up to about a day.
- A challenger earns their figure even in a week when they skip the chore. The app never checks that
  a chore was done, and leaves that to the parents.
- A cover is refused once its week has ended, even if the form was opened before that.
- A child who's only covering can pass the chore on. The challenger then keeps it, and it doesn't go
  back to its usual owner.
- A new ceiling applies at once, to last week too.
