# Notes

A *deal* is a chore that has been passed to its challenger, at their figure, for the agreed weeks.
A *cover* is one week of a chore that a parent has given to another child.
A *handover* is a parent's giving a chore to another child, with no end.
A chore's week is *free* if it has no claim and no deal.
A claim's *siblings* are the other children who now live at home, even those who came after it did.

## Rules that must always hold

### Families and people
- Everyone in a family sees its people, chores, claims and standings. Nobody else sees or changes
  any of it.
- Only a parent changes the family, its people or its chores, except that a deal moves a chore.
- Nobody's family or role ever changes.
- Only children have chores, and only they claim, accept and challenge.
- Only the clock changes which week it is. So a time zone is refused while it's in another week.
- Nobody is moved out while they have an unsettled claim or challenge, an unfinished deal, or a chore
  that's in use and is theirs in a free week from this one on, even if only as a cover. Last week's
  unclaimed chore doesn't keep them, and nor does a claim that they've accepted or not yet answered.
- Someone who has moved out changes nothing, and isn't given a chore.
- The parent who started the family can't be moved out, and no other parent can set their password.

### Claims
- Only the child who has a chore in a week claims for it, and only in that week or the next.
- Nobody claims for a chore while it's retired, or later for a whole week that it spent retired.
- A parent gives each chore a ceiling, and no claim is above it when it's handed in. So a new ceiling
  applies at once, to last week too, and leaves alone the claims that are already in.
- A chore is paid at most once for each week.
- Nobody accepts or challenges their own claim, and nobody answers in someone else's name.
- Each sibling answers a claim once, for good, even if they move out and come back. One who has
  accepted it can't challenge it, but any other can until it's settled.
- An unchallenged claim earns nothing until every sibling has accepted it, or its last day has passed.
  It's settled by the acceptance that leaves no sibling still to accept, and never by a move. So one
  with nobody left to answer waits for its last day.
- A claim's last day is the Sunday of the week after the one in which it was handed in. If it's neither
  settled nor challenged when that day ends, it earns exactly its figure, for good.
- Only its owner or a parent withdraws a claim, and only until it's answered or settled. Its figure
  never changes, and once it's settled, nothing about it does.

### Challenges
- A challenge names a lower figure than the claim.
- Only the first challenge to a claim stands, and a challenger can't back out.
- Only the claim's owner chooses. If they take the lower figure they earn that, and if they pass the
  chore on they earn what they claimed.
- The owner has until the end of the week after the one in which the challenge was made, whatever the
  claim's own last day was and whoever had accepted it. A challenge that outlasts that day is settled
  at the lower figure, for good, and never becomes a deal.
- While a challenge waits for their choice, its owner can't hand in another claim for that chore. It
  doesn't hold up claims that were already in, or a sibling who has the chore by then.
- A challenger is held only to the chore as it was described when they challenged. So its name and
  what counts as done can't change while it has a waiting challenge or an unfinished deal.

### Deals
- A challenger who takes over a chore has it, and earns exactly their figure, for exactly the agreed
  number of weeks. Not even a parent can change that.
- A deal begins as soon after its claim's week as it has enough free weeks in a row, and never in the
  past. It takes the week that's under way only if that belongs to the child who passes the chore on.
  They then aren't paid for it, since a later start would reward them for stalling. They're told when
  it would begin before they choose, and whether that gives up this week.

### Who has a chore
- A week that's over, claimed or part of a deal never changes hands.
- No parent's change costs a child an unclaimed week unless the parent was told first.
- A cover changes who has that chore in that one week, and in no other. Only a parent arranges one,
  within their own family, for a chore that's in use and by another child who lives at home. The week
  has to be free, and has to be this one or the next when they confirm. It stays free, so a later
  cover, handover or deal takes it like any other, but an edit that keeps the chore's owner doesn't.
- A chore can't be retired while it has an unsettled claim or an unfinished deal.
- A retired chore can be brought back just when the child under "Who does it" lives at home. They get
  each free week, from this one on, that would be left with someone who has moved out. No other week
  changes hands.

### The page
- Every link opens the screen that it names.
- Passing a chore on, withdrawing a claim and handing a chore over each do what their question said,
  or change nothing, however long it was open and even if the screen is out of date.

## Other rules that a user would notice

### Families and people
- A week runs from Monday to Sunday, in the family's time zone. If the server doesn't know the zone
  that a family starts with, it uses UTC and the settings say so. It refuses a change to such a zone.
- Usernames are shared by all the families on a server, so a parent can tell that one is taken.
- The minutes of someone who has moved out stay in the history.
- Moving a parent out changes no password. The question before it says that they may know the
  others' passwords, and that those should be changed.

### Claims
- Minutes are whole numbers from 1, so a claim of 1 minute can only be accepted.
- A claim that's open to answers shows its last day, who has accepted and who is still to answer. A
  challenged one shows its owner's last day to choose.
- The history names everyone who accepted a claim, even if it was then challenged, and says if time
  ran out on the claim or its challenge.
- An answer is refused as out of date if the claim's child, figure or note has changed since it was
  shown, or its chore's weeks in a deal, but not merely because someone else has accepted. So a claim
  that's withdrawn and handed in again just as it was can be answered from an older screen.
- A child who has two or more claims to answer is offered "Accept all". It lists each child, chore,
  week and figure, and accepts exactly those. If any has changed or can no longer be accepted, it
  accepts none, and says which one and why.
- A claim that's withdrawn and handed in again starts afresh.
- The question before a withdrawal says whether the claim can be handed in again. If it can, it gives
  the most that can then be claimed, when that's less, and says if a waiting challenge has to be
  settled first. If any of that has changed when it's confirmed, the claim is kept, with the reason.
- An unanswered claim that was saved without its week of handing in counts as handed in during the
  week after its own, and one that a single acceptance settled back then is settled. A challenge that
  was saved without its week counts as made in its claim's week.

### Challenges and deals
- A parent sets the number of weeks in a deal for each chore, from 1 to 12. The challenger is shown
  it, and it's fixed when they challenge.
- A challenger is shown what counts as done. A challenge from a screen that showed an older name or
  description is refused as out of date, but an acceptance isn't.
- An owner who never chooses can lose another week, since their time to claim for it runs on while
  the challenge waits.
- If a new week has begun by the time an owner confirms passing a chore on, it's refused with the
  reason, and they choose afresh.
- The question before a withdrawal or a deal closes by itself if its claim's card goes from the screen,
  as when the claim is settled. Nothing is saved, and the page says that it changed.
- A deal's minutes count from the Monday of each of its weeks, even if the challenger skips the chore.
- When a deal is over, the challenger keeps the chore, and claims for it like any other. That's so even
  if the child who passed it on was only covering. After two deals, it stays with whoever it was passed
  to last.
- A challenge can still be passed on after a parent has given the chore to someone else. The deal then
  replaces that handover without a word, so a child who was to get the chore next week never does.

### A parent's changes
- An edit that would change a name or description that a challenger is held to is refused whole, with
  the reason. The chore's picture, ceiling, weeks and owner can still change.
- Renaming a chore renames it in its past weeks too, both in the ledger and on claims that are still
  waiting for an answer.
- A handover begins in the first week that's free. A deal that's still to come keeps its weeks, and
  the new owner gets the chore back after it.
- If a handover would take this week from a child who hasn't claimed it, the parent is told whose week
  it is. They choose "From next week", which is the first free week after this one, or "From this
  week". If a deal has next week, the question says which week "From next week" means. The whole edit
  is refused, with the reason, if the week that the question named has ended, or the handover can't
  begin in the week that was chosen. Saving again asks afresh.
- The form for a cover says whose each week is, or why it can't be covered, and is for the dates that
  it showed. It's refused if the chosen week has gone to someone else since, and after a refusal it
  shows the weeks as they now are.
- If retiring a chore or moving a child out would stop a claim for this week or last, the parent is
  asked first, and is shown each child, chore and week on a line of its own. Cancelling changes
  nothing, and there's no such question where nothing would be lost. If another week is at stake by
  the time they answer, the change is refused, and they try again.
