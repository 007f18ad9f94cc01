// The first screen, which has this week's chores and claims.
import ../../src/account
import ./layout { Shell }

view WeekScreen() at "/" in Shell {
  live me = await Server.account.me()

  <title>"This week"</title>
  <h1>{@me.family}</h1>
}
