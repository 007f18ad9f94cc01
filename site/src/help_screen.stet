// The rules of the game, for when there's an argument about them.
import ./layout { Shell }
import ./welcome { HowItWorks }

view HelpScreen() at "/help" in Shell {
  <title>"How it works"</title>
  <h1>"How it works"</h1>
  <div class="columns">
    <div class="card"><HowItWorks/></div>
    <div class="card stack">
      <h2>"The small print"</h2>
      <ul>
        <li>"Only a brother or sister can answer your claim."</li>
        <li>"Each of them answers once, for good. If you've accepted, you can't challenge."</li>
        <li>"A claim is settled once all of them who live at home have accepted it."</li>
        <li>"Until then, any of the rest can challenge it. Only the first challenge stands."</li>
        <li>
          "Its last day is the Sunday of the week after you hand it in. With no challenge by then, it stands."
        </li>
        <li>"Once anyone has answered your claim, it can't be withdrawn."</li>
        <li>"Several to answer? “Accept all” lists them, and accepts just those."</li>
        <li>"Minutes only count once their claim is settled."</li>
        <li>"Forgot to claim? You have until the end of the next week."</li>
        <li>"Challenged? Choose by the end of the next week, or the lower figure stands."</li>
        <li>"While a challenge is waiting for you, you can't claim for that chore again."</li>
        <li>"If a chore is passed to you, you earn your figure each week, without claiming."</li>
        <li>"Its name and what counts as done stay as they were when you challenged."</li>
        <li>"When those weeks are up, the chore is still yours, and you claim for it as usual."</li>
        <li>
          "Ill or away? A parent can have a sibling cover this week or next. They claim for it, and then it goes back."
        </li>
      </ul>
    </div>
  </div>
}
