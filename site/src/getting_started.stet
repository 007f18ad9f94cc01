// What the first screen shows until the family has chores.
import ./welcome { HowItWorks }

pub view GettingStarted(is_parent: Bool, child_count: Int) {
  <section class="card stack">
    <h2>"Here's how it works"</h2>
    <HowItWorks/>
    if not is_parent {
      <p class="muted">"You can start once a parent has set up the chores."</p>
    } else if child_count < 2 {
      <p>
        <a class="button primary" href="/family">
          if child_count == 0 { "Add your children" } else { "Add another child" }
        </a>
      </p>
    } else {
      <p><a class="button primary" href="/chores">"Set up the chores"</a></p>
    }
  </section>
}
