// The family that most scenes begin with.
import calls { Edit }
import server/scenarios { TestClient }
import ./account { founder }
import ./chore { Title }
import ./chores { Setup }
import ./people { Member, added }

// Mom has three children, and Ann does the dishes. Their ceiling is 120 minutes, and a deal on them
// lasts 3 weeks.
pub data Home { mom: TestClient, ann: Member, bo: Member, cy: Member, dishes: Text }

pub fn set_up() -> Home {
  mom = founder("Mom")
  (ann, bo, cy) = (added(mom, "Ann"), added(mom, "Bo"), added(mom, "Cy"))
  Home { dishes: add_chore(mom, "Dishes", ann), mom, ann, bo, cy }
}

pub fn add_chore(parent: TestClient, title: Title, owner: Member) -> Text {
  parent.send(Server.chores.add(Setup { title, deal_length: 3, owner_id: owner.id }))
}

// Has Mom edit the dishes.
pub fn Home.change_dishes(self, change: fn(edit Setup)) {
  listed = @mom.send(Server.chores.list()).chores.first_where(it => it.id == @dishes)
    else panic("not listed")
  var setup = copy listed.setup
  change(edit setup)
  _ = @mom.send(Server.chores.update(@dishes, Edit.of(listed.setup, setup)))
}
