// Plays generated games on the real server, beside a plain model of the brief. After each move, the
// two have to agree on whether it was allowed, and on everyone's minutes.
import calls { Seen }
import server/scenarios { TestClient }
import ./account { signed_in }
import ./board { Pending }
import ./challenges
import ./claims
import ./deals
import ./home { Home }
import ./main { play }
import ./standings

type Child = Int where 0 <= it <= 2
type Figure = Int where 1 <= it <= 6

// `pick` chooses one of the claims that aren't settled.
type Move =
  | hand_in(is_late: Bool, minutes: Figure)
  | accept(pick: u8)
  | challenge(pick: u8, minutes: Figure)
  | take_lower(pick: u8)
  | pass_on(pick: u8)
  | next_week

const names: List<Text> = ["Ann", "Bo", "Cy"]
const week_count = 12  // as many as the longest period of the standings

data Unsettled { week: Int, child: Int, minutes: Int, challenger: Int? = none, figure: Int = 0 }

// Each list has an item for each week, with room for deals that run past the end of the game.
data Model {
  week: Int = 0,
  owners: List<Int> = List.filled(60, 0),
  is_taken: List<Bool> = List.filled(60, false),
  payments: List<(Int, Int)?> = List.filled(60, none),  // the child and the minutes
  unsettled: List<Unsettled> = [],
}

fn Model.hand_in(edit self, child: Int, week: Int, minutes: Int) -> Bool {
  if week < 0 or @owners[week] != child or @is_taken[week] { return false }
  @is_taken[week] = true
  @unsettled.push(Unsettled { week, child, minutes })
  @unsettled.sort_by(it => it.week)
  true
}

fn Model.settle(edit self, at: Int, minutes: Int) {
  settled = @unsettled.remove(at)
  @payments[settled.week] = (settled.child, minutes)
}

fn Model.answer(edit self, child: Int, at: Int, move: Move) -> Bool {
  target = copy @unsettled[at]
  may_answer = target.child != child and target.challenger is none
  may_decide = target.child == child and target.challenger is not none
  match move {
    :accept(_) if may_answer => @settle(at, target.minutes)
    :challenge(_, figure) if may_answer and figure < target.minutes => {
      @unsettled[at] = Unsettled { ..target, challenger: child, figure }
    }
    :take_lower(_) if may_decide => @settle(at, target.figure)
    :pass_on(_) if may_decide => {
      @settle(at, target.minutes)
      @hand_over(target.challenger else panic("it was challenged"), target.figure)
    }
    else => return false
  }

  true
}

fn Model.hand_over(edit self, child: Int, figure: Int) {
  from = max(@week, (@is_taken.find_last_where(it => it) else -1) + 1)
  for week in from..@owners.size { @owners[week] = child }
  for week in from..from + 3 {
    @is_taken[week] = true
    @payments[week] = (child, figure)
  }
}

fn Model.total(self, child: Int) -> Int {
  @payments[..@week + 1].sum(paid => if paid is some((to, minutes)) and to == child {
    minutes
  } else {
    0
  })
}

// Returns whether the server allowed it.
fn send_answer(client: TestClient, pending: Pending, move: Move) -> Bool {
  seen = Seen.of(pending.terms)
  offer = pending.contest?.offer
    else deals.Offer { slot: pending.slot, minutes: 1, weeks: 3, first_week: 0 }
  reply = match move {
    :challenge(_, figure) => client.post_call(Server.challenges.make(seen, figure))
    :take_lower(_) => client.post_call(Server.challenges.take_lower(pending.slot))
    :pass_on(_) => client.post_call(Server.deals.pass_on(Seen.of(offer)))
    else => client.post_call(Server.claims.accept(seen))
  }

  expect reply.status() < 500
  reply.status() == 200
}

fn make_move(edit model: Model, h: Home, client: TestClient, child: Int, move: Move) {
  match move {
    :hand_in(is_late, minutes) => {
      week = model.week - (if is_late { 1 } else { 0 })
      reply = client.post_call(Server.claims.hand_in(h.slot(week: week), minutes))
      expect reply.status() == if model.hand_in(child, week, minutes) { 200 } else { 403 }
    }
    :accept(pick) | :challenge(pick, _) | :take_lower(pick) | :pass_on(pick) => {
      pending = client.send(Server.board.current()).pending
      expect pending.size == model.unsettled.size
      if pending.is_empty() { return }
      at = Int(pick) % pending.size
      expect send_answer(client, pending[at], move) == model.answer(child, at, move)
    }
    :next_week => {}
  }
}

fn sign_in_children() -> List<TestClient> { names.map(name => signed_in("{name}-login")) }

// Every child tries each move in turn, from `first`, so that most moves are made by someone.
test "the server agrees with a plain model of the game" (moves: [(Child, Move); 30])
    with scenarios {
  set_time_limit(5m)
  play(() => {
    h = home.set_up()
    var model = Model {}, clients = sign_in_children()
    for (first, move) in moves {
      if move is :next_week and model.week + 1 < week_count {
        home.skip_weeks(1)
        model.week += 1
        clients = sign_in_children()  // A session only lasts a month.
      }

      for turn in 0..3 {
        child = (first + turn) % 3
        make_move(edit model, h, clients[child], child, move)
      }

      for standing in clients[0].send(Server.standings.recent(:season)) {
        expect standing.minutes
          == model.total(names.find(standing.child.name) else panic("a stranger"))
      }
    }
  })
}
