// Plays generated games on the real server, beside the model in game_model.tests. After each move,
// the two have to agree on whether it was allowed, on who has each chore in each week, on when each
// deal would begin, and on the standings. Mom has to be told of just the weeks that her move takes.
import calls { Edit, Seen }
import server/scenarios { Reply, TestClient }
import ./account { signed_in }
import ./board { Pending }
import ./challenges
import ./chores { Setup }
import ./claims
import ./covers
import ./deals
import ./game_model { Job, Model, Row, child_count }
import ./home { Home, first_week }
import ./leaving
import ./main { play }
import ./standings { Period }
import ./chore
import ./unclaimed { Loss, Unclaimed }

pub type Child = Int where 0 <= it < child_count
pub type Chore = Int where 0 <= it <= 1
pub type Figure = Int where 1 <= it <= 6
pub type Length = Int where 1 <= it <= 3

// Weeks from now, with one too few and one too many for a cover.
pub type Ahead = Int where -1 <= it <= 2

pub type Answer = accept | challenge(minutes: Figure) | take_lower | pass_on | withdraw

pub type ParentMove =
  | set_terms(Chore, deal_length: Length, is_capped: Bool)
  | describe(Chore, is_name: Bool)
  | give_next_week(Chore, Child)
  | retire(Chore)
  | bring_back(Chore)
  | move_out(Child)
  | move_back(Child)

// `pick` chooses one of the claims that aren't settled, counting back from the newest. A `contest`
// is a claim and then a challenge to it, so that games have plenty of deals. For the same reason,
// Mom's `give`, `cover` and `withdraw` are listed here, where they're drawn more often.
pub type Move =
  | hand_in(Chore, is_late: Bool, minutes: Figure)
  | contest(Chore, minutes: Figure)
  | answer(pick: u8, Answer)
  | accept_alone(pick: u8)
  | accept_all(is_careless: Bool)
  | pass_on(pick: u8)
  | withdraw(pick: u8)
  | give(Chore, Child)
  | cover(Chore, Child, ahead: Ahead)
  | by_parent(ParentMove)
  | next_week

pub const names: List<Text> = ["Ann", "Bo", "Cy"]

// `homes` has one for each chore. A child's client stays signed out while they've moved out.
pub data Game {
  model: Model,
  homes: List<Home>,
  ids: List<Text>,
  mom: TestClient,
  clients: List<TestClient>,
}

fn Game.new() -> Game {
  h = home.set_up()
  Game {
    model: Model { jobs: [Job.of(0), Job.of(1)] },
    homes: [h, h.with_chore("Trash", h.bo)],
    ids: [h.ann.id, h.bo.id, h.cy.id],
    mom: h.mom,
    clients: [h.ann.client, h.bo.client, h.cy.client],
  }
}

fn is_allowed(reply: Reply) -> Bool {
  expect reply.status() < 500
  reply.status() == 200
}

// ## Moves

// Every child tries it in turn, from `first`, so that most moves are made by someone. Only `first`
// tries an `accept_alone` or an `accept_all`, which often leaves a sibling still to answer.
pub fn Game.make(edit self, first: Child, move: Move) {
  children = [0, 1, 2].map(turn => (first + turn) % child_count)
  match move {
    :hand_in(job, is_late, minutes) => {
      week = @model.week - (if is_late { 1 } else { 0 })
      for child in children { @hand_in(child, job, week, minutes) }
    }
    :contest(job, minutes) => {
      @make(first, :hand_in(job, false, 6))
      pick = @model.unsettled().reversed().find((@model.week, job)) else return
      @make(first, :answer(u8(pick), :challenge(minutes)))
    }
    :answer(pick, answer) => for child in children { @answer(child, pick, answer) }
    :accept_alone(pick) => @answer(first, pick, :accept)
    :accept_all(is_careless) => @accept_all(first, is_careless)
    :pass_on(pick) => @make(first, :answer(pick, :pass_on))
    :withdraw(pick) => @answer(none, pick, :withdraw)
    :give(job, child) => {
      before = @model.unclaimed()
      asked = @mom.send(Server.chores.cost_of_handover(@homes[job].chore_id, @ids[child]))
      expect @update(job, it => it.owner_id = @ids[child], asked: asked)
        == @model.give(job, child, false)
      @compare_losses(before, if asked is some(it) { [it.loss] } else { [] })
    }
    :cover(job, child, ahead) => @cover(job, @model.week + ahead, child)
    :by_parent(parent_move) => @move_as_parent(parent_move)
    :next_week => {
      home.skip_weeks(1)
      @model.end_week()

      // A session only lasts a month.
      @mom = signed_in("mom@example.com")
      for child in children { @sign_in(child) }
    }
  }
}

fn Game.sign_in(edit self, child: Int) {
  if not @model.has_left[child] { @clients[child] = signed_in("{names[child]}-login") }
}

fn Game.hand_in(edit self, child: Int, job: Int, week: Int, minutes: Figure) {
  slot = @homes[job].slot(week: week)
  expect is_allowed(@clients[child].post_call(Server.claims.hand_in(slot, minutes)))
    == (not @model.has_left[child] and @model.hand_in(child, job, week, minutes))
}

// `child` is none for Mom.
fn Game.answer(edit self, child: Int?, pick: u8, answer: Answer) {
  waiting = @model.unsettled()
  if waiting.is_empty() { return }
  at = waiting.size - 1 - Int(pick) % waiting.size
  (week, job) = waiting[at]
  client = if child is some(it) { @clients[it] } else { @mom }
  reply = send_answer(client, @mom.send(Server.board.current()).pending[at], answer)
  expect is_allowed(reply) == match (child, answer) {
    (some(it), _) if @model.has_left[it] => false
    (_, :withdraw) => @model.withdraw(child, job, week)
    (none, _) => false
    (some(it), :accept) => @model.answer(it, job, week, none)
    (some(it), :challenge(figure)) => @model.answer(it, job, week, figure)
    (some(it), :take_lower) => @model.decide(it, job, week, false)
    (some(it), :pass_on) => @model.decide(it, job, week, true)
  }
}

// A careless child sends every claim that isn't settled, and not just those that they're offered.
fn Game.accept_all(edit self, child: Int, is_careless: Bool) {
  if @model.has_left[child] { return }
  pending = @clients[child].send(Server.board.current()).pending
  var shown = List<claims.Terms>(), listed = List<(Int, Int)>()
  for at, (week, job) in @model.unsettled() {
    expect pending[at].may_answer == @model.still_to_answer(job, week).has(child)
    if is_careless or pending[at].may_answer {
      shown.push(pending[at].terms)
      listed.push((week, job))
    }
  }

  expect is_allowed(@clients[child].post_call(Server.claims.accept_all(Seen.of(shown))))
    == @model.accept_all(child, listed)
}

fn send_answer(client: TestClient, pending: Pending, answer: Answer) -> Reply {
  seen = Seen.of(pending.terms)
  offer = pending.contest?.offer
    else deals.Offer { slot: pending.slot, minutes: 1, weeks: 3, first_week: 0, this_week: 0 }
  match answer {
    :accept => client.post_call(Server.claims.accept(seen))
    :challenge(figure) =>
      client.post_call(Server.challenges.make(seen, Seen.of(pending.description), figure))
    :take_lower => client.post_call(Server.challenges.take_lower(pending.slot))
    :pass_on => client.post_call(Server.deals.pass_on(Seen.of(offer)))
    :withdraw =>
      client.post_call(Server.claims.withdraw(seen, told: pending.if_withdrawn else :too_late))
  }
}

fn Game.cover(edit self, job: Int, week: Int, child: Int) {
  offered = @mom.send(Server.covers.choices(@homes[job].chore_id)).weeks
  it = copy @model.jobs[job]
  expect offered.map(
    choice => (choice.week - first_week(), choice.loss.name, choice.refusal is none)
  )
    == [@model.week, @model.week + 1].map(
      at => (at, names[it.owners[at]], it.cells[at] is :free and not it.is_retired)
    )

  owner = @model.jobs[job].owners[max(0, week)]
  told = Unclaimed { slot: @homes[job].slot(week: week), child: @ids[owner] }
  expect is_allowed(@mom.post_call(Server.covers.arrange(told, @ids[child])))
    == @model.cover(job, week, child)
}

fn Game.move_as_parent(edit self, move: ParentMove) {
  match move {
    :set_terms(job, deal_length, is_capped) => {
      ceiling: chore.Minutes = if is_capped { 5 } else { 120 }
      expect @update(job, it => it = Setup { ..it, deal_length, ceiling })
      @model.jobs[job] = Job { ..@model.jobs[job], deal_length, ceiling }
    }
    :describe(job, is_name) => expect @update(job, it => {
      if is_name {
        it.title = chore.Title("{it.title}!")
      } else {
        it.note = chore.Note("{it.note}!")
      }
    }) == @model.may_describe(job)
    :give_next_week(job, child) => expect @update(
      job,
      it => it.owner_id = @ids[child],
      start: :next_week,
    ) == @model.give(job, child, true)
    :retire(job) => {
      (before, id) = (@model.unclaimed(), copy @homes[job].chore_id)
      losses = @mom.send(Server.chores.cost_of_retiring(id))
      retiring = Server.chores.retire(id, told: losses.map(loss => loss.week))
      expect is_allowed(@mom.post_call(retiring)) == @model.retire(job)
      @compare_losses(before, losses)
    }
    :bring_back(job) => expect is_allowed(
      @mom.post_call(Server.chores.bring_back(@homes[job].chore_id))
    ) == @model.bring_back(job)
    :move_out(child) => {
      (before, id) = (@model.unclaimed(), copy @ids[child])
      losses = @mom.send(Server.leaving.cost(id))
      moving = Server.leaving.move_out(id, told: losses.map(loss => loss.week))
      expect is_allowed(@mom.post_call(moving)) == @model.move_out(child)
      @compare_losses(before, losses)
    }
    :move_back(child) => {
      @mom.send(Server.leaving.move_back(@ids[child]))
      @model.has_left[child] = false
      @sign_in(child)
    }
  }
}

// Returns whether the server allowed it.
fn Game.update(
  self,
  job: Int,
  change: fn(edit Setup),
  asked: chores.HandoverQuestion? = none,
  start: chores.Start = :this_week,
) -> Bool {
  listed = copy @mom.send(Server.chores.list()).chores[job]
  var setup = copy listed.setup
  change(edit setup)
  edited = Edit.of(listed.setup, setup)
  is_allowed(@mom.post_call(Server.chores.update(listed.id, asked, edited, start: start)))
}

// ## What the screens show

fn Game.number_of(self, id: Str) -> Int { @ids.find(id) else panic("a stranger") }

// `before` is what was unclaimed in the model before Mom's move.
fn Game.compare_losses(self, before: [(Int, Int, Int)], losses: [Loss]) {
  shown = losses.map(
    loss => (
      @homes.find_where(it => it.chore_id == loss.week.slot.chore_id)
        else panic("an unknown chore"),
      loss.week.slot.week - first_week(),
      names.find(loss.name) else panic("a stranger"),
    )
  )

  expect shown.sorted() == before.filter(week => not @model.unclaimed().has(week))
}

fn Game.compare_owners(self) {
  for job, listed in @mom.send(Server.chores.list()).chores {
    var owners = List.filled(game_model.week_count, @number_of(listed.owner.id))
    for it in listed.handovers { owners[it.week - first_week()..].fill(@number_of(it.to.id)) }
    expect owners[@model.week..] == @model.jobs[job].owners[@model.week..]
    expect listed.is_retired == @model.jobs[job].is_retired
  }
}

fn Game.compare_board(self) {
  pending = @mom.send(Server.board.current()).pending
  expect pending.map(it => (it.slot, it.contest.map(contest => contest.offer.first_week)))
    == @model.unsettled().map(
      ((week, job)) => (
        @homes[job].slot(week: week),
        @model.deal_start(job, week).map(from => first_week() + from),
      )
    )
}

// The page works out who is still to answer in the same way.
fn Game.compare_answers(self) {
  shown = @mom.send(Server.board.current())
  for at, (week, job) in @model.unsettled() {
    line = shown.pending[at].line
    if shown.pending[at].contest is not none { continue }
    silent = shown.children.filter(child => child != line.child and not line.accepted_by.has(child))
    expect silent.map(child => @number_of(child.id)) == @model.still_to_answer(job, week)
  }
}

fn Game.compare_standings(self) {
  for (period, length) in [(Period.week, 1), (Period.month, 4), (Period.season, 12)] {
    rows = @mom.send(Server.standings.recent(period)).map(it => Row {
      child: @number_of(it.child.id),
      minutes: it.minutes,
      unsettled: it.unsettled,
      place: it.place,
    })

    expect rows.sorted_by(row => row.child) == @model.standings(length)
  }
}

pub fn Game.compare(self) {
  @compare_owners()
  @compare_board()
  @compare_answers()
  @compare_standings()
}

// ## Games

// Chance seldom gets as far as these, so most games begin with one.
pub type Opening =
  | fresh_start
  | handover_pending
  | moved_on
  | short_gap
  | fitting_gap
  | deal_ending
  | lapsed
  | stood
  | half_accepted
  | long_ago
  | covered
  | cover_challenged

fn moves_of(opening: Opening) -> List<Move> {
  match opening {
    :fresh_start => []

    // Ann's new claim has put off a handover to Cy, and an older challenge is still waiting.
    :handover_pending => [
      :hand_in(0, false, 6),
      :next_week,
      :hand_in(0, false, 4),
      :answer(1, :challenge(2)),
      :give(0, 2),
      :withdraw(0),
    ]

    // Cy has the chore this week, and Ann's challenge from last week is still waiting.
    :moved_on => [:contest(0, 2), :give(0, 2), :next_week]

    :short_gap => gap_before_a_deal(2)
    :fitting_gap => gap_before_a_deal(1)

    // It's the last week of a deal, and each chore then goes to Ann.
    :deal_ending =>
      [Move.contest(0, 2), :pass_on(0), :give(0, 0), :give(1, 0)] + List.filled(3, Move.next_week)

    // Time has just run out on Bo's challenge, and he has no chore of his own.
    :lapsed => [:contest(0, 2), :give(1, 2), :next_week, :next_week]

    // Time has just run out on Ann's claim, which is all that she had left.
    :stood => [:hand_in(0, false, 6), :give(0, 2), :next_week, :next_week]

    // Ann has accepted Bo's claim, and Cy, who has no chore, is still to answer.
    :half_accepted => [:hand_in(1, false, 6), :accept_alone(0)]

    // The first minutes are about to drop out of the longest period.
    :long_ago => [Move.contest(0, 2), :pass_on(0), :contest(1, 3)] + List.filled(11, Move.next_week)

    // Bo and Cy each cover a week of Ann's, and Bo's claim for his has been challenged.
    :covered => [:cover(0, 1, 0), :cover(0, 2, 1), :contest(0, 2)]

    // Ann has the chore back, and a deal would give it to her, since she challenged Cy's cover.
    :cover_challenged => [:cover(0, 2, 0), :contest(0, 2), :next_week]
  }
}

// A withdrawal frees the week before a deal, while a challenge for `length` weeks is still waiting.
fn gap_before_a_deal(length: Length) -> List<Move> {
  [
    :next_week,
    :hand_in(0, true, 6),
    :hand_in(0, false, 6),
    :next_week,
    :hand_in(0, false, 4),
    :by_parent(:set_terms(0, length, false)),
    :answer(2, :challenge(2)),
    :by_parent(:set_terms(0, 3, false)),
    :answer(1, :challenge(3)),
    :pass_on(1),
    :withdraw(0),
  ]
}

pub fn Game.after(opening: Opening) -> Game {
  var game = Game.new()

  // Cy goes first for a challenge at 3, so that an opening's two challengers differ.
  for move in moves_of(opening) {
    game.make(if move is :answer(_, :challenge(3)) { 2 } else { 0 }, move)
  }

  game
}

fn play_game(opening: Opening, moves: [(Child, Move)]) {
  play(() => {
    var game = Game.after(opening)
    for (first, move) in moves {
      game.make(first, move)
      game.compare()
    }
  })
}

test "the server agrees with a plain model of the game" (
  opening: Opening,
  moves: [(Child, Move); 30],
) with scenarios {
  set_time_limit(5m)
  play_game(opening, moves)
}

test "the server and the model agree on each move that changes hands, after each opening"
    with scenarios {
  set_time_limit(5m)
  opening = Opening.all[each(0..Opening.all.size)]
  move = each(
    Move.pass_on(0),
    :give(0, Child(each(0..child_count))),
    :cover(0, 2, Ahead(each(0, 1))),
    :by_parent(:move_out(Child(each(0..child_count)))),
    :by_parent(:retire(0)),
    :by_parent(:describe(0, true)),
    :by_parent(:give_next_week(0, 1)),
  )

  play_game(opening, [(0, move), (0, :next_week)])
}

// Each week is Ann's, Bo's or Cy's, and this one may have been claimed and settled.
test "the server and the model agree on bringing a chore back, whoever has moved out" (
  covers: [Child; 2],
  is_claimed: Bool,
  leavers: [Child; 2],
  is_a_week_later: Bool,
) with scenarios {
  set_time_limit(5m)
  var moves: List<Move> = [:cover(0, covers[0], 0), :cover(0, covers[1], 1)]
  if is_claimed { moves += [:hand_in(0, false, 4), :answer(0, :accept)] }
  moves += [:by_parent(:retire(0)), :by_parent(:retire(1))]
  moves += leavers.map(child => Move.by_parent(:move_out(child)))
  if is_a_week_later { moves.push(:next_week) }
  moves += [:by_parent(:bring_back(0)), :by_parent(:move_back(leavers[0])), :hand_in(0, true, 4)]
  play_game(:fresh_start, moves.map(move => (Child(0), move)))
}

type Pause = retire | bring_back | next_week

test "the server and the model agree on claims, as a chore is retired and brought back" (
  pauses: [Pause; 10],
) with scenarios {
  set_time_limit(5m)
  play(() => {
    var game = Game.new()
    for pause in pauses {
      game.make(0, match pause {
        :retire => :by_parent(:retire(0))
        :bring_back => :by_parent(:bring_back(0))
        :next_week => :next_week
      })

      for is_late in [false, true] {
        game.make(0, :hand_in(0, is_late, 4))
        game.make(0, :withdraw(0))
      }
    }
  })
}
