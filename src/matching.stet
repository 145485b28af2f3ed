// Decides who gets which place when several programs have a round together. It reads and saves
// nothing.
import ./allocation { Board }

part matching_rules

// An application, with its position in its owner's list if they've listed it.
pub data Bid { applicant_id: Int, application_id: Int, program_id: Int, choice: Int? }

// Each holder's place, by their id. It may be in a program that isn't in the round.
pub type Places = Map<Int, Bid>

// One program's board as the round finds it, with a bid for each of its candidates.
pub data Pool { board: Board, bids: List<Bid> }

// `extensions.waited_for` has the same rule in SQL, and the two have to change together.
fn Bid.is_listed_above(self, other: Bid) -> Bool {
  own = @choice else return false
  own < (other.choice else return true)
}

// The order in which someone tries for places. Ids are given out in order of applying.
fn Bid.comes_before(self, other: Bid) -> Bool {
  if @choice == other.choice {
    @application_id < other.application_id
  } else {
    @is_listed_above(other)
  }
}

// They have another place, and prefer it. One that they hold leads those that they haven't listed.
fn Bid.sits_out(self, places: Places) -> Bool {
  place = places.get(@applicant_id) else return false
  place != self and not @is_listed_above(place)
}

pub data Matching { boards: List<Board>, places: Places }

// Each program's rules are proved of its board. Those that span programs hold because they're
// checked here, and a round that broke one would panic.
pub fn match_up(pools: [Pool], held: Places) -> Matching {
  claim follow(result.boards, pools)
  claim every board in result.boards { board.is_settled() }
  claim every at, pool in pools {
    every who, bid in pool.bids { stands_by(bid, result.boards[at], who, result.places) }
  }

  claim only_moves_up(held, result.places) and are_real(pools, held, result.places)

  Matching { boards, places } = search(pools, held)
  for id, was in held {
    now = places.get(id) else panic("a holder still has a place")
    if now != was and not now.is_listed_above(was) { panic("a holder only switches by choice") }
  }

  Matching {
    boards: List.filled_by(boards.size, at => finish(boards[at], pools[at].bids, places)),
    places,
  }
}

// Whoever has just won an unlisted place stops waiting for the earlier ones.
fn finish(take board: Board, bids: [Bid], places: Places) -> Board {
  claim result.follows(old board) and result.is_settled()
  claim every who, bid in bids { stands_by(bid, result, who, places) }

  var done = board
  for who, bid in bids {
    if bid.sits_out(places) { done.sit_out(who) }
  }

  _ = done.settle()
  for who, bid in bids {
    if (done.seats[who] is not none) != (places.get(bid.applicant_id) == bid) {
      panic("everyone has a seat just where their place is")
    }

    if done.candidates[who].is_placed_elsewhere != bid.sits_out(places) {
      panic("nobody sits out without a place that they prefer")
    }
  }

  done
}

// Some rounds have no exact result, and the search would go round in a circle (NOTES.md).
const max_attempts = 10

// While the programs take turns, one may pass a place on, or call one back, for someone who then
// leaves. So each is run again without those who left, and the result is exact if they all seat the
// same people as before. Any that doesn't begins the next attempt without them.
//
// Such an attempt is only fair if they do win those places again, or it would have left out someone
// who should have competed. The first always is. If none is exact, the last fair one stands.
fn search(pools: [Pool], held: Places) -> Matching {
  claim follow(result.boards, pools) and are_real(pools, held, result.places)

  // For each program, those whom an attempt leaves out from its start. At first, that's whoever
  // already holds a place that they prefer.
  var left_out = pools.map(pool => pool.bids.map(bid => bid.sits_out(held)))
  var last_fair: Matching? = none
  for _ in 0..max_attempts {
    invariant if last_fair is some(one) {
      follow(one.boards, pools) and are_real(pools, held, one.places)
    }

    var found = play(pools, held, left_out), is_exact = true, is_fair = true
    for at, pool in pools {
      rerun = pool.run_again(held, found.places)
      if is_seated(rerun) == is_seated(found.boards[at]) {
        found.boards[at] = rerun
        continue
      }

      // Those who sit it out, going by the places that this attempt ended with.
      sitting_out = rerun.candidates.map(one => one.is_placed_elsewhere)
      if any who, was_left_out in left_out[at] { was_left_out and not sitting_out[who] } {
        is_fair = false
      }

      left_out[at] = sitting_out
      is_exact = false
    }

    if is_fair { last_fair = found }
    if is_exact { break }
  }

  last_fair else panic("the first attempt is fair")
}

fn is_seated(board: Board) -> List<Bool> { board.seats.map(seat => seat is not none) }

// The program's round by itself, without those who prefer the places that they've won. `held` has
// everyone's place before the round, and `places` after this attempt.
//
// Some are in doubt: they have just won an unlisted place that they applied for after this one.
// Everyone gets the earliest unlisted place that they can win, so one of those is only left out if
// they wouldn't win here, and nobody below them would.
fn Pool.run_again(self, held: Places, places: Places) -> Board {
  claim result.follows(@board)

  // Those who began with a place that they prefer, or have won one that comes before this.
  surely_out = @bids.map(bid => {
    bid.sits_out(held) or (places.get(bid.applicant_id) is some(place) and place.comes_before(bid))
  })

  // Everyone else competes on this board, including all who are in doubt.
  fullest = @run_without(surely_out)

  // Those who are surely out, and those in doubt who won nothing there.
  var left_out = List.filled_by(surely_out.size, who => {
    surely_out[who] or (@bids[who].sits_out(places) and fullest.seats[who] is none)
  })

  // If leaving one of those out seats someone below them, they compete after all.
  while left_out != surely_out {
    board = @run_without(left_out)
    passed_over = board.passed_over()
    still_out = List.filled_by(
      surely_out.size,
      who => surely_out[who] or (left_out[who] and not passed_over[who]),
    )
    if still_out == left_out { return board }
    left_out = still_out
  }

  fullest
}

fn Pool.run_without(self, left_out: [Bool]) -> Board {
  claim result.follows(@board)

  var board = @board_without(left_out)
  _ = board.settle()
  board
}

fn Pool.board_without(self, left_out: [Bool]) -> Board {
  claim result.follows(@board)

  var board = copy @board
  for who, is_left_out in left_out {
    if is_left_out { board.sit_out(who) }
  }

  board
}

// The programs give out their places in turn. Whoever gets one leaves those that come after it for
// them, and a program that's left with a vacancy has another turn.
fn play(pools: [Pool], held: Places, left_out: [List<Bool>]) -> Matching {
  claim follow(result.boards, pools) and are_real(pools, held, result.places)

  var boards = List.filled_by(pools.size, at => pools[at].board_without(left_out[at]))
  var places = copy held, turns = Deque<Size>()
  var entered = Map<Int, List<(Size, Size)>>()
  for at, pool in pools {
    turns.push_back(at)
    for who, bid in pool.bids { entered.get_or_insert(bid.applicant_id, []).push((at, who)) }
  }

  while turns.pop_front() is some(at) {
    invariant follow(boards, pools) and are_real(pools, held, places)

    for winner in boards[at].settle() {
      won = pools[at].bids[winner]
      places[won.applicant_id] = won
      for (other, who) in entered.get(won.applicant_id) else panic("every bid was entered") {
        if not won.comes_before(pools[other].bids[who]) { continue }
        if boards[other].seats[who] is not none { turns.push_back(other) }
        boards[other].sit_out(who)
      }
    }
  }

  Matching { boards, places }
}
