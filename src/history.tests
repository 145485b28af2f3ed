// Runs generated histories of two programs against the server, beside a model of each application.
// It checks the rules in NOTES.md on what the server shows after each step. The checks go by the
// spec's words, and call none of the server's code.
import json { Json }
import keys
import server/scenarios { Reply, TestClient, wait }
import server/test_db
import ./scenes { Entrant, add_applicant, add_reviewer, admin, close, enter, new_program }

with scenarios
with Keys, keys.KeyChecks = scenes.test_keys()

// ## What's generated

// With five people, three scores and a few places, there are ties, shortages and surpluses.
type Who = Int where 0 <= it < 5
type Which = Int where 0 <= it < 2
type Few = Int where 0 <= it < 3
type Claimed = verified | rejected | unclaimed

// The programs that they list. Everyone applies to the first, and then to the second.
type Listed = neither | first | second | in_order | reversed
data Person { score: Few, school: Claimed, income: Claimed, listed: Listed = :neither }

type Criterion = public_school | low_income
type Needs = school | income | both
type Destination = Int where 0 <= it < 4
data Reserve { places: Few, needs: Needs, passes_to: List<Destination> }
data Plan { open_places: Few, reserved: [Reserve; 3] }

type Action = accept | decline | withdraw | cancel

// How far from now an extension goes. None of these can tie with a round's deadline, even with the
// half minutes that steps spend waiting after a lapse, which the model's clock leaves out.
table Reach | time: Duration {
  past      | 0s - 1m
  short     | 52m
  long      | 101m
}

// A pause is too short for an offer to lapse, but two are long enough.
type Step =
  | round(Which)
  | joint_round(Which)  // With this one named first.
  | act(Which, Who, Action)
  | overturn(Which, Who, Criterion)
  | extend(Which, Who, Reach)
  | insist(Which, Who)  // An extension, for which they'll give up their other place.
  | list(Who, Listed)
  | pause
  | lapse

type Steps = List<Step> where it.size <= 12

// ## The model

data Category is Json { code: Text, places: Int, requires: List<Text>, passes_to: List<Text> }

fn Plan.categories(self) -> List<Category> {
  codes: List<Text> = ["open", "c", "a", "b"]  // Not in the order of their names.
  var categories: List<Category> = [
    Category { code: "open", places: @open_places, requires: [], passes_to: [] },
  ]
  for reserve in @reserved {
    code = codes[categories.size]
    var passes_to = List<Text>()
    for at in reserve.passes_to {
      if codes[at] != code { passes_to.push_unique(codes[at]) }
    }

    requires: List<Text> = match reserve.needs {
      :school => ["public_school"]
      :income => ["low_income"]
      :both => ["public_school", "low_income"]
    }

    categories.push(Category { code, places: reserve.places, requires, passes_to })
  }

  categories
}

// The same as `scenes.default_setup`.
const default_categories: List<Category> = [
  Category { code: "open", places: 1, requires: [], passes_to: [] },
  Category { code: "school", places: 1, requires: ["public_school"], passes_to: ["open"] },
  Category {
    code: "income",
    places: 1,
    requires: ["public_school", "low_income"],
    passes_to: ["school", "open"],
  },
]

// An application, as the rules say it should be.
data Known {
  entrant: Entrant,
  score: Int,
  claims: Map<Text, Int> = Map(),  // The id of each criterion's claim.
  verified: List<Text> = [],
  status: Text = "waiting",
  category: Text? = none,
  origin: Text? = none,
  deadline: Duration = 0s,  // From the start of the history.
  choice: Int? = none,
  offer: Offer? = none,
}

// The place that a round last left them with.
data Offer { round: Int, category: Text, origin: Text }

fn Known.is_listed_above(self, other: Known) -> Bool { (@choice else 3) < (other.choice else 3) }

fn Known.qualifies(self, category: Category) -> Bool {
  category.requires.all(criterion => @verified.has(criterion))
}

fn Known.takes_part(self) -> Bool { @status is "waiting" | "offered" | "enrolled" }

fn Known.lose_place(edit self, status: Str) {
  @status = status
  @category = none
  @origin = none
}

data Program {
  id: Int,
  categories: List<Category>,
  known: List<Known> = [],  // Listed by person.
  rounds: Int = 0,
  told: Map<Text, Text> = Map(),  // The first reply from each path about a round.
}

// Having no place comes after every category.
fn Program.position(self, code: Text?) -> Int {
  @categories.find_where(category => code == category.code) else @categories.size
}

// ## What the server shows

type Points = Decimal(2)

data Page<T> { items: List<T> }
Page<T: Json> is Json

data Shown is Json { status: Text, category: Text? = none, choice: Int? = none }

data Line is Json {
  rank: Int,
  application_id: Int,
  outcome: Text,
  category: Text? = none,
  origin: Text? = none,
}

data WaitingLine is Json { position: Int, rank: Int, application_id: Int }
data Transfer is Json { origin: Text, category: Text, places: Int }
data Summary is Json { categories: List<Tally>, transfers: List<Transfer> }

data Tally is Json {
  code: Text,
  places: Int,
  received: Int,
  passed_on: Int,
  filled: Int,
  unfilled: Int,
  waiting: Int,
  cutoff_rank: Int? = none,
  cutoff_score: Points? = none,
}

data Explanation is Json {
  rank: Int,
  outcome: Text,
  category: Text?,
  origin: Text?,
  placed_in: Int?,
  categories: List<Standing>,
}

data Standing is Json { is_qualified: Bool, cutoff_rank: Int?, waiting_position: Int? }

// Keeps the reply, to compare with the one at the end of the history.
fn Program.read<T: Json + Owned>(edit self, path: Str) -> T {
  body = admin().get(path).body
  @told[path] = body
  json.decode<T>(body)
}

// ## Steps

fn set_up(
  categories: [Category],
  people: [Person],
  clients: [TestClient],
  rui: TestClient,
) -> Program {
  setup = json.object()
    .put("name", "Law")
    .put("open_places", categories[0].places)
    .put("reserved", copy categories[1..])
  var program = Program { id: new_program(setup.finish()), categories: copy categories }
  for who, person in people {
    var known = Known { entrant: enter(clients[who], program.id), score: person.score }
    _ = scenes.set_score(program.id, known.entrant.id, "{person.score}")
    for (criterion, claimed) in [("public_school", person.school), ("low_income", person.income)] {
      is_wanted = categories.any(category => category.requires.has(criterion))
      if claimed is :unclaimed or not is_wanted { continue }
      is_met = claimed is :verified
      id = known.entrant.submit(criterion).int_at("id")
      _ = rui.post("/claims/{id}/reviews", if is_met { scenes.verify } else { scenes.reject })
      known.claims[criterion] = id
      if is_met { known.verified.push(criterion) }
    }

    program.known.push(known)
  }

  close(program.id)
  program
}

fn Known.act(edit self, action: Action) {
  is_allowed = match action {
    :accept | :decline => @status == "offered"
    :withdraw => @takes_part()
    :cancel => @takes_part() or @status == "withdrawn"
  }

  client = if action is :cancel { admin() } else { @entrant.client }
  reply = client.post("/applications/{@entrant.id}/{action.name}", "")
  expect reply.status() == if is_allowed { 200 } else { 409 }
  if not is_allowed { return }
  match action {
    :accept => @status = "enrolled"
    :decline => @lose_place("declined")
    :withdraw => @lose_place("withdrawn")
    :cancel => @lose_place("canceled")
  }
}

fn Program.overturn(edit self, who: Who, criterion: Str, rui: TestClient) {
  needed = @categories.get(@position(@known[who].category)).map(own => copy own.requires) else []
  edit known = @known[who]
  id = known.claims.get(criterion) else return
  was_verified = known.verified.has(criterion)
  body = if was_verified { scenes.reject_after_all } else { scenes.verify_after_all }
  expect rui.post("/claims/{id}/reviews", body).status() == 201
  if not was_verified { return known.verified.push(criterion) }
  known.verified.retain(other => other != criterion)
  if needed.has(criterion) { known.lose_place("waiting") }
}

fn list(edit programs: List<Program>, who: Who, listed: Listed) {
  order: List<Which> = match listed {
    :neither => []
    :first => [0]
    :second => [1]
    :in_order => [0, 1]
    :reversed => [1, 0]
  }

  ids = order.map(at => programs[at].known[who].entrant.id)
  expect scenes.choose(programs[0].known[who].entrant.client, ids).status() == 200
  for at, edit program in programs {
    program.known[who].choice = order.find_where(one => one == at).map(index => index + 1)
  }
}

// ## An extension

fn Program.extend(edit self, who: Who, other: Program, start: Moment, now: Duration, to: Duration) {
  (known, others_before) = (@known[who], everyone_but(@known[who].entrant.id))
  reply = scenes.extend(known.entrant.id, start + to)
  expect everyone_but(known.entrant.id) == others_before
  if @refusal(who, other, now, to) is some(refused) {
    expect "{reply.status()} {reply.text_at("code")}" == refused
    return
  }

  expect reply.status() == 200 and reply.json_at("respond_by") == json.encode(start + to)
  if known.status == "expired" {
    @known[who].origin = @place_for(known.lapsed_offer(), other)
    @known[who].category = known.lapsed_offer().category
  }

  @known[who].status = "offered"
  @known[who].deadline = to
  expect test_db.rows("select origin from application where id = {known.entrant.id}")
    == [[@known[who].origin]]
}

// This goes by what the server says, and not by the model's refusal: whoever is told that their
// other place is in the way gives it up, and mustn't then be left with nothing.
fn insist(edit programs: List<Program>, which: Which, who: Who, start: Moment, now: Duration) {
  to = now + Reach.long.time
  if programs[1 - which].known[who].category is none { return }
  if not scenes.extend(programs[which].known[who].entrant.id, start + to)
      .contains("placed_elsewhere") {
    return
  }

  programs[1 - which].known[who].act(:withdraw)
  other = copy programs[1 - which]
  programs[which].extend(who, other, start, now, to)
  expect programs[which].known[who].entrant.status() == "offered"
}

fn everyone_but(id: Int) -> List<Text> {
  listed = json.decode<Page<json.RawJson>>(admin().get("/applications").body)
  listed.items.map(one => Text(one.text())).filter(one => not one.contains("\"id\":{id},"))
}

fn Known.lapsed_offer(self) -> Offer { @offer else panic("a round made their offer") }

fn Program.refusal(self, who: Who, other: Program, now: Duration, to: Duration) -> Text? {
  known = @known[who]
  if known.status is not "offered" | "expired" { return "409 wrong_status" }
  if to <= now { return "400 deadline_passed" }
  if to <= known.deadline { return "400 deadline_not_later" }
  if known.status == "offered" { return none }

  offer = known.lapsed_offer()
  if not known.qualifies(@categories[@position(offer.category)]) { return "409 not_qualified" }
  if @place_for(offer, other) is none { return "409 place_taken" }
  if other.known[who].category is not none { return "409 placed_elsewhere" }
  none
}

// Whose place it would come back with.
fn Program.place_for(self, offer: Offer, other: Program) -> Text? {
  vacant = @categories.filter(one => @known.count(known => known.origin == one.code) < one.places)
  if offer.round == @rounds and vacant.any(one => one.code == offer.origin) { return offer.origin }
  if vacant.any(one => one.code == offer.category) { return offer.category }
  for lender in vacant {
    turn = lender.passes_to.find(offer.category) else continue
    ahead = [lender.code] + copy lender.passes_to[..turn]
    if not ahead.any(code => @has_waiting(code, other)) { return lender.code }
  }

  none
}

fn Program.has_waiting(self, code: Text, other: Program) -> Bool {
  any who, known in @known {
    known.status == "waiting"
      and known.qualifies(@categories[@position(code)])
      and (other.known[who].category is none or known.is_listed_above(other.known[who]))
  }
}

// ## A round

// The model takes who has each place from the round's rankings, and judges that by the rules. All
// else that's shown has to follow from it.
fn run_round(edit programs: List<Program>, which: [Which], now: Duration) {
  before = copy programs
  reply = if which is [only] {
    scenes.start_round(programs[only].id)
  } else {
    scenes.start_joint_round(which.map(at => programs[at].id))
  }

  expect reply.status() == 201
  for at in which { programs[at].take_places() }
  if which is [only] { expect reply.int_at("number") == programs[only].rounds }
  for at in which {
    for who, was in before[at].known {
      if was.category is not none or programs[at].known[who].category is none { continue }
      left = before[1 - at].known[who]
      if left.category is none {
        programs[at].known[who].status = "offered"
        programs[at].known[who].deadline = now + 1h
        continue
      }

      expect was.is_listed_above(left)
      expect not which.has(1 - at) or programs[1 - at].known[who].category is none
      programs[1 - at].known[who].lose_place("waiting")
      programs[at].known[who].status = left.status
      programs[at].known[who].deadline = max(left.deadline, now + 1h)
    }
  }

  for at in which {
    other = copy programs[1 - at]
    programs[at].check_round(before[at], before[1 - at], other)
  }
}

fn Program.ranking(self) -> List<Int> {
  [0, 1, 2, 3, 4].filter(who => @known[who].takes_part()).sorted_by(who => -@known[who].score)
}

fn Program.take_places(edit self) {
  @rounds += 1
  (lines, ranking) =
    (@read<Page<Line>>("/programs/{@id}/rounds/{@rounds}/ranking").items, @ranking())
  expect lines.map(line => line.application_id) == ranking.map(who => @known[who].entrant.id)
  for at, who in ranking {
    @known[who].category = lines[at].category
    @known[who].origin = lines[at].origin
    if lines[at].category is some(category) and lines[at].origin is some(origin) {
      @known[who].offer = Offer { round: @rounds, category, origin }
    }
  }
}

fn Program.check_round(edit self, before: Program, other_before: Program, other: Program) {
  path = "/programs/{@id}/rounds/{@rounds}"
  (lines, ranking) = (@read<Page<Line>>("{path}/ranking").items, before.ranking())
  contenders = ranking.filter(who => {
    other.known[who].category is none or @known[who].is_listed_above(other.known[who])
  })

  round = Round { before, after: self, other_before, other, ranking, contenders }
  round.check_places()
  round.check_origins()
  round.check_lent_places()

  expect lines == ranking.map(who => round.line(who))
  expect @read<Page<Line>>("{path}/offers").items
    == lines.filter(line => line.outcome is "offered" | "switched")
  expect @read<Summary>(path) == round.summary()
  for at, category in round.after.categories {
    expect @read<Page<WaitingLine>>("{path}/waiting/{category.code}").items
      == round.waiting_list(at)
  }

  for who in ranking {
    id = round.after.known[who].entrant.id
    expect @read<Explanation>("/applications/{id}/explanation?round={@rounds}")
      == round.explanation(who)
  }
}

// Both lists are of people, best first. A contender doesn't end with a place that they prefer.
data Round {
  before: Program,
  after: Program,
  other_before: Program,
  other: Program,
  ranking: List<Int>,
  contenders: List<Int>,
}

fn Round.rank(self, who: Int) -> Int { (@ranking.find(who) else panic("they took part")) + 1 }

// The contenders who qualify for the category, and have no place there or in an earlier one.
fn Round.unserved(self, at: Int) -> List<Int> {
  @contenders.filter(who => {
    known = @after.known[who]
    known.qualifies(@after.categories[at]) and @after.position(known.category) > at
  })
}

fn Round.waiting(self, at: Int) -> List<Int> {
  @unserved(at).filter(who => @after.known[who].category is none)
}

fn Round.holders(self, code: Str) -> List<Int> {
  @ranking.filter(who => @after.known[who].category == code)
}

fn Round.check_places(self) {
  for who, known in @after.known {
    (was, at) = (@before.position(@before.known[who].category), @after.position(known.category))
    left_for = @other.known[who]
    expect at <= was or (left_for.category is not none and left_for.is_listed_above(known))
    expect known.category is none or left_for.category is none
    category = @after.categories.get(at) else continue
    expect @contenders.has(who) and known.qualifies(category)

    // Whoever is new to a category outranks everyone who'd have preferred it.
    if at != was {
      for rival in @unserved(at) {
        expect (known.score, -who) > (@after.known[rival].score, -rival)
      }
    }
  }
}

fn Round.check_origins(self) {
  for who, known in @after.known {
    expect (known.category is none) == (known.origin is none)
    was = @before.known[who]
    if known.origin == known.category
        or (known.category, known.origin) == (was.category, was.origin) {
      continue
    }

    // Only someone who's new to a category is lent a place, or else a holder whose own was called
    // back. It's one that's next in line for the category.
    from = @after.position(known.origin)
    expect known.category != was.category or @was_wanted_back(was)
    expect @unserved(from).is_empty()
    list = @after.categories[from].passes_to
    turn = list.find_where(next => known.category == next)
    expect turn is not none
    for earlier in list[..turn else 0] { expect @waiting(@after.position(earlier)).is_empty() }
  }

  // A category with a place to spare has no use for it or for another's, and nor has its list.
  for at, category in @after.categories {
    tally = @tally(at)
    expect tally.unfilled >= 0
    if tally.unfilled > 0 {
      expect @unserved(at).is_empty() and tally.received == 0
      for next in category.passes_to { expect @waiting(@after.position(next)).is_empty() }
    }
  }
}

// They held a borrowed place, and someone was waiting for its lender when the round began.
fn Round.was_wanted_back(self, holder: Known) -> Bool {
  lender = @before.categories[@before.position(holder.origin)]
  holder.origin != holder.category and @contenders.any(who => {
    @before.known[who].category is none and @before.known[who].qualifies(lender)
  })
}

// A category takes in nobody new while it has a place that someone is waiting for.
fn Round.check_lent_places(self) {
  for lent in @after.known {
    if lent.origin == lent.category or @waiting(@after.position(lent.origin)).is_empty() {
      continue
    }

    for who, known in @after.known {
      if known.category == lent.category { expect @before.known[who].category == known.category }
    }
  }
}

// ## What a round should show

fn Round.line(self, who: Int) -> Line {
  (was, known) = (@before.known[who].category, @after.known[who])
  outcome = if known.category is none {
    if @contenders.has(who) { "waiting" } else { "placed_elsewhere" }
  } else if was is none {
    if @other_before.known[who].category is none { "offered" } else { "switched" }
  } else if was == known.category {
    "kept"
  } else {
    "moved"
  }

  Line {
    rank: @rank(who),
    application_id: known.entrant.id,
    outcome,
    category: known.category,
    origin: known.origin,
  }
}

fn Round.waiting_list(self, at: Int) -> List<WaitingLine> {
  people = @waiting(at)
  List.filled_by(people.size, index => WaitingLine {
    position: index + 1,
    rank: @rank(people[index]),
    application_id: @after.known[people[index]].entrant.id,
  })
}

fn Round.tally(self, at: Int) -> Tally {
  (code, places) = (@after.categories[at].code, @after.categories[at].places)
  (known, holders) = (@after.known, @holders(code))
  Tally {
    code,
    places,
    received: holders.count(who => known[who].origin != code),
    passed_on: known.count(one => one.origin == code and one.category != code),
    filled: holders.size,
    unfilled: places - known.count(one => one.origin == code),
    waiting: @waiting(at).size,
    cutoff_rank: holders.last().map(who => @rank(who)),
    cutoff_score: holders.last().map(who => Points(known[who].score)),
  }
}

fn Round.summary(self) -> Summary {
  codes = @after.categories.map(category => copy category.code).sorted()
  var transfers = List<Transfer>()
  for origin in codes {
    for category in codes {
      places = @holders(category).count(who => @after.known[who].origin == origin)
      if origin != category and places > 0 { transfers.push(Transfer { origin, category, places }) }
    }
  }

  Summary { categories: List.filled_by(codes.size, at => @tally(at)), transfers }
}

fn Round.explanation(self, who: Int) -> Explanation {
  line = @line(who)
  categories = List.filled_by(@after.categories.size, at => Standing {
    is_qualified: @after.known[who].qualifies(@after.categories[at]),
    cutoff_rank: @tally(at).cutoff_rank,
    waiting_position: @waiting(at).find(who).map(index => index + 1),
  })

  Explanation {
    rank: line.rank,
    outcome: line.outcome,
    category: line.category,
    origin: line.origin,
    placed_in: [@after, @other].first_where(one => one.known[who].category is not none)?.id,
    categories,
  }
}

// ## Histories

fn play(setups: [List<Category>; 2], people: [Person; 5], steps: [Step], first: Step = :round(0)) {
  scenes.with_server(() => {
    rui = add_reviewer("rui")
    clients = List.filled_by(people.size, who => add_applicant("person{who}"))
    var programs = setups.map(categories => set_up(categories, people, clients, rui))
    start = Clock.now()
    var now = 0s
    for who, person in people { list(edit programs, who, person.listed) }

    // Each history begins and ends with rounds, so that its other steps have something to change.
    for step in [first] + steps + [Step.round(1), :round(0), :joint_round(0)] {
      match step {
        :round(which) => run_round(edit programs, [which], now)
        :joint_round(which) => run_round(edit programs, [which, 1 - which], now)
        :list(who, listed) => list(edit programs, who, listed)
        :act(which, who, action) => programs[which].known[who].act(action)
        :overturn(which, who, criterion) => programs[which].overturn(who, criterion.name, rui)
        :extend(which, who, reach) => {
          other = copy programs[1 - which]
          programs[which].extend(who, other, start, now, now + reach.time)
        }
        :insist(which, who) => insist(edit programs, which, who, start, now)
        :pause | :lapse => {
          time = if step is :pause { 35m } else { 1h }
          wait(time)
          now += time
        }
      }

      for edit program in programs {
        listed = json.decode<Page<Shown>>(admin().get("/applications?program_id={program.id}").body)
        for who, edit known in program.known {
          if known.status == "offered" and known.deadline <= now { known.lose_place("expired") }
          expect listed.items[who]
            == Shown { status: known.status, category: known.category, choice: known.choice }
        }
      }
    }

    for program in programs {
      for path, body in program.told { expect admin().get(path).body == body }
    }
  })
}

test "every round of any history keeps the rules" (people: [Person; 5], steps: Steps) {
  set_time_limit(5m)
  play([default_categories, default_categories], people, steps)
}

test "so does every round of any setup" (plans: [Plan; 2], people: [Person; 5], steps: Steps) {
  set_time_limit(5m)
  play([plans[0].categories(), plans[1].categories()], people, steps)
}

test "so does a history that begins with a joint round" (
  plans: [Plan; 2],
  people: [Person; 5],
  steps: Steps,
) {
  set_time_limit(5m)
  play([plans[0].categories(), plans[1].categories()], people, steps, first: :joint_round(0))
}

// Other histories seldom extend an offer that has lapsed. This tries every application, from a
// generated one on.
test "so does a history in which the first offers lapse, and staff try to extend them all" (
  plans: [Plan; 2],
  people: [Person; 5],
  steps: Steps,
  first: Who,
) {
  set_time_limit(5m)
  extensions = List.filled_by(10, at => Step.extend(at % 2, (first + at / 2) % 5, :long))
  setups = [plans[0].categories(), plans[1].categories()]
  play(setups, people, [Step.lapse] + steps + extensions, first: :joint_round(0))
}

// After a second joint round, many whose first offer lapsed have a place in the other program.
test "so does a history in which they give up any place that's said to be in the way" (
  plan: Plan,
  people: [Person; 5],
  steps: Steps,
) {
  set_time_limit(5m)
  insisting = List.filled_by(10, at => Step.insist(at % 2, at / 2))
  setups = [default_categories, plan.categories()]
  play(setups, people, [Step.lapse, :joint_round(0)] + steps + insisting, first: :joint_round(0))
}

// Generated histories seldom get here. Person 2 is lent `income`'s place, and gives it back once 1
// declines, so that it goes on to 3 as an open one.
test "a borrowed place is given back in a later round" {
  plain = Person { score: 1, school: :unclaimed, income: :unclaimed }
  schooled = Person { ..plain, school: :verified }
  steps: List<Step> = [:act(0, 1, :decline), :round(0), :act(0, 0, :cancel), :round(0)]
  play([default_categories, default_categories], [plain, schooled, schooled, plain, plain], steps)
}

// Nor here. Both reserved places are lent to `open`, and then 3 and 4 win their appeals. Person 1
// takes over the place that 2 declines, and gives that one back in turn once 0 declines.
test "lent places are called back in later rounds" {
  plain = Person { score: 1, school: :unclaimed, income: :unclaimed }
  rejected = Person { ..plain, school: :rejected, income: :rejected }
  school = Reserve { places: 1, needs: :school, passes_to: [0] }
  plan = Plan {
    open_places: 1,
    reserved: [school, Reserve { ..school, needs: :income }, Reserve { ..school, places: 0 }],
  }

  steps: List<Step> = [
    :overturn(0, 4, :public_school),
    :act(0, 2, :decline),
    :round(0),
    :overturn(0, 3, :low_income),
    :act(0, 0, :decline),
    :round(0),
  ]

  play([plan.categories(), default_categories], [plain, plain, plain, rejected, rejected], steps)
}
