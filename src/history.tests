// Runs generated histories of two programs against the server, beside a model of each application.
// It checks the rules in NOTES.md on what the server shows after each step. The checks go by the
// spec's words, and call none of the server's code.
import json { Json }
import keys
import server/scenarios { Reply, TestClient, wait }
import ./scenes { Entrant, add_applicant, add_reviewer, admin, enter, new_program }

with scenarios
with Keys, keys.KeyChecks = scenes.test_keys()

// ## What's generated

// With five people, three scores and a few places, there are ties, shortages and surpluses.
type Who = Int where 0 <= it < 5
type Which = Int where 0 <= it < 2
type Few = Int where 0 <= it < 3
type Claimed = verified | rejected | unclaimed
data Person { score: Few, school: Claimed, income: Claimed }

type Criterion = public_school | low_income
type Needs = school | income | both
type Destination = Int where 0 <= it < 4
data Reserve { places: Few, needs: Needs, passes_to: List<Destination> }
data Plan { open_places: Few, reserved: [Reserve; 3] }

type Action = accept | decline | withdraw | cancel

// A pause is too short for an offer to lapse, but two are long enough.
type Step = round(Which) | act(Which, Who, Action) | overturn(Which, Who, Criterion) | pause | lapse
type Steps = List<Step> where it.size <= 12

// ## The model

data Category is Json { code: Text, places: Int, requires: List<Text>, passes_to: List<Text> }

fn Plan.categories(self) -> List<Category> {
  codes: List<Text> = ["open", "c", "a", "b"]  // Not in the order of their names.
  var all: List<Category> = [
    Category { code: "open", places: @open_places, requires: [], passes_to: [] },
  ]
  for reserve in @reserved {
    code = codes[all.size]
    var passes_to = List<Text>()
    for at in reserve.passes_to {
      if codes[at] != code { passes_to.push_unique(codes[at]) }
    }

    requires: List<Text> = match reserve.needs {
      :school => ["public_school"]
      :income => ["low_income"]
      :both => ["public_school", "low_income"]
    }

    all.push(Category { code, places: reserve.places, requires, passes_to })
  }

  all
}

// The same as `scenes.medicine`.
const medicine: List<Category> = [
  Category { code: "open", places: 1, requires: [], passes_to: [] },
  Category { code: "school", places: 1, requires: ["public_school"], passes_to: ["open"] },
  Category {
    code: "income",
    places: 1,
    requires: ["public_school", "low_income"],
    passes_to: ["school", "open"],
  },
]

// An application, as the rules say it should be.
data Known {
  entrant: Entrant,
  score: Int,
  claims: Map<Text, Int> = Map(),  // The id of each criterion's claim.
  verified: List<Text> = [],
  status: Text = "waiting",
  category: Text? = none,
  deadline: Duration = 0s,  // From the start of the history.
}

fn Known.qualifies(self, category: Category) -> Bool {
  category.requires.all(criterion => @verified.has(criterion))
}

fn Known.takes_part(self) -> Bool { @status is "waiting" | "offered" | "enrolled" }

fn Known.lose_place(edit self, status: Str) {
  @status = status
  @category = none
}

// `known` is listed by person.
data Program { id: Int, categories: List<Category>, known: List<Known> = [] }

// Having no place comes after every category.
fn Program.position(self, code: Text?) -> Int {
  @categories.find_where(category => code == category.code) else @categories.size
}

data Shown is Json { status: Text, category: Text? = none }

fn Known.look(self) -> Shown { json.decode<Shown>(@entrant.get().body) }

// ## Steps

fn set_up(
  categories: [Category],
  people: [Person],
  clients: [TestClient],
  rui: TestClient,
) -> Program {
  setup = json.object()
    .put("name", "Law")
    .put("open_places", categories[0].places)
    .put("reserved", copy categories[1..])
  var program = Program { id: new_program(setup.finish()), categories: copy categories }
  for who, person in people {
    var known = Known { entrant: enter(clients[who], program.id), score: person.score }
    _ = scenes.set_score(program.id, known.entrant.id, "{person.score}")
    for (criterion, claimed) in [("public_school", person.school), ("low_income", person.income)] {
      is_wanted = categories.any(category => category.requires.has(criterion))
      if claimed is :unclaimed or not is_wanted { continue }
      is_met = claimed is :verified
      id = known.entrant.submit(criterion).int_at("id")
      _ = rui.post("/claims/{id}/reviews", if is_met { scenes.verify } else { scenes.reject })
      known.claims[criterion] = id
      if is_met { known.verified.push(criterion) }
    }

    program.known.push(known)
  }

  _ = admin().post("/programs/{program.id}/close", "")
  program
}

fn Known.act(edit self, action: Action) {
  is_allowed = match action {
    :accept | :decline => @status == "offered"
    :withdraw => @takes_part()
    :cancel => @takes_part() or @status == "withdrawn"
  }

  client = if action is :cancel { admin() } else { @entrant.client }
  reply = client.post("/applications/{@entrant.id}/{action.name}", "")
  expect reply.status() == if is_allowed { 200 } else { 409 }
  if not is_allowed { return }
  match action {
    :accept => @status = "enrolled"
    :decline => @lose_place("declined")
    :withdraw => @lose_place("withdrawn")
    :cancel => @lose_place("canceled")
  }
}

fn Program.overturn(edit self, who: Who, criterion: Str, rui: TestClient) {
  needed = @categories.get(@position(@known[who].category)).map(own => copy own.requires) else []
  edit known = @known[who]
  id = known.claims.get(criterion) else return
  was_verified = known.verified.has(criterion)
  body = if was_verified { scenes.reject_after_all } else { scenes.verify_after_all }
  expect rui.post("/claims/{id}/reviews", body).status() == 201
  if not was_verified { return known.verified.push(criterion) }
  known.verified.retain(other => other != criterion)
  if needed.has(criterion) { known.lose_place("waiting") }
}

// ## A round

// Runs a round, and checks who has each place afterward.
fn Program.run_round(edit self, other: Program, now: Duration) {
  before = copy self
  summary = scenes.start_round(@id)
  expect summary.status() == 201
  for edit known in @known {
    known.category = known.look().category
    if known.status == "waiting" and known.category is not none {
      known.status = "offered"
      known.deadline = now + 1h
    }
  }

  ranking = [0, 1, 2, 3, 4]
    .filter(who => before.known[who].takes_part())
    .sorted_by(who => -before.known[who].score)
  round = Round {
    before,
    after: self,
    ranking,
    contenders: ranking.filter(who => other.known[who].category is none),
  }

  round.check_places()
  round.check_summary(summary)
  for who in round.ranking { round.check_explanation(who) }
}

// Both lists are of people, best first. A contender has no place in the other program.
data Round { before: Program, after: Program, ranking: List<Int>, contenders: List<Int> }

// The contenders who qualify for the category, and have no place there or in an earlier one.
fn Round.unserved(self, at: Int) -> List<Int> {
  @contenders.filter(who => {
    known = @after.known[who]
    known.qualifies(@after.categories[at]) and @after.position(known.category) > at
  })
}

fn Round.waiting(self, at: Int) -> List<Int> {
  @unserved(at).filter(who => @after.known[who].category is none)
}

fn Round.holders(self, code: Str) -> List<Int> {
  @ranking.filter(who => @after.known[who].category == code)
}

fn Round.check_places(self) {
  for who, known in @after.known {
    (was, at) = (@before.position(@before.known[who].category), @after.position(known.category))
    expect at <= was
    category = @after.categories.get(at) else continue
    expect @contenders.has(who) and known.qualifies(category)

    // Whoever is new to a category outranks everyone who'd have preferred it.
    if at != was {
      for rival in @unserved(at) {
        expect (known.score, -who) > (@after.known[rival].score, -rival)
      }
    }
  }
}

fn Round.check_summary(self, summary: Reply) {
  var total = 0
  for at, category in @after.categories {
    (holders, unfilled) = (@holders(category.code), summary.int_at("categories.{at}.unfilled"))
    expect summary.int_at("categories.{at}.filled") == holders.size
    total += holders.size + unfilled
    if holders.last() is some(lowest) {
      expect summary.json_at("categories.{at}.cutoff_score") == "{@after.known[lowest].score}.00"
    }

    if unfilled > 0 {
      expect @unserved(at).is_empty()
      for next in category.passes_to { expect @waiting(@after.position(next)).is_empty() }
    }
  }

  expect total == @after.categories.sum(category => category.places)
}

fn Round.check_explanation(self, who: Int) {
  known = @after.known[who]
  told = known.entrant.get("/explanation")
  for at, category in @after.categories {
    expect told.json_at("categories.{at}.is_qualified") == "{known.qualifies(category)}"
    is_listed = told.json_at("categories.{at}.waiting_position") != "null"
    expect is_listed == @waiting(at).has(who)
  }
}

// ## Histories

fn play(setups: [List<Category>; 2], people: [Person; 5], steps: [Step]) {
  scenes.with_server(() => {
    rui = add_reviewer("rui")
    clients = List.filled_by(people.size, who => add_applicant("person{who}"))
    var programs = setups.map(categories => set_up(categories, people, clients, rui))
    var now = 0s

    // Each history begins and ends with rounds, so that its other steps have something to change.
    for step in [Step.round(0)] + steps + [Step.round(1), :round(0)] {
      match step {
        :round(which) => {
          other = copy programs[1 - which]
          programs[which].run_round(other, now)
        }
        :act(which, who, action) => programs[which].known[who].act(action)
        :overturn(which, who, criterion) => programs[which].overturn(who, criterion.name, rui)
        :pause | :lapse => {
          time = if step is :pause { 35m } else { 1h }
          wait(time)
          now += time
        }
      }

      for edit program in programs {
        listed = json.decode<Page<Shown>>(admin().get("/applications?program_id={program.id}").body)
        for who, edit known in program.known {
          if known.status == "offered" and known.deadline <= now { known.lose_place("expired") }
          expect listed.items[who] == Shown { status: known.status, category: known.category }
        }
      }
    }
  })
}

data Page<T> { items: List<T> }
Page<T: Json> is Json

test "every round of any history keeps the rules" (people: [Person; 5], steps: Steps) {
  set_time_limit(5m)
  play([medicine, medicine], people, steps)
}

test "so does every round of any setup" (plans: [Plan; 2], people: [Person; 5], steps: Steps) {
  set_time_limit(5m)
  play([plans[0].categories(), plans[1].categories()], people, steps)
}
