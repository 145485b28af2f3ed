// Runs generated histories of two programs against the server, and checks the rules in NOTES.md on
// what it shows after each round. The checks go by the spec's words, and call none of the server's
// code.
import keys
import server/scenarios { wait }
import ./scenes { Entrant, add_applicant, add_reviewer, admin, enter, new_program }

with scenarios
with Keys, keys.KeyChecks = scenes.test_keys()

// With five people, three scores and three places a program, there are ties, shortages and
// surpluses.
type Who = Int where 0 <= it < 5
type Which = Int where 0 <= it < 2
type Mark = Int where 0 <= it < 3
data Person { score: Mark, has_school: Bool, has_income: Bool }

type Step = round(Which) | accept(Which, Who) | leave(Which, Who) | overturn(Which, Who) | lapse
type Steps = List<Step> where it.size <= 12

// The categories of `scenes.medicine`, in order. Each has one place.
type Group = open | school | income

data Known { person: Person, entrant: Entrant, school_claim: Int?, is_school_verified: Bool }
data Seen { is_waiting: Bool, group: Group? }

fn Known.qualifies(self, group: Group) -> Bool {
  match group {
    :open => true
    :school => @is_school_verified
    :income => @is_school_verified and @person.has_income
  }
}

fn Known.look(self) -> Seen {
  reply = @entrant.get()
  group = if reply.contains(`"category"`) {
    Group.from_name(reply.text_at("category"))
  } else {
    none
  }

  Seen { is_waiting: reply.text_at("status") == "waiting", group }
}

// Both programs' applications are listed by person.
fn check_round(program: Int, here: [Known], elsewhere: [Known]) {
  (before, other) = (here.map(known => known.look()), elsewhere.map(known => known.look()))
  summary = scenes.start_round(program)
  after = here.map(known => known.look())

  for who, known in here {
    takes_part =
      other[who].group is none and (before[who].is_waiting or before[who].group is not none)
    if before[who].group is not none { expect after[who].group is not none }
    if after[who].group is some(group) { expect takes_part and known.qualifies(group) }
    if not takes_part { continue }

    // Anyone who's new to a category that they'd have preferred has to outrank them.
    for rival, shown in after {
      group = shown.group else continue
      is_served = after[who].group is some(own) and Int(own) <= Int(group)
      if before[rival].group != group and known.qualifies(group) and not is_served {
        expect (here[rival].person.score, -rival) > (known.person.score, -who)
      }
    }

    // Every list ends at the open category, so nobody waits unless all three places are held.
    if after[who].is_waiting { expect after.count(shown => shown.group is not none) == 3 }

    told = known.entrant.get("/explanation")
    for at, group in Group.all {
      expect told.json_at("categories.{at}.is_qualified") == "{known.qualifies(group)}"
      is_listed = told.json_at("categories.{at}.waiting_position") != "null"
      expect is_listed == (after[who].is_waiting and known.qualifies(group))
    }
  }

  var total = 0
  for at, group in Group.all {
    holders = [0, 1, 2, 3, 4].filter(who => after[who].group == group)
    expect summary.int_at("categories.{at}.filled") == holders.size
    total += holders.size + summary.int_at("categories.{at}.unfilled")
    if holders.map(who => here[who].person.score).min() is some(lowest) {
      expect summary.json_at("categories.{at}.cutoff_score") == "{lowest}.00"
    }
  }

  expect total == 3
}

test "every round of any history keeps the rules" (people: [Person; 5], steps: Steps) {
  set_time_limit(5m)
  scenes.with_server(() => {
    (ids, rui) = ([new_program(), new_program()], add_reviewer("rui"))
    var known = [List<Known>(), List<Known>()]
    for who, person in people {
      client = add_applicant("person{who}")
      for which, program in ids {
        entrant = enter(client, program)
        _ = scenes.set_score(program, entrant.id, "{person.score}")
        school_claim = if person.has_school {
          entrant.submit("public_school").int_at("id")
        } else {
          none
        }

        income_claim = if person.has_income {
          entrant.submit("low_income").int_at("id")
        } else {
          none
        }

        for id in [school_claim, income_claim].filter_map(id => id) {
          _ = rui.post("/claims/{id}/reviews", scenes.verify)
        }

        known[which].push(Known {
          person,
          entrant,
          school_claim,
          is_school_verified: person.has_school,
        })
      }
    }

    for program in ids { _ = admin().post("/programs/{program}/close", "") }

    // Each history begins and ends with rounds, so that its other steps have something to change.
    for step in [Step.round(0)] + steps + [Step.round(1), :round(0)] {
      match step {
        :round(which) => check_round(ids[which], known[which], known[1 - which])
        :accept(which, who) => _ = known[which][who].entrant.post("/accept")
        :leave(which, who) => _ = known[which][who].entrant.post("/withdraw")
        :overturn(which, who) => if known[which][who].school_claim is some(id) {
          edit one = known[which][who]
          body = if one.is_school_verified {
            scenes.reject_after_all
          } else {
            scenes.verify_after_all
          }

          expect rui.post("/claims/{id}/reviews", body).status() == 201
          one.is_school_verified = not one.is_school_verified
        }
        :lapse => wait(1h)
      }
    }
  })
}
