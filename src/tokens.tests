// Runs generated steps on the server and on a plain model of who issued each token. Every token
// that was ever shown is kept and tried, as an engineer who has left could.
import keys
import tasks
import server/scenarios { Reply }
import ./access { Role }
import ./scenes { Party, admin, appoint, open_tour, with_server, with_token }

with scenarios, Keys, keys.KeyChecks = scenes.test_keys()

// This picks one of the tokens so far, or the party that it's for.
type Pick = Size where it <= 11

type Step =
  | appoint
  | add(by: Pick, role: Role)
  | replace(by: Pick, whose: Pick)
  | shut_out(by: Pick, whom: Pick)

type Steps = List<Step> where it.size <= 12

// `issuer` is none if the admin issued it.
data Token { holder: Party, role: Role, issuer: Int?, works: Bool = true }
data World { tour: Text, tokens: List<Token> }

fn World.pick(self, pick: Pick) -> Token { @tokens[pick % @tokens.size] }

fn World.keep(edit self, reply: Reply, id: Int, role: Role, issuer: Int?) {
  holder = Party { id, tour: @tour, client: with_token("party {id}", reply.text_at("token")) }
  @tokens.push(Token { holder, role, issuer })
}

// Returns whether the request had to succeed.
fn Token.expect_answer(self, reply: Reply, is_allowed: Bool, success: Int) -> Bool {
  expected = if not @works {
    401
  } else if @role is :engineer and is_allowed {
    success
  } else {
    403
  }

  expect reply.status() == expected
  expected == success
}

fn World.step(edit self, step: Step) {
  match step {
    :appoint => {
      reply = admin().post("{@tour}/engineers", `{"name":"another"}`)
      @keep(reply, reply.int_at("id"), :engineer, none)
    }
    :add(by, role) => {
      actor = @pick(by)
      reply = actor.holder.post("/parties", "\{\"name\":\"new\",\"role\":\"{role.name}\"}")
      if actor.expect_answer(reply, role is not :engineer, 201) {
        @keep(reply, reply.int_at("id"), role, actor.holder.id)
      }
    }
    :replace(by, whose) => {
      (actor, target) = (@pick(by), @pick(whose))
      id = target.holder.id
      reply = actor.holder.post("/parties/{id}/token", "")
      if actor.expect_answer(reply, target.role is not :engineer or id == actor.holder.id, 201) {
        for edit token in @tokens {
          if token.holder.id == id { token.works = false }
        }

        @keep(reply, id, target.role, actor.holder.id)
      }
    }
    :shut_out(by, whom) => {
      (actor, id) = (@pick(by), @pick(whom).holder.id)
      if actor.expect_answer(actor.holder.delete("/parties/{id}/token"), true, 204) {
        for edit token in @tokens {
          if token.holder.id == id or token.issuer == id { token.works = false }
        }
      }
    }
  }
}

// Two engineers have each added a party.
const opening: List<Step> = [:appoint, :add(0, :firm), :add(1, :venue)]

test "a token works until it's replaced, or its party or its issuer is shut out" (steps: Steps) {
  set_time_limit(2m)
  with_server(() => {
    ann = open_tour()
    var world = World {
      tour: ann.tour,
      tokens: [Token { holder: ann, role: :engineer, issuer: none }],
    }

    for step in opening { world.step(step) }
    for step in steps {
      world.step(step)
      for token in world.tokens {
        expect token.holder.get("/list").status() == if token.works { 200 } else { 401 }
      }
    }
  })
}

test "a token that an engineer issues as they're shut out doesn't work afterward" {
  set_time_limit(5m)
  with_server(() => {
    ann = open_tour()
    bo = appoint(ann.tour, "bo")
    path =
      each("/parties", "/parties/{bo.invite("firm", "South").id}/token", "/parties/{ann.id}/token")
    body = if path == "/parties" { `{"name":"North","role":"firm"}` } else { "" }
    (reply, _) =
      simulate(only: [], () => tasks.all(() => ann.post(path, body), () => bo.shut_out(ann)))

    if reply.status() == 201 {
      expect with_token("ann", reply.text_at("token")).get("{ann.tour}/list").status() == 401
    } else {
      expect reply.status() is 401 | 404  // It's 404 if she had signed in already.
    }
  })
}
