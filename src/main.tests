// Tests of the whole server: against a plain model of a review, and of every route at once.
import keys
import sim
import server/access_test { Customer }
import server/request_search
import server/scenarios { kill, start }
import ./drawings { all_of, any_of, brakes, fault, minimal_cut_sets, reached }
import ./helpers {
  admin, analyze, analyze_and_sign, draw, draw_tree, new_engineer, new_reviewer, post_signature,
  put_cause, safeguard, test_keys, with_server,
}
import ./logic { Definition }

with scenarios
with Keys, keys.KeyChecks = test_keys()

// ## A model of a review
// Two trees share the branch "shared". The model remembers each analysis, and marks it at each
// edit.

type Event = left | right
type Fault = a | b | c
type Branch = left | right | shared
type Back = Int where 0 <= it <= 1  // counts back from the newest analysis

type Action = run(Event) | attach(Back, Fault) | sign(Back) | redraw(Branch, Bool, Fault) | crash

type Actions = List<Action> where it.size <= 16

data Remembered {
  event: Text,
  causes: List<Text>,
  bare_singles: List<Text>,
  is_signed: Bool = false,
  is_edited: Bool = false,
}

fn remember(drawn: [Definition], event: Str) -> Remembered {
  singles = minimal_cut_sets(drawn, event).filter(set => set.size == 1).map(set => copy set[0])
  Remembered { event, causes: reached(drawn, event), bare_singles: singles }
}

fn expected_status(model: [Remembered], at: Int) -> Str {
  one = model[at]
  if not one.is_signed {
    return if one.is_edited { "outdated" } else { "open" }
  }

  if model[at + 1..].any(later => later.is_signed and later.event == one.event) {
    return "superseded"
  }

  if one.is_edited { "reopened" } else { "signed" }
}

test "the server agrees with a plain model of a review" (actions: Actions) {
  set_time_limit(120s)
  with_server(() => {
    (ann, rita) = (new_engineer("ann"), new_reviewer("rita"))
    var drawn = Fault.all.map(each => fault(each.name))
    drawn.append([
      all_of("shared", ["a", "b"]),
      any_of("left", ["c", "shared"]),
      all_of("right", ["a", "shared"]),
    ])
    draw_tree(ann, drawn[..5])
    draw_tree(ann, drawn[5..])

    var model = List<Remembered>()
    for action in [Action.run(:left), :run(:right)][..] + actions {
      match action {
        :run(event) => {
          _ = analyze(ann, event.name)
          model.push(remember(drawn, event.name))
        }
        :attach(back, target) => {
          at = model.size - 1 - back
          status = safeguard(rita, "/analyses/{at + 1}", target.name).status()
          if expected_status(model, at) != "open" {
            expect status == 409
          } else {
            expect status == if model[at].causes.has(target.name) { 201 } else { 400 }
            model[at].bare_singles.retain(code => code != target.name)
          }
        }
        :sign(back) => {
          at = model.size - 1 - back
          may_sign = expected_status(model, at) == "open" and model[at].bare_singles.is_empty()
          expect post_signature(rita, "/analyses/{at + 1}").status()
            == if may_sign { 201 } else { 409 }
          if may_sign { model[at].is_signed = true }
        }
        :redraw(branch, is_all_of, input) => {
          var inputs: List<Text> = [input.name]
          inputs.push_unique(if branch == :shared { "b" } else { "shared" })
          inputs.sort()
          new = if is_all_of { all_of(branch.name, inputs) } else { any_of(branch.name, inputs) }
          revision = ann.get("/causes/{branch.name}").int_at("revision")
          expect put_cause(ann, revision, new).status() == 200

          edit stored = drawn.first_where(each => each.code == branch.name) else panic("it's drawn")
          for edit one in model {
            if stored != new and one.causes.has(branch.name) { one.is_edited = true }
          }

          stored = new
        }
        :crash => {
          kill()
          start([])
        }
      }

      for at in 0..model.size {
        expect rita.get("/analyses/{at + 1}").text_at("status") == expected_status(model, at)
      }
    }
  })
}

// ## Every route

fn set_up(name: Str) -> Customer {
  (engineer, reviewer) = (new_engineer(name), new_reviewer("{name} the reviewer"))
  (power, pad, event) = ("{name}-power", "{name}-pad", "{name}-drops")
  draw(engineer, [fault(power), fault(pad), any_of("{name}-brake", [pad, power])])
  draw(engineer, [fault("{name}-coil"), any_of("{name}-spare", ["{name}-coil", power])])
  draw_tree(engineer, [all_of(event, ["{name}-brake", "{name}-spare"])])
  signed = analyze_and_sign(reviewer, event)
  _ = reviewer.get("{signed}/weak-points/{power}")
  _ = put_cause(engineer, 1, any_of(pad, [power]))

  path = analyze(reviewer, event)
  _ = reviewer.post(
    "{path}/safeguards/copies",
    "\{\"from_analysis\":{signed.trim_prefix("/analyses/")}}",
  )
  _ = reviewer.delete("{path}/safeguards/{safeguard(reviewer, path, power).int_at("id")}")
  Customer {
    people: [engineer, reviewer],
    staff: [admin()],
    refused: [
      (engineer, "POST PUT DELETE /accounts/* /teams /analyses/* /causes/:code/team"),
      (reviewer, "POST PUT DELETE /accounts/* /teams /causes/* /trees"),
    ],
  }
}

// Everyone reads everything, so this is about roles, and about tokens that were never issued.
test "each route refuses the roles that it isn't for" {
  set_time_limit(5m)
  access_test.run(with_server, set_up, [:shared("/*")])
}

test "no sequence of requests breaks a rule or gets a 500" (seed: request_search.Seed) {
  set_time_limit(5m)
  request_search.run(with_server, seed, set_up)
}
