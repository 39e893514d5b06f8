// Runs whole reviews on the server and on a plain model. The model remembers each analysis, and
// marks it at each edit, where the server works all that out from revisions.
import json { Json }
import keys
import server/scenarios { TestClient, kill, start }
import ./drawings { all_of, any_of, fault, minimal_cut_sets, reached }
import ./helpers {
  admin, analyze, conflict, copy_from, correct, draw, draw_tree, new_engineer, new_reviewer,
  retitle, sign_naming, status_of, test_keys, with_server,
}
import ./logic { Definition, Kind }

with scenarios
with Keys, keys.KeyChecks = test_keys()

// ## Actions

type Event = left | right
type Fault = a | b | c
type Branch = left | right | shared | monitor
type Code = a | b | c | d | left | right | shared | monitor
type Wording = usual | other
type Back = Int where 0 <= it <= 2  // counts back from the newest analysis

type Change =
  | redraw(Branch, Bool, Fault)  // as all-of, or else any-of
  | retitle(Code)
  | make_fault(Code)
  | make_branch(Fault, Code)  // which may close a cycle

type Editor = owner | other_team | out_of_date

type Action =
  | run(Event)
  | attach(Back, Fault, Wording)
  | attach_with(Back, Fault, Code)  // which it fails with
  | correct(Back, u8, Wording)
  | remove(Back, u8)
  | copy_over(Back, Back)  // into the first, from the second
  | rerun_and_copy(Back)
  | read(Back)
  | sign_as_read(Back)  // naming the safeguards that were there when she last read it
  | sign(Back)          // having just read it
  | address_and_sign(Back)
  | revise(Change)
  | revise_as(Editor, Change)
  | hand_over(Code)
  | swap_teams
  | crash

type Actions = List<Action> where it.size <= 16

// ## The model

// A revision, as the API shows it.
data Version is Json {
  code: Text,
  revision: Int,
  title: Text,
  kind: Kind,
  inputs: List<Text>,
  author_id: Int,
}

data Safeguard is Json {
  id: Int,
  fault: Text,
  description: Text,
  reviewer_id: Int,
  copied_from: Int? = none,
  fails_with: Text? = none,
  is_defeated: Bool = false,
}

data SecondFault is Json { fault: Text, title: Text }

// Each safeguard has its own, where the server shares them.
data Support { causes: List<Version> = [], second_faults: List<SecondFault> = [] }

data Remembered {
  event: Text,
  causes: List<Version>,
  singles: List<Text>,
  safeguards: List<Safeguard> = [],
  last_read: List<Safeguard> = [],
  edits: List<Version> = [],
  is_signed: Bool = false,
}

// Engineer 0 begins in team 0, and engineer 1 in team 1. Their ids count from 2, and teams' from 1.
data World {
  engineers: List<TestClient>,
  rita: TestClient,  // account 4, who attaches, reads and signs
  sam: TestClient,   // account 5, who corrects, removes and copies
  catalog: Map<Text, Version> = Map(),
  team_of: Map<Text, Int> = Map(),
  are_swapped: Bool = false,
  analyses: List<Remembered> = [],
  supports: Map<Int, Support> = Map(),  // by the safeguard's id
  next_safeguard_id: Int = 1,
}

fn path_of(at: Int) -> Text { "/analyses/{at + 1}" }

fn World.at(self, back: Back) -> Int { max(@analyses.size - 1 - back, 0) }

fn World.drawn(self) -> List<Definition> {
  @catalog.map((code, each) => Definition { code, kind: each.kind, inputs: each.inputs })
}

fn World.status(self, at: Int) -> Text {
  one = @analyses[at]
  is_later_signed = @analyses[at + 1..].any(later => later.is_signed and later.event == one.event)
  if not one.is_signed {
    return if one.edits.is_empty() and not is_later_signed { "open" } else { "outdated" }
  }

  if is_later_signed { return "superseded" }
  if one.edits.is_empty() { "signed" } else { "reopened" }
}

fn Remembered.find(self, code: Str) -> Version? { @causes.first_where(each => each.code == code) }

fn Remembered.guards(self, code: Str) -> Bool {
  @safeguards.any(each => each.fault == code and not each.is_defeated)
}

// Whether the cause is in the analysis's tree, or in the support of a safeguard that it still has.
fn World.rests_on(self, at: Int, code: Str) -> Bool {
  one = @analyses[at]
  one.find(code) is not none
    or one.safeguards.any(each => @supports[each.id].causes.any(cause => cause.code == code))
}

// Gives the safeguard its support as the catalog has it now, and judges it.
fn World.add(edit self, at: Int, new: Safeguard) {
  var support = Support {}, is_defeated = false
  if new.fails_with is some(top) {
    sets = minimal_cut_sets(@drawn(), top)
    is_defeated = sets.has([new.fault])
    support.causes = reached(@drawn(), top).map(code => copy @catalog[code])
    for other in support.causes {
      is_enough = sets.any(set => set.all(code => code == new.fault or code == other.code))
      if not is_defeated and is_enough {
        support.second_faults.push(SecondFault { fault: other.code, title: other.title })
      }
    }
  }

  @supports[@next_safeguard_id] = support
  @analyses[at].safeguards.push(Safeguard { ..new, id: @next_safeguard_id, is_defeated })
  @next_safeguard_id += 1
}

fn Remembered.bare_singles(self) -> List<Text> { @singles.filter(code => not @guards(code)) }

fn Remembered.has_twin(self, safeguard: Safeguard) -> Bool {
  @safeguards.any(each => {
    each.fault == safeguard.fault
      and each.description == safeguard.description
      and each.fails_with == safeguard.fails_with
  })
}

data LeftOut is Json { id: Int, fault: Text, reason: Text }

// Returns none if the safeguard still applies.
fn left_out(safeguard: Safeguard, source: Remembered, target: Remembered) -> LeftOut? {
  code = safeguard.fault
  reason = if target.find(code) is none {
    "left_tree"
  } else if source.edits.any(each => each.code == code) {
    "fault_edited"
  } else if target.singles.has(code) and not source.singles.has(code) {
    "now_single"
  } else {
    return none
  }

  LeftOut { id: safeguard.id, fault: code, reason }
}

// ## Steps, each taken on both the server and the model

// Two trees share the branch "shared", and each has causes of both teams. At first, neither has d
// or the monitor.
fn new_world() -> World {
  var world = World {
    engineers: [new_engineer("ann"), new_engineer("bo")],
    rita: new_reviewer("rita"),
    sam: new_reviewer("sam"),
  }

  for (team, drawn) in [
    (0, fault("a")),
    (0, fault("b")),
    (1, fault("c")),
    (1, all_of("shared", ["a", "b"])),
    (0, fault("d")),
    (1, any_of("monitor", ["d", "shared"])),
    (0, any_of("left", ["c", "shared"])),
    (1, all_of("right", ["a", "shared"])),
  ] {
    Definition { code, kind, inputs } = drawn
    if Event.from_name(code) is none {
      draw(world.engineers[team], [drawn])
    } else {
      draw_tree(world.engineers[team], [drawn])
    }

    world.team_of[code] = team
    world.catalog[code] = Version {
      code,
      revision: 1,
      title: "About {code}",
      kind,
      inputs,
      author_id: team + 2,
    }
  }

  world
}

fn World.run(edit self, event: Str) {
  expect analyze(@engineers[0], event) == path_of(@analyses.size)
  singles = minimal_cut_sets(@drawn(), event).filter(set => set.size == 1).map(set => copy set[0])
  causes = reached(@drawn(), event).map(code => copy @catalog[code])
  @analyses.push(Remembered { event, causes, singles })
}

fn World.attach(edit self, at: Int, code: Str, wording: Wording, fails_with: Code? = none) {
  description = "The {wording} safeguard"
  new = Safeguard {
    id: @next_safeguard_id,
    fault: code,
    description,
    reviewer_id: 4,
    fails_with: fails_with?.name,
  }

  body = json.object()
    .put("fault", new.fault)
    .put("description", new.description)
    .put("fails_with", new.fails_with)
    .finish()
  status = @rita.post("{path_of(at)}/safeguards", body).status()
  if @status(at) != "open" {
    expect status == 409
  } else if @analyses[at].find(code)?.kind != some(:fault) {
    expect status == 400
  } else {
    expect status == 201
    @add(at, new)
  }
}

fn World.correct(edit self, at: Int, pick: u8, wording: Wording) {
  if @analyses[at].safeguards.is_empty() { return }
  index = Int(pick) % @analyses[at].safeguards.size
  (before, description) = (copy @analyses[at].safeguards[index], "The {wording} safeguard")
  reply = correct(@sam, path_of(at), before.id, description)
  if @status(at) != "open" {
    expect conflict(reply) == "not_open"
    return
  }

  if description != before.description {
    id = @next_safeguard_id
    @analyses[at].safeguards[index] = Safeguard { ..before, id, description, reviewer_id: 5 }
    @supports[id] = copy @supports[before.id]
    @next_safeguard_id += 1
  }

  expect reply.status() == 200
  expect json.decode<Safeguard>(reply.body) == @analyses[at].safeguards[index]
}

fn World.remove(edit self, at: Int, pick: u8) {
  if @analyses[at].safeguards.is_empty() { return }
  index = Int(pick) % @analyses[at].safeguards.size
  id = @sam.get("{path_of(at)}/safeguards").int_at("items.{index}.id")
  is_open = @status(at) == "open"
  expect @sam.delete("{path_of(at)}/safeguards/{id}").status() == if is_open { 204 } else { 409 }
  if is_open { _ = @analyses[at].safeguards.remove(index) }
}

fn World.copy_over(edit self, at: Int, from: Int) {
  reply = copy_from(@sam, path_of(at), from + 1)
  (source, target) = (copy @analyses[from], copy @analyses[at])
  if @status(at) != "open" {
    expect reply.status() == 409
  } else if from == at or source.event != target.event {
    expect reply.status() == 400
  } else {
    // Whatever the rules on copying are, no safeguard goes missing unannounced.
    told = json.parse(reply.body).at("left_out").decode<List<LeftOut>>()
    shown = Remembered { ..target, safeguards: @items<Safeguard>("{path_of(at)}/safeguards") }
    for each in source.safeguards {
      expect shown.has_twin(each) != told.any(item => item.id == each.id)
    }

    missing = source.safeguards.filter(each => not target.has_twin(each))
    expect told == missing.filter_map(each => left_out(each, source, target))
    copies = missing.filter(each => left_out(each, source, target) is none)
    expect reply.int_at("copied") == copies.size
    for each in copies {
      @add(at, Safeguard { ..each, reviewer_id: 5, copied_from: from + 1 })
    }
  }
}

fn World.read(edit self, at: Int) {
  @analyses[at].last_read = @items<Safeguard>("{path_of(at)}/safeguards")
}

fn World.sign_as_read(edit self, at: Int) {
  one = copy @analyses[at]
  reply = sign_naming(@rita, path_of(at), one.last_read.map(each => each.id))
  if @status(at) != "open" {
    expect conflict(reply) == "not_open"
  } else if not one.bare_singles().is_empty() {
    expect conflict(reply) == "unaddressed_faults"
  } else if one.safeguards != one.last_read {
    expect conflict(reply) == "safeguards_differ"
  } else {
    expect reply.status() == 201 and reply.text_at("status") == "signed"
    @analyses[at].is_signed = true
  }
}

fn World.sign(edit self, at: Int) {
  @read(at)
  @sign_as_read(at)
}

// The cause as the change would leave it, still with its current revision and author.
fn World.changed(self, change: Change) -> Version {
  match change {
    :redraw(branch, is_all_of, input) => {
      var inputs: List<Text> = [input.name]
      inputs.push_unique(if branch == :shared { "b" } else { "shared" })
      kind: Kind = if is_all_of { :all_of } else { :any_of }
      Version { ..@catalog[branch.name], kind, inputs: inputs.sorted() }
    }
    :retitle(code) => Version { ..@catalog[code.name], title: "{@catalog[code.name].title}!" }
    :make_fault(code) => Version { ..@catalog[code.name], kind: :fault, inputs: [] }
    :make_branch(code, input) => Version {
      ..@catalog[code.name],
      kind: :any_of,
      inputs: [input.name],
    }
  }
}

fn World.revise(edit self, editor: Editor, change: Change) {
  new = @changed(change)
  owner = if @are_swapped { 1 - @team_of[new.code] } else { @team_of[new.code] }
  body = json.object()
    .put("revision", if editor == :out_of_date { new.revision - 1 } else { new.revision })
    .put("title", new.title)
    .put("kind", new.kind)
    .put("inputs", new.inputs)
  engineer = @engineers[if editor == :other_team { 1 - owner } else { owner }]
  reply = engineer.put("/causes/{new.code}", body.finish())

  if editor == :other_team {
    expect reply.status() == 403 and reply.text_at("code") == "other_team"
  } else if editor == :out_of_date {
    expect reply.status() == 409 and reply.text_at("code") == "stale_revision"
  } else if new.inputs.any(input => reached(@drawn(), input).has(new.code)) {
    expect reply.status() == 409 and reply.text_at("code") == "cycle"
  } else {
    reopened = if new == @catalog[new.code] {
      List<Int>()
    } else {
      @record(Version { ..new, revision: new.revision + 1, author_id: owner + 2 })
    }

    expect reply.status() == 200 and reply.json_at("reopened") == json.encode(reopened)
  }

  expect json.decode<Version>(@rita.get("/causes/{new.code}").body) == @catalog[new.code]
}

// Returns the ids of the analyses that were signed before the edit, and are reopened after it.
fn World.record(edit self, saved: Version) -> List<Int> {
  @catalog[saved.code] = saved
  var reopened = List<Int>()
  for at in 0..@analyses.size {
    before = @status(at)
    if @rests_on(at, saved.code) { @analyses[at].edits.push(saved) }
    if before == "signed" and @status(at) == "reopened" { reopened.push(at + 1) }
  }

  reopened
}

fn World.act(edit self, action: Action) {
  match action {
    :run(event) => @run(event.name)
    :attach(back, target, wording) => @attach(@at(back), target.name, wording)
    :attach_with(back, target, code) => @attach(@at(back), target.name, :usual, code)
    :correct(back, pick, wording) => @correct(@at(back), pick, wording)
    :remove(back, pick) => @remove(@at(back), pick)
    :copy_over(into, from) => @copy_over(@at(into), @at(from))
    :rerun_and_copy(back) => {
      from = @at(back)
      @run(copy @analyses[from].event)
      @copy_over(@at(0), from)
    }
    :read(back) => @read(@at(back))
    :sign_as_read(back) => @sign_as_read(@at(back))
    :sign(back) => @sign(@at(back))
    :address_and_sign(back) => {
      for code in @analyses[@at(back)].bare_singles() { @attach(@at(back), code, :usual) }
      @sign(@at(back))
    }
    :revise(change) => @revise(:owner, change)
    :revise_as(editor, change) => @revise(editor, change)
    :hand_over(code) => {
      @team_of[code.name] = 1 - @team_of[code.name]
      expect admin().put("/causes/{code}/team", team_body(@team_of[code.name])).status() == 200
    }
    :swap_teams => {
      @are_swapped = not @are_swapped
      for engineer in 0..2 {
        body = team_body(if @are_swapped { 1 - engineer } else { engineer })
        expect admin().put("/accounts/{engineer + 2}/team", body).status() == 200
      }
    }
    :crash => {
      kill()
      start([])
    }
  }

  for at in 0..@analyses.size { expect status_of(@rita, path_of(at)) == @status(at) }
}

fn team_body(team: Int) -> Text { json.object().put("team_id", team + 1).finish() }

// ## What the server shows

data Listed is Json { id: Int }
data Single is Json { fault: Text, is_addressed: Bool }

fn World.items<T: Json + Owned>(self, path: Str) -> List<T> {
  json.decode<List<T>>(@rita.get(path).json_at("items"))
}

fn World.expect_listed(self, filter: Str, fits: fn(Int) -> Bool) {
  expected = List.filled_by(@analyses.size, at => at).filter(fits).map(at => Listed { id: at + 1 })
  expect @items<Listed>("/analyses?{filter}") == expected.reversed()
}

fn World.expect_records(self) {
  for at, one in @analyses {
    path = path_of(at)
    expect @items<Version>("{path}/causes") == one.causes
    expect @items<Version>("{path}/edits") == one.edits
    expect @items<Safeguard>("{path}/safeguards") == one.safeguards
    expect @items<Single>("{path}/singles")
      == one.singles.map(code => Single { fault: code, is_addressed: one.guards(code) })
    for each in one.safeguards {
      (list, support) = ("{path}/safeguards/{each.id}", @supports[each.id])
      expect @items<Version>("{list}/causes") == support.causes
      expect @items<SecondFault>("{list}/second-faults") == support.second_faults
    }
  }

  for status in ["open", "outdated", "signed", "reopened", "superseded"] {
    @expect_listed("status={status}", at => @status(at) == status)
  }

  @expect_listed("event=left", at => @analyses[at].event == "left")
  for code in ["c", "d"] { @expect_listed("cause={code}", at => @rests_on(at, code)) }
}

// Few random reviews get as far as a safeguard or a signature, so some begin there.
type Beginning = bare | safeguarded | signed

test "the server agrees with a plain model of a review" (
  beginning: Beginning,
  fails_with: Code?,
  actions: Actions,
) {
  set_time_limit(120s)
  with_server(() => {
    var world = new_world()
    for event in Event.all {
      world.act(:run(event))
      if beginning != :bare {
        for target in Fault.all { world.act(:attach(0, target, :usual)) }
        if fails_with is some(code) {
          for target in Fault.all { world.act(:attach_with(0, target, code)) }
        }

        world.act(:read(0))
      }

      if beginning == :signed { world.act(:sign(0)) }
    }

    for action in actions { world.act(action) }
    world.expect_records()
  })
}

// What can happen to "left" between two analyses. At first c is a single fault, and a pairs with b.
const histories: List<List<Change>> = [
  [],
  [:retitle(:left)],  // No fault is edited.
  [:retitle(:a), :retitle(:c)],
  [:make_branch(:c, :a)],                   // c is no longer a fault, and a becomes a single.
  [:make_branch(:b, :c), :make_fault(:b)],  // An edit is undone.
  [:redraw(:shared, false, :a)],            // a and b become singles.
  [:redraw(:left, true, :c)],               // c is no longer a single.
  [:make_fault(:shared)],                   // a and b leave the tree.
  [:redraw(:left, false, :b)],              // c leaves it, and b becomes a single.
]

test "each kind of edit leaves the right safeguards to copy, and the rest are reported" {
  history = histories[each(0..histories.size)]
  present = each(Wording.all)
  with_server(() => {
    var world = new_world()
    world.act(:run(:left))
    for target in Fault.all { world.act(:attach(0, target, :usual)) }
    for action in [Action.correct(0, 0, :other), :sign(0)] { world.act(action) }
    for change in history { world.act(:revise(change)) }

    world.act(:run(:left))
    world.act(:attach(0, :b, present))
    for action in [Action.copy_over(0, 1), :copy_over(0, 1), :sign(0)] { world.act(action) }
    world.expect_records()
  })
}

// What can happen to the monitor. At first d knocks it out, and so does a with b.
const rewirings: List<List<Change>> = [
  [],
  [:retitle(:d)],
  [:redraw(:monitor, false, :c)],  // c alone knocks it out, and d leaves.
  [:redraw(:shared, false, :a)],   // The tree has this branch too.
  [:make_branch(:b, :d)],          // d enters the tree.
  [:make_fault(:monitor)],
  [:redraw(:monitor, true, :c), :retitle(:d)],  // d has left, but the support still has it.
  [:redraw(:monitor, false, :c), :redraw(:monitor, true, :a)],
]

test "each kind of edit to a support reopens its analysis, and shows in a copy" {
  set_time_limit(120s)
  (history, removed) = (rewirings[each(0..rewirings.size)], u8(each(0..4)))
  with_server(() => {
    var world = new_world()
    world.act(:run(:left))
    for (target, code) in [(Fault.a, Code.monitor), (:c, :monitor), (:c, :d), (:b, :left)] {
      world.act(:attach_with(0, target, code))
    }

    for action in [Action.remove(0, removed), :sign(0)] { world.act(action) }
    for change in history { world.act(:revise(change)) }
    for action in [Action.rerun_and_copy(0), :copy_over(0, 1), :sign(0)] { world.act(action) }
    world.expect_records()
  })
}

test "correcting an original and a copy changes no support, no verdict and no other safeguard" {
  set_time_limit(120s)
  (original, copied) = (u8(each(0..3)), u8(each(0..3)))
  with_server(() => {
    var world = new_world()
    world.act(:run(:left))
    for (target, code) in [(Fault.c, Code.left), (:a, :monitor), (:c, :d)] {
      world.act(:attach_with(0, target, code))
    }

    for action in [Action.rerun_and_copy(0), :correct(1, original, :other)] { world.act(action) }
    world.expect_records()
    for action in [Action.correct(0, copied, :other), :copy_over(0, 1), :rerun_and_copy(0)] {
      world.act(action)
    }

    for action in [Action.sign(0), :revise(:retitle(:d))] { world.act(action) }
    world.expect_records()
  })
}

// What can happen to an analysis of "left" that has safeguards on a and then c, the single fault.
const meddling: List<Action> = [
  :attach(0, :b, :usual),
  :attach(0, :c, :usual),
  :remove(0, 0),
  :remove(0, 1),
  :remove(0, 2),  // After a third is attached, this undoes that.
  :copy_over(0, 1),
  :correct(0, 1, :other),
  :correct(0, 1, :usual),  // This changes nothing, or undoes the one above.
]

test "a signature covers just what its signer read, whichever two changes come between" {
  set_time_limit(120s)
  (first, second) = (meddling[each(0..meddling.size)], meddling[each(0..meddling.size)])
  with_server(() => {
    var world = new_world()
    for wording in [Wording.other, :usual] {
      for action in [Action.run(:left), :attach(0, :a, wording), :attach(0, :c, wording)] {
        world.act(action)
      }
    }

    for action in [Action.read(0), first, second, :sign_as_read(0)] { world.act(action) }
  })
}

test "the last signature that a tree accepted is the one that stands, in any order of signing" {
  set_time_limit(120s)
  order = [each(0..4), each(0..4), each(0..4)]
  if Set.of(order).size < order.size { return }
  with_server(() => {
    var world = new_world(), last_accepted = List<Listed>()
    for event in [Event.left, :left, :right, :left] {
      for action in [Action.run(event), :attach(0, :c, :usual)] { world.act(action) }
    }

    for at in order {
      world.sign(at)
      if world.analyses[at].is_signed and world.analyses[at].event == "left" {
        last_accepted = [Listed { id: at + 1 }]
      }

      expect world.items<Listed>("/analyses?event=left&status=signed") == last_accepted
    }

    world.expect_records()
  })
}
