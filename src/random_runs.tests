// Plays random steps in two projects, against the server and against the model in model.tests, and
// compares the answer to each step and all that's shown after it.
import calls { Edit, Seen }
import random
import server/scenarios { TestClient, kill, start }
import ../share/depths { Depth, Direction, Fall }
import ../share/fit { opening }
import ../share/lifecycle { Plan, Step }
import ../share/timber { BeamSpec, Hole, Joint, Limits }
import ../share/trades { Trade }
import ./account { signed_in }
import ./beams
import ./board
import ./crew
import ./main { play }
import ./model { Person, Site, Wish }
import ./old_stores { old_workshop, play_on }
import ./people { id_of, invited }
import ./projects
import ./requests { Approvals, Version }
import ./rivals { Rivals }
import ./state

type Answer = accepted | unseen | forbidden | out_of_date | invalid

// `people` has each Person's client and id. `tried` has each kind of step and answer so far.
type Run { rng: random.Rng, people: List<(TestClient, Text)>, tried: Set<(Text, Answer)> = Set() }

fn Run.between(edit self, low: Int, high: Int) -> Int { low + @rng.below(high - low + 1) }

fn Run.one_in(edit self, count: Int) -> Bool { @rng.below(count) == 0 }

fn Run.pick<T: Copy>(edit self, choices: [T]) -> T { copy choices[@rng.below(choices.size)] }

// Usually the person whose job it is.
fn Run.usually(edit self, person: Person) -> Person {
  if @one_in(5) { @pick(Person.all) } else { person }
}

fn Run.client(self, person: Person) -> read TestClient { @people[Int(person)].0 }

// Makes a call, and returns whether it was accepted. It has to be unless the model has an
// objection, and then the refusal has to be for one of those. An outsider is only ever told that
// it's not there.
fn Run.call<T: Owned>(
  edit self,
  kind: Str,
  site: Site,
  person: Person,
  call: calls.ExportCall<T>,
  objections: [(Answer, Bool)],
) -> Bool {
  answer = answer_to(@client(person), call)
  @tried.add((kind, answer))
  reasons = objections.filter(((_, applies)) => applies).map(((reason, _)) => reason)
  if not site.is_seen_by(person) {
    expect answer is :unseen
  } else if reasons.is_empty() {
    expect answer is :accepted
  } else {
    expect reasons.has(answer)
  }

  answer is :accepted
}

fn answer_to<T: Owned>(client: TestClient, call: calls.ExportCall<T>) -> Answer {
  _ = client.send(call) catch refusal {
    if refusal.code == "changed_elsewhere" { return :out_of_date }
    return match refusal.kind {
      :not_found => :unseen
      :forbidden => :forbidden
      :invalid => :invalid
      else => panic("no model gives this: {refusal.message}")
    }
  }

  :accepted
}

// ## Requests

// Most of these are within a millimeter of where they'd just pass.
fn Run.some_position(edit self, site: Site, number: Int, plan: Plan) -> Int {
  var probe = copy plan
  probe.hole.position = @between(1, model.longest)
  edge = site.nearest_free(number, probe) else return probe.hole.position
  if @one_in(4) { probe.hole.position } else { edge + @pick([-1, 0, 0, 0, 1]) }
}

// So are most of these.
fn Run.some_depth(edit self, site: Site, plan: Plan, fall: Fall?) -> Depth {
  var depth = Depth { upstream: @between(1, 240), fall }
  if site.nearest_depth(Plan { ..copy plan, depth }) is some(edge) and not @one_in(5) {
    depth.upstream = edge + @pick([-1, 0, 0, 0, 0, 0, 1])
  }

  depth
}

fn Run.some_plan(edit self, site: Site, number: Int) -> Plan {
  ids = site.beams.keys()
  var plan = Plan {
    purpose: "Pipe {@between(1, 99)}",
    hole: opening(1, @between(1, 65)),
    beam_ids: [@pick(ids)],
  }

  for _ in 0..@between(0, 2) { plan.beam_ids.push(@pick(ids)) }
  plan.hole.position = @some_position(site, number, plan)
  if @one_in(2) {
    per_meter = if @one_in(4) { @between(1, 100) } else { @pick([2, 10, 20]) }
    fall = Fall { per_meter, toward: @pick(Direction.all) }
    plan.depth = @some_depth(site, plan, if @one_in(4) { none } else { fall })
  }

  plan
}

fn Run.send(edit self, edit site: Site) {
  (author, number) = (@pick(Person.all), site.wishes.size + 1)
  plan = @some_plan(site, number)
  asking = Server.requests.send(site.id, plan)
  is_sent = @call("send", site, author, asking, [
    (:forbidden, not site.crew.has(author)),
    (:invalid, not site.is_free(number, plan)),
  ])
  trade = site.crew.get(author) else return
  if is_sent {
    site.wishes.push(Wish { author, trade, plan, history: [(:send, author, "")] })
    return
  }

  if site.is_level(plan) { @tried.add(("level", :invalid)) }
  offer = match site.offer(number, plan) {
    :at(position, none) => "The nearest position that passes is {position} mm."
    :at(position, some(depth)) => "passes is {position} mm, and the nearest depth is {depth} mm."
    :no_position => "No position passes at this diameter."
    :no_depth => "No depth passes in all of these beams."
    :neither => "No position passes at this diameter, and no depth passes in all of these beams."
  }

  expect @client(author).send(asking) fails e and e.message.ends_with(offer)
}

// Usually one that's ready for the step. Many withdrawals are of approved ones, to leave some to
// settle.
fn Run.some_number(edit self, site: Site, step: Step) -> Int {
  wants_approved = step is :withdraw and @one_in(2)
  var ready = List<Int>()
  for index, wish in site.wishes {
    if wish.is_ready_for(step) and (wish.stage is :approved or not wants_approved) {
      ready.push(index + 1)
    }
  }

  if ready.is_empty() or @one_in(4) { @between(1, site.wishes.size) } else { @pick(ready) }
}

fn Run.take_step(edit self, edit site: Site, step: Step) {
  if site.wishes.is_empty() { return }
  number = @some_number(site, step)
  wish = copy site.wishes[number - 1]
  person = @usually(if step is :revise | :withdraw { wish.author } else { :lead })
  is_stale = @one_in(8)
  revision = wish.history.size - if is_stale { 1 } else { 0 }
  seen = Seen.of(Version { project_id: site.id, number, revision })
  is_move = step is :revise and @one_in(2)
  var plan = copy wish.plan
  if is_move {
    plan.hole.position = @some_position(site, number, plan)
    if wish.plan.depth is some(was) { plan.depth = @some_depth(site, plan, was.fall) }
  } else if step is :revise {
    plan = @some_plan(site, number)
  }

  objections: List<(Answer, Bool)> = [
    (:out_of_date, is_stale),
    (:forbidden, not site.entitles(person, wish, step)),
    (:invalid, not wish.is_ready_for(step)),
    (:invalid, step is :revise | :approve and not site.is_free(number, plan)),
    (:invalid, step is :mark_cut and not site.has_room(number, plan)),
  ]
  note = if step is :decline { "Knot {@between(1, 99)}" } else { "" }
  is_taken = if step is :revise and not is_move {
    // Either the version is out of date, or the plan that the form began from is.
    revising = if is_stale and @one_in(2) {
      older = Plan { ..copy wish.plan, purpose: "Older" }
      Server.requests.revise(
        Seen.of(Version { ..seen.value, revision: wish.history.size }),
        Edit.of(older, plan),
      )
    } else {
      Server.requests.revise(seen, Edit.of(wish.plan, plan))
    }

    @call("revise", site, person, revising, objections)
  } else {
    call = match step {
      :send | :revise => Server.requests.move(seen, plan.hole.position, depth: plan.depth?.upstream)
      :approve => Server.requests.approve(seen)
      :decline => Server.requests.decline(seen, note)
      :take_back => Server.requests.take_back(seen)
      :mark_cut => Server.requests.mark_cut(seen)
      :withdraw => Server.requests.withdraw(seen)
      :mark_not_drilled => Server.requests.mark_not_drilled(seen)
    }

    @call(if is_move { "move" } else { step.name }, site, person, call, objections)
  }

  if is_taken {
    site.wishes[number - 1].plan = plan
    site.wishes[number - 1].take_step(step, person, note)
  }
}

// A few requests are sent first, since not many wait and pass at once otherwise. Then about half of
// all the requests are named. They needn't be waiting, and some are named as they were a step ago.
fn Run.approve_all(edit self, edit site: Site) {
  for _ in 0..6 { @send(edit site) }

  var shown = List<Version>(), waiting = List<Int>()
  for index, wish in site.wishes {
    revision = wish.history.size - if @one_in(8) { 1 } else { 0 }
    if @one_in(2) {
      shown.push(Version { project_id: site.id, number: index + 1, revision })
    }
  }

  (person, call) = (@usually(:lead), Server.requests.approve_all(site.id, shown))
  if person is not :lead {
    _ = @call("approve_all", site, person, call, [(:forbidden, true)])
    return
  }

  passing = shown.count(it => {
    var alone = copy site
    not alone.approve_all([(it.number, it.revision)]).is_empty()
  })

  approved = site.approve_all(shown.map(it => (it.number, it.revision)))
  for index, wish in site.wishes {
    if wish.is_waiting() { waiting.push(index + 1) }
  }

  expect @client(:lead).send(call) == Approvals { approved, waiting }
  if approved.size > 1 { @tried.add(("approve_all", :accepted)) }
  if approved.size < passing { @tried.add(("rival_left", :accepted)) }
}

// ## Beams and crews

fn Run.some_name(edit self) -> timber.Label { "{@pick(["B", "b"])}{@between(1, 6)}" }

fn Run.some_beam(edit self, name: timber.Label) -> BeamSpec {
  length = @between(1500, 3000)
  limits = Limits {
    max_diameter: @between(50, 90),
    end_distance: @between(50, 300),
    spacing: @between(40, 250),
    edge_distance: if @one_in(8) { none } else { @between(20, 90) },
  }

  var beam = BeamSpec {
    name,
    assembly: @pick(["Ceiling", "Wall"]),
    length,
    height: @between(200, 300),
    limits,
  }

  if @one_in(2) { beam.start = @between(0, model.longest - 3000) }
  if not @one_in(8) { beam.across = 25 * @between(0, 80) }
  for id in 0..@between(0, 2) {
    beam.joints.push(Joint {
      id,
      name: "Mortise",
      opening: opening(@between(1, length), @between(10, 120)),
    })
  }

  beam
}

fn Run.add_beam(edit self, edit site: Site) {
  beam = @some_beam(@some_name())
  is_taken = site.has_beam_called(beam.name)
  if @call("add_beam", site, :lead, Server.beams.add(site.id, beam, 1), [(:invalid, is_taken)]) {
    for listed in @client(:lead).send(Server.beams.list(site.id)) {
      if not site.beams.has(listed.id) { site.beams[listed.id] = beam }
    }
  }
}

fn Run.edit_beam(edit self, edit site: Site) {
  id = @pick(site.beams.keys())
  before = site.beams.get(id) else panic("it was picked from these")
  (other, was) = (@some_beam(before.name), copy before)
  var beam = copy was
  match @between(1, 15) {
    1 => beam.limits.max_diameter = @between(20, 90)
    2 => beam.limits.end_distance += @pick([-10, 1, 100])
    3 => beam.limits.spacing += @pick([-5, 1, 100])
    4 => beam = BeamSpec { ..beam, length: other.length, joints: other.joints }
    5 => beam = other
    6 => beam.name = @some_name()
    7 => beam.start = other.start
    8 => beam.across = other.across
    9 => beam.across = (beam.across else 0) + @pick([1, 25])
    10 => beam.limits.edge_distance = other.limits.edge_distance
    11 => beam.height += @pick([-20, -1, 1])
    12 => if @one_in(2) { beam.across = none } else { beam.limits.edge_distance = none }
    13..=14 => beam.across = @pick(site.beams.values()).across
    else => beam.name = "X{@between(1, 9)}"
  }

  beam.height = beam.height.clamp(100, 300)
  is_renamed = beam.name.lower_ascii() != was.name.lower_ascii()
  has_hole = site.wishes.any(wish => wish.is_hole() and wish.plan.beam_ids.has(id))

  var edited = copy site
  edited.beams[id] = beam
  if edited.has_moved_a_hole(site) and edited.do_all_holes_pass() {
    @tried.add(("move_hole", :invalid))
  }

  editing = Server.beams.update(site.id, id, Edit.of(was, beam))
  if @call(if is_renamed { "rename_beam" } else { "edit_beam" }, site, :lead, editing, [
    (:invalid, edited.has_moved_a_hole(site)),
    (:invalid, not edited.do_all_holes_pass()),
    (:invalid, is_renamed and (has_hole or site.has_beam_called(beam.name))),
  ]) {
    site = edited
  }
}

fn Run.remove_beam(edit self, edit site: Site) {
  if site.beams.size == 1 { return }
  unnamed = site.beams.keys().filter(id => not site.wishes.any(wish => wish.plan.beam_ids.has(id)))
  id = if unnamed.is_empty() or @one_in(4) { @pick(site.beams.keys()) } else { @pick(unnamed) }
  is_named = not unnamed.has(id)
  removing =
    Server.beams.remove(site.id, Seen.of(@client(:lead).send(Server.beams.one(site.id, id))))
  if @call("remove_beam", site, :lead, removing, [(:invalid, is_named)]) {
    _ = site.beams.swap_remove(id)
  }
}

fn Run.set_trade(edit self, edit site: Site, person: Person, trade: Trade?) {
  id = @people[Int(person)].1
  if trade is some(given) {
    @client(:lead).send(Server.crew.add(site.id, id, given))
    site.crew[person] = given
  } else {
    @client(:lead).send(Server.crew.remove(site.id, id))
    _ = site.crew.swap_remove(person)
  }
}

// ## What's shown

fn name_of(person: Person) -> Str {
  if person is :lead { "Workshop lead" } else { person.name }
}

fn as_named(numbers: [Int]) -> Rivals {
  Rivals { numbers: numbers[..min(10, numbers.size)], has_more: numbers.size > 10 }
}

fn compare_beams(client: TestClient, site: Site) {
  listed = client.send(Server.beams.list(site.id))
  expect listed.map(beam => beam.spec)
    == site.beams.values().sorted_by(it => (it.assembly[..], it.name.lower_ascii()))
  for beam in listed {
    var holes = List<Hole>()
    for index, wish in site.wishes {
      if not wish.is_hole() or not wish.plan.beam_ids.has(beam.id) { continue }
      holes.push(Hole {
        number: index + 1,
        trade: wish.trade,
        bore: opening(wish.plan.hole.position - beam.spec.start, wish.plan.hole.width),
        depth: site.depth_in(wish.plan, beam.id),
        stage: if wish.stage is :cut {
          :cut
        } else if wish.is_withdrawn {
          :unsettled
        } else {
          :approved
        },
      })
    }

    expect site.beams.get(beam.id) == beam.spec and beam.holes == holes
  }
}

fn Run.compare_cards(edit self, site: Site, person: Person) {
  cards = @client(person).send(Server.board.cards(site.id))
  expect cards.size == site.wishes.size
  for index, card in cards {
    (number, wish) = (index + 1, site.wishes[index])
    expect (card.number, card.status, card.plan, card.trade)
      == (number, wish.status(), wish.plan, wish.trade)
    expect card.author == name_of(wish.author) and card.is_mine == (wish.author == person)
    expect card.note == wish.history.last()?.2
    reasons = wish.history.filter(it => it.0 is :decline).map(it => it.2)
    expect card.earlier_reason == if wish.is_waiting() { reasons.last() } else { none }
    expect card.version == Version { project_id: site.id, number, revision: wish.history.size }
    expect card.steps
      == Step.all.filter(step => site.entitles(person, wish, step) and wish.is_ready_for(step))
    for id in wish.plan.beam_ids {
      expect site.beams.get(id).map(beam => card.course.depth_in(beam))
        == site.depth_in(wish.plan, id)
    }

    if wish.is_hole() and wish.plan.depth?.fall is not none { @tried.add(("fall", :accepted)) }
    match card.verdict {
      none => expect not wish.is_waiting()
      some(:passes(rivals, maybe_drilled)) => {
        expect wish.is_waiting() and site.is_free(number, wish.plan)
        expect rivals == as_named(site.rivals(number, :waiting))
        expect maybe_drilled == as_named(site.rivals(number, :withdrawn_after_approval))
        if not rivals.numbers.is_empty() { @tried.add(("rivals", :accepted)) }
      }
      some(:blocked(problems, offer)) => {
        expect wish.is_waiting() and not problems.is_empty()
        expect offer == site.offer(number, wish.plan) and not site.is_free(number, wish.plan)
        @tried.add(("offer", :accepted))
      }
    }
  }
}

fn Run.compare(edit self, site: Site, person: Person) {
  client = copy @client(person)
  summary = client.send(Server.projects.list()).first_where(it => it.id == site.id)
  if not @call("look", site, person, Server.projects.one(site.id), []) {
    expect summary is none
    return
  }

  expect summary?.waiting == site.wishes.count(wish => wish.is_waiting())
  expect summary?.approved
    == site.wishes.count(wish => wish.stage is :approved and not wish.is_withdrawn)
  expect summary?.cut == site.wishes.count(wish => wish.stage is :cut)
  compare_beams(client, site)
  @compare_cards(site, person)
}

fn compare_histories(lead: TestClient, site: Site) {
  for index, wish in site.wishes {
    expect lead.send(Server.board.history(site.id, index + 1))
        .map(it => (it.step, it.name, it.note))
      == wish.history.map(((step, person, note)) => (step, Text(name_of(person)), note))
  }
}

// ## The runs

fn Run.open_site(edit self, name: state.Name) -> Site {
  var site = Site { id: @client(:lead).send(Server.projects.add(name)) }
  @set_trade(edit site, :paul, :plumbing)
  @set_trade(edit site, :elke, :electrical)
  for _ in 0..3 { @add_beam(edit site) }

  site
}

// The project that lost_places.tests calls Shed, with its beams shortened to what the model
// searches.
fn Run.open_old_site(edit self, id: Str) -> Site {
  (lead, plan) = (copy @client(:lead), @client(:lead).send(Server.board.card(id, 1)).plan)
  var site = Site { id }
  @set_trade(edit site, :paul, :plumbing)
  @set_trade(edit site, :elke, :electrical)
  for beam in lead.send(Server.beams.list(id)) {
    shorter = BeamSpec { ..beam.spec, length: 2000 }
    site.beams[beam.id] = lead.send(Server.beams.update(id, beam.id, Edit.of(beam.spec, shorter)))
  }

  var pipe = Wish {
    author: :paul,
    trade: :plumbing,
    plan,
    history: [(:send, :paul, "")],
    has_lost_place: true,
  }

  pipe.take_step(:approve, :lead, "")
  pipe.take_step(:withdraw, :paul, "")
  site.wishes.push(pipe)
  site
}

fn Run.act(edit self, edit site: Site) {
  match @between(1, 47) {
    1..=11 => @send(edit site)
    12..=17 => @take_step(edit site, :approve)
    18..=21 => @take_step(edit site, :revise)
    22..=31 => @take_step(edit site, @pick([Step.decline, :take_back, :mark_cut, :withdraw]))
    32..=34 | 44..=45 => @edit_beam(edit site)
    35 => @add_beam(edit site)
    36 => {
      @add_beam(edit site)  // Requests soon name all of the older ones.
      @remove_beam(edit site)
    }
    37..=39 => @set_trade(
      edit site,
      @pick(Person.all),
      @pick([some(Trade.plumbing), some(Trade.electrical), none]),
    )
    40..=41 => @take_step(edit site, :withdraw)
    42..=43 => @take_step(edit site, :mark_not_drilled)
    46 => @approve_all(edit site)
    else => {
      kill()
      start([])
    }
  }
}

// Returns each kind of step and answer that came up.
fn play_run(seed: Int, steps: Int) -> Set<(Text, Answer)> {
  lead = signed_in("lead")
  var run = Run {
    rng: random.new(seed),
    people: [(copy lead, id_of(lead, "lead")), invited("paul"), invited("elke")],
  }

  var sites = [run.open_site("Barn"), run.open_site("School")]
  for _ in 0..steps {
    index = if run.one_in(4) { 1 } else { 0 }
    run.act(edit sites[index])
    run.compare(sites[index], run.pick(Person.all))
  }

  for site in sites {
    run.compare(site, :lead)
    compare_histories(lead, site)
  }

  run.tried
}

test "the server accepts, refuses and shows just what the model does" (seed: u32) with scenarios {
  set_time_limit(3m)
  play(() => { _ = play_run(seed, 60) })
}

test "the server agrees with the model on older data, where a request has lost its place" (
  seed: u32,
) with scenarios {
  set_time_limit(3m)
  play_on(:lost_places, () => {
    shop = old_workshop("Shed")
    people = [(copy shop.lead, "lead"), (copy shop.paul, "paul"), (copy shop.elke, "elke")]
    var run = Run {
      rng: random.new(seed),
      people: people.map(((client, name)) => (client, id_of(shop.lead, name))),
    }

    var site = run.open_old_site(shop.id)
    for _ in 0..30 {
      run.act(edit site)
      run.compare(site, run.pick(Person.all))
    }

    compare_histories(shop.lead, site)
  })
}

test "a long run agrees with the model, and has each kind of step both accepted and refused"
    with scenarios {
  set_time_limit(3m)
  play(() => {
    tried = play_run(2, 800)
    for kind in [
      "send", "revise", "move", "approve", "decline", "take_back", "mark_cut", "withdraw",
      "mark_not_drilled", "add_beam", "edit_beam", "rename_beam", "remove_beam", "look",
      "approve_all",
    ] {
      expect tried.has((kind, :accepted)) and Answer.all.count(it => tried.has((kind, it))) > 1
    }

    expect tried.has(("rivals", :accepted)) and tried.has(("offer", :accepted))
    expect tried.has(("fall", :accepted)) and tried.has(("move_hole", :invalid))
    expect tried.has(("rival_left", :accepted)) and tried.has(("level", :invalid))
    expect Answer.all.all(answer => tried.has(("approve", answer)))
  })
}
