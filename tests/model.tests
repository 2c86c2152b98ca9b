// Compares the package, as a user sees it, with a plain model that's written from the spec.

import searchpath {
  Affected, Alias, BadQuery, Cache, Effect, Extent, Pending, Probe, Query, Resolution, SearchPath,
}

import ./helpers { recorded }

// The roots overlap and repeat, so that locations are often reached in several ways.
table Root | declared: Str | prefix: Str {
  here     | "."           | ""
  a        | "a"           | "a/"
  a_again  | "./a/"        | "a/"
  b        | "b"           | "b/"
}

table Name | text: Str {
  a        | "a"
  x        | "x"
  nested   | "a/x"
  aliased  | "@x"
}

// A name and the file that asks for it. Which root is that file's innermost depends on the setup.
table Written | text: Str {
  beside      | "./x"
  above       | "./../x"
  folder      | "."
  aliased     | "./@x"
  detour      | "./a/../x"
  ordinary    | "@x"
}

table File | location: Str {
  at_top   | "f"
  in_a     | "a/f"
  deep_a   | "a/a/f"
  deep_b   | "b/a/f"
}

type Asked = (Written, File)

data Setup {
  roots: [Root; 3],
  has_aliases: Bool,
  has_suffix: Bool,
  has_entry: Bool,
  // As in an archive, a folder then exists while anything is in it, and only files are reported.
  counts_folders: Bool,
}

fn Setup.search_path(self) -> SearchPath {
  aliases = [Alias { pattern: "@*", target: "a/*" }, Alias { pattern: "@x", target: "x" }]
  SearchPath(
    @roots.map(root => "{root.declared}"),
    aliases: aliases.filter(_ => @has_aliases),
    suffixes: if @has_suffix { [".t", ""] } else { [] },
    entries: if @has_entry { ["x"] } else { [] },
  )
}

fn Setup.plain_spellings(self, query: Query) -> List<Text> fails BadQuery {
  if query.from is some(file) and query.name.starts_with(".") {
    return [@plain_full_name(query.name, file)]
  }

  if @has_aliases and query.name == "@x" { ["a/x", "x"] } else { [query.name] }
}

fn Setup.plain_full_name(self, name: Str, file: Str) -> Text fails BadQuery {
  holders = @roots.map(root => root.prefix).filter(prefix => file.starts_with(prefix))
  innermost = holders.max_by(prefix => prefix.size) else fail :outside_roots(file)
  var full = file.trim_prefix(innermost).split('/').list(), is_at_start = true
  _ = full.pop()
  for part in name.split('/') {
    if part == ".." and is_at_start {
      _ = full.pop() else fail :bad_name(name, :above_root)
    } else if part != "." {
      full.push(part)
      is_at_start = false
    }
  }

  if full.has("..") { fail :bad_name(full.join("/"), :parent_part) }
  if full.is_empty() { fail :bad_name("", :empty) }
  full.join("/")
}

fn Setup.plain_candidates(self, query: Query) -> List<Text> {
  spellings = @plain_spellings(query) catch _ { return [] }
  suffixes: List<Text> = if @has_suffix { [".t", ""] } else { [""] }
  var all = List<Text>()
  for root in @roots {
    for spelling in spellings {
      for suffix in suffixes { all.push_unique("{root.prefix}{spelling}{suffix}") }
      if not @has_entry { continue }
      for suffix in suffixes { all.push_unique("{root.prefix}{spelling}/x{suffix}") }
    }
  }

  below = query.below else return all
  all[(all.find(below) else return []) + 1..]
}

fn Setup.refusal(self, query: Query) -> BadQuery? {
  _ = @plain_spellings(query) catch refusal { return refusal }
  below = try query.below
  is_candidate = @plain_candidates(Query { ..query, below: none }).has(below)
  if is_candidate { none } else { :not_a_candidate(below) }
}

// Files on a disk, and a cache that's told of each change to them.
data World {
  setup: Setup,
  files: Set<Text>,
  cache: Cache,
  queries: List<Query>,
  callers: List<Caller> = [],
  kept: Map<Query, List<Probe>> = Map(),
}

// A lookup under way. Its answers were true when they were read, and are delivered later.
// What it has kept counts as asked.
data Caller { pending: Pending, asked: List<Text>, replies: List<(Text, Bool)> = [] }

fn World.new(setup: Setup, names: [Name], asked: Asked) -> World {
  from_a_file = Query { name: asked.0.text, from: asked.1.location }
  var queries = List<Query>()
  for query in names.map(name => Query { name: name.text }) + [from_a_file] {
    // One that's refused at first may be accepted after a switch.
    below = setup.plain_candidates(query).first() else "a/x"
    queries.extend([query, Query { ..query, extent: :winner_only }, Query { ..query, below }])
  }

  World { setup, files: Set(), cache: Cache(setup.search_path()), queries }
}

fn is_present(location: Str, files: Set<Text>, setup: Setup) -> Bool {
  files.has(location)
    or (setup.counts_folders and files.any(file => file.starts_with("{location}/")))
}

fn World.copies(self, query: Query) -> List<Text> {
  @setup.plain_candidates(query).filter(location => is_present(location, @files, @setup))
}

fn World.expect_true(self, query: Query, resolution: Resolution) {
  var tried = List<Text>(), absences = List<Text>(), copies = List<Text>()
  for location in @setup.plain_candidates(query) {
    if query.extent == :winner_only and not copies.is_empty() { break }
    tried.push(location)
    if is_present(location, @files, @setup) {
      copies.push(location)
    } else if copies.is_empty() {
      absences.push(location)
    }
  }

  expect resolution.tried.map(probe => probe.location) == tried
  expect resolution.winner() == copies.first() and resolution.absences() == absences
  expect resolution.shadowed() == copies.filter(location => location != copies[0])
}

fn World.toggle_file(edit self, location: Text) {
  remembered = @queries.filter(query => @cache.status(query) == :fresh)
  before = remembered.map(query => @copies(query))
  is_new = @files.add(location)
  if not is_new { @files.swap_remove(location) }
  is_there = is_present(location, @files, @setup)

  // The cache can't know whether a folder came or went with the file, or has taken a copy's place.
  is_folder_in_doubt = remembered.map(query => {
    resolution = @cache.get(query) else panic("it's fresh")
    resolution.tried.any(
      probe => (location.starts_with("{probe.location}/") and probe.exists != is_there)
        or (location == probe.location and probe.exists and is_there)
    )
  })

  affected = if is_there { @cache.appeared(location) } else { @cache.vanished(location) }
  @drop_kept_near(location)

  for at, query in remembered {
    after = @copies(query)
    effects = affected.filter(one => one.query == query).map(one => one.effect)
    could_be_a_folder =
      @setup.plain_candidates(query).any(place => place.starts_with("{location}/"))
    if after.first() != before[at].first() or is_folder_in_doubt[at] {
      expect effects == [:stale]
    } else if not could_be_a_folder {
      shadows_changed = after != before[at] and query.extent == :all_copies
      if shadows_changed { expect effects == [:shadows_changed] } else { expect effects.is_empty() }
    }
  }
}

fn World.replace_folder(edit self, folder: Text, contents: [Text], is_known: Bool) {
  @files.retain(location => location != folder and not location.starts_with("{folder}/"))
  for name in contents { @files.add("{folder}/{name}") }
  _ = if is_known and contents.is_empty() {
    @cache.vanished(folder)
  } else {
    @cache.changed(folder)
  }

  @drop_kept_near(folder)
}

// Puts a folder in a file's place, and reports only the folder.
fn World.replace_file(edit self, location: Text) {
  @files.retain(file => file != location and not file.starts_with("{location}/"))
  @files.add("{location}/other")
  _ = @cache.appeared(location)
  @drop_kept_near(location)
}

fn World.kept_for(self, query: Query) -> List<Probe> { @kept.get(query) else [] }

fn World.drop_kept_near(edit self, location: Text) {
  @kept = @kept.filter(
    (query, _) => not @setup.plain_candidates(query)
      .any(place => "{place}/".starts_with("{location}/") or location.starts_with("{place}/"))
  )
}

// Returns the answers that a lookup needs besides those that it has, in order.
fn World.lacking(self, query: Query, known: [Probe]) -> List<Probe> {
  var lacking = List<Probe>()
  for location in @setup.plain_candidates(query) {
    exists = is_present(location, @files, @setup)
    if not known.any(probe => probe.location == location) {
      lacking.push(Probe { location, exists })
    }

    if exists and query.extent == :winner_only { break }
  }

  lacking
}

fn World.resolve(edit self, query: Query) {
  if @setup.refusal(query) is some(refusal) {
    expect @cache.resolve(query, _ => true) fails refusal
    return
  }

  lacking = @lacking(query, if @cache.get(query) is some(r) { r.tried } else { @kept_for(query) })
  var asked = List<Text>()
  resolution = @cache.resolve(
    query,
    location => recorded(edit asked, location, is_present(location, @files, @setup)),
  )

  @expect_true(query, resolution)
  expect asked == lacking.map(probe => probe.location)
}

fn World.start(edit self, query: Query) {
  if @setup.refusal(query) is some(refusal) {
    expect @cache.start(query) fails refusal
    return
  }

  asked = @kept_for(query).map(probe => probe.location)
  @callers.push(Caller { pending: @cache.start(query), asked })
}

fn World.switch(edit self, setup: Setup, asks: Bool) {
  earlier = copy self
  @setup = Setup { ..setup, counts_folders: @setup.counts_folders }
  var asked = List<Text>()
  affected = if asks {
    @cache.switch_asking(
      setup.search_path(),
      location => recorded(edit asked, location, is_present(location, @files, @setup)),
    )
  } else {
    @cache.switch(setup.search_path())
  }

  var needed = Set<Text>()
  for query in Set.of(@queries) {
    effect = @judge(query, earlier, asks, edit needed)
    expect affected.filter(one => one.query == query).map(one => one.effect)
      == [effect].filter_map(one => one)
    expect @cache.status(query)
      == if effect == :stale { :stale } else { earlier.cache.status(query) }
  }

  expect Set.of(asked) == needed and asked.size == needed.size
}

// Returns what a switch should do to a lookup, and notes what it should keep and ask for.
fn World.judge(
  edit self,
  query: Query,
  earlier: World,
  asks: Bool,
  edit needed: Set<Text>,
) -> Effect? {
  status = earlier.cache.status(query)
  candidates = @setup.plain_candidates(query)
  is_refused = @setup.refusal(query) is not none
  if status == :unknown { return none }
  if not is_refused and candidates == earlier.setup.plain_candidates(query) { return none }

  var known = @kept_for(query)
  if earlier.cache.get(query) is some(before) and not is_refused {
    lacking = @lacking(query, before.tried)
    known = before.tried + lacking.filter(_ => asks)
    if asks { needed.extend(lacking.map(probe => probe.location)) }

    copies = @copies(query)
    if (asks or lacking.is_empty()) and copies.first() == before.winner() {
      shadowed = copies.filter(location => location != copies[0] and query.extent == :all_copies)
      return if shadowed == before.shadowed() { none } else { :shadows_changed }
    }
  }

  @kept[query] = known.filter(probe => candidates.has(probe.location))
  if status == :stale { none } else { :stale }
}

// Has one caller read more answers from the disk, deliver some, and finish if it can.
fn World.advance(edit self, at: Size, reads: u8, deliveries: [u8]) {
  edit caller = @callers[at]
  for _ in 0..reads {
    location = caller.pending.lookup.next_request() else break
    expect not caller.asked.has(location)
    caller.asked.push(location)
    caller.replies.push((location, is_present(location, @files, @setup)))
  }

  for pick in deliveries {
    if caller.replies.is_empty() { break }
    (location, exists) = caller.replies.remove(Int(pick) % caller.replies.size)
    caller.pending.lookup.answer(location, exists)
  }

  if caller.pending.lookup.resolution() is none { return }
  pending = @callers.remove(at).pending
  if @cache.remember(pending) is some(resolution) { @expect_true(pending.query, resolution) }
}

// Each number picks among the queries, their candidates, the files or the callers.
type Step =
  | resolve(u8)
  | start(u8)
  | advance(u8, u8, [u8; 16])
  | forget(u8)
  | toggle_file(u8, u8)
  | replace_file(u8)
  | replace_folder(Root, Name?, Bool)
  | switch(Setup, Bool)
  | switch_root(u8, Root, Bool)

fn World.query(self, pick: u8) -> Query { @queries[Int(pick) % @queries.size] }

fn World.step(edit self, step: Step) {
  match step {
    :resolve(pick) => @resolve(@query(pick))
    :start(pick) => @start(@query(pick))
    :advance(pick, reads, deliveries) => if not @callers.is_empty() {
      @advance(Int(pick) % @callers.size, reads, deliveries)
    }
    :forget(pick) => @cache.forget(@query(pick))
    :toggle_file(pick, place) => {
      places = @setup.plain_candidates(Query { ..@query(pick), below: none })
      if not places.is_empty() { @toggle_file(places[Int(place) % places.size]) }
    }
    :replace_file(pick) => if not @files.is_empty() {
      @replace_file(@files.key_at(Int(pick) % @files.size))
    }
    :replace_folder(root, name, is_known) => {
      contents: List<Text> = if name is some(inside) { [inside.text] } else { [] }
      @replace_folder(if root == :b { "b" } else { "a" }, contents, is_known)
    }
    :switch(setup, asks) => @switch(setup, asks)
    :switch_root(pick, root, asks) => {
      var setup = copy @setup
      setup.roots[Int(pick) % setup.roots.size] = root
      @switch(setup, asks)
    }
  }

  @kept = @kept.filter((query, _) => @cache.status(query) is :stale | :pending)
}

test "whatever is remembered is true, while several callers, changes and switches interleave" (
  setup: Setup,
  names: [Name; 2],
  asked: Asked,
  steps: List<Step>,
) {
  var world = World(setup, names, asked)
  for step in steps {
    world.step(step)
    for query in world.queries {
      if world.cache.get(query) is some(resolution) { world.expect_true(query, resolution) }
    }
  }
}

test "a change names just the lookups that it affects" (
  setup: Setup,
  names: [Name; 2],
  asked: Asked,
  toggles: List<(u8, u8)>,
) {
  var world = World(setup, names, asked)
  for (pick, place) in toggles {
    for at in 0..world.queries.size { world.step(:resolve(u8(at))) }
    world.step(:toggle_file(pick, place))
  }
}

// Random steps leave most lookups unknown, and few files. This starts with plenty of both.
test "a switch names, asks and keeps just what it should" (
  setup: Setup,
  names: [Name; 2],
  asked: Asked,
  files: [(u8, u8); 8],
  switches: List<(Setup, Bool, [Step; 3])>,
) {
  var world = World(setup, names, asked)
  for (pick, place) in files { world.step(:toggle_file(pick, place)) }
  for (next, asks, steps) in switches {
    for at in 0..world.queries.size { world.step(:resolve(u8(at))) }
    world.step(:switch(next, asks))
    for step in steps { world.step(step) }
  }
}

test "a lookup is listed once, from when it goes stale until it has a result or is forgotten" (
  setup: Setup,
  name: Name,
  asked: Asked,
  steps: List<Step>,
) {
  var world = World(setup, [name], asked), owed = Set<Query>()
  for step in steps {
    world.step(step)
    if step is :forget(pick) { owed.swap_remove(world.query(pick)) }
    for query in world.queries {
      if world.cache.status(query) == :stale { owed.add(query) }
      if world.cache.get(query) is not none { owed.swap_remove(query) }
    }

    listed = world.cache.stale()
    expect Set.of(listed) == owed and listed.size == owed.size
  }
}
