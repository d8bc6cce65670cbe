// Finds the copies to draw, from the largest that's in view to the smallest, until the budget is
// spent. It works a little at a time, so that the page can show the lace as it grows.
//
// Umbrellas don't overlap, so their reflections nest. Each of those is a *pocket*, which holds one
// copy of each source and a few smaller pockets. Nothing in a pocket is larger than the pocket,
// so it needn't be opened until everything larger has been drawn, or at all if it's out of view.
import ./depth { Depth }
import ./frame { Frame }
import ./neck { Neck, Reach, deepest_among, nearest_neck, necks_of }
import ./plane { Circle }
import ./queue { Extent, Queue, Queued, largest }
import ./route { Route }
import ./source { Source, sources_of }
import ./stroke { Figure }
import ./trace { Dash, trace_strands, visible_size, widest_nib }
import ./warp { Warp }

// The queue's sizes are whole numbers, which count this many to a pixel.
const steps_per_pixel = 1024.0

// A copy that's smaller than this many pixels isn't drawn.
const least_size = 0.15

// Rounding may make a copy measure this much more than the pocket that it's in. It's a 64th of a
// pixel.
const slack = 16

// Tracing a dash takes about as long as sizing up this many sources.
const effort_per_dash = 8

// Everything that the lace depends on.
pub data Scene { figures: Frozen<List<Figure>>, rims: List<Circle>, frame: Frame, depth: Depth }

// One copy of the stroke whose position in the drawing is `figure`. `size` is what its dashes
// measure.
pub data Curl { figure: Int, route: Route, dashes: List<Dash>, size: Extent }

// A `sketch` is the copy of one source in a pocket, whose size has only been estimated from above.
type Lead = pocket(Frozen<Route>) | sketch(Frozen<Route>, source: Int) | traced(Curl)

// `budget` is how many more dashes may be drawn.
pub type Weaver {
  search: Search,
  leads: Queue<Lead>,
  pub readonly budget: Size,
  pub readonly is_spent: Bool = false,
}
  claim every queued in @leads.waiting() { @search.is_sound(queued) }

type Search {
  scene: Scene,
  sources: List<Source>,
  necks: List<Neck>,
  deepest: Size,
  widest_pen: F64,
}
  claim @deepest == deepest_among(@scene.rims)
  claim every source in @sources { source.route.follows(@scene.rims) }

pub fn Weaver.new(take scene: Scene, budget: Size) -> Weaver {
  claim result.budget == budget and not result.is_spent
  claim identical(result.search.scene, scene)

  sources = sources_of(scene.figures.value, scene.rims)
  widest_pen = scene.figures.value.map(figure => figure.width).max() else 0.0
  necks = necks_of(scene.rims, scene.figures.value, sources)
  deepest = deepest_among(scene.rims)
  search = Search { scene, sources, necks, deepest, widest_pen }
  var leads = Queue<Lead>()
  if not search.sources.is_empty() { leads.add(largest, :pocket(Frozen.of(Route.direct()))) }

  Weaver { search, leads, budget }
}

pub fn Weaver.is_done(self) -> Bool { @is_spent or @leads.is_empty() }

// The next copies to draw, which are as many as about this much effort finds.
pub fn Weaver.advance(edit self, effort: Int) -> List<Curl> {
  claim every curl in result { @search.is_true(curl) }

  // No copy has been reflected more times than the chosen depth.
  claim if @search.scene.depth is :up_to(most) {
    every curl in result { curl.route.turns.size <= most }
  }

  // To within a 64th of a pixel, each copy is no larger than any before it, in this call or an
  // earlier one, and no smaller than anything that's still waiting.
  claim every later in 0..result.size {
    every earlier in 0..later { result[later].size <= result[earlier].size + 16 }
  }

  claim every curl in result { @leads.ceiling <= curl.size <= old @leads.ceiling + 16 }
  claim @leads.ceiling <= old @leads.ceiling
  claim identical(@search, old @search)

  // The budget is never overdrawn, and once a copy doesn't fit, no smaller one gets what's left.
  claim result.sum(curl => curl.dashes.size) == old @budget - @budget
  claim if old @is_spent { result.is_empty() and @is_spent }

  // A copy that's waiting is drawn or goes on waiting, unless the budget runs out.
  claim every queued in old @leads.waiting() {
    if queued.item is :traced(curl) and not @is_spent {
      is_waiting(queued, @leads) or any drawn in result { identical(drawn, curl) }
    }
  }

  var curls = List<Curl>(), effort_left = effort
  while effort_left > 0 and not @is_spent {
    queued = @leads.take_largest() else break

    // What's taken was one of those waiting, which are all sound.
    prove @search.is_sound(queued)
    match take queued.item {
      :pocket(route) => effort_left -= @search.open(route, edit @leads)
      :sketch(route, source) => effort_left -= @search.measure(route, source, edit @leads)
      :traced(curl) if curl.dashes.size > @budget => @is_spent = true
      :traced(curl) => {
        @budget -= curl.dashes.size
        effort_left -= curl.dashes.size * effort_per_dash
        curls.push(curl)
      }
    }
  }

  curls
}

// Queues what's directly inside a pocket, and returns the effort that took. The outermost pocket
// is the whole square. Nothing in a pocket is larger than the pocket, whose size is the ceiling.
fn Search.open(self, pocket: Frozen<Route>, edit leads: Queue<Lead>) -> Int {
  proved require pocket.follows(@scene.rims)
  proved require every queued in leads.waiting() { @is_sound(queued) }
  claim every queued in leads.waiting() { @is_sound(queued) }
  claim leads.ceiling == old leads.ceiling
  claim every queued in old leads.waiting() { is_waiting(queued, leads) }

  // No source or umbrella is passed over, unless it's too deep or its bound says that it can't be
  // seen.
  claim every index in 0..@sources.size { @has_sketched(index, pocket, leads) }
  claim if pocket.turns.size < @deepest and @is_within_depth(pocket.turns.size + 1) {
    every umbrella in 0..@scene.rims.size { @has_nested(umbrella, pocket, leads) }
  }

  neck = nearest_neck(@necks, pocket.warp)
  for index, source in @sources {
    invariant every done in 0..index { @has_sketched(done, pocket, leads) }

    if source.strands_in(pocket.value) is none { continue }
    if pocket.depth > @deepest - source.links { continue }
    if not @scene.depth.allows(source.route.depth + pocket.depth) { continue }
    size = @source_bound(index, pocket.value, neck) else continue
    leads.add(min(size, leads.ceiling), :sketch(pocket, index))
  }

  if pocket.depth < @deepest and @scene.depth.allows(pocket.depth + 1) {
    for umbrella in 0..@scene.rims.size {
      invariant every index in 0..@sources.size { @has_sketched(index, pocket, leads) }
      invariant every done in 0..umbrella { @has_nested(done, pocket, leads) }

      if pocket.first == umbrella { continue }
      size = @inner_bound(umbrella, pocket.value) else continue
      inner = Route.through(@scene.rims, umbrella).then(pocket.value)
        else panic("this umbrella isn't the pocket's first")
      leads.add(min(size, leads.ceiling), :pocket(Frozen.of(inner)))
      prove @has_nested(umbrella, pocket, leads)
    }
  }

  @sources.size + @scene.rims.size * 4
}

// The most that ink from this disk can measure once it's in the pocket. It's none if that's too
// small to see, or out of view. If the disk gives no bound, the pocket's own size has to do.
fn Search.bound(self, disk: Circle?, pocket: Route) -> Extent? {
  some(source) = disk else return largest
  image = pocket.warp.image(source) else return largest
  @bound_within(image, Reach { disk: image, stretch: pocket.warp.most_stretch(source) })
}

// The most that ink can measure if it has these limits, and is somewhere in `place`.
fn Search.bound_within(self, place: Circle, reach: Reach) -> Extent? {
  size = try in_steps(2.0 * reach.disk.radius * @scene.frame.scale)
  margin = widest_nib(@widest_pen, reach.stretch, @scene.frame)
  if @scene.frame.shows(place.grown_by(margin)) { size } else { none }
}

// The bound for one source's copy in the pocket, whose nearest neck is at this position.
fn Search.source_bound(self, index: Int, pocket: Route, neck: Int?) -> Extent? {
  size = try @bound(@sources[index].disk, pocket)
  reach = @necks[neck else return size].source_reach(index, pocket.warp) else return size
  min(size, try @bound_within(reach.disk, reach))
}

// The bound for all that's in this umbrella's reflection in the pocket.
fn Search.inner_bound(self, umbrella: Int, pocket: Route) -> Extent? {
  rim = @scene.rims[umbrella]
  size = try @bound(rim, pocket)
  first = pocket.first else return size
  neck = @necks.first_where(it => it.joins(umbrella, first)) else return size
  reach = neck.chain_reach(Warp.mirror(rim).then(pocket.warp)) else return size
  image = pocket.warp.image(rim) else return size
  min(size, try @bound_within(image, reach))
}

// Traces a copy, queues it by its true size, and returns the effort that took.
fn Search.measure(self, pocket: Frozen<Route>, index: Int, edit leads: Queue<Lead>) -> Int {
  proved require @is_copy(pocket.value, index)
  proved require every queued in leads.waiting() { @is_sound(queued) }
  claim every queued in leads.waiting() { @is_sound(queued) }
  claim leads.ceiling == old leads.ceiling
  claim every queued in old leads.waiting() { is_waiting(queued, leads) }

  // The copy is queued, unless it's too small to see.
  spec origin = @sources[index]
  claim if origin.route.then(pocket.value) is some(way)
      and origin.strands_in(pocket.value) is some(ink)
      and 0 <= origin.figure < @scene.figures.value.size {
    drawn = trace_strands(@scene.figures.value[origin.figure], ink.value, way, @scene.frame)
    if visible_size(drawn, @scene.frame) >= 0.15 {
      any queued in leads.waiting() {
        queued.item is :traced(curl) and identical(curl.dashes, drawn)
      }
    }
  }

  source = @sources[index]
  route = source.route.then(pocket.value) else panic("a source is never outside its last umbrella")
  strands = source.strands_in(pocket.value) else panic("a source is only sketched where it has ink")
  figure = @scene.figures.value[source.figure]
  dashes = trace_strands(figure, strands.value, route, @scene.frame)
  effort = (dashes.size + 2) * effort_per_dash
  if in_steps(visible_size(dashes, @scene.frame)) is some(size) {
    // If its bound was too low, smaller copies may have been drawn before it.
    if size - slack > leads.ceiling { panic("a copy is never larger than its bound") }
    curl = Curl { figure: source.figure, route, dashes, size }
    leads.add(min(size, leads.ceiling), :traced(curl))
  }

  effort
}

fn in_steps(pixels: F64) -> Extent? {
  claim (result is not none) == (pixels >= 0.15)
  claim if result is some(steps) and pixels <= 900_000.0 {
    (F64(steps) - pixels * 1024.0).abs() <= 1.01
  }

  if pixels >= least_size { (pixels * steps_per_pixel).to_int_clamped(0, largest) } else { none }
}

// The rest is for the claims, which write their limits out so that no slip in a constant moves
// them.

// Whether a lead's route is a true one, and a traced copy is waiting at its true size.
spec fn Search.is_sound(self, queued: Queued<Lead>) -> Bool {
  match queued.item {
    :pocket(route) => route.follows(@scene.rims)
    :sketch(route, index) => @is_copy(route.value, index)
    :traced(curl) => @is_true(curl) and queued.size <= curl.size <= queued.size + 16
  }
}

spec fn Search.is_within_depth(self, turns: Int) -> Bool {
  if @scene.depth is :up_to(most) { turns <= most }
}

// Whether a source in this pocket is a copy that's wanted, and not the stroke itself.
spec fn Search.is_copy(self, pocket: Route, index: Int) -> Bool {
  0 <= index < @sources.size
    and pocket.follows(@scene.rims)
    and @sources[index].route.turns.size + pocket.turns.size > 0
    and @is_within_depth(@sources[index].route.turns.size + pocket.turns.size)
}

// Whether a curl is its stroke as traced through the mirrors at its turns, and has that size.
spec fn Search.is_true(self, curl: Curl) -> Bool {
  figures = @scene.figures.value
  0 <= curl.figure < figures.size
    and curl.route.follows(@scene.rims)
    and not curl.route.turns.is_empty()
    and @is_within_depth(curl.route.turns.size)
    and in_steps(visible_size(curl.dashes, @scene.frame)) == some(curl.size)
    and any source in @sources {
      source.figure == curl.figure and any pocket: Route {
        source.strands_in(pocket) is some(ink)
          and identical(
            curl.dashes,
            trace_strands(figures[curl.figure], ink.value, curl.route, @scene.frame),
          )
      }
    }
}

spec fn is_waiting(wanted: Queued<Lead>, leads: Queue<Lead>) -> Bool {
  any queued in leads.waiting() { identical(queued, wanted) }
}

// Whether this source's copy in the pocket is waiting at its bound, if it has one there.
spec fn Search.has_sketched(self, index: Int, pocket: Frozen<Route>, leads: Queue<Lead>) -> Bool {
  require 0 <= index < @sources.size

  source = @sources[index]
  is_there = match pocket.turns.first() {
    some(umbrella) => source.shrunk.get(umbrella) is some(some(_))
    none => not source.route.turns.is_empty()
  }

  if is_there
      and pocket.turns.size + source.links <= @deepest
      and @is_within_depth(source.route.turns.size + pocket.turns.size)
      and @source_bound(index, pocket.value, nearest_neck(@necks, pocket.warp)) is some(size) {
    is_waiting(Queued { size: min(size, leads.ceiling), item: :sketch(pocket, index) }, leads)
  }
}

// Whether this umbrella's reflection in the pocket is waiting at its bound, if it has one there.
spec fn Search.has_nested(self, umbrella: Int, pocket: Frozen<Route>, leads: Queue<Lead>) -> Bool {
  require 0 <= umbrella < @scene.rims.size

  if pocket.turns.first() != umbrella and @inner_bound(umbrella, pocket.value) is some(size) {
    any queued in leads.waiting() {
      queued.size == min(size, leads.ceiling)
        and queued.item is :pocket(inner)
        and inner.turns == [umbrella] + pocket.turns
    }
  }
}
