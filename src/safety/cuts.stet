// How a plan checks a shorter line. Its circle can only shrink, so no neighbor has to be looked at.
part of plan

// Whether a mooring has been left alone, or has had a safe cut as its only change.
spec fn is_same_or_cut(
  now: Outcome,
  was: Outcome,
  at: Int,
  harbor: Harbor,
  weather: Weather,
) -> Bool {
  opaque

  now == was
    or (was.partner == at
      and was.cut == 0
      and was.chain is none
      and now.partner == at
      and now.chain is none
      and now.swing.widest() <= was.swing.widest()
      and is_safe(now, at, harbor, weather))
}

// The most that may come off a line.
pub inline fn cut_limit(mooring: Mooring, high_tide: Level) -> Meters {
  max(mooring.line.length() - mooring.least_line(high_tide), 0)
}

inline fn with_cut(mooring: Mooring, cut: CutLength) -> Mooring {
  Mooring { ..mooring, line: mooring.line.shortened(Meters.units(cut)) }
}

// `part` has the outcomes from `start` on.
fn shorten_block(
  edit part: [Outcome],
  start: Size,
  cuts: [CutLength],
  harbor: Harbor,
  weather: Weather,
) {
  proved require start + part.size <= harbor.size, cuts.size == harbor.size
  claim every at, it in part {
    is_same_or_cut(it, (old part)[at], start + at, harbor, weather)
  }

  high_tide = weather.tides.high()
  var places = List<Size>()
  for at, outcome in part {
    invariant every it in places {
      it < at
        and part[it].partner == start + it
        and part[it].cut == 0
        and part[it].chain is none
        and 0 < cuts[start + it] <= cut_limit(harbor.mooring(start + it), high_tide).units
    }

    if cuts[start + at] == 0 or outcome.cut != 0 or outcome.partner != start + at { continue }
    if outcome.chain is not none { continue }
    if cuts[start + at] <= cut_limit(harbor.mooring(start + at), high_tide).units {
      places.push(at)
    }
  }

  proposals = places.map(at => with_cut(harbor.mooring(start + at), cuts[start + at]))

  for rank, proposed in swing.solve(proposals, weather) {
    at = places[rank]
    if proposed.is_lifted() or proposed.widest() > part[at].swing.widest() { continue }
    outcome = Outcome { swing: proposed, partner: u32(start + at), cut: cuts[start + at] }

    part[at] = outcome
  }
}

fn shorten_all(edit after: [Outcome], cuts: [CutLength], harbor: Harbor, weather: Weather) {
  proved require after.size == harbor.size, cuts.size == harbor.size
  claim every at, it in after { is_same_or_cut(it, (old after)[at], at, harbor, weather) }

  after.parallel_chunks(block_size, (start, edit part) => {
    shorten_block(edit part, start, cuts, harbor, weather)
  })
}

// Takes these centimeters off each mooring's line, apart from any that has another change, that
// would be left a stub, or whose anchor would then lift.
pub fn Plan.shorten(edit self, cuts: [CutLength]) {
  require cuts.size == @after.size

  claim identical(@before, old @before)
  claim identical(@harbor, old @harbor) and identical(@weather, old @weather)

  spec was = @after
  shorten_all(edit @after, cuts, @harbor, @weather)
  prove every at, it in @after {
    it.partner == was[at].partner
      and it.swing.widest() <= was[at].swing.widest()
      and is_safe(it, at, @harbor, @weather)
  }

  proof cuts_keep_boats_clear(was, @after, @harbor, @weather)
}
