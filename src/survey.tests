// These follow a survey's suggestions, and have the model judge the harbor that results.
import random
import ./fixtures {
  changes_in, conditions_by_wind, crowded_harbor, moorings_of, pair_hemmed_in, some_weather,
  tight_row, weather_of,
}
import ./model
import ./plan { Change }
import ./weather { Condition }

fn some_survey(edit rng: random.Rng) -> Survey {
  moorings = crowded_harbor(edit rng)
  Survey(moorings, some_weather(edit rng))
}

fn Survey.harbor_after(self, changes: [Change]) -> List<harbor.Mooring> {
  var moorings = moorings_of(@plan.harbor)
  for change in changes {
    match change {
      :shorten(at) | :refit(at) => moorings[at].line = @plan.mooring(at, :after).line
      :swap(a, b) => (moorings[a].boat, moorings[b].boat) = (moorings[b].boat, moorings[a].boat)
    }
  }

  moorings
}

fn Survey.still_touches(self, pair: Conflict, changes: [Change]) -> Bool {
  moorings = @harbor_after(changes)
  two = [moorings[pair.first], moorings[pair.second]]
  not model.touches(two, conditions_by_wind(@plan.weather)).is_empty()
}

test "no choice of suggestions makes a new conflict, or pulls up on a changed anchor" (seed: u32) {
  var rng = random.new(seed)
  survey = some_survey(edit rng)
  conditions = conditions_by_wind(survey.plan.weather)
  before = survey.harbor_after([])
  known = model.touches(before, conditions)
  all = changes_in(survey.plan)
  var some_of_them = List<Change>()
  for change in all {
    if rng.below(2) == 0 { some_of_them.push(change) }
  }

  for changes in [all, some_of_them] {
    after = survey.harbor_after(changes)
    for touch in model.touches(after, conditions) { expect known.has(touch) }
    for at, mooring in after {
      if mooring == before[at] { continue }
      expect mooring.line.length() <= before[at].line.length()
      for condition in conditions { expect model.hang(mooring, condition).anchor == :resting }
    }
  }
}

fn expect_exact_remedies(survey: Survey) {
  var named = Set<Change>()
  for pair in survey.conflicts {
    remedy = survey.plan.remedy(pair)
    expect survey.still_touches(pair, changes_in(survey.plan)) == (remedy is none)
    match remedy {
      none => {}
      some(:one(change)) => {
        expect not survey.still_touches(pair, [change])
        named.add(change)
      }
      some(:either(a, b)) => {
        expect not survey.still_touches(pair, [a]) and not survey.still_touches(pair, [b])
        named.extend([a, b])
      }
      some(:both(a, b)) => {
        expect survey.still_touches(pair, [a]) and survey.still_touches(pair, [b])
        named.extend([a, b])
      }
    }
  }

  expect named == Set.of(changes_in(survey.plan))
}

test "each conflict is cleared by just what's named, and every suggestion clears one" (seed: u32) {
  var rng = random.new(seed)
  expect_exact_remedies(some_survey(edit rng))
}

test "a conflict that either of two cuts would clear names them both, and each clears it" {
  survey = Survey(pair_hemmed_in(), weather_of("0", "0,3"))
  expect survey.plan.remedy(survey.conflicts[1]) == :either(:shorten(1), :shorten(2))
  expect_exact_remedies(survey)
}

fn with_cut(mooring: harbor.Mooring, cut: Meters) -> harbor.Mooring {
  harbor.Mooring { ..mooring, line: mooring.line.shortened(cut) }
}

fn with_deepest_cut(mooring: harbor.Mooring, conditions: [Condition]) -> harbor.Mooring {
  var deepest = mooring
  while deepest.line.length() >= 0.1 {
    next = with_cut(deepest, 0.1)
    if not model.has_enough_line(next, conditions) { break }
    if conditions.any(it => model.hang(next, it).anchor is not :resting) { break }
    deepest = next
  }

  deepest
}

test "cuts leave enough line, take no more than is needed, and clear all that they can" (
  seed: u32,
) {
  var rng = random.new(seed)
  weather = weather_of("0,{rng.below(2) * rng.below(25)}", "0,{rng.below(3)}.{rng.below(100)}")
  (survey, conditions) = (Survey(tight_row(edit rng), weather), conditions_by_wind(weather))
  (before, after) = (survey.harbor_after([]), survey.harbor_after(changes_in(survey.plan)))
  left = model.conflicting_pairs(after, conditions)
  for (a, b) in left {
    deepest = [a, b].map(at => with_deepest_cut(before[at], conditions))
    expect not model.touches(deepest, conditions).is_empty()
  }

  for at, mooring in after {
    cut = before[at].line.length() - mooring.line.length()
    if cut == 0 { continue }
    expect cut.units % 10 == 0 and model.has_enough_line(mooring, conditions)
    var with_less_cut = copy after
    with_less_cut[at] = with_cut(before[at], cut - 0.1)
    expect model.conflicting_pairs(with_less_cut, conditions).size > left.size
  }
}

test "the lifted anchors and short lines are the model's" (seed: u32) {
  var rng = random.new(seed)
  survey = some_survey(edit rng)
  for at, swing in survey.plan.before {
    mooring = survey.plan.harbor.mooring(at)
    anchors = conditions_by_wind(survey.plan.weather).map(it => model.hang(mooring, it).anchor)
    expect (not swing.is_lifted()) == anchors.all(anchor => anchor is :resting)
    expect survey.lifted.has(u32(at)) == swing.is_lifted()
    expect survey.too_short.has(at) == anchors.has(:taut)
  }
}

test "the generated harbors have plenty of cuts, swaps and remaining conflicts, and a short line" {
  var rng = random.new(7), shortened = 0, swapped = 0, remaining = 0, too_short = 0
  for _ in 0..200 {
    survey = some_survey(edit rng)
    shortened += changes_in(survey.plan).count(change => change is :shorten(_))
    swapped += changes_in(survey.plan).count(change => change is :swap(_, _))
    remaining += survey.conflicts.count(pair => survey.plan.remedy(pair) is none)
    too_short += survey.too_short.size
  }

  expect shortened >= 100 and swapped >= 20 and remaining >= 20 and too_short >= 1
}
