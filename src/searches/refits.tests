import /src/chains { weight_text }
import /src/fixtures { chains_of, changes_in, harbor_of, weather_of }
import /src/survey { Survey }

// Gannet lifts its anchor. It needs 23.60 m at 4.5 kg/m, 18.30 m at 7, or 13.30 m at 12.
const gannet = "3.8,18,4.5,6,0.03,Gannet,10.4,3.4,1.6,1.7"
const tern = "4,24,14,4,0.03,Tern,8,3,1.2,1"

fn survey_of(rows: [Str], weights: Str = "4.5,7,12", whole_meters: Bool = false) -> Survey {
  Survey(harbor_of(rows), weather_of("10,35", "0,3"), chains_of(weights), whole_meters)
}

fn weights_in(survey: Survey) -> List<Text> {
  survey.plan.after.filter_map(it => weight_text((try it.chain).grade))
}

test "the lightest chain that touches nobody is chosen, or else the heaviest that fits" {
  for (x, weight) in [("74.66", "4.5"), ("74.65", "7"), ("60", "12")] {
    expect weights_in(survey_of(["A,0,0,{gannet}", "B,{x},0,{tern}"], "4.5,7,11,12")) == [weight]
  }
}

test "an earlier refit takes room from a later one" {
  expect weights_in(survey_of(["A,0,0,{gannet}", "B,76,0,{gannet}"])) == ["4.5", "7"]
}

test "two refits can clear a conflict together, though neither counts on the other" {
  survey = survey_of(["A,0,0,{gannet}", "B,62,0,{gannet}"], "11,12")
  expect weights_in(survey) == ["12", "12"]
  expect survey.plan.remedy(survey.conflicts[0]) == :both(:refit(0), :refit(1))
}

test "a blocked mooring names the first in the way of its heaviest chain, and not the nearest" {
  rows: List<Str> = ["A,0,0,{gannet}", "B,74,0,{tern}", "C,-69.10,0,{tern}", "D,0,69.06,{tern}"]
  survey = survey_of(rows, "4.5,6")
  expect survey.blockers.get(0) == 2 and changes_in(survey.plan).is_empty()
}

test "a mooring that no weight suits is neither refitted nor blocked" {
  survey = survey_of(["A,0,0,{gannet}", "B,70,0,{tern}"], "4")
  expect survey.blockers.is_empty() and changes_in(survey.plan).is_empty()
}

test "a neighbor is only cut for what a refit leaves of their conflict" {
  changes =
    [66, 60].map(x => changes_in(survey_of(["A,0,0,{gannet}", "B,{x},0,{tern}"], "12").plan))
  expect changes == [[:refit(0)], [:refit(0), :shorten(1)]]
}

test "a neighbor that can't be cut is swapped for what a refit leaves, and the refitted boat stays" {
  (yacht, dinghy) = ("4,14,100,0,0,Albatross,20,4,1.5,2", "C,0,500,4,14,100,0,0,Coot,2,1,0.5,0.3")
  surveys = [63, 56].map(x => survey_of(["A,0,0,{gannet}", "B,{x},0,{yacht}", dinghy], "12"))
  expect surveys.all(it => it.conflicts.size == 1)
  expect surveys.map(it => changes_in(it.plan)) == [[:refit(0)], [:refit(0), :swap(1, 2)]]
}

fn rounded_chains(rows: [Str]) -> List<Text> {
  chains = survey_of(rows, whole_meters: true).plan.after.filter_map(it => it.chain)
  chains.map(it => "{it.length()} at {weight_text(it.grade)}")
}

test "a chain that there's no room to round is suggested as it was chosen" {
  expect rounded_chains(["A,0,0,{gannet}", "B,75.06,0,{tern}"]) == ["24.00 at 4.5"]
  expect rounded_chains(["A,0,0,{gannet}", "B,75.05,0,{tern}"]) == ["23.60 at 4.5"]
}

test "rounding an earlier chain doesn't take the room for a later one" {
  expect rounded_chains(["A,0,0,{gannet}", "B,79.2,0,{gannet}"]) == ["23.60 at 4.5", "23.60 at 4.5"]
}

test "a neighbor is cut for a conflict that only the unrounded chain would have cleared" {
  rows: List<Str> = ["A,0,0,{gannet}", "B,64.5,0,{tern}"]
  (exact, whole) = (survey_of(rows, "12"), survey_of(rows, "12", whole_meters: true))
  expect exact.plan.remedy(exact.conflicts[0]) == :one(:refit(0))
  expect whole.plan.remedy(whole.conflicts[0]) == :both(:refit(0), :shorten(1))
}
