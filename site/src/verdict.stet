// Puts a comparison into words, and says no more than the tests show.
import ../../share/forecast { Forecast }
import ../../share/hours { hours_text, with_unit }
import ../../src/outlook { CarrierOutlook }

pub data Verdict { headline: Text, reason: Text? = none }

// `ranked` has the carrier with the best worst case first, and leaves out any that are unticked.
pub fn verdict_on(ranked: [CarrierOutlook], has_unticked: Bool) -> Verdict {
  if has_unticked and ranked.size < 2 {
    return Verdict { headline: "Tick at least two carriers to compare." }
  }

  [leader, _, ..] = ranked else return Verdict {
    headline: "There's nothing to compare yet",
    reason: "Only one carrier is listed.",
  }

  carrier = carrier_noun(has_unticked)
  match leader.standing {
    :best => {
      scope = if has_unticked { "Of the ticked carriers, " } else { "" }
      Verdict {
        headline: "{scope}{leader.name} suits your week best",
        reason: "Even its worst case beats every other {carrier}'s best.",
      }
    }
    :unbeaten => {
      names = ranked.filter(it => it.standing is :unbeaten).map(it => it.name)
      rival = if has_unticked { "another {carrier}" } else { "another" }
      Verdict {
        headline: "No {carrier} beats {one_of(names)}",
        reason: "However the doubtful spots turn out, the best that {rival} could do is tie.",
      }
    }
    :in_the_running | :beaten => {
      names = ranked.filter(it => it.standing is :in_the_running).map(it => it.name)
      scope = if has_unticked { " of the ticked carriers" } else { "" }
      Verdict {
        headline: "It's too soon to tell",
        reason: "{one_of(names)} could come out best{scope}, depending on the spots that are in doubt.",
      }
    }
  }
}

// Nothing may be claimed of a carrier that's unticked.
pub fn carrier_noun(has_unticked: Bool) -> Str {
  if has_unticked { "ticked carrier" } else { "carrier" }
}

pub fn range_text(week: Forecast) -> Text {
  (least, most) = (week.best_case(), week.worst_case())
  if least == most { with_unit(most) } else { "{hours_text(least)} to {hours_text(most)} hours" }
}

fn one_of(names: [Text]) -> Text {
  if names.size < 2 { return names.join("") }
  "{names[..names.size - 1].join(", ")} or {names[names.size - 1]}"
}

expect one_of(["A"]) == "A" and one_of(["A", "B", "C"]) == "A, B or C"
