// How decisions, reasons and criteria are put into words. A type's `Shown` line has to be in its
// own module, so each of those calls one function here.

part escaping, proofs/escaping

import ./criteria { Criterion, Value }
import ./decisions { Decision, Reason }

internal fn decision_text(decision: Decision) -> Text {
  claim is_plain_line(result)

  (winner, loser) = (decision.winner, decision.loser)
  proof printable_ascii_is_plain(signed_decimal(winner))
  proof printable_ascii_is_plain(signed_decimal(loser))  // Both ids are numbers.
  reason = "{decision.reason}"
  proof parts_make_a_plain_line("{winner}", " beats ", "{loser}", " on ", reason)
  "{winner} beats {loser} on {reason}"
}

internal fn reason_text(reason: Reason) -> Text {
  claim is_plain_line(result)

  :better_score(difference) = reason else return "lower id, after a tie on every criterion"
  winner = score_text(difference.winner_score)
  loser = score_text(difference.loser_score)
  criterion = "{difference.criterion}"
  proof parts_make_a_plain_line(criterion, ": ", winner, " against ", loser)
  "{criterion}: {winner} against {loser}"
}

internal fn criterion_text(criterion: Criterion) -> Text {
  claim is_plain_line(result)

  match criterion {
    :words => "words matched"
    :typos => "typos"
    :closeness(_) => "word closeness"
    :field_importance(_) => "field importance"
    :highest(name) => "highest {escaped(name)}"
    :lowest(name) => "lowest {escaped(name)}"
    :match_position => "match position"
  }
}

fn score_text(score: Value?) -> Text {
  claim is_plain_line(result)
  claim if score is some(:text(text)) { is_written_between(result, `"`, text, `"`) }

  match score {
    some(:number(number)) => {
      proof printable_ascii_is_plain(signed_decimal(number))
      "{number}"
    }
    some(:text(text)) => "\"{escaped(text)}\""
    none => "no value"
  }
}
