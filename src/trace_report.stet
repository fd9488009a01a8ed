// The report that `trace` prints.
import math
import ./accuracy
import ./blame { Blame }
import ./culprits { Magnification, Share, notable_factor }
import ./effects
import ./evidence { Ending, Evidence, Incident, Trace }
import ./layout { Layout }
import ./machine
import ./program { Program, Site, SiteId }
import ./shadow
import ./shown { Shape }
import ./wide { Wide }
import ./wording { percent, quoted, rough, wide_number }

// A figure with this many digits has only been rounded a few times, and isn't explained.
const sound_digits = 15.0

// A share of the error that's less than this isn't listed by itself.
const least_share = 0.01
const max_listed_shares = 10

// Only this many of a table's cells are explained.
const max_explained_cells = 3

// How both `run` and `trace` print a figure, or a cell of one.
pub fn figure_line(name: Str, value: F64) -> Text { "{name} = {value}\n" }

// Shadowing never changes an ordinary result, or an ordinary mistake.
pub fn write(program: Program, layout: Layout) -> Text {
  claim if machine.run<F64>(program, layout) returns plain {
    labels = shown.labels(program, plain.shapes(program))
    succeeds and every at, value in plain.figures(program) {
      at < labels.size and result.contains(figure_line(labels[at], value))
    }
  }

  claim if machine.run<F64>(program, layout) fails problem { fails own and own == problem }

  (found, own_path) = shadow.follow(program, layout)
  labels = shown.labels(program, found.shapes)
  comments = commentary(program, found, own_path?.ending)
  var out = ""
  for at, evidence in found.figures {
    invariant every earlier in 0..at {
      earlier < labels.size
        and out.contains(figure_line(labels[earlier], found.figures[earlier].ordinary))
    }

    out.add(figure_line(labels[at], evidence.ordinary))
    out.add(comments[at])
  }

  if own_path is some(path) { out.add(other_sizes(program, found, path.ending)) }
  close_calls = found.close_calls.union(own_path?.close_calls else Set())
  out.add(ending(program, found, program.sites_among(close_calls)))
  out
}

// Returns what's said below each value's line.
fn commentary(program: Program, found: Trace, own_ending: Ending?) -> List<Text> {
  claim terminates

  own_spans = if own_ending is some(:finished(_, shapes)) { shown.spans(shapes) } else { [] }
  var comments = List<Text>()
  for figure, (start, end) in shown.spans(found.shapes) {
    cells = found.figures[start..end]
    explained = least_accurate(cells)
    is_resized = own_ending is some(:finished(_, shapes)) and shapes[figure] != found.shapes[figure]
    for at, evidence in cells {
      var out = ""
      if own_ending is some(own) and not is_resized {
        outcome = if own is :finished(values, _) {
          "gives {agreement(evidence.ordinary, values[own_spans[figure].0 + at])}"
        } else {
          stoppage(own)
        }

        out.add("  Taking its own branches, the shadow {outcome}.\n")
      }

      out.add(verdict(program, found, evidence, may_explain: explained.has(at)))
      comments.push(out)
    }
  }

  comments
}

// The sort is stable, so a tie goes to the first.
fn least_accurate(cells: [Evidence]) -> List<Size> {
  digits = cells.map(cell => cell.digits())
  copy List
    .filled_by(cells.size, at => Size(at))
    .sorted_by(at => digits[at])
    .first_items(max_explained_cells)
}

fn verdict(program: Program, found: Trace, evidence: Evidence, may_explain: Bool) -> Text {
  speaker = if found.has_parted() {
    "Kept to the ordinary branches, the shadow"
  } else {
    "The shadow"
  }

  var out = "  {speaker} gives {agreement(evidence.ordinary, evidence.shadow)}.\n"
  if may_explain and evidence.digits() < sound_digits { explain(edit out, program, evidence) }
  out.add("\n")
  out
}

// Says what no value's own comment could, since it has no partner on the shadow's own path.
fn other_sizes(program: Program, found: Trace, own: Ending) -> Text {
  claim terminates

  opening = "Taking its own branches, the shadow"
  :finished(_, shapes) = own
    else return if found.figures.is_empty() { "{opening} {stoppage(own)}.\n\n" } else { "" }
  var out = ""
  for at, figure in program.figures {
    if shapes[at] == found.shapes[at] { continue }
    its = size_text(shapes[at], figure.rank)
    ordinary = size_text(found.shapes[at], figure.rank)
    out.add(
      "{opening} gives `{figure.name}` another size: {its}, where the ordinary run has {ordinary}.\n\n"
    )
  }

  out
}

fn size_text(shape: Shape, rank: Int) -> Text {
  if rank == 1 or shape.size() == 0 { return shape.size().with_noun("cell", "cells") }
  "{shape.rows} by {shape.columns}"
}

fn ending(program: Program, found: Trace, close_calls: [Site]) -> Text {
  claim terminates

  // No incident is left out.
  claim every site, incident in found.incidents {
    site < program.sites.size
      and result.contains(description(program, program.sites[site], incident))
  }

  // Nor is any close call.
  claim every site in close_calls { result.contains(wording.close_call(site)) }

  var out = ""
  for site, incident in found.incidents {
    invariant every earlier, its in found.incidents {
      _rest.has(earlier)
        or (earlier < program.sites.size
          and out.contains(description(program, program.sites[earlier], its)))
    }

    out.add(description(program, program.sites[site], incident))
  }

  for site in close_calls { out.add(wording.close_call(site)) }
  if not found.has_parted() and close_calls.is_empty() {
    out.add("The shadow would have taken every branch the same way.\n")
  }

  out.add("{found.operations.with_noun("operation was", "operations were")} shadowed. ")
  out.add("The shadow rounds too, so this is evidence about these inputs only.\n")
  out
}

fn agreement(ordinary: F64, truth: Wide) -> Text {
  digits = accuracy.digits(ordinary, truth).to_fixed(1)
  error = rough(accuracy.relative_error(ordinary, truth))
  "{wide_number(truth)}: {digits} of 16 digits agree (relative error {error})"
}

fn stoppage(own: Ending) -> Text {
  match own {
    :finished(_, _) => panic("it wasn't stopped")
    :failed(mistake) => "stops at line {mistake.line}: {mistake.message}"
    :too_long => "runs far longer than the ordinary run did, and was stopped"
    :too_large => "needs a far larger table than the ordinary run did, and was stopped"
  }
}

// Lists the shares of an error, under the cancellations and calls that magnified them.
fn explain(edit out: Text, program: Program, evidence: Evidence) {
  error = evidence.error()
  if error == 0.0 or not error.is_finite() { return }
  if is_shadow_noise(evidence) {
    out.add("  That's within the shadow's own rounding of zero, so the true value may be 0.\n")
    if evidence.ordinary == 0.0 { return }
  } else if evidence.blame.shares.is_empty() {
    // With no shares, there's nothing to judge the size of the shadow's rounding by.
    out.add("  No ordinary rounding was traced to it. Unless a value left a double's range,\n")
    out.add("  the difference may be the shadow's own rounding.\n")
  }

  (listed, smaller) = by_size(evidence.blame.shares, error)
  out.add(listing(program, evidence.blame, listed, error))
  unlisted = math.exact_sum(smaller.map(share => share.amount))
  out.add(remainder(unlisted / error, evidence.untraced() / error))
}

// Parts the shares into those that are listed, the largest first, and those that are only totaled.
fn by_size(shares: [Share], error: F64) -> (List<Share>, List<Share>) {
  claim is_permutation(result.0 + result.1, shares)

  sorted = shares.sorted_by(share => -share.amount.abs())
  large = sorted.find_where(share => (share.amount / error).abs() < least_share) else sorted.size
  count = min(large, max_listed_shares)
  (copy sorted[..count], copy sorted[count..])
}

fn listing(program: Program, whole: Blame, shares: [Share], error: F64) -> Text {
  claim every share in shares {
    result.contains(share_line(share.amount / error, rounding_at(program, share.origin)))
  }

  var out = "", headed = List<SiteId?>()
  for at, first in shares {
    invariant every share in shares[..at] { headed.has(named_site(whole, share)) }
    invariant every share in shares {
      if headed.has(named_site(whole, share)) {
        out.contains(share_line(share.amount / error, rounding_at(program, share.origin)))
      }
    }

    culprit = named_site(whole, first)
    if headed.has(culprit) { continue }
    out.add(
      if named_culprit(whole, first) is some(named) {
        culprit_heading(program, named, whole.roundings_in(first))
      } else {
        "  No cancellation magnified these shares of the error:\n"
      }
    )
    for done, share in shares {
      invariant every other_at, other in shares {
        if headed.has(named_site(whole, other))
            or (other_at < done and named_site(whole, other) == culprit) {
          out.contains(share_line(other.amount / error, rounding_at(program, other.origin)))
        }
      }

      if named_site(whole, share) == culprit {
        out.add(share_line(share.amount / error, rounding_at(program, share.origin)))
      }
    }

    headed.push(culprit)
  }

  out
}

fn named_culprit(whole: Blame, share: Share) -> Magnification? {
  culprit = try whole.culprit(share)
  if culprit.gain >= notable_factor { culprit } else { none }
}

fn named_site(whole: Blame, share: Share) -> SiteId? { named_culprit(whole, share)?.step.site() }

// Each of these is a fraction of the error, and is only left out if it's known to be slight.
fn remainder(smaller: F64, untraced: F64) -> Text {
  claim smaller.abs() < 0.01 or result.contains(share_line(smaller, "smaller roundings"))
  claim untraced.abs() < 0.01 or result.contains(share_line(untraced, "untraced"))

  var lines = ""
  if not smaller.abs() < least_share { lines.add(share_line(smaller, "smaller roundings")) }
  if not untraced.abs() < least_share { lines.add(share_line(untraced, "untraced")) }
  if lines.is_empty() { "" } else { "  The rest of the error:\n" + lines }
}

// The shadow's roundings are about 2^459 times smaller than the ordinary ones that it has tracked.
fn is_shadow_noise(evidence: Evidence) -> Bool {
  gross = evidence.blame.shares.sum(share => share.amount.abs())
  evidence.shadow.kind is :finite and evidence.shadow.to_float().abs() < gross.ldexp(-440)
}

fn culprit_heading(program: Program, culprit: Magnification, roundings: F64) -> Text {
  (effect, working) = match culprit.step {
    :sum(_, left, right) => {
      at_once = max(left.abs(), right.abs()) / (left + right).abs()
      sign = if right < 0.0 { "-" } else { "+" }
      ("cancels {lost_digits(culprit, roundings, at_once)}", "{left} {sign} {right.abs()}")
    }
    :call(_, function, unit, operand) => {
      at_once = effects.gain_of_call(function, unit, operand)
      ("loses {lost_digits(culprit, roundings, at_once)}", "{function.name}({operand})")
    }
  }

  site = program.sites[culprit.step.site()]
  var out = "  Line {site.line}: {quoted(site.source())} {effect}, in\n      {working}\n"
  out.add("    It magnified these shares of the error:\n")
  out
}

// Many passes may lose more than the one that's shown, but no more than the share has cost.
fn lost_digits(culprit: Magnification, roundings: F64, at_once: F64) -> Text {
  gain = min(culprit.gain, roundings).max_ignoring_nan(at_once)
  if gain < 1e16 { "about {gain.log10().to_fixed(1)} digits" } else { "every digit" }
}

fn share_line(fraction: F64, cause: Str) -> Text {
  "    {percent(fraction).pad_start(7)}  {cause}\n"
}

fn rounding_at(program: Program, origin: SiteId) -> Text {
  if origin == blame.pooled {
    return "many small roundings, pooled, which may include parts of the others"
  }

  site = program.sites[origin]
  verb = if site.subject is :given(_) { "reading" } else { "rounding" }
  "line {site.line}, {verb} {quoted(site.source())}"
}

fn description(program: Program, site: Site, incident: Incident) -> Text {
  evidence = incident.evidence
  (headline, subject) = match incident.parting {
    :branch(outcome) => (branch_headline(site, outcome), "left minus right")
    :count => ("is another count or index in the shadow", "it")
    :range(ordinary, value) => (
      "leaves the range of ordinary numbers, giving {ordinary} where the shadow has {wide_number(value)}",
      "its less accurate operand",
    )
  }

  var out = "Line {site.line}: {quoted(site.source())} {headline}.\n"
  times = if incident.times == 1 {
    "once, when"
  } else {
    "{incident.times.with_commas()} times. The first time,"
  }

  out.add("  That happened {times} {subject} was {evidence.ordinary}, ")
  out.add("and the shadow's was {wide_number(evidence.shadow)}.\n")
  if evidence.digits() < sound_digits { explain(edit out, program, evidence) }
  out.add("\n")
  out
}

fn branch_headline(site: Site, outcome: Bool) -> Text {
  if site.subject is not :comparison(_) { return "picks the other value in the shadow" }
  "is {outcome}, but the shadow finds it {not outcome}"
}
