// What a ledger saves, and its text:
//
//     renyi ledger 1
//     name "census"
//     budget 3
//     delta 0.00001
//     spent 1.3928815772611027
//     entry rate 0.005 noise 1.1 steps 3000 name "jan"
//     pending rate 1 noise 20 steps 1 name none
//     sha256 5f0c…
//
// Names are JSON strings, and numbers have the fewest digits that read back exactly. The last line
// has the digest of all those before it.

import codec
import json
import sha256
import ./accountant { Delta, Epsilon }
import ./jobs { Job }
import ./names { Name }
import ./release { InvalidRelease, Release }

const heading = "renyi ledger "
const version = 1

pub data Record {
  name: Name?,
  budget: Epsilon,
  delta: Delta,
  spent: Epsilon,
  entries: List<Job>,
  pending: List<Job>,
  // Usually empty. If rounding puts the jobs' releases over the budget by themselves, this has the
  // releases that were granted together, which have all their steps and do fit.
  approved: List<Release> = [],
}

// Why a text can't be restored. Lines are counted from 1.
pub type BadRecord =
  | unknown_version(Int)
  | damaged
  | bad_line(Int)
  | bad_release(Int, InvalidRelease)
  | other_ledger(Name?)
  | repeated_name(Name)
  | over_budget
  | spent_too_little
  | spent_too_much

pub BadRecord is Shown {
  fn text(self) -> Text {
    match self {
      :unknown_version(found) => "the text's format is version {found}, and only {version} is known"
      :damaged => "the text doesn't match its checksum, so it was cut short or changed"
      :bad_line(line) => "line {line} isn't one that a ledger could have saved there"
      :bad_release(line, reason) => "line {line} has an invalid release: {reason}"
      :other_ledger(none) => "the text is from a ledger with no name"
      :other_ledger(name) => "the text is from the ledger named {name_text(name)}"
      :repeated_name(name) => "two jobs are named {name_text(name)}"
      :over_budget => "the releases don't fit in the budget"
      :spent_too_little => "the epsilon spent is less than the entries cost"
      :spent_too_much => "the epsilon spent is more than the budget, or than the entries' plain sum"
    }
  }
}

pub fn write(record: Record) -> Text {
  var text = "{heading}{version}\nname {name_text(record.name)}\n"
  text += "budget {record.budget}\ndelta {record.delta}\nspent {record.spent}\n"
  for job in record.entries { text += "entry {job_text(job)}\n" }
  for job in record.pending { text += "pending {job_text(job)}\n" }
  for release in record.approved { text += "approved {release_text(release)}\n" }
  text + last_line_for(text)
}

fn last_line_for(body: Str) -> Text { "sha256 {codec.hex(sha256.sha256(body))}\n" }

fn job_text(job: Job) -> Text { "{release_text(job.release)} name {name_text(job.name)}" }

fn release_text(release: Release) -> Text {
  "rate {release.rate} noise {release.noise} steps {release.steps}"
}

fn name_text(name: Name?) -> Text { json.quote(name else return "none") }

// Undoes `write`. Whether a ledger could hold the record is for the ledger to check.
pub fn parse(text: Str) -> Record fails BadRecord {
  // This comes first, since another version may have another checksum.
  found = version_in(text.cut('\n').0)
  if found is some(other) and other != version { fail :unknown_version(other) }
  (body, _) = text.cut_last_text("sha256 ")
  if text[body.size..] != last_line_for(body) { fail :damaged }
  if found is none { fail :bad_line(1) }

  lines = body.lines()
  var record = Record {
    name: parse_name(field(lines, 2, "name "), 2),
    budget: Epsilon.of(float_field(lines, 3, "budget ")) else fail :bad_line(3),
    delta: Delta.of(float_field(lines, 4, "delta ")) else fail :bad_line(4),
    spent: Epsilon.of(float_field(lines, 5, "spent ")) else fail :bad_line(5),
    entries: [],
    pending: [],
  }

  for line in 6..=lines.size {
    match lines[line - 1].cut(' ') {
      ("entry", some(rest)) => record.entries.push(parse_job(rest, line))
      ("pending", some(rest)) => record.pending.push(parse_job(rest, line))
      ("approved", some(rest)) => record.approved.push(parse_release(rest, line))
      else => fail :bad_line(line)
    }
  }

  record
}

fn version_in(line: Str) -> Int? { (try line.strip_prefix(heading)).to_int() }

// Returns what follows the label on that line.
fn field(lines: [Str], line: Int, label: Str) -> Str fails BadRecord {
  lines.get(line - 1)?.strip_prefix(label) else fail :bad_line(line)
}

fn float_field(lines: [Str], line: Int, label: Str) -> F64 fails BadRecord {
  parse_float(field(lines, line, label), line)
}

fn parse_job(text: Str, line: Int) -> Job fails BadRecord {
  (release, name) = text.cut_text(" name ")
  Job {
    release: parse_release(release, line),
    name: parse_name(name else fail :bad_line(line), line),
  }
}

fn parse_release(text: Str, line: Int) -> Release fails BadRecord {
  ["rate", rate, "noise", noise, "steps", steps] = text.split_n(' ', 6) else fail :bad_line(line)
  count = steps.to_int() else fail :bad_line(line)
  Release(parse_float(rate, line), parse_float(noise, line), count) catch InvalidRelease(reason) {
    fail :bad_release(line, reason)
  }
}

fn parse_float(text: Str, line: Int) -> F64 fails BadRecord {
  text.to_float() else text.to_inf_or_nan() else fail :bad_line(line)
}

fn parse_name(text: Str, line: Int) -> Name? fails BadRecord {
  if text == "none" { return none }
  name: Name = names.given(json.unquote(text)) else fail :bad_line(line)
  name
}
