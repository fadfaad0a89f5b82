// What a ledger saves, and its text:
//
//     renyi ledger 1
//     name "census"
//     budget 3
//     delta 0.00001
//     spent 1.3928815772611027
//     entry rate 0.005 noise 1.1 steps 3000 name "jan"
//     pending rate 1 noise 20 steps 1 name none
//     sha256 5f0c…
//
// Names are JSON strings, and numbers have the fewest digits that read back exactly. The last line
// has the digest of all those before it.

import codec
import json
import sha256
import ./accountant { Delta, Epsilon }
import ./names { Name }
import ./release { Release }

const heading = "renyi ledger "
const version = 1

pub data Job { name: Name?, release: Release }

pub data Record {
  name: Name?,
  budget: Epsilon,
  delta: Delta,
  spent: Epsilon,
  entries: List<Job>,
  pending: List<Job>,
}

pub fn write(record: Record) -> Text {
  var text = "{heading}{version}\nname {name_text(record.name)}\n"
  text += "budget {record.budget}\ndelta {record.delta}\nspent {record.spent}\n"
  for job in record.entries { text += "entry {job_text(job)}\n" }
  for job in record.pending { text += "pending {job_text(job)}\n" }
  text + last_line_for(text)
}

fn last_line_for(body: Str) -> Text { "sha256 {codec.hex(sha256.sha256(body))}\n" }

fn job_text(job: Job) -> Text { "{release_text(job.release)} name {name_text(job.name)}" }

fn release_text(release: Release) -> Text {
  "rate {release.rate} noise {release.noise} steps {release.steps}"
}

fn name_text(name: Name?) -> Text { json.quote(name else return "none") }
