// A job is one release that a ledger has reserved or committed, with its name if it has one.

import ./names { Name, uses_of }
import ./release { Release, copies, steps_in_releases }

pub data Job { name: Name?, release: Release }

pub fn releases_of(jobs: [Job]) -> List<Release> { jobs.map(job => job.release) }

pub fn names_of(jobs: [Job]) -> List<Name?> { jobs.map(job => job.name) }

pub fn jobs_of(job_names: [Name?], releases: [Release]) -> List<Job> {
  proved require job_names.size == releases.size

  claim identical(releases_of(result), releases) and names_of(result) == job_names

  List.filled_by(releases.size, at => Job { name: job_names[at], release: releases[at] })
}

// Jobs that are reserved or finished together. A list's releases are lent as they are, since making
// a Job of each would take a long list half as long again.
pub type Batch = jobs([Job]) | unnamed([Release])

pub fn Batch.size(self) -> Size {
  match self {
    :jobs(jobs) => jobs.size
    :unnamed(releases) => releases.size
  }
}

// Whether the job at that position has this name and release.
pub fn Batch.has_at(self, at: Int, name: Name?, release: Release) -> Bool {
  match self {
    :jobs(jobs) => jobs[at].name == name and jobs[at].release == release
    :unnamed(releases) => name is none and releases[at] == release
  }
}

pub fn Batch.releases(self) -> List<Release> {
  match self {
    :jobs(jobs) => releases_of(jobs)
    :unnamed(releases) => releases
  }
}

pub fn Batch.names(self) -> List<Name?> {
  match self {
    :jobs(jobs) => names_of(jobs)
    :unnamed(releases) => List.filled(releases.size, none)
  }
}

// Returns the first name that two jobs share.
pub fn repeated_name(jobs: [Job]) -> Name? {
  claim (result is none) == every name: Name { jobs.count(job => job.name == name) <= 1 }

  var seen = Set<Name>()
  for at, job in jobs {
    invariant every name: Name {
      jobs[..at].count(each => each.name == name) == Int(seen.has(name))
    }

    if job.name is some(name) and not seen.add(name) { return name }
  }

  none
}

// Parting the pending jobs into the named and the unnamed loses and repeats nothing.
pub proof fn split_by_name(entries: [Job], pending: [Job]) {
  spec named = pending.filter(job => job.name is not none)
  spec unnamed = pending.filter(job => job.name is none)

  claim every release: Release {
    copies(entries.map(job => job.release) + unnamed.map(job => job.release), release)
        + copies(named.map(job => job.release), release)
      == copies((entries + pending).map(job => job.release), release)
  }

  claim every kind: Release {
    steps_in_releases(entries.map(job => job.release) + unnamed.map(job => job.release), kind)
        + steps_in_releases(named.map(job => job.release), kind)
      == steps_in_releases((entries + pending).map(job => job.release), kind)
  }

  claim every name: Name {
    uses_of(entries.map(job => job.name) + unnamed.map(job => job.name), name)
        + uses_of(named.map(job => job.name), name)
      == (entries + pending).count(job => job.name == name)
  }
}

pub proof fn count_names(entries: [Job], pending: [Job]) {
  claim every name: Name {
    uses_of(entries.map(job => job.name), name) + uses_of(pending.map(job => job.name), name)
      == (entries + pending).count(job => job.name == name)
  }
}
