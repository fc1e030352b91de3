// A review folder has the files that a person has to decide about:
//
//     REPORT.txt                 every file's verdict
//     .books-review.json         a Manifest, for `adopt`
//     safe-to-adopt/             changes that weren't applied, because their claim had ended
//     conflicting/office/        the office's version of each conflicting file
//     conflicting/returned/      the returned copy's
import codec
import io
import json
import sha256
import ./access/privacy { Privacy }
import ./access/staff
import ./adoption { Adoption }
import ./compare { Comparison, Sides, Verdict, change }
import ./contents { Contents, Digest }
import ./incoming { Incoming }
import ./manifest { Manifest, OpenFile, manifest_name, open_files, waiting_work }
import ./messages { shown }
import ./ticket { Ticket }
import ./trees { Source }

const safe_part = "safe-to-adopt"
const office_part = "conflicting/office"
const returned_part = "conflicting/returned"
const id_bytes = 6
const max_name_bytes = 255  // Linux allows no more in one name.

pub type Review {
  pub readonly name: Text,
  report: Text,
  manifest: Manifest,
  safe_files: List<Text>,
  pub readonly office: read Contents,  // what the work was compared with
}

// Returns the review of a copy's check-in. `preface` says whose copy it is and what was done with
// it. The safe changes are left out if they `are_applied` to the office copy.
pub fn Review.of_check_in(
  ticket: Ticket,
  newest_claim: Int,
  preface: [Text],
  comparison: Comparison,
  are_applied: Bool,
) -> Review {
  from comparison

  Ticket { client, number, token } = ticket
  report = report_of(preface, listing(comparison, Verdict.all.reversed()) + [tally(comparison)])
  (files, work) = (open_files(comparison, are_applied), waiting_work(comparison, are_applied))
  Review {
    name: name_for(client, number, report, comparison.sides),
    report,
    manifest: Manifest { client, number, token, files, newest_claim, work },
    safe_files: if are_applied { [] } else { comparison.paths(:safe_to_adopt) },
    office: comparison.sides.office,
  }
}

// Returns the review of the conflicts that an adoption leaves. `ticket` names the adoption's claim.
pub fn Review.left_by(adoption: Adoption, ticket: Ticket, heading: Text, fates: [Text]) -> Review {
  from adoption

  Ticket { client, number, token } = ticket
  files = adoption.left()
  work = adoption.facts.work_in(files.keys())
  Review {
    name: folder_name(client, number, "left"),
    report: report_of([heading], fates),
    manifest: Manifest { client, number, token, files, newest_claim: number, work },
    safe_files: [],
    office: adoption.facts.office,
  }
}

// A copy that comes back again reuses its review only if the report is the same, and so is all that
// both sides hold. The report says who has the client, so it gets a second review if that has
// changed, or if any file has, even one that has nothing to do with the findings.
fn name_for(client: Str, number: Int, report: Str, sides: Sides) -> Text {
  findings = concat([report, json.encode(sides.office), json.encode(sides.returned)])
  folder_name(client, number, codec.hex(sha256.sha256(findings)[..id_bytes]))
}

// Returns a new name for a folder of files that were rescued from an outgoing office copy.
pub fn rescue_name(client: Str, number: Int) -> Text {
  folder_name(client, number, "rescued-{codec.hex(Random.bytes(id_bytes))}")
}

// Returns a new name for the review that an adoption leaves, for when the usual one is taken.
pub fn spare_left_name(client: Str, number: Int) -> Text {
  folder_name(client, number, "left-{codec.hex(Random.bytes(id_bytes))}")
}

pub fn is_rescued(name: Str) -> Bool { name.cut_last('-').0.ends_with("-rescued") }

expect is_rescued("acme-claim-1-rescued-0123456789ab")
expect not is_rescued("dogs-rescued-claim-1-0123456789ab")

// Returns true if a folder among the reviews has either kind of name for this claim.
pub fn is_for_claim(name: Str, client: Str, number: Int) -> Bool {
  id = name.last_bytes(2 * id_bytes)
  name == folder_name(client, number, id) or name == folder_name(client, number, "rescued-{id}")
}

expect is_for_claim("acme-claim-1-0123456789ab", "acme", 1)
expect is_for_claim("acme-claim-1-rescued-0123456789ab", "acme", 1)
expect not is_for_claim("acme-claim-11-0123456789ab", "acme", 1)
expect not is_for_claim("acme-claim-1-claim-2-0123456789ab", "acme", 1)

fn folder_name(client: Str, number: Int, tag: Str) -> Text {
  require tag.size <= "rescued-".size + 2 * id_bytes

  // A review is published after the exchange, when it's too late for the disk to refuse its name.
  claim result.size <= max_name_bytes

  suffix = "-claim-{number}-{tag}"
  "{client.first_bytes(max_name_bytes - suffix.size)}{suffix}"
}

// Returns where in a review an open file's returned version is.
pub fn place_of(path: Str, file: OpenFile) -> Text {
  "{if file.is_conflicting { returned_part } else { safe_part }}/{path}"
}

pub fn Review.conflicts(self) -> List<Text> {
  @manifest.files.keys().filter(path => @manifest.files[path].is_conflicting)
}

// Fills an empty folder, without syncing it.
pub fn Review.write(
  self,
  folder: io.Folder,
  office_copy: io.Folder,
  incoming: Incoming,
  privacy: Privacy,
) {
  conflicts = @conflicts()
  staff.save(folder, "REPORT.txt", @report, durable: false)
  staff.save(folder, manifest_name, json.encode(@manifest), durable: false)
  fill(folder, office_part, conflicts, Source { folder: office_copy }, @office.files, privacy)
  fill(folder, returned_part, conflicts, incoming.source, incoming.versions, privacy)
  fill(folder, safe_part, @safe_files, incoming.source, incoming.versions, privacy)
  privacy.match_adopted_review(folder, returned_part, conflicts)
}

// Copies one side's versions of these files. It has none for a file that it deleted.
fn fill(
  review: io.Folder,
  part: Str,
  paths: [Text],
  from: Source,
  held: Map<Text, Digest>,
  privacy: Privacy,
) {
  if paths.is_empty() { return }
  staff.make_folders(review, part, durable: false)
  to = review.subfolder(part)
  for path in paths {
    if held.get(path) is some(version) { privacy.copy_to_review(from, path, version, to) }
  }
}

fn report_of(preface: [Text], findings: [Text]) -> Text {
  (preface + [""] + findings).join("\n") + "\n"
}

// Returns a line for each file that has one of these verdicts.
pub fn listing(comparison: Comparison, verdicts: [Verdict]) -> List<Text> {
  verdicts.flat_map(verdict => comparison.paths(verdict).map(path => {
    "{verdict.label.pad_end(14)} {shown(path)}{explanation(comparison, path)}"
  }))
}

pub fn tally(comparison: Comparison) -> Text {
  Verdict.all.map(verdict => "{comparison.paths(verdict).size} {verdict.label}").join(", ")
}

fn explanation(comparison: Comparison, path: Str) -> Text {
  file = comparison.sides.versions(path)
  (in_copy, in_office) = (change(file.base, file.returned), change(file.base, file.office))
  match comparison.verdict(path) {
    :untouched if file.office == file.base => ""
    :untouched => " ({in_office} in the office)"
    :safe_to_adopt if file.office == file.returned => " ({in_copy} alike on both sides)"
    :safe_to_adopt => " ({in_copy})"
    :conflicting if comparison.sides.is_in_closed_folder(path) => " (in a closed folder)"
    :conflicting if comparison.sides.changed_back.has(path) => " (changed back after its check-in)"
    :conflicting if comparison.clashes.has(path) =>
      " (one side has a file where the other has a folder)"
    :conflicting => " ({in_copy} in the copy, {in_office} in the office)"
  }
}
