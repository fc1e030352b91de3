// Adopts the work in a review.
import codec
import io
import ./adoption { Adoption, Facts }
import ./checkin { Outcome, kept_line }
import ./claims { Refusal }
import ./closing
import ./contents { Digest }
import ./desk { Desk }
import ./incoming { Incoming }
import ./landing
import ./manifest { Manifest, manifest_name }
import ./messages { Refused, shown }
import ./office { Office, read_record }
import ./review { Review }
import ./root { Root }
import ./ticket { Ticket }
import ./trees { Source }

// The open files that a person has decided about.
pub data Choices { to_take: List<Text>, to_keep: List<Text> }

// Returns the lines that adopting would print for the files.
pub fn preview(office: Office, path: Path, choices: Choices) -> List<Text> {
  claim Desk.check_out never called and Root.exchange never called

  (desk, found) = open(office, path)
  found.weigh(desk, choices).listing()
}

// Takes the client's next claim, and checks it in with the versions that can be adopted.
pub fn carry_out(office: Office, path: Path, holder: Str, choices: Choices) -> Outcome {
  var (desk, found) = open(office, path)
  if desk.ledger.current() is some(held) { fail Refusal.already_out(held) }
  adoption = found.weigh(desk, choices)
  if trees.contains_working_folder(path) {
    fail Refused { message: "that review is about to be moved. Run adopt from outside it" }
  }

  incoming = found.incoming(adoption.facts.returned)
  for file, _ in incoming.versions {
    checkin.require_not_open(found.folder, incoming.source.places[file])
  }

  (number, token) = (desk.ledger.next_number(), codec.hex(Random.bytes(16)))
  ticket = Ticket { client: desk.client, number, token }
  origin = "adopted from claim {incoming.number}"
  heading = "{shown(desk.client)}, claim {number}: {shown(holder)}, {origin}"
  listing = adoption.listing()
  left = Review.left_by(adoption, ticket, heading, listing)
  landing.adopt(edit desk, holder, token, adoption, incoming, left)
  Outcome { lines: [heading] + listing + kept_line(desk, number), reviews: desk.reviews }
}

// The review has to be found once to learn its client, and again in that client's turn, since
// another run may have adopted it.
fn open(office: Office, path: Path) -> (Desk, Found) {
  desk = Desk.open(office, Found.at(office, path).manifest.client)
  found = Found.at(office, path)
  if found.manifest.client != desk.client { fail found.folder.error("", :changed) }
  (desk, found)
}

// A review that can be adopted.
type Found { name: Text, folder: io.Folder, manifest: Manifest }

fn Found.at(office: Office, path: Path) -> Found {
  foreign = Refused { message: "{path.display()} isn't among this office's reviews" }
  folder = io.Folder.open_to_read(path) catch io.Error { reason: :missing | :not_folder, .. } {
    fail foreign
  }

  name = office.review_name(folder) else fail foreign
  if review.is_rescued(name) {
    fail Refused { message: "{folder.name} has rescued files, which have to be sorted by hand" }
  }

  if not folder.exists(manifest_name) {
    fail Refused { message: "{folder.name} is too old to adopt, and has to be sorted by hand" }
  }

  manifest = read_record<Manifest>(folder, manifest_name)
  office.require_client(manifest.client)
  if office.ledger(manifest.client).find(manifest.number, manifest.token) is none { fail foreign }
  Found { name, folder, manifest }
}

fn Found.incoming(self, versions: Map<Text, Digest>) -> Incoming {
  places =
    Map.of_pairs(@manifest.files.map((path, file) => (Text(path), review.place_of(path, file))))
  source = Source { folder: @folder, places }
  Incoming { number: @manifest.number, source, versions, adopted_review: @name }
}

fn Found.weigh(self, desk: Desk, choices: Choices) -> Adoption {
  for path in choices.to_take + choices.to_keep {
    if not @manifest.files.has(path) {
      fail Refused { message: "{path} isn't one of that review's open files" }
    }
  }

  returned = @scan_returned()
  in_office = trees.scan(desk.office_copy())
  Adoption.new(Facts {
    open: @manifest.files,
    returned,
    work: @manifest.work,
    office: in_office,
    overtaken: @overtaken(desk),
    closed: closing.closed_folders(desk, in_office),
    to_take: Set.of(choices.to_take),
    to_keep: Set.of(choices.to_keep),
  })
}

// Returns the open files that have since been adopted from another review of the same copy. If the
// office has the compared version of one again, that's a correction.
fn Found.overtaken(self, desk: Desk) -> Set<Text> {
  var paths = Set<Text>()
  for made in desk.ledger.adoptions_from(desk.ledger.lent_under(@manifest.number).number) {
    if made.number <= @manifest.newest_claim { continue }
    for path, version in desk.adopted_work(made).versions {
      if @manifest.files.get(path) is some(file) and file.compared != version { paths.add(path) }
    }
  }

  paths
}

// Hashes the returned versions as they now stand, since people may have merged other work into
// them.
fn Found.scan_returned(self) -> Map<Text, Digest> {
  var versions = Map<Text, Digest>()
  for path, file in @manifest.files {
    place = review.place_of(path, file)
    match @folder.stat(place)?.kind {
      some(:file) => versions[path] = trees.digest_of(@folder, place)
      none | some(:folder) => if not file.is_deleted {
        fail Refused { message: "{@folder.name_of(place)} has gone missing from the review" }
      }
      some(:link) => fail @folder.error(place, :link)
      else => fail @folder.error(place, :not_file)
    }
  }

  versions
}
