// Adopts the work in a review.
import io
import ./adoption { Adoption, Facts }
import ./contents { Digest }
import ./desk { Desk }
import ./manifest { Manifest, manifest_name }
import ./messages { Refused }
import ./office { Office, read_record }
import ./review
import ./trees

// The open files that a person has decided about.
pub data Choices { to_take: List<Text>, to_keep: List<Text> }

// Returns the lines that adopting would print for the files.
pub fn preview(office: Office, path: Path, choices: Choices) -> List<Text> {
  desk = Desk.open(office, Found.at(office, path).manifest.client)
  Found.at(office, path).weigh(desk, choices).listing()
}

// A review that can be adopted. It has to be found once to learn its client, and again in that
// client's turn, since another run may have adopted it.
type Found { name: Text, folder: io.Folder, manifest: Manifest }

fn Found.at(office: Office, path: Path) -> Found {
  foreign = Refused { message: "{path.display()} isn't among this office's reviews" }
  folder = io.Folder.open_to_read(path) catch io.Error { reason: :missing | :not_folder, .. } {
    fail foreign
  }

  name = office.review_name(folder) else fail foreign
  if review.is_rescued(name) {
    fail Refused { message: "{folder.name} has rescued files, which have to be sorted by hand" }
  }

  if not folder.exists(manifest_name) {
    fail Refused { message: "{folder.name} is too old to adopt, and has to be sorted by hand" }
  }

  manifest = read_record<Manifest>(folder, manifest_name)
  office.require_client(manifest.client)
  if office.ledger(manifest.client).find(manifest.number, manifest.token) is none { fail foreign }
  Found { name, folder, manifest }
}

fn Found.weigh(self, desk: Desk, choices: Choices) -> Adoption {
  for path in choices.to_take + choices.to_keep {
    if not @manifest.files.has(path) {
      fail Refused { message: "{path} isn't one of that review's open files" }
    }
  }

  returned = @scan_returned()
  office_copy = desk.office_copy()
  in_office = trees.scan(office_copy)
  Adoption.new(Facts {
    open: @manifest.files,
    returned,
    office: in_office,
    closed: trees.closed_folders(office_copy, in_office),
    to_take: Set.of(choices.to_take),
    to_keep: Set.of(choices.to_keep),
  })
}

// Hashes the returned versions as they now stand, since people may have merged other work into
// them.
fn Found.scan_returned(self) -> Map<Text, Digest> {
  var versions = Map<Text, Digest>()
  for path, file in @manifest.files {
    place = review.place_of(path, file)
    match @folder.stat(place)?.kind {
      some(:file) => versions[path] = trees.digest_of(@folder, place)
      none | some(:folder) => if not file.is_deleted {
        fail Refused { message: "{@folder.name_of(place)} has gone missing from the review" }
      }
      some(:link) => fail @folder.error(place, :link)
      else => fail @folder.error(place, :not_file)
    }
  }

  versions
}
