// What the agency sets up, and the countries that most scenes start with.
import calls { Edit, ExportCall, Seen }
import time
import server/scenarios { TestClient }
import ../countries { Details }
import ../samples { Version }
import ./accounts { invited, signed_in }
import ./actions { log_steps }
import ./values { SampledPlace, sample_of, usual_places }

pub fn add_country(agency: TestClient, code: Str, name: Str) {
  _ = agency.send(Server.countries.add(code, Details { name: Text(name) }))
}

pub fn uploading(code: Str, text: Str) -> ExportCall<()> {
  Server.samples.upload(code, calls.Upload {
    client_file_name: "sample.csv",
    client_content_type: "text/csv",
    bytes: text.bytes,
  })
}

pub fn version(agency: TestClient, code: Str) -> Seen<Version> {
  Seen.of(Version { code, sample: agency.send(Server.countries.heading(code)).sample })
}

// Adds a country and releases its sample.
pub fn open_country(agency: TestClient, code: Str, name: Str, sample: Str) {
  add_country(agency, code, name)
  agency.send(uploading(code, sample))
  agency.send(Server.samples.release(version(agency, code)))
}

pub fn set_last_day(agency: TestClient, day: Str) {
  was = agency.send(Server.countries.heading("NOR")).details
  details = Details { ..was, last_day: time.Date.parse(day) }
  _ = agency.send(Server.countries.update("NOR", Edit.of(was, details)))
}

// Returns the admin, and Ann, who recruits in Norway.
pub fn open_norway(place_count: Int = 2) -> (TestClient, TestClient) {
  open_norway_with(usual_places(place_count))
}

pub fn open_norway_with(places: [SampledPlace]) -> (TestClient, TestClient) {
  admin = signed_in("admin")
  open_country(admin, "NOR", "Norway", sample_of(places))
  (admin, invited("ann", :recruiter, "NOR").0)
}

// Returns the admin and Ann. Norway's eight places have these histories, so that each figure on
// its screens comes out differently.
pub fn busy_norway() -> (TestClient, TestClient) {
  (admin, ann) = open_norway(8)
  log_steps(ann, 1, [:invite, :agree])
  log_steps(ann, 2, [:invite, :agree])
  log_steps(ann, 3, [:invite, :refuse, :invite, :agree])
  log_steps(ann, 4, [:invite, :agree, :withdraw, :invite, :refuse, :invite, :agree])
  log_steps(ann, 5, [:invite, :refuse, :invite, :refuse, :invite, :refuse])
  log_steps(ann, 6, [:invite, :refuse])
  log_steps(ann, 7, [:invite])
  log_steps(ann, 8, [:invite, :agree])
  log_steps(admin, 8, [:exclude])
  (admin, ann)
}
