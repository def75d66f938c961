import settings
import system { FakeDisk }

with Fs, Disk, FileInfo, FileControl = FakeDisk.new()

const north = `{"name":"north","field_degrees":3,"exposure_seconds":30,"settle_seconds":2,`
  + `"turn_seconds_per_degree":0.5,"parked_at":{"ra":0,"dec":90}}`

const two_patches = `{"name":"a","ra":10,"dec":0},{"name":"b","ra":20,"dec":0}`

fn describe(telescopes: Str = north, patches: Str = two_patches) -> Text {
  `{"minimum_gap_seconds":1800,"patch_degrees":1,"telescopes":[`
    + telescopes
    + `],"patches":[`
    + patches
    + "]}"
}

fn load(text: Str) -> Observatory {
  Fs.files["site"] = text.bytes
  settings.load(() => settings.read_json<Observatory>("site"))
}

fn problem_in(text: Str) -> Text? { load(text).problem() }

test "times are read as seconds, and have defaults" {
  site = load(describe())
  expect site.problem() is none
  expect site.minimum_gap == 30m and site.timeout == 30s and site.retry == 5m
  expect site.telescopes[0].turn_per_degree == 500ms
}

test "default terms are read, and any of them may be left out" {
  expect load(describe()).terms() == Terms {}
  site = load(`{"default_terms":{"region":0.9,"deadline_seconds":86400},` + describe()[1..])
  expect site.terms() == Terms { weight: 1, region: 900_000_000_000, deadline: 24h }
}

test "an observatory that can't work is refused" {
  expect problem_in(describe(telescopes: "")) == "there are no telescopes"
  expect problem_in(describe(patches: "")) == "there are no patches"
  expect problem_in(describe(telescopes: "{north},{north}")) == "two telescopes are named north"
  expect problem_in(describe().replace(`"b"`, `"a"`)) == "two patches are named a"
  expect problem_in(describe().replace(`degrees":3`, `degrees":0.5`))
    == "the field of north is too small to hold a patch"
}

test "a value that's out of range is refused" {
  (good, bad) = each(
    (`"dec":90`, `"dec":91`),
    (`"ra":10`, `"ra":-1`),
    (":1800", ":0"),
    (":0.5", ":-0.5"),
    (`"a"`, `"a\nb"`),
    (`"a"`, `""`),
  )
  expect problem_in(describe().replace(good, bad)) fails settings.Invalid { .. }
}
