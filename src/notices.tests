import ./feed
import ./fixtures { at, small_site, span, telescope }

fn parse(line: [u8]) -> Notice {
  Parser.new(small_site([telescope("north")])).parse(line, at(60))
}

fn refusal(line: Str) -> Text {
  _ = parse(line) catch e { return e.reason }
  "accepted"
}

fn alert_line(map: Str) -> Text { feed.alert("S1", at(5), map, revision: 2) }

fn map_of(map: Str) -> List<Int> {
  :alert(_, alert) = parse(alert_line(map)) else panic("that's an alert")
  alert.map.map((_, probability) => Int(probability))
}

const look_line = feed.adding(`"id":7`, feed.observed("p1", span(0, 60)))
const rejection_line = feed.rejected("p1", at(10))
const sight_line = feed.visibility("north", [("p1", span(0, 60))])

test "each kind of notice is read" {
  expect parse(alert_line(`"p3":0.25,"p4":0`))
    == :alert("S1", Alert { revision: 2, event: at(5), map: Map.of_pairs([(3, certain / 4)]) })
  expect parse(`{"id":"S1","type":"retraction"}`) == :retraction("S1")
  expect parse(sight_line)
    == :visibility(0, Visibility.new([Window { patches: [1], span: span(0, 60) }]), at(60))
  expect parse(look_line) == :observed([1], span(0, 60))
  expect parse(rejection_line) == :rejected([1], at(10))
  expect parse(feed.report()) == :report
  expect parse(feed.status()) == :status(at(60))
}

test "every window is read, and times keep their microseconds" {
  second = Span { start: at(60) + 1us, end: at(120) }
  line = feed.visibility("north", [("p1", span(0, 60)), ("p1 p2", second)])
    .replace("{second.end}", "1970-01-01T01:02:00+01:00")
  :visibility(_, sight, _) = parse(line) else panic("that's visibility")
  expect sight.windows(1) == [span(0, 60), second] and sight.windows(2) == [second]
  expect parse(feed.alert("S1", at(5) + 1us, "")) is :alert(_, alert) and alert.event == at(5) + 1us
}

test "a map may be partial or empty, and one that's just over 1 is scaled down" {
  expect map_of("").is_empty()
  expect map_of(`"p0":0.1,"p1":3e-12,"p2":1e-30`) == [certain / 10, 3]
  expect map_of(`"p0":0.5005,"p1":0.5005`) == [certain / 2, certain / 2]
}

test "a map keeps its proportions, and never adds up to more than 1" (
  weights: List<u16>,
  excess: u8,
) {
  whole = F64(weights.sum(weight => Int(weight) + 1))
  total = 1.0 + F64(excess) / 260_000.0
  shares = weights.map(weight => min(F64(Int(weight) + 1) / whole * total, 1.0))
  given = List.filled_by(shares.size, i => "\"p{i}\":{shares[i]}")
  names = List.filled_by(shares.size, i => ("p{i}", Patch(i)))
  parser = Parser { patches: Map.of_pairs(names), telescopes: Map(), default_terms: Terms {} }
  :alert(_, alert) = parser.parse(alert_line(given.join(",")), at(0)) else panic("that's an alert")
  expect alert.map.values().sum(share => Int(share)) <= certain
  for patch, share in shares {
    expect (F64(alert.map[patch]) / F64(certain) - share / shares.sum()).abs() < 1e-9
  }
}

test "a notice that makes no sense is refused, with the reason" {
  expect refusal(alert_line(`"p0":0.5006,"p1":0.5005`))
    == "the map's probabilities add up to more than 1"
  expect refusal(alert_line(`"p9":0.1`)) == "no patch is named p9"
  expect refusal(alert_line(`"p0":` + each("-0.1", "1.5", `"NaN"`)))
    .contains("must be a probability")
  expect refusal(alert_line(`"p0":0.1,"p0":0.2`)).contains("twice")
  expect refusal(sight_line.replace("north", "east")) == "no telescope is named east"
  expect refusal(feed.visibility("north", [("p1", span(0, 0))]))
    == "an end has to be after its start"
  expect refusal(feed.observed("p1", span(0, 61))) == "that look hasn't ended yet"
}

test "a rejection needs both its fields, and patches that exist" {
  expect refusal(feed.rejected("p1 p9", at(10))) == "no patch is named p9"
  for field in ["patches", "start"] {
    expect refusal(rejection_line.replace(field, "other")).contains(field)
  }

  expect parse(feed.rejected("", at(10))) == :rejected([], at(10))
}

test "a term that's left out takes the observatory's default" {
  default_terms = GivenTerms { weight: 5, region: 0.5, deadline: 1h }
  parser = Parser.new(Observatory { ..small_site([]), default_terms })
  usual = Terms { weight: 5, region: certain / 2, deadline: 1h }
  (given, expected) = each(
    (`"weight":100`, Terms { ..usual, weight: 100 }),
    (`"region":1`, Terms { ..usual, region: certain }),
    (`"deadline_seconds":0.001`, Terms { ..usual, deadline: 1ms }),
    (`"deadline_seconds":1000000000`, Terms { ..usual, deadline: 1s * 1_000_000_000 }),
  )
  expect parser.parse(feed.terms("S1", given), at(0)) == :terms("S1", expected)
  expect parser.parse(`{"type":"terms","id":"S1"}`, at(0)) == :terms("S1", usual)
  expect parse(`{"type":"terms","id":"S1"}`)
    == :terms("S1", Terms { weight: 1, region: certain, deadline: none })
}

test "a region is rounded as a probability is" {
  (given, region) =
    each(("0", 0), ("4e-13", 0), ("6e-13", 1), ("0.8", certain / 10 * 8), ("1", certain))
  expect parse(feed.terms("S1", `"region":` + given)) == :terms("S1", Terms { region })
}

test "a bad term is refused by name" {
  for value in ["0", "101", "1.5", `"2"`, "null"] {
    expect refusal(feed.terms("S1", `"weight":` + value)).contains("weight")
  }

  for value in ["-0.1", "1.01", `"1"`, "null"] {
    expect refusal(feed.terms("S1", `"region":` + value)).contains("region")
  }

  for value in ["0", "0.0009", "-5", `"1h"`, "null"] {
    expect refusal(feed.terms("S1", `"deadline_seconds":` + value)).contains("deadline_seconds")
  }
}

const terms_notice = [
  `"type":"terms"`,
  `"at":"1970-01-01T00:01:00Z"`,
  `"id":"S1"`,
  `"weight":3.0`,
  `"region":0.5`,
  `"deadline_seconds":60`,
]

// Any name at all, the start of one of a terms notice's own, or one from another kind of notice.
type Stray = invented(Text) | cut_short(field: u8, letters: u8) | borrowed(u8)

fn Stray.name(self) -> Text {
  match self {
    :invented(name) => name
    :cut_short(field, letters) => {
      name = terms_notice[Int(field) % terms_notice.size][1..].cut('"').0
      name.first_bytes(Int(letters) % name.size)
    }
    :borrowed(i) => ["revision", "event_time", "map", "patches", "start", "terms"][Int(i) % 6]
  }
}

test "every field of a terms notice is either used or refused by name" (stray: Stray, place: u8) {
  name = json.quote(stray.name())
  if terms_notice.any(field => field.starts_with(name)) { return }  // It isn't a stray.
  var fields = terms_notice.map(field => "{field}")
  expect parse("\{{fields.join(",")}}")
    == :terms("S1", Terms { weight: 3, region: certain / 2, deadline: 1m })
  fields.insert(Int(place) % (fields.size + 1), name + ":" + each("60", "null", `{"weight":2}`))
  expect parse("\{{fields.join(",")}}") fails BadNotice { .. }
  expect refusal("\{{fields.join(",")}}").contains(name)
}

test "any other notice ignores a field that it doesn't know" (name: Text) {
  lines: List<Text> = [
    alert_line(`"p0":1`),
    feed.retraction("S1"),
    sight_line,
    look_line,
    rejection_line,
    feed.report(),
    feed.status(),
  ]

  for line in lines {
    expect parse(feed.adding(json.quote("x{name}") + ":60", line)) == parse(line)
  }
}

test "a damaged line never causes a panic" (position: u8, new_byte: u8?) {
  for line in [
    alert_line(`"p0":0.5,"p1":5e-1`),
    look_line,
    rejection_line,
    sight_line,
    feed.terms("S1", `"weight":10,"region":0.9,"deadline_seconds":8e9`),
  ] {
    var damaged = copy line.bytes
    index = Int(position) % damaged.size
    if new_byte is some(byte) { damaged[index] = byte } else { damaged.truncate(index) }
    _ = parse(damaged) catch _ { continue }
  }
}
