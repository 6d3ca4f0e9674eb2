// Opens what the server saved before standards had certificates. That build wrote these bytes.
import codec

const old_log: List<Text> = [
  "c1fbec44766f6c74",                // STANDARD volt
  "c1fbec436f686d",                  // STANDARD ohm
  "c3d611416144766f6c74195c51",      // INSTRUMENT a volt 2027-01-10
  "c3d611416244766f6c74195c51",      // INSTRUMENT b volt 2027-01-10
  "c3d6114163436f686d195c51",        // INSTRUMENT c ohm 2027-01-10
  "c1399c4163",                      // WITHDRAW c
  "c1831d43616e6e",                  // Ann's NEXT
  "c2502d43616e6ec142db4161",        // Ann's DONE a
  "c2502d43616e6ec178a544766f6c74",  // Ann's RETURN volt
  "c1831d43626f62",                  // Bob's NEXT
  "c2502d43626f62c10c834162",        // Bob's PUTBACK b
  "c2502d43626f62c178a544766f6c74",  // Bob's RETURN volt
  "c1831d43616e6e",                  // Ann's NEXT
]

// The lab after those commands.
const old_snapshot = "84156159a095b7c9de6244766f6c74436f686d6244766f6c748257615ecb416243616e6e0362416284df30894b8154ca9b4162195c5144766f6c7401"

fn unhex(hex: Str) -> List<u8> { codec.from_hex(hex) else panic("not hex") }

test "an old snapshot opens, and an old log leads to the same lab" {
  saved = bytes.try_decode<Lab>(unhex(old_snapshot)) else panic("the snapshot doesn't open")
  expect saved.standards.keys() == ["volt", "ohm"] and saved.instruments.keys() == ["b"]
  expect saved.bench("ann") is :working(instrument) and instrument.name == "b"
  expect saved.fit_through.is_empty() and saved.suspended.is_empty()
  expect saved.history.jobs.is_empty()

  var replayed = Lab.new()
  for hex in old_log {
    entry = bytes.try_decode<Entry>(unhex(hex)) else panic("a command doesn't open")
    _ = apply(edit replayed, entry.command, entry.today)
  }

  expect bytes.encode(replayed) == bytes.encode(saved)
}
