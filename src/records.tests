// Opens what earlier builds of the server saved. Those builds wrote these bytes.
import codec

fn unhex(hex: Str) -> List<u8> { codec.from_hex(hex) else panic("not hex") }

fn replay(log: [Text]) -> Lab {
  var state = Lab.new()
  for hex in log {
    entry = bytes.try_decode<Entry>(unhex(hex)) else panic("a command doesn't open")
    _ = run_entry(edit state, entry)
  }

  state
}

// ## Before standards had certificates

const old_log: List<Text> = [
  "c1fbec44766f6c74",                // STANDARD volt
  "c1fbec436f686d",                  // STANDARD ohm
  "c3d611416144766f6c74195c51",      // INSTRUMENT a volt 2027-01-10
  "c3d611416244766f6c74195c51",      // INSTRUMENT b volt 2027-01-10
  "c3d6114163436f686d195c51",        // INSTRUMENT c ohm 2027-01-10
  "c1399c4163",                      // WITHDRAW c
  "c1831d43616e6e",                  // Ann's NEXT
  "c2502d43616e6ec142db4161",        // Ann's DONE a
  "c2502d43616e6ec178a544766f6c74",  // Ann's RETURN volt
  "c1831d43626f62",                  // Bob's NEXT
  "c2502d43626f62c10c834162",        // Bob's PUTBACK b
  "c2502d43626f62c178a544766f6c74",  // Bob's RETURN volt
  "c1831d43616e6e",                  // Ann's NEXT
]

// The lab after those commands.
const old_snapshot = "84156159a095b7c9de6244766f6c74436f686d6244766f6c748257615ecb416243616e6e0362416284df30894b8154ca9b4162195c5144766f6c7401"

test "an old snapshot opens, and an old log leads to the same lab" {
  saved = bytes.try_decode<Lab>(unhex(old_snapshot)) else panic("the snapshot doesn't open")
  expect saved.standards.keys() == ["volt", "ohm"] and saved.instruments.keys() == ["b"]
  expect saved.bench("ann") is :working(instrument) and instrument.name == "b"
  expect saved.fit_through.is_empty() and saved.suspended.is_empty()
  expect saved.history.jobs.is_empty()
  expect bytes.encode(replay(old_log)) == bytes.encode(saved)
}

// ## Before MORE

const dated_log: List<Text> = [
  "830000bd30ebd902e0c1fbec44766f6c74",              // STANDARD volt
  "830000bd30ebd902e0c1fbec436f686d",                // STANDARD ohm
  "830000bd30ebd902e0c2649144766f6c7419ea51",        // CERTIFY volt 2027-06-01
  "830000bd30ebd902e0c18e7f436f686d",                // SUSPEND ohm
  "830000bd30ebd902e0c32f6a436f686d195951196151",    // REDO ohm 2027-01-07 2027-01-15
  "830000bd30ebd902e0c3d611416144766f6c74195c51",    // INSTRUMENT a volt 2027-01-10
  "830000bd30ebd902e0c3d611416244766f6c74195c51",    // INSTRUMENT b volt 2027-01-10
  "830000bd30ebd902195951c1831d43616e6e",            // Ann's NEXT
  "830000bd30ebd902195951c2502d43616e6ec142db4161",  // Ann's DONE a
]

const dated_snapshot = "879c388b5d156159a095b7aecbc9de61436f686d6244766f6c7419ea516244766f6c74436f686d6244766f6c748257615ecbe043616e6e0286b81a9661177ce5d75fe97af40060606200416101624161852b0881545761766b5ecb19595144766f6c7441610043616e6e62416284df30894b8154ca9b4162195c5144766f6c7401"

test "a snapshot with certificates and jobs opens, and its log leads to the same lab" {
  saved = bytes.try_decode<Lab>(unhex(dated_snapshot)) else panic("the snapshot doesn't open")
  expect saved.instruments.keys() == ["b"] and saved.bench("ann") == :holding("volt")
  expect saved.fit_through.keys() == ["volt"] and saved.suspended.keys() == ["ohm"]
  expect saved.history.jobs.keys() == ["a"]
  expect bytes.encode(replay(dated_log)) == bytes.encode(saved)
}

// ## Before a REDO had a date

// Today's rules would refuse the second REDO and the DONE, but both were confirmed.
const redo_log: List<Text> = [
  "830000bd30ebd902e0c1fbec44766f6c74",                    // STANDARD volt
  "830000bd30ebd902e0c1fbec436f686d",                      // STANDARD ohm
  "830000bd30ebd902e0c3d611416244766f6c74195c51",          // INSTRUMENT b volt 2027-01-10
  "830000bd30ebd902195951c1831d43616e6e",                  // Ann's NEXT
  "830000bd30ebd902e0c32f6a44766f6c74195351196151",        // REDO volt 2027-01-01 2027-01-15
  "830000bd30ebd902e0c2649144766f6c7419c652",              // CERTIFY volt 2028-01-07
  "830000bd30ebd902e0c32f6a436f686d197251198051",          // REDO ohm 2027-02-01 2027-02-15
  "830000bd30ebd902195951c2502d43616e6ec142db4162",        // Ann's DONE b
  "830000bd30ebd902195951c2502d43616e6ec178a544766f6c74",  // Ann's RETURN volt
]

const redo_snapshot = "879c388b5d156159a095b7aecbc9de61436f686d6244766f6c7419c6526244766f6c74436f686d600186b81a9661177ce5d75fe97af40060606200416201624162852b0881545761766b5ecb19595144766f6c7441620043616e6e60"

test "a log whose REDOs have no date keeps every change that was confirmed" {
  saved = bytes.try_decode<Lab>(unhex(redo_snapshot)) else panic("the snapshot doesn't open")
  expect saved.history.jobs.keys() == ["b"] and saved.instruments.is_empty()
  expect saved.loans.is_empty()
  expect saved.fit_through.keys() == ["volt"] and saved.suspended.keys() == ["ohm"]
  expect bytes.encode(replay(redo_log)) == bytes.encode(saved)
}
