// Quotes, extra columns and the ends of rows in the file of readings.
import server/scenarios
import /src/units { Metres }
import ./listing { listed, zones_in }
import ./scene { Scene, gauge_at, header, readings_with, refused, wide_gauge }

// Adds columns to the readings. `cells` returns a row's, given its position.
fn with_columns(readings: Str, names: Str, cells: fn(Metres) -> Text) -> Text {
  rows = readings.lines()[1..].map(row => {
    at = Metres.read(row.cut(',').0) else panic("a row starts with its position")
    "{row},{cells(at)}\n"
  })

  "{header.trim()},{names}\n{rows.join("")}"
}

test "ditto marks that would hide a bad reading are refused" with scenarios {
  plain = readings_with([gauge_at(101, "1470")], spacing: 1)
  readings = with_columns(plain, "note", at => if 100 <= at <= 101 { `"` } else { "" })
  expect Scene { readings }.json()
    == refused("readings.csv: column 6: has a line break, which could hide a row, on line 102")
}

test "a note of two lines is refused" with scenarios {
  readings = with_columns(readings_with([]), "note", at => if at == 100 { "\"a\nb\"" } else { "" })
  expect Scene { readings }.json()
    == refused("readings.csv: column 6: has a line break, which could hide a row, on line 52")
}

test "a quoted note of one line is accepted, however the rows end" with scenarios {
  noted = with_columns(readings_with([]), "note", at => if at == 100 { `"a, ""b"""` } else { "" })
  (ending, last_ending) = each(("\n", "\n"), ("\n", ""), ("\r\n", "\r\n"), ("\r\n", ""))
  expect Scene { readings: noted.lines().join(ending) + last_ending }.json().exit_code == 0
}

test "two columns that are ignored may share a name, and change neither report" with scenarios {
  scene = wide_gauge()
  arguments = scene.arguments() + each("", " --json")
  plain = scene.run(arguments)
  readings = with_columns(scene.readings, "note,note", _ => "a,b")
  expect plain.exit_code == 1 and Scene { readings }.run(arguments) == plain
}

test "a second gauge_mm column is refused" with scenarios {
  expect Scene { readings: with_columns(readings_with([]), "gauge_mm", _ => "1470") }.json()
    == refused("readings.csv: two columns have the same name, on line 1")
}

test "a file that's cut short is read as far as it goes, unless a whole cell is lost"
    with scenarios {
  all_but_last = readings_with([], to: 198)
  whole = Scene { readings: all_but_last + "200,1435,0,0,35\n" }.json()
  expect listed(whole, "defects", "id fault from_m to_m speed_kmh") == ["D1 alignment 198 200 0"]
  expect zones_in(whole) == ["170 200 0 [D1]"]

  expect Scene { readings: all_but_last + "200,1435,0,0,3" }.json().exit_code == 0

  blank = Scene { readings: all_but_last + "200,1435,0,0," }.json()
  expect blank.exit_code == 1 and listed(blank, "defects", "id").is_empty()
  expect listed(blank, "unmeasured", "from_m to_m faults") == ["198 200 [alignment]"]

  expect Scene { readings: all_but_last + "200,1435,0,0" }.json()
    == refused("readings.csv: a row has a different number of cells than the header, on line 102")
}
