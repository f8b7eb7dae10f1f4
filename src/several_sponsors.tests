// Reads one appearances sheet for several sponsors in turn, as a caller of the library might.
import sponsor_invoice
import ./layouts { appearance_header, audience_header }

type Sponsor = sol | lua | mar
type Feed = tv | radio | stream

data Row { feed: Feed, sponsor: Sponsor }

// Unless it starts over, a reading is given the broadcasts that the last one returned.
data Reading { sponsor: Sponsor, starts_over: Bool }

test "a reading returns the sponsor's own rows, once each, whatever was read before" (
  rows: List<Row>,
  readings: List<Reading>,
) {
  // A record's start tells which row it came from.
  var sheet = "{appearance_header}\n"
  for at, row in rows {
    sheet += "{row.feed.name},{row.sponsor.name},shirt,{at},{at + 1},2,center,0\n"
  }

  audiences = sponsor_invoice.read_audience("{audience_header}\ntv,0,5\nradio,0,5\nstream,0,5")
  var broadcasts = copy audiences
  for reading in readings {
    if reading.starts_over { broadcasts = audiences }
    log = sponsor_invoice.read_appearances(sheet, reading.sponsor.name, broadcasts) catch e {
      used = try broadcasts.first_where(broadcast => not broadcast.appearances.is_empty())
      expect "{e}".starts_with("{used.name} already has appearances")
      continue
    }

    broadcasts = log.broadcasts
    for feed in Feed.all {
      own = List
        .filled_by(rows.size, at => at)
        .filter(at => rows[at] == Row { feed, sponsor: reading.sponsor })
      expect broadcasts[Int(feed)].appearances.map(record => record.start) == own
    }
  }
}
