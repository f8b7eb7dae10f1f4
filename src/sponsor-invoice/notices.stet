// What the user should check on standard error. A sponsor's name with a wrong letter still makes a
// valid invoice, so only the user can catch it.
import sponsor_invoice { SponsorLog }
import unicode

// `name_keys` has the sponsors that a season's earlier matches left out.
pub type Notices { lines: List<LogLine>, name_keys: Set<Text> }

pub fn Notices.new() -> Notices { Notices { lines: [], name_keys: Set() } }

// A lone match has no name, and gets a notice for each spelling that it left out. A season gets
// one for each sponsor, whatever its case.
pub fn Notices.add_match(edit self, log: SponsorLog, sponsor: Str, match_name: Str? = none) {
  for name in log.other_sponsors {
    if match_name is not none and not @name_keys.add(unicode.name_key(name)) { continue }

    var line: LogLine = "left out the rows for {name}"
    if match_name is some(played) { line.add(", first in {played}") }
    @lines.push(line)
  }

  if log.broadcasts.all(broadcast => broadcast.appearances.is_empty()) {
    var line: LogLine = "warning: no appearance is for {sponsor}"
    if match_name is some(played) { line.add(" in {played}") }
    @lines.push(line)
  }
}

pub fn Notices.print(self) {
  for line in @lines { Log.line("sponsor-invoice: {line}") }
}
