// Lists the findings for a test to compare, in the report's order. An entry is named by its
// register and its position from 1, as in c1 or l2.
import ./findings { Finding, find }
import ./pairing { Inputs }

// Gives each finding's kind and entries, as in "missing c1, outdated c2 l1".
pub fn in_brief(inputs: Inputs) -> Text { find(inputs).map(finding => heading(finding)).join(", ") }

// Gives a line for each finding, which goes on to all else that it says.
pub fn in_full(inputs: Inputs) -> List<Text> {
  find(inputs).map(finding => {
    var line = heading(finding)
    if finding.explained_by is some(source) { line.add(" by {source}") }
    if finding.expected is some(name) { line.add(" expects {name}") }
    for note in finding.notes { line.add(" ({note})") }
    line
  })
}

fn heading(finding: Finding) -> Text {
  var text = copy finding.kind.name
  for at in finding.cyrillic { text.add(" c{at + 1}") }
  for at in finding.latin { text.add(" l{at + 1}") }
  text
}
