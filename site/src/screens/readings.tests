// What the page tests read back from the screens.
import test_tabs { BrowserTab, css }

pub fn titles(tab: BrowserTab) -> List<Text> { tab.texts(css(".exercises h3")) }

// Gives the line at the foot of each exercise's card, as in "5 faults · 7 handed in".
pub fn facts(tab: BrowserTab) -> List<Text> { tab.texts(css(".facts span")) }

pub fn marks(tab: BrowserTab) -> List<Text> { tab.texts(css(".mark h3")) }

data ScoreRow { student: Text, caught: Text, false_alarms: Text, waiting: Text }

// Goes to Scores, unless the tab is there already, and reads its rows from the top.
fn score_rows(tab: BrowserTab) -> List<ScoreRow> {
  if tab.texts(css("h1")) != ["Scores"] { tab.click("Scores") }
  students = tab.texts(css(".row-link"))
  List.filled_by(students.size, at => {
    cells = tab.texts(css("[aria-label=Scores] tbody tr:nth-child({at + 1}) td"))
    [_, _, _, caught, false_alarms, waiting] = cells else panic("the columns have changed")
    ScoreRow { student: students[at], caught, false_alarms, waiting }
  })
}

// Gives each student with how many faults they caught, as in "Amara 4".
pub fn scores(tab: BrowserTab) -> List<Text> {
  score_rows(tab).map(row => "{row.student} {row.caught}")
}

pub fn figures(tab: BrowserTab, student: Str) -> List<Text> {
  row = score_rows(tab).first_where(it => it.student == student) else panic("they aren't listed")
  [row.caught, row.false_alarms, row.waiting]
}

// Counts the students on Scores, where the tab has to be already.
pub fn handed_in(tab: BrowserTab) -> Int { tab.count(css(".row-link")) }

// Gives each pin in a margin with where it's drawn, as in "A at 7 / span 2".
pub fn pins(tab: BrowserTab, lane: Str) -> List<Text> {
  labels = tab.texts(css("[data-lane='{lane}'] .pin"))
  List.filled_by(labels.size, at => {
    style = tab.attribute(css("[data-lane='{lane}'] .pin:nth-child({at + 1})"), "style") else ""
    "{labels[at]} at {style.replace("grid-row:", "").replace(";", "").trim()}"
  })
}

// Gives the number in the class's margin beside a line, and the length of its bar.
pub fn heat(tab: BrowserTab, line: Int) -> Text {
  bar = css(".heat div:nth-child({line})")
  share = (tab.attribute(bar, "style") else "").replace("--share:", "").replace(";", "")
  "{tab.texts(bar).join("")} at {share.trim()}"
}

pub fn tinted(tab: BrowserTab, tone: Str) -> List<Int> {
  lines = List.filled_by(tab.count(css(".tints div")), at => at + 1)
  lines.filter(line => tab.count(css("#line-{line}.tone-{tone}")) == 1)
}
