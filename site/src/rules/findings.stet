// The instructor's queue. Unexpected marks that share a line are one finding, which she judges
// once.
import ./entry_draft { EntryDraft }
import ./exercise { Role }
import ./key { Entry, Kind, Kinds, Mark, Words }
import ./span { Line, Span }
import ./tally { Paper, Remark, all_remarks, is_remark_on }

// `span` is the lines that all of the marks have in common.
pub type Finding { pub readonly span: Span, pub readonly remarks: List<Remark> }
  claim @remarks.size >= 1
  claim every remark in @remarks {
    remark.mark.span.first <= @span.first and @span.last <= remark.mark.span.last
  }

pub spec fn is_waiting_in(papers: [Paper], remark: Remark) -> Bool {
  remark.verdict == :unexpected and any paper in papers {
    any at in 0..paper.marks.size { is_remark_on(paper, at, remark) }
  }
}

pub fn queue_of(papers: [Paper]) -> List<Finding> {
  claim every remark in all_remarks(papers) {
    (remark.verdict == :unexpected) == any finding in result { finding.remarks.has(remark) }
  }

  // Nothing is made up, and no mark is there twice.
  claim every finding in result {
    every remark in finding.remarks { is_waiting_in(papers, remark) }
  }

  claim is_permutation(
    result.flat_map(finding => finding.remarks),
    all_remarks(papers).filter(remark => remark.verdict == :unexpected),
  )

  // The screen tells findings apart by their lines.
  claim have_different_spans(result)

  claim terminates

  group(all_remarks(papers).filter(remark => remark.verdict == :unexpected))
}

spec fn have_different_spans(findings: [Finding]) -> Bool {
  every later in 0..findings.size {
    every earlier in 0..later { findings[earlier].span != findings[later].span }
  }
}

// The line with the most marks comes first, as it's the likeliest to be a real fault.
fn group(remarks: [Remark]) -> List<Finding> {
  claim result.sum(finding => finding.remarks.size) == remarks.size
  claim is_permutation(result.flat_map(finding => finding.remarks), remarks)
  claim every remark in remarks {
    any finding in result { finding.remarks.has(remark) }
  }

  claim every finding in result {
    every remark in finding.remarks { remarks.has(remark) }
  }

  claim have_different_spans(result)

  var findings = List<Finding>()
  var rest = remarks.sorted_by(remark => remark.mark.span.first)
  while busiest_line(rest) is some(line) {
    invariant findings.sum(finding => finding.remarks.size) + rest.size == remarks.size
    invariant is_permutation(findings.flat_map(finding => finding.remarks) + rest, remarks)
    invariant every remark in rest { remarks.has(remark) }
    invariant every remark in remarks {
      rest.has(remark) or any finding in findings { finding.remarks.has(remark) }
    }

    // No mark that's left covers the whole of an earlier finding.
    invariant have_different_spans(findings)
    invariant every finding in findings {
      every remark in rest {
        remark.mark.span.first > finding.span.first or remark.mark.span.last < finding.span.last
      }
    }

    findings.push(finding_at(line, rest.filter(remark => remark.mark.span.has(line))))
    rest = rest.filter(remark => not remark.mark.span.has(line))
  }

  findings
}

// Wherever marks pile up, one of them starts, so those are the only lines to try.
fn busiest_line(remarks: [Remark]) -> Line? {
  claim (result is none) == remarks.is_empty()
  claim if result is some(line) {
    any remark in remarks { remark.mark.span.has(line) }
  }

  busiest = try remarks.min_by(remark => {
    -remarks.count(other => other.mark.span.has(remark.mark.span.first))
  })

  busiest.mark.span.first
}

fn finding_at(line: Line, take remarks: List<Remark>) -> Finding {
  proved require remarks.size >= 1 and every remark in remarks { remark.mark.span.has(line) }
  claim result.remarks == remarks and result.span.has(line)

  first = remarks.map(remark => remark.mark.span.first).max() else line
  last = remarks.map(remark => remark.mark.span.last).min() else line
  Finding { span: Span { first, last }, remarks }
}

spec fn Finding.has_kind(self, kind: Kind) -> Bool {
  any remark in @remarks { remark.mark.kind == kind }
}

pub fn Finding.kinds(self) -> Kinds {
  claim every kind: Kind { result.has(kind) == @has_kind(kind) }

  var kinds = List<Kind>()
  for remark in @remarks {
    if not kinds.has(remark.mark.kind) { kinds.push(remark.mark.kind) }
  }

  kinds
}

// A new entry for the key, which every mark in the finding fits.
pub fn Finding.as_entry(self, title: Words) -> Entry {
  claim every remark in @remarks { remark.mark.fits(result, remark.mark.span.size()) }

  Entry { title, span: @span, kinds: @kinds() }
}

// The finding is another way of noticing an entry that's in the key already. The result is that
// entry with the places and types that it needs to take in these marks.
pub fn Finding.merged_into(self, entry: Entry) -> Entry {
  claim every remark in @remarks { remark.mark.fits(result, remark.mark.span.size()) }

  // Nothing that fitted the entry stops fitting.
  claim result.span == entry.span
  claim every place in entry.also_at { result.also_at.has(place) }
  claim every kind in entry.kinds { result.kinds.has(kind) }

  claim every place in result.also_at { place == @span or entry.also_at.has(place) }

  is_new_place = @remarks.any(remark => not entry.touches(remark.mark.span))
  Entry {
    ..entry,
    also_at: if is_new_place { entry.also_at + [@span] } else { entry.also_at },
    kinds: entry.kinds + @kinds().filter(kind => not entry.kinds.has(kind)),
  }
}

fn Finding.marks(self) -> List<Mark> { @remarks.map(remark => remark.mark) }

// The students' own words are a start for the instructor's.
pub fn Finding.as_new_fault(self) -> EntryDraft {
  // It proposes no line or type that the finding doesn't have, which would credit other marks.
  claim result.places == [@span] and every kind in result.kinds { @has_kind(kind) }

  first = @remarks[0].mark
  entry = @as_entry("{first.kind.label} at {@span.label()}")
  EntryDraft { ..EntryDraft.of(:fault, entry), why: first.note, judged: @marks() }
}

pub fn Finding.as_known(self, role: Role, entry: Entry) -> EntryDraft {
  claim every place in result.places { place == @span or entry.places().has(place) }
  claim every kind in result.kinds { @has_kind(kind) or entry.kinds.has(kind) }

  EntryDraft { ..EntryDraft.of(role, @merged_into(entry), original: copy entry), judged: @marks() }
}
