// The marks of every document, for the bytes that lie in some set of cases.
import ./cases { Case, Document }
import ./marks { Marks }
import ./span { Span }

pub type Coverage { marks: List<Marks> }

pub spec fn Coverage.is_marked(self, document: Size, at: Int) -> Bool {
  document < @marks.size and @marks[document].is_marked(at)
}

pub fn Coverage.new(documents: [Document]) -> Coverage {
  claim every document: Size, at: Int { not result.is_marked(document, at) }

  Coverage { marks: documents.map(document => Marks.new(document.text.size)) }
}

fn Coverage.add_span(edit self, document: Size, span: Span) {
  claim every other: Size, at: Int {
    @is_marked(other, at)
      == ((old self).is_marked(other, at) or (other == document and span.start <= at < span.end))
  }

  @marks[document].add(span)
}

pub fn Coverage.add(edit self, case: Case) { @add_span(case.document, case.span) }

// Marks all of each case, with the line breaks and margins that it runs across.
pub fn Coverage.of_cases(documents: [Document], found: [read Case]) -> Coverage {
  var coverage = Coverage.new(documents)
  for case in found { coverage.add(case) }
  coverage
}

// Marks just what each case's label would replace.
pub fn Coverage.of_parts(documents: [Document], found: [read Case]) -> Coverage {
  claim every document: Size, at: Int {
    if result.is_marked(document, at) {
      document < documents.size and any case in found {
        case.document == document and case.replaces(documents[document].text, at)
      }
    }
  }

  var coverage = Coverage.new(documents)
  for case in found {
    for part in case.parts(documents[case.document].text) { coverage.add_span(case.document, part) }
  }

  coverage
}

pub fn Coverage.has(self, document: Size, at: Size) -> Bool {
  claim result == @is_marked(document, at)

  @marks[document].has(at)
}

pub fn Coverage.has_all(self, document: Size, span: Span) -> Bool { @marks[document].has_all(span) }

pub fn Coverage.touches(self, case: Case) -> Bool { @marks[case.document].has_any(case.span) }
