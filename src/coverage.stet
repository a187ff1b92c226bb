// Marks which bytes of the documents lie in some set of cases.
import ./cases { Case, Document }
import ./span { Span }

pub type Coverage { marks: List<List<Bool>> }

pub spec fn Coverage.is_marked(self, document: Size, at: Int) -> Bool {
  document < @marks.size and 0 <= at < @marks[document].size and @marks[document][at]
}

pub fn Coverage.new(documents: [Document]) -> Coverage {
  claim every document: Size, at: Int { not result.is_marked(document, at) }

  Coverage { marks: documents.map(document => List.filled(document.text.size, false)) }
}

pub fn Coverage.add_span(edit self, document: Size, span: Span) {
  claim every other: Size, at: Int {
    @is_marked(other, at)
      == ((old self).is_marked(other, at) or (other == document and span.start <= at < span.end))
  }

  @marks[document][span.start..span.end].fill(true)
}

pub fn Coverage.add(edit self, case: Case) { @add_span(case.document, case.span) }

pub fn Coverage.has(self, document: Size, at: Size) -> Bool {
  claim result == @is_marked(document, at)

  @marks[document][at]
}

pub fn Coverage.has_all(self, document: Size, span: Span) -> Bool {
  not @marks[document][span.start..span.end].has(false)
}

pub fn Coverage.touches(self, case: Case) -> Bool {
  @marks[case.document][case.span.start..case.span.end].has(true)
}
