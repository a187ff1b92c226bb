// Marks which bytes of the documents lie in some set of cases.
import ./cases { Case, Document }
import ./span { Span }

pub type Coverage { marks: List<List<Bool>> }

pub fn Coverage.new(documents: [Document]) -> Coverage {
  Coverage { marks: documents.map(document => List.filled(document.text.size, false)) }
}

pub fn Coverage.add(edit self, case: Case) {
  @marks[case.document][case.span.start..case.span.end].fill(true)
}

pub fn Coverage.has(self, document: Size, at: Size) -> Bool { @marks[document][at] }

pub fn Coverage.has_all(self, document: Size, span: Span) -> Bool {
  not @marks[document][span.start..span.end].has(false)
}

pub fn Coverage.touches(self, case: Case) -> Bool {
  @marks[case.document][case.span.start..case.span.end].has(true)
}
