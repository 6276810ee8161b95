// Shows that a report's two loops make the same rows, pass for pass, once more texts have been
// added. The law that this is for is reports_never_change, in proved.stet.
part of spans

type Wording = fn(Int) -> Text

internal proof fn reports_agree(
  before: Registry<Int>,
  after: Registry<Int>,
  notes: [Note],
  name: Wording,
  phrase: Wording,
) {
  require after.extends(before), every note in notes { before.knows(note.span) }
  require every note in notes { after.origins(note.span) == before.origins(note.span) }

  claim if before.report(notes, name, phrase) returns a
      and after.report(notes, name, phrase) returns b {
    a == b
  }

  notes_agree(before, after, notes, name, phrase, notes.size)
}

proof fn notes_agree(
  before: Registry<Int>,
  after: Registry<Int>,
  notes: [Note],
  name: Wording,
  phrase: Wording,
  n: Int,
) {
  require after.extends(before), every note in notes { before.knows(note.span) }
  require every note in notes { after.origins(note.span) == before.origins(note.span) }
  require 0 <= n <= notes.size
  decreases n

  claim if Registry.report<Int>.given(before, notes, name, phrase).reaches(n)
      and Registry.report<Int>.given(after, notes, name, phrase).reaches(n) {
    Registry.report<Int>.given(before, notes, name, phrase).after(n).rows
        == Registry.report<Int>.given(after, notes, name, phrase).after(n).rows
      and identical(
        Registry.report<Int>.given(before, notes, name, phrase).after(n).traced,
        Registry.report<Int>.given(after, notes, name, phrase).after(n).traced,
      )
  }

  if n > 0 {
    notes_agree(before, after, notes, name, phrase, n - 1)
    origin_blocks_agree(before, after, notes[n - 1].span, name, phrase)
  }
}

proof fn origin_blocks_agree(
  before: Registry<Int>,
  after: Registry<Int>,
  span: Span,
  name: Wording,
  phrase: Wording,
) {
  require after.extends(before), before.knows(span), after.origins(span) == before.origins(span)

  claim if before.origin_blocks(span, name, phrase) returns a
      and after.origin_blocks(span, name, phrase) returns b {
    a == b
  }

  passes = min(before.origins(span).size, 2 * origins_at_each_end + 1)
  links_agree(before, after, span, name, phrase, passes)
}

proof fn links_agree(
  before: Registry<Int>,
  after: Registry<Int>,
  span: Span,
  name: Wording,
  phrase: Wording,
  n: Int,
) {
  require after.extends(before), before.knows(span), after.origins(span) == before.origins(span)
  require n >= 0
  decreases n

  claim if Registry.origin_blocks<Int>.given(before, span, name, phrase).reaches(n)
      and Registry.origin_blocks<Int>.given(after, span, name, phrase).reaches(n) {
    Registry.origin_blocks<Int>.given(before, span, name, phrase).after(n).rows
      == Registry.origin_blocks<Int>.given(after, span, name, phrase).after(n).rows
  }

  if n > 0 { links_agree(before, after, span, name, phrase, n - 1) }
}
