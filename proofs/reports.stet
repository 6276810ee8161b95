// Shows that a report has the same rows once more texts have been added. The law that this is for
// is reports_never_change, in proved.stet.
part of spans

type Wording = fn(Int) -> Text

// The law is repeated here because only a private lemma can speak of a loop's passes.
internal proof fn reports_agree(
  before: Registry<Int>,
  after: Registry<Int>,
  notes: [Note],
  name: Wording,
  phrase: Wording,
) {
  require after.extends(before), every note in notes { before.knows(note.span) }

  claim if before.report(notes, name, phrase) returns a
      and after.report(notes, name, phrase) returns b {
    a == b
  }

  report_passes_agree(before, after, notes, name, phrase, notes.size)
}

// The loop in `report` makes a pass for each note. After any number of passes, its two variables
// are the same for both registries.
proof fn report_passes_agree(
  before: Registry<Int>,
  after: Registry<Int>,
  notes: [Note],
  name: Wording,
  phrase: Wording,
  passes: Int,
) {
  require after.extends(before), 0 <= passes <= notes.size
  require every note in notes { before.knows(note.span) }
  decreases passes

  claim if before.report(notes, name, phrase) returns _
      and after.report(notes, name, phrase) returns _ {
    Registry.report<Int>.given(before, notes, name, phrase).after(passes).rows
        == Registry.report<Int>.given(after, notes, name, phrase).after(passes).rows
      and identical(
        Registry.report<Int>.given(before, notes, name, phrase).after(passes).traced,
        Registry.report<Int>.given(after, notes, name, phrase).after(passes).traced,
      )
  }

  if passes > 0 {
    report_passes_agree(before, after, notes, name, phrase, passes - 1)
    origin_blocks_agree(before, after, before.find(notes[passes - 1].span), name, phrase)
  }
}

proof fn origin_blocks_agree(
  before: Registry<Int>,
  after: Registry<Int>,
  i: Size,
  name: Wording,
  phrase: Wording,
) {
  require after.extends(before), i < before.size()

  claim if before.origin_blocks(i, name, phrase) returns a
      and after.origin_blocks(i, name, phrase) returns b {
    a == b
  }

  passes = min(before.depth(i), 2 * origins_at_each_end + 1)
  origin_passes_agree(before, after, i, name, phrase, passes)
}

// The loop in `origin_blocks` makes a pass for each origin that's shown, and one for all the rest.
proof fn origin_passes_agree(
  before: Registry<Int>,
  after: Registry<Int>,
  i: Size,
  name: Wording,
  phrase: Wording,
  passes: Int,
) {
  require after.extends(before), i < before.size()
  require 0 <= passes <= min(before.depth(i), 2 * origins_at_each_end + 1)
  decreases passes

  claim if before.origin_blocks(i, name, phrase) returns _
      and after.origin_blocks(i, name, phrase) returns _ {
    Registry.origin_blocks<Int>.given(before, i, name, phrase).after(passes).rows
      == Registry.origin_blocks<Int>.given(after, i, name, phrase).after(passes).rows
  }

  prove every steps: Size {
    after.walk_outward(i, steps) == before.walk_outward(i, steps)
  } by {
    walks_agree(before, after, i, steps)
  }

  if passes > 0 {
    origin_passes_agree(before, after, i, name, phrase, passes - 1)
  }
}

proof fn walks_agree(before: Registry<Int>, after: Registry<Int>, i: Size, steps: Int) {
  require after.extends(before), i < before.size()
  decreases i

  claim after.walk_outward(i, steps) == before.walk_outward(i, steps)

  if before.sources[i].origin is some(origin) {
    walks_agree(before, after, origin.text_number, steps - 1)
  }
}
