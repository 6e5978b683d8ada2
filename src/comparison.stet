// The file and the draft side by side, and the writer's choice between them for each paragraph.
import ./alignment

pub type Choice = file | draft | both

// A paragraph in each version, as lines. A version that doesn't have it has none.
pub data Section { in_file: List<Text>, in_draft: List<Text>, choice: Choice = :draft }

pub fn Section.differs(self) -> Bool { @in_file != @in_draft }

pub fn Section.chosen(self) -> List<Text> {
  claim result == chosen_lines(self)

  if not @differs() { return @in_draft }
  match @choice {
    :file => @in_file
    :draft => @in_draft
    :both => @in_file + @in_draft
  }
}

pub spec fn chosen_lines(section: Section) -> [Text] {
  if section.in_file == section.in_draft or section.choice is :draft {
    section.in_draft
  } else if section.choice is :file {
    section.in_file
  } else {
    section.in_file + section.in_draft
  }
}

pub type Comparison { pub readonly sections: List<Section> }

pub fn Comparison.new(file: Str, draft: Str) -> Comparison {
  claim result.sections.flat_map(section => section.in_file).join("\n") == file
  claim result.sections.flat_map(section => section.in_draft).join("\n") == draft
  claim result.sections.all(section => section.choice is :draft)

  Comparison { sections: divide_into_sections(lines_of(file), lines_of(draft)) }
}

fn lines_of(text: Str) -> List<Text> {
  claim result.join("\n") == text

  lines = text.split('\n').map(line => "{line}")
  proof parts_rejoin(text.bytes, lines.map(line => line.bytes), "\n")
  lines
}

fn divide_into_sections(file: [Text], draft: [Text]) -> List<Section> {
  // Every line of each version is in exactly one section, in order.
  claim result.flat_map(section => section.in_file) == file
  claim result.flat_map(section => section.in_draft) == draft
  claim result.all(section => section.choice is :draft)

  var sections = List<Section>(), at = alignment.Boundary { left: 0, right: 0 }
  for boundary in alignment.boundaries(file.map(line => line[..]), draft.map(line => line[..])) {
    invariant sections.flat_map(section => section.in_file) == file[..at.left]
    invariant sections.flat_map(section => section.in_draft) == draft[..at.right]

    sections.push(Section {
      in_file: copy file[at.left..boundary.left],
      in_draft: copy draft[at.right..boundary.right],
    })

    at = boundary
  }

  // This is empty if the boundaries are right. It's here so that nothing depends on that.
  sections.push(Section { in_file: copy file[at.left..], in_draft: copy draft[at.right..] })
  sections
}

pub fn Comparison.choose(edit self, index: Size, choice: Choice) {
  claim @sections
    == (old @sections).with_item_at(index, Section { ..(old @sections)[index], choice })
  require index < @sections.size

  @sections[index].choice = choice
}

// The text that her choices make.
pub fn Comparison.merged(self) -> Text {
  claim result.bytes == @sections.flat_map(section => chosen_lines(section)).join("\n")

  var lines = List<Text>()
  for at, section in @sections {
    invariant lines == @sections[..at].flat_map(each => chosen_lines(each))

    lines.append(section.chosen())
  }

  lines.join("\n")
}
