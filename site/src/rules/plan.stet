// What a survey really asks: which blocks go on which part, and which purposes need consent.
import unicode
import ./survey { Block, Custodian, Purpose, Survey, as_read, has_words }

// A block that can go on paper, with the purpose and the custodian that it names.
pub type Section {
  pub readonly block: Block,
  pub readonly purpose: Purpose,
  pub readonly custodian: Custodian,
  pub readonly care: Care,
}
  claim @care == Care { custodian: @custodian, period_as_read: as_read(@block.keeping) }
  claim @block.purpose == @purpose.id and has_words(@purpose.words)
  claim @block.custodian == @custodian.id and has_words(@custodian.name)
  claim has_words(@block.keeping) and not @block.questions.is_empty()

// Where some answers go, and for how long. Answers that are kept for different times get different
// parts, so that a custodian can destroy one and keep the other.
pub data Care { custodian: Custodian, period_as_read: Text }

pub type Part { pub readonly care: Care, pub readonly sections: List<Section> }
  claim every section in @sections { section.care == @care }
  claim not @sections.is_empty()

// The keeping period as it's printed, which is in the first block's words.
pub fn Part.keeping(self) -> Str { unicode.trim(@sections[0].block.keeping) }

pub spec fn is_ready(survey: Survey, block: Block) -> Bool {
  survey.purpose(block.purpose) is not none
    and survey.custodian(block.custodian) is not none
    and has_words(block.keeping)
    and not block.questions.is_empty()
}

// Returns none for a block that asks nothing, or that doesn't yet say why, for whom or how long.
pub fn section_of(survey: Survey, block: Block) -> Section? {
  claim (result is not none) == is_ready(survey, block)
  claim if result is some(section) {
    section.block == block and survey.purposes.has(section.purpose)
  }

  claim if result is some(section) { survey.custodian(section.custodian.id) == section.custodian }

  purpose = try survey.purpose(block.purpose)
  custodian = try survey.custodian(block.custodian)
  if block.questions.is_empty() or not has_words(block.keeping) { return none }
  care = Care { custodian, period_as_read: as_read(block.keeping) }
  Section { block, purpose, custodian, care }
}

// The blocks that are ready, and that name this custodian and a period that reads as this one.
pub spec fn blocks_for(care: Care, survey: Survey) -> [Block] {
  survey.blocks.filter(block => belongs_in(block, care, survey))
}

spec fn belongs_in(block: Block, care: Care, survey: Survey) -> Bool {
  is_ready(survey, block)
    and survey.custodian(block.custodian) == care.custodian
    and as_read(block.keeping) == care.period_as_read
}

pub fn sections_of(survey: Survey) -> List<Section> {
  claim every block in survey.blocks {
    if is_ready(survey, block) {
      any section in result { section.block == block }
    }
  }

  claim every section in result {
    survey.blocks.has(section.block)
      and survey.purposes.has(section.purpose)
      and survey.custodian(section.custodian.id) == section.custodian
  }

  claim every care: Care {
    result.filter(it => it.care == care).map(it => it.block) == blocks_for(care, survey)
  }

  var sections = List<Section>()
  for at, block in survey.blocks {
    invariant every care: Care {
      sections.filter(it => it.care == care).map(it => it.block)
        == survey.blocks[..at].filter(it => belongs_in(it, care, survey))
    }

    // No block that's ready has been passed over.
    invariant every done in survey.blocks[..at] {
      if is_ready(survey, done) {
        any section in sections { section.block == done }
      }
    }

    if section_of(survey, block) is some(section) { sections.push(section) }
  }

  sections
}

// The purposes for the consent page, in the order of their first use.
pub fn purposes_in_use(sections: [Section]) -> List<Purpose> {
  claim every section in sections { result.has(section.purpose) }
  claim every purpose in result {
    any section in sections { section.purpose == purpose }
  }

  claim has_no_repeats(result)

  distinct(sections.map(section => section.purpose))
}

// A part comes where its first block does, and its blocks stay in the organizers' order.
pub fn parts_of(sections: [Section]) -> List<Part> {
  claim every section in sections {
    any part in result { part.care == section.care }
  }

  claim every part in result {
    any section in sections { section.care == part.care }
  }

  claim every part in result { part.sections == sections.filter(it => it.care == part.care) }

  claim has_no_repeats(result.map(part => part.care))
  claim are_split_as_read(result)

  distinct(sections.map(section => section.care))
    .map(care => Part { care, sections: sections.filter(section => section.care == care) })
}

// Two blocks share a part exactly when they have one custodian, and periods that read the same.
pub spec fn are_split_as_read(parts: [Part]) -> Bool {
  every here, part in parts {
    every there, other in parts {
      every ours in part.sections {
        every theirs in other.sections {
          (here == there)
            == (ours.custodian == theirs.custodian
              and as_read(ours.block.keeping) == as_read(theirs.block.keeping))
        }
      }
    }
  }
}

pub spec fn has_no_repeats<T: Equal>(items: [T]) -> Bool {
  every later in 0..items.size {
    every earlier in 0..later { items[earlier] != items[later] }
  }
}

pub fn distinct<T: Equal + Copy + Owned>(items: [T]) -> List<T> {
  claim every item in items { result.has(item) }
  claim every item in result { items.has(item) }
  claim has_no_repeats(result)

  var found = List<T>()
  for item in items {
    if not found.has(item) { found.push(item) }
  }

  found
}
