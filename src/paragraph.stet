// One paragraph's negotiation: the chair's draft, the delegations' versions and their brackets.
import server/store
import ./brackets { Bracket, Version }
import ./compare
import ./measure { DelegationId }

const max_bytes = 10_000

// A version may be empty, which proposes to delete the paragraph.
pub type Wording = Text where it.size <= max_bytes, "must be at most 10,000 bytes"
pub type Draft = Text where 1 <= it.size <= max_bytes, "must be 1 to 10,000 bytes"

pub type Paragraph {
  pub readonly draft: Draft,
  pub readonly versions: List<Version> = [],
  pub readonly brackets: List<Bracket> = [],
}

pub Paragraph is store.Row, Equal

pub fn Paragraph.new(draft: Draft) -> Paragraph { Paragraph { draft } }

pub fn Paragraph.version_of(self, delegation: DelegationId) -> read Version? {
  @versions.first_where(version => version.delegation == delegation)
}

// The text that results from selecting this delegation's alternatives.
pub fn Paragraph.selection(self, delegation: DelegationId) -> Text {
  brackets.select(@draft, @brackets, delegation)
}

// Replaces any version that the delegation submitted earlier.
pub fn Paragraph.submit(edit self, delegation: DelegationId, text: Wording) {
  edits = compare.edits_between(@draft, text)
  @set_version(delegation, Version { delegation, text, edits })
}

pub fn Paragraph.withdraw_version(edit self, delegation: DelegationId) {
  @set_version(delegation, none)
}

fn Paragraph.set_version(edit self, delegation: DelegationId, take version: Version?) {
  @versions.retain(it => it.delegation != delegation)
  if take version is some(new) { @versions.push(new) }
  @recombine()
}

fn Paragraph.recombine(edit self) {
  @brackets = brackets.combine(@draft, @versions)

  // Neither the diff nor the combining is proved, so their result is checked before it's saved.
  if not @versions.all(version => @selection(version.delegation) == version.text) {
    panic("the brackets hold every version exactly")
  }
}
