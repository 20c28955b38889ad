// Joins a paragraph's parts as README.md tells a program to, to check what it would get. This knows
// nothing of spans, edits or how spaces are moved.
import ./brackets { Version }
import ./layout { Layout, Part }
import ./measure { DelegationId }

// Whether each delegation's options give its version exactly, and nobody is listed as a proposer of
// anything else.
pub fn is_exact(shown: Layout, versions: [Version]) -> Bool {
  var taken = 0
  for version in versions {
    var selection = Selection { delegation: version.delegation }
    if not selection.follow(shown, shown.parts) or selection.text != version.text { return false }
    taken += selection.taken
  }

  taken == shown.brackets.sum(bracket => bracket.options.sum(it => it.proposers.size))
}

// So far it has `taken` an option in that many brackets, which are all before `next`.
data Selection { delegation: DelegationId, text: Text = "", taken: Int = 0, next: Int = 0 }

// Returns false if it comes to a bracket that's out of order, or has no option for the delegation.
fn Selection.follow(edit self, shown: Layout, parts: [Part]) -> Bool {
  for part in parts {
    if part.text is some(text) { @text.add(text) }
    at = part.bracket else continue
    if at < @next { return false }
    bracket = shown.brackets.get(at) else return false
    own = bracket.options.first_where(it => it.proposers.has(@delegation)) else return false
    @taken += 1
    @next = at + 1

    // allow(may-not-terminate): each level is in a later bracket.
    match own.parts {
      some(inner) => if not @follow(shown, inner) { return false }
      none => @text.add(own.words)
    }
  }

  true
}
