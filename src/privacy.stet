// Proves that what an observer reads doesn't depend on which country is which. Paragraphs know a
// delegation only by its place in the measure's list, so putting other names in that list changes
// who has proposed and endorsed everything. Nothing calls this code.
import error
import server/private_rows { Private }
import ./access
import ./measure { Delegation, Measure }
import ./measure_routes { MeasureView }
import ./package_routes { PackageList }
import ./paragraph_routes { CombinedText }
import ./state { State }
import ./views { ParagraphView }

// Each read of one measure that an observer may make. Add a case for each new one.
pub type Read = measure | text(from: Text) | paragraph(number: Int) | packages(from: Text)

type Outcome =
  | measure(MeasureView)
  | text(CombinedText)
  | paragraph(ParagraphView)
  | packages(PackageList)
  | refused(error.Error)

fn outcome_of(state: State, id: Str, member_id: Str, wanted: Read) -> Outcome {
  {
    match wanted {
      :measure => Outcome.measure(measure_routes.measure_view(state, id, member_id))
      :text(from) => Outcome.text(paragraph_routes.combined_text(state, id, member_id, from))
      :paragraph(number) =>
        Outcome.paragraph(paragraph_routes.one_paragraph(state, id, member_id, number))
      :packages(from) => Outcome.packages(package_routes.package_list(state, id, member_id, from))
    }
  } catch refusal {
    :refused(refusal)
  }
}

pub fn countries_change_no_reply(
  edit state: State,
  id: Str,
  member_id: Str,
  wanted: Read,
  other: Measure,
) -> ProofOnly<Bool> fails nothing {
  claim result

  viewer = access.viewer_for(state, id, member_id) catch _ { return proof_only(true) }
  if viewer.role is not :observer or viewer.title(state) != other.title { return proof_only(true) }

  before = outcome_of(state, id, member_id, wanted)
  state.measures.put(id, Private(id, other))
  after = outcome_of(state, id, member_id, wanted)
  proof_only(identical(before, after))
}
