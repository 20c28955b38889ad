// A long list comes in pages. A reply that has more to come has `next`, which is passed as
// `?from=`.
import server/http

pub data PageStart is http.Query { from: Text = "" }

// A measure's paragraphs, its packages and its roll each fit on one page, unless it's very large.
pub const rows_per_page = 1_000

pub const measures_per_page = 50
