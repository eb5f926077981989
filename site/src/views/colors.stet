// The colors that tell one finding's cards from another's.

// These are classes in style.css.
const finding_colors: List<Literal> = ["source-0", "source-1", "source-2", "source-3", "source-4"]

// A case can have any number of findings, so the colors start over after the last.
pub fn of_finding(at: Int) -> Literal { finding_colors[at % finding_colors.size] }
