// The family that's on the page.
import ../rules/sample { sample_family }

pub var family = sample_family()
