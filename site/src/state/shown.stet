// What the views draw.
import ../rules/review { Review }
import ./document

pub live plan = document.plan
pub live verdicts = Review.of(@plan)
