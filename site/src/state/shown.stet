// What the views draw: the plan as it will be when the stroke ends, and the verdicts on that.
import ../rules/findings { findings_of }
import ../rules/review { Review }
import ./document
import ./painting

pub live plan = {
  var previewed = copy document.saved
  if painting.stroke is some(stroke) { stroke.apply(edit previewed) }
  previewed
}

pub live verdicts = Review.of(@plan)
pub live faults = findings_of(@plan, @verdicts)
