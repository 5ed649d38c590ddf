// The plan that's being edited.
import ../rules/examples

pub var plan = examples.fly_by_wire()
