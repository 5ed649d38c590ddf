// What's been typed in a field of the plan, and not yet entered.
