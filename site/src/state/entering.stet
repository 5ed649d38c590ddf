// What the fields take, and what they say of anything else.
