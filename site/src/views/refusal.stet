// Why an entry or a paste can't go in the plan, in words for the person who made it.
pub data Refusal { reason: Text }
