import ../rules/refunds { ToCome }
import ./words { dollars }

// A sum of refunds to come.
pub view Expected(to_come: ToCome) {
  if to_come.is_at_least { <span class="at-least">"at least "</span> }
  {dollars(to_come.expected)}
}
