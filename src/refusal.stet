// Why an entry or a question was refused.

pub type Reason =
  // A name, a reference, a share, a country, a date or a recipe makes no sense.
  | invalid
  // Somewhere in the territory and period, the owner holds less than they'd give up.
  | not_held
  // Somewhere in the sale's territory and period, the song is in dispute.
  | frozen
  // A song would have both a recipe and owners of its own.
  | medley_or_claims
  // A medley would contain itself.
  | circular
  // The reference already names a different entry.
  | conflict
  // Other entries would have to be struck as well.
  | has_dependents

pub data Refusal { reason: Reason, message: Text }

pub fn Refusal.new(reason: Reason, take message: Text) -> Refusal { Refusal { reason, message } }

Refusal is Shown {
  fn text(self) -> Text { @message }
}
