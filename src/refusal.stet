// Why an entry or a question was refused.

pub type Reason =
  // A name, a share, a country or a date makes no sense.
  | invalid
  // Somewhere in the territory and period, the owner holds less than they'd give up.
  | not_held
  // Somewhere in the sale's territory and period, the song is in dispute.
  | frozen

pub data Refusal { reason: Reason, message: Text }

pub fn Refusal.new(reason: Reason, take message: Text) -> Refusal { Refusal { reason, message } }

Refusal is Shown {
  fn text(self) -> Text { @message }
}
